// Finds records to publish in place of a domain's own, by replacing terms with their networks until
// the policy fits the budget.
import printf
import ./addresses { Span }
import ./dns { Zone }
import ./expansion
import ./flat_terms { Term }
import ./inlining { Inlined }
import ./loops
import ./matches { max_lookups }
import ./names { Name }
import ./ordering { Order }
import ./packing { Packed }
import ./policies { Policy, lookup_budget }
import ./problems
import ./rehearsal
import ./report { Report }
import ./zone_syntax

// A value of --keep that names no term.
pub data UnknownTerm { wanted: Text }

pub type Flattened =
  | refused(reason: Text)
  | nothing_to_do(lookups: Int)
  | new_records(lines: List<Text>)  // a zone file, which begins with comments

data Refusal { reason: Text }

// A term that may be replaced, with what it costs and the networks that it matches.
data Candidate { term: read Term, lookups: Int, networks: [Span] }

// `copies` are the ip4 and ip6 terms that take the place of `term`.
data Replacement { term: read Term, lookups: Int, copies: List<Term> }

data Plan {
  replacements: List<Replacement>,
  packed: Packed,
  lookups: Int,          // what the new records take in all
  moved: Int,            // how many networks moved forward
  stoppers: List<Text>,  // the terms that a network stays behind, as they're written
}

// Tracing can be slow, and a kept term's networks matter only if other networks might pass it.
fn trace_terms(edit terms: [Term], gathered: [Policy], order: Order) {
  for edit term in terms {
    if not term.is_kept or order is :networks_first { term.trace(gathered) }
  }
}

// Returns all that may be replaced, in the order that it would be. The sort is stable.
fn candidates(gathered: [Policy], terms: [Term]) -> List<Candidate> {
  var found = List<Candidate>()
  for term in terms {
    if term.kind is :traced(networks) and not term.is_kept {
      found.push(Candidate {
        term,
        lookups: matches.lookups(gathered, term.step(gathered)),
        networks,
      })
    }
  }

  found.sort_by(candidate => (-candidate.lookups, candidate.networks.size))
  found
}

fn Candidate.replacement(self) -> Replacement {
  copies = @networks.map(network => @term.copied_network(network))
  Replacement { term: @term, lookups: @lookups, copies }
}

fn new_terms(terms: [Term], replacements: [Replacement]) -> List<read Term> {
  var made = List<read Term>()
  for term in terms {
    if replacements.first_where(one => one.term.source == term.source) is some(replacement) {
      for network in replacement.copies { made.push(network) }
    } else {
      made.push(term)
    }
  }

  made
}

// Makes the first `count` replacements, for the least count that fits. One more may add redirects
// that cost more than it saves, so each count is tried in turn.
fn plan(zone: Zone, gathered: [Policy], terms: [Term], order: Order) -> Plan {
  ranked = candidates(gathered, terms)
  unreplaced = terms.sum(term => matches.lookups(gathered, term.step(gathered)))
  var replacements = List<Replacement>(), reason = ""
  for count in 0..=ranked.size {
    if count > 0 { replacements.push(ranked[count - 1].replacement()) }
    left = unreplaced - replacements.sum(replacement => replacement.lookups)
    if left > lookup_budget and count < ranked.size { continue }
    arranged = ordering.arrange(new_terms(terms, replacements), order)
    packed = packing.pack(zone, gathered[0].domain, arranged.terms) catch long {
      reason = "{long.term} is too long for a record"
      continue
    }

    lookups = left + packed.records.size - 1
    if lookups <= lookup_budget {
      stoppers = arranged.stoppers.map(term => term.text)
      return Plan { replacements, packed, lookups, moved: arranged.moved, stoppers }
    }

    reason = "it would still take {lookups_text(lookups)}"
  }

  fail Refusal { reason }
}

fn lookups_text(count: Int) -> Text { count.with_noun("lookup", "lookups") }
fn networks_text(count: Int) -> Text { count.with_noun("network", "networks") }

// A mail host's name may have a line break, which would end its comment.
fn Plan.warnings(self, gathered: [Policy]) -> List<Text> {
  var lines = Set<Text>()
  for made in @replacements {
    for trouble in matches.missing(gathered, made.term.step(gathered)) {
      lines.add("; warning: {printf.replace_control_chars(trouble.message())}")
    }
  }

  lines.keys().sorted()
}

fn Plan.lines(self, gathered: [Policy], inlined: Inlined, lookups_before: Int) -> List<Text> {
  ["; {lookups_text(lookups_before)} before, {@lookups} after"]
    + inlined.redirects.map(redirect => "; replaced {redirect} by its terms")
    + @replacements.map(made => {
      networks = networks_text(made.copies.size)
      "; replaced {made.term.text} ({lookups_text(made.lookups)}) by {networks}"
    })
    + (if @moved > 0 { ["; moved {networks_text(@moved)} forward"] } else { [] })
    + @stoppers.map(term => "; a network stays behind {term}")
    + inlined.left_out.map(term => "; left out {term}")
    + @warnings(gathered)
    + @packed.records.map(record => zone_syntax.txt_line(record.name, record.text))
}

fn flatten_or_refuse(zone: Zone, gathered: [Policy], keep: [Text], order: Order) -> Flattened {
  if problems.has_fault(problems.find(gathered, loops.find(gathered, 1))) {
    fail Refusal { reason: "it has a loop, a broken include or an invalid term" }
  }

  var inlined = inlining.inline_redirects(gathered, keep)
  for wanted in keep {
    is_named = inlined.terms.any(term => inlining.names(wanted, term.text))
    if not is_named { fail UnknownTerm { wanted } }
  }

  too_many = Refusal { reason: "it takes more than {max_lookups} lookups" }
  before = expansion.expand(gathered).lookups else fail too_many
  if before > max_lookups { fail too_many }
  if before <= lookup_budget { return :nothing_to_do(before) }

  // A TXT could only take the CNAME's place, and all else that came by the CNAME would be lost.
  if zone.first_alias(Name.of(gathered[0].domain), :texts) is some(target) {
    fail Refusal { reason: "it's a CNAME for {target}" }
  }

  trace_terms(edit inlined.terms, gathered, order)
  planned = plan(zone, gathered, inlined.terms, order)
  if planned.packed.stranded is some(term) { fail Refusal { reason: "{term} would have to move" } }

  lines = planned.lines(gathered, inlined, before)
  if rehearsal.published(zone, gathered[0].domain, lines) is some(after)
      and rehearsal.keeps_results(gathered, after) {
    return :new_records(lines)
  }

  fail Refusal { reason: "the new records wouldn't give the same results" }
}

// `gathered` is the domain's policies in the zone, and `keep` has the terms not to replace.
pub fn flatten(zone: Zone, gathered: [Policy], keep: [Text], order: Order) -> Flattened {
  claim if succeeds and result is :new_records(lines) {
    rehearsal.published(zone, gathered[0].domain, lines) is some(after)
      and rehearsal.agree(gathered, after)
  }

  flatten_or_refuse(zone, gathered, keep, order) catch Refusal { reason } { :refused(reason) }
}

pub fn Flattened.report(self, domain: Str) -> Report {
  // Nothing is printed but the records that were rehearsed, or else one line.
  claim if self is :new_records(lines) { result.lines == lines } else { result.lines.size == 1 }

  match self {
    :refused(reason) => Report { lines: ["Can't flatten {domain}: {reason}."], status: :faulty }
    :nothing_to_do(lookups) => Report {
      lines: ["; nothing to do: {lookups_text(lookups)}"],
      status: :sound,
    }
    :new_records(lines) => Report { lines, status: :sound }
  }
}
