// Finds records to publish in place of a domain's own, by replacing terms with their networks until
// the policy fits the budget.
import printf
import ./addresses { Span }
import ./dns { Zone }
import ./expansion
import ./inlining { Inlined }
import ./loops
import ./matches { max_lookups }
import ./ordering { Order }
import ./packing { Packed }
import ./policies { Policy, lookup_budget }
import ./problems
import ./rehearsal
import ./report { Report }
import ./spf
import ./zone_syntax

// A value of --keep that names no term.
pub data UnknownTerm { wanted: Text }

data Refusal { reason: Text }

// `at` is the term's index among the inlined terms.
data Replacement { at: Size, lookups: Int, network_count: Int }

data Plan {
  replacements: List<Replacement>,
  packed: Packed,
  lookups: Int,          // what the new records take in all
  moved: Int,            // how many networks moved forward
  stoppers: List<Text>,  // the terms that a network stays behind, as they're written
}

// Returns the networks that a term matches, if they're known and might be needed.
fn networks_of(gathered: [Policy], term: inlining.Term, order: Order) -> List<Span>? {
  match term.step.action {
    :network(network) => [network]
    :modifier | :mapped_network => []
    :hosts(_) | :include(_) => {
      if term.is_kept and order is :as_read { return none }
      if matches.leads_to_unsupported(gathered, term.step) { return none }
      matches.networks(gathered, term.step)
    }
    :all | :redirect(_) | :broken(_) | :unsupported(_) | :invalid(_) => none
  }
}

// Returns all that may be replaced, in the order that it would be. The sort is stable.
fn candidates(
  gathered: [Policy],
  terms: [inlining.Term],
  networks: [List<Span>?],
) -> List<Replacement> {
  var found = List<Replacement>()
  for at, term in terms {
    if term.is_kept or not term.step.action.costs_lookup() { continue }
    network_count = networks[at]?.size else continue
    found.push(Replacement { at, lookups: matches.lookups(gathered, term.step), network_count })
  }

  found.sort_by(replacement => (-replacement.lookups, replacement.network_count))
  found
}

fn new_terms(
  terms: [inlining.Term],
  networks: [List<Span>?],
  replacements: [Replacement],
) -> List<ordering.Term> {
  var made = List<ordering.Term>()
  for source, term in terms {
    qualifier = term.step.qualifier
    some(matched) = networks[source] else {
      made.push(ordering.Term { source, kind: :opaque, qualifier, matched: [] })
      continue
    }

    if replacements.any(replacement => replacement.at == source) {
      for network in matched.chunks(1) {
        made.push(ordering.Term { source, kind: :network, qualifier, matched: network })
      }
    } else {
      kind: ordering.Kind = if term.step.action is :network(_) | :mapped_network {
        :network
      } else {
        :lookup
      }

      made.push(ordering.Term { source, kind, qualifier, matched })
    }
  }

  made
}

fn spell_out(term: ordering.Term, source: inlining.Term) -> packing.Term {
  is_copied = term.kind is :network and source.step.action is not :network(_) | :mapped_network
  if not is_copied { return packing.Term.of(source.step, source.domain) }

  network = term.matched[0]
  mechanism = if network.family is :v4 { "ip4" } else { "ip6" }
  packing.Term { text: "{spf.cut_sign(source.step.text).0}{mechanism}:{network.describe()}" }
}

// Makes the first `count` replacements, for the least count that fits. One more may add redirects
// that cost more than it saves, so each count is tried in turn.
fn plan(zone: Zone, gathered: [Policy], terms: [inlining.Term], order: Order) -> Plan {
  networks = terms.map(term => networks_of(gathered, term, order))
  ranked = candidates(gathered, terms, networks)
  unreplaced = terms.sum(term => matches.lookups(gathered, term.step))
  var reason = ""
  for count in 0..=ranked.size {
    replacements = ranked[..count]
    left = unreplaced - replacements.sum(replacement => replacement.lookups)
    if left > lookup_budget and count < ranked.size { continue }
    arranged = ordering.arrange(new_terms(terms, networks, replacements), order)
    written = arranged.terms.map(term => spell_out(term, terms[term.source]))
    packed = packing.pack(zone, gathered[0].domain, written) catch long {
      reason = "{long.term} is too long for a record"
      continue
    }

    lookups = left + packed.records.size - 1
    if lookups <= lookup_budget {
      stoppers = arranged.stoppers.map(term => terms[term.source].step.text)
      return Plan { replacements, packed, lookups, moved: arranged.moved, stoppers }
    }

    reason = "it would still take {lookups_text(lookups)}"
  }

  fail Refusal { reason }
}

fn lookups_text(count: Int) -> Text { count.with_noun("lookup", "lookups") }
fn networks_text(count: Int) -> Text { count.with_noun("network", "networks") }

// A mail host's name may have a line break, which would end its comment.
fn Plan.warnings(self, gathered: [Policy], terms: [inlining.Term]) -> List<Text> {
  var lines = Set<Text>()
  for made in @replacements {
    for message in matches.missing(gathered, terms[made.at].step) {
      lines.add("; warning: {printf.replace_control_chars(message)}")
    }
  }

  lines.keys().sorted()
}

fn Plan.lines(self, gathered: [Policy], inlined: Inlined, lookups_before: Int) -> List<Text> {
  ["; {lookups_text(lookups_before)} before, {@lookups} after"]
    + inlined.redirects.map(redirect => "; replaced {redirect} by its terms")
    + @replacements.map(made => {
      networks = networks_text(made.network_count)
      "; replaced {inlined.terms[made.at].step.text} ({lookups_text(made.lookups)}) by {networks}"
    })
    + (if @moved > 0 { ["; moved {networks_text(@moved)} forward"] } else { [] })
    + @stoppers.map(term => "; a network stays behind {term}")
    + inlined.left_out.map(term => "; left out {term}")
    + @warnings(gathered, inlined.terms)
    + @packed.records.map(record => zone_syntax.txt_line(record.name, record.text))
}

fn new_zone_file(zone: Zone, gathered: [Policy], keep: [Text], order: Order) -> List<Text> {
  if problems.has_fault(problems.find(gathered, loops.find(gathered, 1))) {
    fail Refusal { reason: "it has a loop, a broken include or an invalid term" }
  }

  inlined = inlining.inline_redirects(gathered, keep)
  for wanted in keep {
    is_named = inlined.terms.any(term => inlining.names(wanted, term.step.text))
    if not is_named { fail UnknownTerm { wanted } }
  }

  too_many = Refusal { reason: "it takes more than {max_lookups} lookups" }
  before = expansion.expand(gathered).lookups else fail too_many
  if before > max_lookups { fail too_many }
  if before <= lookup_budget { return ["; nothing to do: {lookups_text(before)}"] }

  // A TXT could only take the CNAME's place, and all else that came by the CNAME would be lost.
  if zone.first_alias(gathered[0].domain, :texts) is some(target) {
    fail Refusal { reason: "it's a CNAME for {dns.describe(target)}" }
  }

  planned = plan(zone, gathered, inlined.terms, order)
  if planned.packed.stranded is some(term) { fail Refusal { reason: "{term} would have to move" } }

  lines = planned.lines(gathered, inlined, before)
  if rehearsal.published(zone, gathered[0].domain, lines) is some(after)
      and rehearsal.keeps_results(gathered, after) {
    return lines
  }

  fail Refusal { reason: "the new records wouldn't give the same results" }
}

// `gathered` is the domain's policies in the zone, and `keep` has the terms not to replace.
pub fn flatten(zone: Zone, gathered: [Policy], keep: [Text], order: Order) -> Report {
  // A refusal and "nothing to do" are one line each.
  claim if succeeds and result.lines.size != 1 {
    rehearsal.published(zone, gathered[0].domain, result.lines) is some(after)
      and rehearsal.agree(gathered, after)
  }

  lines = new_zone_file(zone, gathered, keep, order) catch Refusal { reason } {
    return Report { lines: ["Can't flatten {gathered[0].domain}: {reason}."], status: :faulty }
  }

  Report { lines, status: :sound }
}
