// Sorts every sending address into groups that fare the same way, for the same reason.
import ./addresses { Family, Span, is_mapped_address }
import ./policies { Policy, Position, lookup_budget }
import ./promises
import ./reading { Answer, Place, holds }
import ./receiver { Rules, Verdict }

// When an address runs out of lookups or meets an unsupported term, the policy is read on by these
// rules, to learn what its owner meant for that address. They never change its real verdict.
pub const what_if_rules = Rules { budget: 100, skips_unsupported: true }

pub data Fate { verdict: Verdict, what_if: Verdict? = none }

// `trail` has the lookups of the real reading, and none from reading on.
pub data Part { span: Span, fate: Fate, trail: List<Position> }
pub data Group { fate: Fate, spans: List<Span> }

// In the report's order. An authorized sender is one that would pass if it had enough lookups.
pub table Standing | heading: Str {
  starved          | "Authorized senders that run out of lookups"
  at_risk          | "Authorized senders that run out of lookups, unless an unsupported term matches them"
  out_of_lookups   | "Other addresses that run out of lookups"
  in_error         | "Addresses that meet an error"
  undecided        | "Addresses that depend on an unsupported term"
  answered         | "Addresses that get an answer within the budget"
}

pub fn Fate.standing(self) -> Standing {
  passes_too_late =
    @what_if is some(meant) and meant.outcome is :matched(:pass) and meant.lookups > lookup_budget
  match @verdict.outcome {
    :out_of_lookups => if passes_too_late { :starved } else { :out_of_lookups }
    :undecided => if passes_too_late { :at_risk } else { :undecided }
    :in_loop | :broken | :invalid => :in_error
    :matched(_) | :no_match => :answered
  }
}

// The budgets are spelled out in these two, so that the claims don't take them from the code.
pub spec fn real_answer(gathered: [Policy], family: Family, ip: Int) -> Answer {
  reading.answer(gathered, Rules { budget: 10, skips_unsupported: false }, family, ip)
}

pub spec fn meant_answer(gathered: [Policy], family: Family, ip: Int) -> Answer {
  reading.answer(gathered, Rules { budget: 100, skips_unsupported: true }, family, ip)
}

pub spec fn real_places(gathered: [Policy], family: Family, ip: Int) -> [Place] {
  reading.all_places_read(gathered, Rules { budget: 10, skips_unsupported: false }, family, ip)
}

pub spec fn real_lookups(gathered: [Policy], family: Family, ip: Int) -> [Place] {
  reading.all_lookups_made(gathered, Rules { budget: 10, skips_unsupported: false }, family, ip)
}

pub spec fn Fate.is_right(self, gathered: [Policy], family: Family, ip: Int) -> Bool {
  real = real_answer(gathered, family, ip)
  @verdict.agrees_with(gathered, real)
    and (@what_if is not none) == (real.outcome is :out_of_lookups | :undecided)
    and if @what_if is some(meant) {
      meant.agrees_with(gathered, meant_answer(gathered, family, ip))
    }
}

pub spec fn Part.is_right(self, gathered: [Policy]) -> Bool {
  every ip: i128 {
    if holds(@span, @span.family, ip) {
      @fate.is_right(gathered, @span.family, ip)
        and receiver.places_of(@trail) == real_lookups(gathered, @span.family, ip)
    }
  }
}

// Cuts `span` into parts, in order, each with the fate of all of its addresses.
pub fn fates(gathered: [Policy], span: Span) -> List<Part> {
  claim every part in result { part.span.family == span.family and part.is_right(gathered) }
  claim every ip: i128 {
    result.count(part => holds(part.span, span.family, ip))
      == if holds(span, span.family, ip) { 1 } else { 0 }
  }

  var parts = List<Part>()
  ranges = receiver.trace(gathered, Rules {}, span)
  for index, range in ranges {
    invariant every part in parts { part.span.family == span.family and part.is_right(gathered) }
    invariant every ip: i128 {
      parts.count(part => holds(part.span, span.family, ip))
        == ranges[..index].count(done => holds(done.span, span.family, ip))
    }

    if range.verdict.outcome is :out_of_lookups | :undecided {
      pieces = receiver.trace(gathered, what_if_rules, range.span)
      parts.append(pieces.map(piece => Part {
        span: piece.span,
        fate: Fate { verdict: range.verdict, what_if: piece.verdict },
        trail: range.trail,
      }))
    } else {
      parts.push(Part {
        span: range.span,
        fate: Fate { verdict: range.verdict },
        trail: range.trail,
      })
    }
  }

  parts
}

// Says which heading an address belongs under, from the two answers alone.
pub spec fn standing_of(gathered: [Policy], family: Family, ip: Int) -> Standing {
  meant = meant_answer(gathered, family, ip)
  is_authorized = meant.outcome is :matched(:pass)
  match real_answer(gathered, family, ip).outcome {
    :out_of_lookups => if is_authorized { :starved } else { :out_of_lookups }
    :undecided => if is_authorized and meant.lookups > 10 { :at_risk } else { :undecided }
    :in_loop | :broken | :invalid => :in_error
    :matched(_) | :no_match => :answered
  }
}

// An address that ran out needs more than ten lookups however far it's read on.
proof fn reading_on_costs_more(gathered: [Policy], family: Family, ip: Int) {
  claim if real_answer(gathered, family, ip).outcome is :out_of_lookups {
    meant_answer(gathered, family, ip).lookups > 10
  }

  steps = reading.steps_of(gathered, 0)
  lax = Rules { budget: 10, skips_unsupported: true }
  promises.skipping_changes_only_the_undecided(gathered, 10, family, ip, [0], steps, 0)
  promises.only_the_lookups_needed_count(gathered, lax, what_if_rules, family, ip, [0], steps, 0)
}

spec fn has_result(verdict: Verdict, answer: Answer) -> Bool {
  verdict.outcome == answer.outcome and verdict.lookups == answer.lookups
}

// This is `is_right` without the chains, which a group shortens, and with the heading.
pub spec fn Fate.suits(self, gathered: [Policy], family: Family, ip: Int) -> Bool {
  real = real_answer(gathered, family, ip)
  has_result(@verdict, real)
    and (@what_if is not none) == (real.outcome is :out_of_lookups | :undecided)
    and (if @what_if is some(meant) { has_result(meant, meant_answer(gathered, family, ip)) })
    and @standing() == standing_of(gathered, family, ip)
}

pub spec fn times_listed(spans: [Span], family: Family, ip: Int) -> Int {
  spans.count(span => holds(span, family, ip))
}

// Drops a chain's final ip4 or ip6 term, so that the networks that one policy lists share a group.
fn without_network(gathered: [Policy], verdict: Verdict) -> Verdict {
  if verdict.chain.last() is some(at) and gathered[at.policy].steps[at.step].action is :network(_) {
    return Verdict { ..verdict, chain: verdict.chain[..verdict.chain.size - 1] }
  }

  verdict
}

fn Part.shared_fate(self, gathered: [Policy]) -> Fate {
  proved require @is_right(gathered)
  claim every family: Family {
    every ip: i128 {
      if holds(@span, family, ip) { result.suits(gathered, family, ip) }
    }
  }

  prove every ip: i128 {
    if real_answer(gathered, @span.family, ip).outcome is :out_of_lookups {
      meant_answer(gathered, @span.family, ip).lookups > 10
    }
  } by {
    reading_on_costs_more(gathered, @span.family, ip)
  }

  Fate {
    verdict: without_network(gathered, @fate.verdict),
    what_if: @fate.what_if.map(verdict => without_network(gathered, verdict)),
  }
}

// Spans arrive in order, so only the last one can touch the new one.
fn add_span(edit spans: List<Span>, span: Span) {
  claim every family: Family {
    every ip: i128 {
      times_listed(spans, family, ip)
        == times_listed(old spans, family, ip) + if holds(span, family, ip) { 1 } else { 0 }
    }
  }

  if spans.last() is some(last) and last.family == span.family and last.last + 1 == span.first {
    spans[spans.size - 1] = Span { ..last, last: span.last }
  } else {
    spans.push(span)
  }
}

pub spec fn is_address(family: Family, ip: Int) -> Bool { family is :v6 or 0 <= ip < 1 << 32 }

// Every address is in just one of the parts, which has its fate.
pub spec fn cover_everyone(gathered: [Policy], parts: [Part]) -> Bool {
  (every part in parts { part.is_right(gathered) }) and every family: Family {
    every ip: i128 {
      parts.count(part => holds(part.span, family, ip))
        == if is_address(family, ip) { 1 } else { 0 }
    }
  }
}

pub fn everyone(gathered: [Policy]) -> List<Part> {
  claim cover_everyone(gathered, result)

  fates(gathered, Family.v4.everything()) + fates(gathered, Family.v6.everything())
}

// The groups are in order of how many lookups they take, with those that pass first.
fn groups_of_addresses(gathered: [Policy], parts: [Part]) -> List<Group> {
  proved require cover_everyone(gathered, parts)
  claim every family: Family {
    every ip: i128 {
      result.sum(group => times_listed(group.spans, family, ip))
        == if is_address(family, ip) { 1 } else { 0 }
    }
  }

  claim every group in result {
    every family: Family {
      every ip: i128 {
        if times_listed(group.spans, family, ip) > 0 { group.fate.suits(gathered, family, ip) }
      }
    }
  }

  var by_fate = Map<Fate, List<Span>>()
  for index, part in parts {
    invariant every family: Family {
      every ip: i128 {
        by_fate.values().sum(spans => times_listed(spans, family, ip))
          == parts[..index].count(done => holds(done.span, family, ip))
      }
    }

    invariant every fate, spans in by_fate {
      every family: Family {
        every ip: i128 {
          if times_listed(spans, family, ip) > 0 { fate.suits(gathered, family, ip) }
        }
      }
    }

    add_span(edit by_fate.get_or_insert(part.shared_fate(gathered), []), part.span)
  }

  found = by_fate.map((fate, spans) => Group { fate, spans })
  prove every family: Family {
    every ip: i128 {
      found.sum(group => times_listed(group.spans, family, ip))
        == by_fate.values().sum(spans => times_listed(spans, family, ip))
    }
  }

  found.sorted_by(group => {
    meant = group.fate.what_if else group.fate.verdict
    (group.fate.verdict.lookups, meant.lookups, meant.outcome is not :matched(:pass))
  })
}

// The group has a range, and each of its ranges begins or ends with some sender's address.
spec fn Group.is_about_senders(self) -> Bool {
  @spans.size > 0 and every span in @spans {
    not (is_mapped_address(span.family, span.first) and is_mapped_address(span.family, span.last))
  }
}

fn without_mapped(spans: [Span]) -> List<Span> {
  claim every span in result { not span.is_mapped() }
  claim every family: Family {
    every ip: i128 {
      times_listed(result, family, ip) <= times_listed(spans, family, ip)
        and (is_mapped_address(family, ip)
          or times_listed(result, family, ip) == times_listed(spans, family, ip))
    }
  }

  spans.filter(span => not span.is_mapped())
}

// Leaves out the ranges of only IPv4-mapped addresses, whose senders are among the IPv4 ones. That
// waits until the ranges are joined, so that a wider one isn't cut in two.
pub fn groups(gathered: [Policy], parts: [Part]) -> List<Group> {
  proved require cover_everyone(gathered, parts)
  claim every family: Family {
    every ip: i128 {
      times = result.sum(group => times_listed(group.spans, family, ip))
      (times == if is_address(family, ip) { 1 } else { 0 })
        or (times == 0 and is_mapped_address(family, ip))
    }
  }

  claim every group in result {
    every family: Family {
      every ip: i128 {
        if times_listed(group.spans, family, ip) > 0 { group.fate.suits(gathered, family, ip) }
      }
    }
  }

  claim every group in result { group.is_about_senders() }

  var kept = List<Group>()
  found = groups_of_addresses(gathered, parts)
  for index, whole in found {
    invariant every family: Family {
      every ip: i128 {
        now = kept.sum(group => times_listed(group.spans, family, ip))
        was = found[..index].sum(group => times_listed(group.spans, family, ip))
        now == was or (0 <= now < was and is_mapped_address(family, ip))
      }
    }

    spans = without_mapped(whole.spans)
    if not spans.is_empty() { kept.push(Group { fate: whole.fate, spans }) }
  }

  kept
}
