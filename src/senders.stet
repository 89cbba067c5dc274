// Sorts every sending address into groups that fare the same way, for the same reason.
import ./addresses { Family, Span }
import ./policies { Policy, lookup_budget }
import ./reading { Answer, holds }
import ./receiver { Rules, Verdict }

// When an address runs out of lookups or meets an unsupported term, the policy is read on by these
// rules, to learn what its owner meant for that address. They never change its real verdict.
pub const what_if_rules = Rules { budget: 100, skips_unsupported: true }

pub data Fate { verdict: Verdict, what_if: Verdict? = none }
pub data Part { span: Span, fate: Fate }
pub data Group { fate: Fate, spans: List<Span> }

// In the report's order. An authorized sender is one that would pass if it had enough lookups.
pub table Standing | heading: Str {
  starved          | "Authorized senders that run out of lookups"
  at_risk          | "Authorized senders that run out of lookups, unless an unsupported term matches them"
  out_of_lookups   | "Other addresses that run out of lookups"
  in_error         | "Addresses that meet an error"
  undecided        | "Addresses that depend on an unsupported term"
  answered         | "Addresses that get an answer within the budget"
}

pub fn Fate.standing(self) -> Standing {
  passes_too_late =
    @what_if is some(meant) and meant.outcome is :matched(:pass) and meant.lookups > lookup_budget
  match @verdict.outcome {
    :out_of_lookups => if passes_too_late { :starved } else { :out_of_lookups }
    :undecided => if passes_too_late { :at_risk } else { :undecided }
    :in_loop | :broken | :invalid => :in_error
    :matched(_) | :no_match => :answered
  }
}

// The budgets are spelled out in these two, so that the claims don't take them from the code.
pub spec fn real_answer(gathered: [Policy], family: Family, ip: Int) -> Answer {
  reading.answer(gathered, Rules { budget: 10, skips_unsupported: false }, family, ip)
}

pub spec fn meant_answer(gathered: [Policy], family: Family, ip: Int) -> Answer {
  reading.answer(gathered, Rules { budget: 100, skips_unsupported: true }, family, ip)
}

pub spec fn Fate.is_right(self, gathered: [Policy], family: Family, ip: Int) -> Bool {
  real = real_answer(gathered, family, ip)
  @verdict.agrees_with(gathered, real)
    and (@what_if is not none) == (real.outcome is :out_of_lookups | :undecided)
    and if @what_if is some(meant) {
      meant.agrees_with(gathered, meant_answer(gathered, family, ip))
    }
}

pub spec fn Part.is_right(self, gathered: [Policy]) -> Bool {
  every ip: i128 {
    if holds(@span, @span.family, ip) { @fate.is_right(gathered, @span.family, ip) }
  }
}

// Cuts `span` into parts, in order, each with the fate of all of its addresses.
pub fn fates(gathered: [Policy], span: Span) -> List<Part> {
  claim every part in result { part.span.family == span.family and part.is_right(gathered) }
  claim every ip: i128 {
    result.count(part => holds(part.span, span.family, ip))
      == if holds(span, span.family, ip) { 1 } else { 0 }
  }

  var parts = List<Part>()
  ranges = receiver.trace(gathered, Rules {}, span)
  for index, range in ranges {
    invariant every part in parts { part.span.family == span.family and part.is_right(gathered) }
    invariant every ip: i128 {
      parts.count(part => holds(part.span, span.family, ip))
        == ranges[..index].count(done => holds(done.span, span.family, ip))
    }

    if range.verdict.outcome is :out_of_lookups | :undecided {
      pieces = receiver.trace(gathered, what_if_rules, range.span)
      parts.append(pieces.map(piece => Part {
        span: piece.span,
        fate: Fate { verdict: range.verdict, what_if: piece.verdict },
      }))
    } else {
      parts.push(Part { span: range.span, fate: Fate { verdict: range.verdict } })
    }
  }

  parts
}

// Drops a chain's final ip4 or ip6 term, so that the networks that one policy lists share a group.
fn without_network(gathered: [Policy], verdict: Verdict) -> Verdict {
  if verdict.chain.last() is some(at) and gathered[at.policy].steps[at.step].action is :network(_) {
    return Verdict { ..verdict, chain: verdict.chain[..verdict.chain.size - 1] }
  }

  verdict
}

// Spans arrive in order, so only the last one can touch the new one.
fn add_span(edit spans: List<Span>, span: Span) {
  if spans.last() is some(last) and last.family == span.family and last.last + 1 == span.first {
    spans[spans.size - 1] = Span { ..last, last: span.last }
  } else {
    spans.push(span)
  }
}

// The groups are in order of how many lookups they take, with those that pass first.
pub fn groups(gathered: [Policy]) -> List<Group> {
  var by_fate = Map<Fate, List<Span>>()
  for family in Family.all {
    for part in fates(gathered, family.everything()) {
      fate = part.fate
      shared = Fate {
        verdict: without_network(gathered, fate.verdict),
        what_if: fate.what_if.map(verdict => without_network(gathered, verdict)),
      }

      add_span(edit by_fate.get_or_insert(shared, []), part.span)
    }
  }

  by_fate.map((fate, spans) => Group { fate, spans }).sorted_by(group => {
    meant = group.fate.what_if else group.fate.verdict
    (group.fate.verdict.lookups, meant.lookups, meant.outcome is not :matched(:pass))
  })
}
