// Sorts every sending address into groups that fare the same way, for the same reason.
import ./addresses { Family, Span }
import ./policies { Policy, lookup_budget }
import ./receiver { Rules, Verdict }

// When an address runs out of lookups or meets an unsupported term, the policy is read on by these
// rules, to learn what its owner meant for that address. They never change its real verdict.
pub const what_if_rules = Rules { budget: 100, skips_unsupported: true }

pub data Fate { verdict: Verdict, what_if: Verdict? = none }
pub data Group { fate: Fate, spans: List<Span> }

// In the report's order. An authorized sender is one that would pass if it had enough lookups.
pub table Standing | heading: Str {
  starved          | "Authorized senders that run out of lookups"
  at_risk          | "Authorized senders that run out of lookups, unless an unsupported term matches them"
  out_of_lookups   | "Other addresses that run out of lookups"
  in_error         | "Addresses that meet an error"
  undecided        | "Addresses that depend on an unsupported term"
  answered         | "Addresses that get an answer within the budget"
}

pub fn Fate.standing(self) -> Standing {
  passes_too_late =
    @what_if is some(meant) and meant.outcome is :matched(:pass) and meant.lookups > lookup_budget
  match @verdict.outcome {
    :out_of_lookups => if passes_too_late { :starved } else { :out_of_lookups }
    :undecided => if passes_too_late { :at_risk } else { :undecided }
    :in_loop | :broken | :invalid => :in_error
    :matched(_) | :no_match => :answered
  }
}

// Calls `handle` on each range of `span`, in order.
pub fn each_fate(gathered: [Policy], span: Span, handle: fn(Span, Fate)) {
  for range in receiver.trace(gathered, Rules {}, span) {
    if range.verdict.outcome is :out_of_lookups | :undecided {
      for part in receiver.trace(gathered, what_if_rules, range.span) {
        handle(part.span, Fate { verdict: range.verdict, what_if: part.verdict })
      }
    } else {
      handle(range.span, Fate { verdict: range.verdict })
    }
  }
}

// Drops a chain's final ip4 or ip6 term, so that the networks that one policy lists share a group.
fn without_network(gathered: [Policy], verdict: Verdict) -> Verdict {
  if verdict.chain.last() is some(at) and gathered[at.policy].steps[at.step].action is :network(_) {
    return Verdict { ..verdict, chain: verdict.chain[..verdict.chain.size - 1] }
  }

  verdict
}

// Spans arrive in order, so only the last one can touch the new one.
fn add_span(edit spans: List<Span>, span: Span) {
  if spans.last() is some(last) and last.family == span.family and last.last + 1 == span.first {
    spans[spans.size - 1] = Span { ..last, last: span.last }
  } else {
    spans.push(span)
  }
}

// The groups are in order of how many lookups they take, with those that pass first.
pub fn groups(gathered: [Policy]) -> List<Group> {
  var by_fate = Map<Fate, List<Span>>()
  for family in Family.all {
    each_fate(gathered, family.everything(), (span, fate) => {
      shared = Fate {
        verdict: without_network(gathered, fate.verdict),
        what_if: fate.what_if.map(verdict => without_network(gathered, verdict)),
      }

      add_span(edit by_fate.get_or_insert(shared, []), span)
    })
  }

  by_fate.map((fate, spans) => Group { fate, spans }).sorted_by(group => {
    meant = group.fate.what_if else group.fate.verdict
    (group.fate.verdict.lookups, meant.lookups, meant.outcome is not :matched(:pass))
  })
}
