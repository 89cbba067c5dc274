// Traces what becomes of every sending address, and what its policy meant for it if it got no
// answer.
import ./addresses { Family, Span }
import ./policies { Policy, Position, lookup_budget }
import ./reading { holds }
import ./receiver { Rules, Verdict }
import ./senders { is_address, meant_answer, real_answer, real_lookups }

// When an address runs out of lookups or meets an unsupported term, the policy is read on by these
// rules, to learn what its owner meant for that address. They never change its real verdict.
pub const what_if_rules = Rules { budget: 100, skips_unsupported: true }

pub data Fate { verdict: Verdict, what_if: Verdict? = none }

// `trail` has the lookups of the real reading, and none from reading on.
pub data Part { span: Span, fate: Fate, trail: List<Position> }

// In the report's order. An authorized sender is one that would pass if it had enough lookups.
pub table Standing | heading: Str {
  starved          | "Authorized senders that run out of lookups"
  at_risk          | "Authorized senders that run out of lookups, unless an unsupported term matches them"
  out_of_lookups   | "Other addresses that run out of lookups"
  in_error         | "Addresses that meet an error"
  undecided        | "Addresses that depend on an unsupported term"
  answered         | "Addresses that get an answer within the budget"
}

pub fn Fate.standing(self) -> Standing {
  passes_too_late =
    @what_if is some(meant) and meant.outcome is :matched(:pass) and meant.lookups > lookup_budget
  match @verdict.outcome {
    :out_of_lookups => if passes_too_late { :starved } else { :out_of_lookups }
    :undecided => if passes_too_late { :at_risk } else { :undecided }
    :in_loop | :broken | :invalid => :in_error
    :matched(_) | :no_match => :answered
  }
}

pub spec fn Fate.is_right(self, gathered: [Policy], family: Family, ip: Int) -> Bool {
  real = real_answer(gathered, family, ip)
  @verdict.agrees_with(gathered, real)
    and (@what_if is not none) == (real.outcome is :out_of_lookups | :undecided)
    and if @what_if is some(meant) {
      meant.agrees_with(gathered, meant_answer(gathered, family, ip))
    }
}

pub spec fn Part.is_right(self, gathered: [Policy]) -> Bool {
  every ip: i128 {
    if holds(@span, @span.family, ip) {
      @fate.is_right(gathered, @span.family, ip)
        and receiver.places_of(@trail) == real_lookups(gathered, @span.family, ip)
    }
  }
}

// Cuts `span` into parts, in order, each with the fate of all of its addresses.
pub fn of_span(gathered: [Policy], span: Span) -> List<Part> {
  claim every part in result { part.span.family == span.family and part.is_right(gathered) }
  claim every ip: i128 {
    result.count(part => holds(part.span, span.family, ip))
      == if holds(span, span.family, ip) { 1 } else { 0 }
  }

  var parts = List<Part>()
  ranges = receiver.trace(gathered, Rules {}, span)
  for index, range in ranges {
    invariant every part in parts { part.span.family == span.family and part.is_right(gathered) }
    invariant every ip: i128 {
      parts.count(part => holds(part.span, span.family, ip))
        == ranges[..index].count(done => holds(done.span, span.family, ip))
    }

    if range.verdict.outcome is :out_of_lookups | :undecided {
      pieces = receiver.trace(gathered, what_if_rules, range.span)
      parts.append(pieces.map(piece => Part {
        span: piece.span,
        fate: Fate { verdict: range.verdict, what_if: piece.verdict },
        trail: range.trail,
      }))
    } else {
      parts.push(Part {
        span: range.span,
        fate: Fate { verdict: range.verdict },
        trail: range.trail,
      })
    }
  }

  parts
}

// Every address is in just one of the parts, which has its fate.
pub spec fn cover_everyone(gathered: [Policy], parts: [Part]) -> Bool {
  (every part in parts { part.is_right(gathered) }) and every family: Family {
    every ip: i128 {
      parts.count(part => holds(part.span, family, ip))
        == if is_address(family, ip) { 1 } else { 0 }
    }
  }
}

pub fn everyone(gathered: [Policy]) -> List<Part> {
  claim cover_everyone(gathered, result)

  of_span(gathered, Family.v4.everything()) + of_span(gathered, Family.v6.everything())
}
