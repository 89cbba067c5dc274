// Finds where a strict receiver would stop, though ours reads on (RFC 7208, sections 4.6 and 5).
// It only looks back over a reading that's finished, so it can't change a result.
import ./addresses { Family }
import ./fates { Part }
import ./policies { Policy, Position, lookup_budget, max_empty_lookups }
import ./reading { holds }
import ./receiver { places_of }
import ./senders { is_sender }
import ./strict_reading {
  enters_by_lookups, finds_nothing, holds_of_lookup, invalid_term_in, is_met, is_third_empty,
  is_third_empty_for, meets_no_stop,
}

pub table Reason | label: Str {
  invalid_term   | "an invalid term"
  many_hosts     | "more than ten mail hosts"
  alias_loop     | "a loop of CNAMEs"
  third_empty    | "a third lookup that finds nothing"
}

// `lead` is the way that the address came to the policy that has the term.
pub data Stop { lead: List<Position>, term: Text, reason: Reason }

// Returns which of the lookups in `trail` is the third to find nothing, if that's within the
// budget.
fn find_third_empty(gathered: [Policy], family: Family, trail: [Position]) -> Size? {
  claim every index: Int {
    (result is some(found) and found == index)
      == is_third_empty(gathered, family, places_of(trail), index)
  }

  var empty_count = 0
  for index, at in trail.first_items(lookup_budget) {
    invariant empty_count
      == places_of(trail)[..index].count(place => finds_nothing(gathered, family, place))
    invariant empty_count <= 2
    invariant every earlier in 0..index {
      not is_third_empty(gathered, family, places_of(trail), earlier)
    }

    :hosts(found) = gathered[at.policy].steps[at.step].action else continue
    if found.empty_for.has(family) { empty_count += 1 }
    if empty_count > max_empty_lookups { return index }
  }

  none
}

fn third_empty_of(gathered: [Policy], part: Part) -> Position? {
  proved require part.is_right(gathered)
  claim every at: Position {
    every ip: i128 {
      if holds(part.span, part.span.family, ip) {
        (result == at) == is_third_empty_for(gathered, part.span.family, ip, at)
      }
    }
  }

  part.trail[try find_third_empty(gathered, part.span.family, part.trail)]
}

// Returns each step that's the third to find nothing for some sender of the family, in order.
pub fn third_empty_lookups(gathered: [Policy], parts: [Part], family: Family) -> List<Position> {
  proved require fates.cover_everyone(gathered, parts)
  claim every at: Position {
    every ip: i128 {
      if is_sender(family, ip) and is_third_empty_for(gathered, family, ip, at) { result.has(at) }
    }
  }

  claim every at in result {
    any ip: i128 {
      is_sender(family, ip) and is_third_empty_for(gathered, family, ip, at)
    }
  }

  var steps = Set<Position>()
  for index, part in parts {
    invariant every done in parts[..index] {
      every at: Position {
        every ip: i128 {
          if holds(done.span, family, ip)
              and is_sender(family, ip)
              and is_third_empty_for(gathered, family, ip, at) {
            steps.has(at)
          }
        }
      }
    }

    invariant every at in steps {
      any ip: i128 {
        is_sender(family, ip) and is_third_empty_for(gathered, family, ip, at)
      }
    }

    // A sender with an IPv4-mapped address is among the IPv4 parts.
    if part.span.family != family or part.span.is_mapped() { continue }
    if third_empty_of(gathered, part) is some(at) { steps.add(at) }
  }

  prove every ip: i128 {
    if is_sender(family, ip) {
      any part in parts { holds(part.span, family, ip) }
    }
  }

  steps.keys().sorted_by(at => (at.policy, at.step))
}

// Returns the first place where a strict receiver would stop for the part's addresses. A permerror
// has none, since its mail bounces at any receiver.
pub fn first_stop(gathered: [Policy], part: Part) -> Stop? {
  proved require part.is_right(gathered)
  claim every ip: i128 {
    if holds(part.span, part.span.family, ip) and result is some(stop) {
      is_met(stop, gathered, part.span.family, ip)
    }
  }

  claim every ip: i128 {
    if holds(part.span, part.span.family, ip) {
      outcome = senders.real_answer(gathered, part.span.family, ip).outcome
      if outcome is :matched(_) | :no_match | :undecided {
        result is not none or meets_no_stop(gathered, part.span.family, ip)
      } else {
        result is none
      }
    }
  }

  if part.fate.verdict.outcome is :out_of_lookups | :in_loop | :broken | :invalid { return none }
  spec family = part.span.family
  prove every ip: i128 { enters_by_lookups(gathered, family, ip) } by {
    strict_reading.entering(gathered, family, ip)
  }

  if gathered[0].first_invalid is some(term) {
    return Stop { lead: [], term, reason: :invalid_term }
  }

  // This has a step in each policy that's open, ending with the latest lookup.
  var chain = List<Position>()
  third_empty = find_third_empty(gathered, part.span.family, part.trail)
  for index, at in part.trail {
    invariant every done in 0..index {
      (if reading.target_at(gathered, places_of(part.trail)[done]) is some(policy) {
        invalid_term_in(gathered, policy) is none
      })
        and every reason: Reason {
          not holds_of_lookup(gathered, family, places_of(part.trail), done, reason)
        }
    }

    chain.truncate(chain.find_where(open => open.policy == at.policy) else chain.size)
    chain.push(at)
    step = gathered[at.policy].steps[at.step]
    if step.action.target() is some(target) and gathered[target].first_invalid is some(term) {
      return Stop { lead: chain, term, reason: :invalid_term }
    }

    :hosts(found) = step.action else continue
    reason: Reason = if found.troubles.any(trouble => trouble is :many_hosts(_, _)) {
      :many_hosts
    } else if found.troubles.any(trouble => trouble is :alias_loop(_)) {
      :alias_loop
    } else if third_empty == index {
      :third_empty
    } else {
      continue
    }

    return Stop { lead: chain[..chain.size - 1], term: step.text, reason }
  }

  none
}
