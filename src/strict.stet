// Finds where a strict receiver would stop, though ours reads on (RFC 7208, sections 4.6 and 5).
// It only looks back over a reading that's finished, so it can't change a result.
import ./addresses { Family }
import ./policies { Policy, Position, lookup_budget, max_empty_lookups }
import ./reading { Place, holds }
import ./receiver { places_of }
import ./senders { Part }

pub table Reason | label: Str {
  invalid_term   | "an invalid term"
  many_hosts     | "more than ten mail hosts"
  alias_loop     | "a loop of CNAMEs"
  third_empty    | "a third lookup that finds nothing"
}

// `lead` is the way that the address came to the policy that has the term.
pub data Stop { lead: List<Position>, term: Text, reason: Reason }

pub spec fn finds_nothing(gathered: [Policy], family: Family, place: Place) -> Bool {
  reading.step_at(gathered, place)?.action is some(:hosts(found)) and found.empty_for.has(family)
}

// The limits are spelled out, so that the claims don't take them from the code.
pub spec fn is_third_empty(
  gathered: [Policy],
  family: Family,
  lookups: [Place],
  index: Int,
) -> Bool {
  0 <= index < min(lookups.size, 10)
    and finds_nothing(gathered, family, lookups[index])
    and lookups[..index].count(place => finds_nothing(gathered, family, place)) == 2
}

// Returns which of the lookups in `trail` is the third to find nothing, if that's within the
// budget.
fn find_third_empty(gathered: [Policy], family: Family, trail: [Position]) -> Size? {
  claim every index: Int {
    (result is some(found) and found == index)
      == is_third_empty(gathered, family, places_of(trail), index)
  }

  var empty_count = 0
  for index, at in trail.first_items(lookup_budget) {
    invariant empty_count
      == places_of(trail)[..index].count(place => finds_nothing(gathered, family, place))
    invariant empty_count <= 2
    invariant every earlier in 0..index {
      not is_third_empty(gathered, family, places_of(trail), earlier)
    }

    :hosts(found) = gathered[at.policy].steps[at.step].action else continue
    if found.empty_for.has(family) { empty_count += 1 }
    if empty_count > max_empty_lookups { return index }
  }

  none
}

pub spec fn is_sender(family: Family, ip: Int) -> Bool {
  senders.is_address(family, ip) and not addresses.is_mapped_address(family, ip)
}

pub spec fn is_third_empty_for(gathered: [Policy], family: Family, ip: Int, at: Position) -> Bool {
  lookups = senders.real_lookups(gathered, family, ip)
  any index in 0..lookups.size {
    is_third_empty(gathered, family, lookups, index)
      and lookups[index] == Place { policy: at.policy, index: at.step }
  }
}

fn third_empty_of(gathered: [Policy], part: Part) -> Position? {
  proved require part.is_right(gathered)
  claim every at: Position {
    every ip: i128 {
      if holds(part.span, part.span.family, ip) {
        (result == at) == is_third_empty_for(gathered, part.span.family, ip, at)
      }
    }
  }

  part.trail[try find_third_empty(gathered, part.span.family, part.trail)]
}

// Returns each step that's the third to find nothing for some sender of the family, in order.
pub fn third_empty_lookups(gathered: [Policy], parts: [Part], family: Family) -> List<Position> {
  proved require senders.cover_everyone(gathered, parts)
  claim every at: Position {
    every ip: i128 {
      if is_sender(family, ip) and is_third_empty_for(gathered, family, ip, at) { result.has(at) }
    }
  }

  claim every at in result {
    any ip: i128 {
      is_sender(family, ip) and is_third_empty_for(gathered, family, ip, at)
    }
  }

  var steps = Set<Position>()
  for index, part in parts {
    invariant every done in parts[..index] {
      every at: Position {
        every ip: i128 {
          if holds(done.span, family, ip)
              and is_sender(family, ip)
              and is_third_empty_for(gathered, family, ip, at) {
            steps.has(at)
          }
        }
      }
    }

    invariant every at in steps {
      any ip: i128 {
        is_sender(family, ip) and is_third_empty_for(gathered, family, ip, at)
      }
    }

    // A sender with an IPv4-mapped address is among the IPv4 parts.
    if part.span.family != family or part.span.is_mapped() { continue }
    prove holds(part.span, family, part.span.first) and holds(part.span, family, part.span.last)
    prove parts.count(other => holds(other.span, family, part.span.first)) > 0
    prove parts.count(other => holds(other.span, family, part.span.last)) > 0
    prove is_sender(family, part.span.first) or is_sender(family, part.span.last)
    if third_empty_of(gathered, part) is some(at) { steps.add(at) }
  }

  prove every ip: i128 {
    if is_sender(family, ip) {
      any part in parts { holds(part.span, family, ip) }
    }
  }

  steps.keys().sorted_by(at => (at.policy, at.step))
}

// Returns the first stop for an address that made the lookups in `trail`, and met no permerror.
pub fn first_stop(gathered: [Policy], family: Family, trail: [Position]) -> Stop? {
  if gathered[0].first_invalid is some(term) {
    return Stop { lead: [], term, reason: :invalid_term }
  }

  // This has a step in each policy that's open, ending with the latest lookup.
  var chain = List<Position>()
  third_empty = find_third_empty(gathered, family, trail)
  for index, at in trail {
    chain.truncate(chain.find_where(open => open.policy == at.policy) else chain.size)
    chain.push(at)
    step = gathered[at.policy].steps[at.step]
    if step.action.target() is some(target) and gathered[target].first_invalid is some(term) {
      return Stop { lead: chain, term, reason: :invalid_term }
    }

    :hosts(found) = step.action else continue
    reason: Reason = if found.has_many_hosts {
      :many_hosts
    } else if found.has_alias_loop {
      :alias_loop
    } else if third_empty == index {
      :third_empty
    } else {
      continue
    }

    return Stop { lead: chain[..chain.size - 1], term: step.text, reason }
  }

  none
}
