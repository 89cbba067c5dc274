// Finds where a strict receiver would stop, though ours reads on (RFC 7208, sections 4.6 and 5).
// It only looks back over a reading that's finished, so it can't change a result.
import ./addresses { Family }
import ./policies { Policy, Position, lookup_budget, max_empty_lookups }
import ./senders { Part }

pub table Reason | label: Str {
  invalid_term   | "an invalid term"
  many_hosts     | "more than ten mail hosts"
  alias_loop     | "a loop of CNAMEs"
  third_empty    | "a third lookup that finds nothing"
}

// `lead` is the way that the address came to the policy that has the term.
pub data Stop { lead: List<Position>, term: Text, reason: Reason }

// Returns which of the lookups in `trail` is the third to find nothing, if that's within the
// budget.
fn find_third_empty(gathered: [Policy], family: Family, trail: [Position]) -> Size? {
  var empty_count = 0
  for index, at in trail.first_items(lookup_budget) {
    :hosts(found) = gathered[at.policy].steps[at.step].action else continue
    if found.empty_for.has(family) { empty_count += 1 }
    if empty_count > max_empty_lookups { return index }
  }

  none
}

// Returns each step that's the third to find nothing for some sender of the family, in order.
pub fn third_empty_lookups(gathered: [Policy], parts: [Part], family: Family) -> List<Position> {
  var steps = Set<Position>()
  for part in parts {
    // A sender with an IPv4-mapped address is among the IPv4 parts.
    if part.span.family != family or part.span.is_mapped() { continue }
    if find_third_empty(gathered, family, part.trail) is some(index) {
      steps.add(part.trail[index])
    }
  }

  steps.keys().sorted_by(at => (at.policy, at.step))
}

// Returns the first stop for an address that made the lookups in `trail`, and met no permerror.
pub fn first_stop(gathered: [Policy], family: Family, trail: [Position]) -> Stop? {
  if gathered[0].first_invalid is some(term) {
    return Stop { lead: [], term, reason: :invalid_term }
  }

  // This has a step in each policy that's open, ending with the latest lookup.
  var chain = List<Position>()
  third_empty = find_third_empty(gathered, family, trail)
  for index, at in trail {
    chain.truncate(chain.find_where(open => open.policy == at.policy) else chain.size)
    chain.push(at)
    step = gathered[at.policy].steps[at.step]
    if step.action.target() is some(target) and gathered[target].first_invalid is some(term) {
      return Stop { lead: chain, term, reason: :invalid_term }
    }

    :hosts(found) = step.action else continue
    reason: Reason = if found.has_many_hosts {
      :many_hosts
    } else if found.has_alias_loop {
      :alias_loop
    } else if third_empty == index {
      :third_empty
    } else {
      continue
    }

    return Stop { lead: chain[..chain.size - 1], term: step.text, reason }
  }

  none
}
