// Finds where a strict receiver would stop, though ours reads on (RFC 7208, sections 4.6 and 5).
// It only looks back over a reading that's finished, so it can't change a result.
import ./policies { Policy, Position }

pub table Reason | label: Str {
  invalid_term   | "an invalid term"
  many_hosts     | "more than ten mail hosts"
  alias_loop     | "a loop of CNAMEs"
}

// `lead` is the way that the address came to the policy that has the term.
pub data Stop { lead: List<Position>, term: Text, reason: Reason }

// Returns the first stop for an address that made the lookups in `trail`, and met no permerror.
pub fn first_stop(gathered: [Policy], trail: [Position]) -> Stop? {
  if gathered[0].first_invalid is some(term) {
    return Stop { lead: [], term, reason: :invalid_term }
  }

  // This has a step in each policy that's open, ending with the latest lookup.
  var chain = List<Position>()
  for at in trail {
    chain.truncate(chain.find_where(open => open.policy == at.policy) else chain.size)
    chain.push(at)
    step = gathered[at.policy].steps[at.step]
    if step.action.target() is some(target) and gathered[target].first_invalid is some(term) {
      return Stop { lead: chain, term, reason: :invalid_term }
    }

    :hosts(found) = step.action else continue
    reason: Reason = if found.has_many_hosts {
      :many_hosts
    } else if found.has_alias_loop {
      :alias_loop
    } else {
      continue
    }

    return Stop { lead: chain[..chain.size - 1], term: step.text, reason }
  }

  none
}
