// A chain is the steps that lead from the domain's own policy to some term.
import ./policies { Policy, Position, is_linked, leads_to }

// The chain begins in the domain's own policy, and each step leads to the next, or lastly to `end`.
pub spec fn is_real(gathered: [Policy], chain: [Position], end: Size) -> Bool {
  (chain.first()?.policy else end) == 0 and every index, at in chain {
    leads_to(gathered, at, chain.get(index + 1)?.policy else end)
  }
}

// Returns the shortest chain whose last step goes to this policy. It's empty for the domain's own.
pub fn to_policy(gathered: [Policy], policy: Size) -> List<Position> {
  claim if is_linked(gathered) { is_real(gathered, result, policy) }

  var chain = List<Position>(), current = policy
  while gathered[current].reached_by is some(at) {
    invariant current == (chain.last()?.policy else policy)
    invariant if is_linked(gathered) {
      every index, step in chain {
        leads_to(gathered, step, if index == 0 { policy } else { chain[index - 1].policy })
      }
    }

    chain.push(at)
    current = at.policy
  }

  chain.reverse()
  chain
}

pub fn describe(gathered: [Policy], chain: [Position]) -> Text {
  var text = gathered[0].domain
  for at in chain { text += " -> {gathered[at.policy].steps[at.step].text}" }
  text
}
