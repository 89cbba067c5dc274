// A chain is the steps that lead from the domain's own policy to some term.
import ./policies { Policy, Position }

// Returns the shortest chain whose last step goes to this policy. It's empty for the domain's own.
pub fn to_policy(gathered: [Policy], policy: Size) -> List<Position> {
  var chain = List<Position>(), current = policy
  while gathered[current].reached_by is some(at) {
    chain.push(at)
    current = at.policy
  }

  chain.reverse()
  chain
}

pub fn describe(gathered: [Policy], chain: [Position]) -> Text {
  var text = gathered[0].domain
  for at in chain { text += " -> {gathered[at.policy].steps[at.step].text}" }
  text
}
