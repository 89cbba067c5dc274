// What one term stands for: the lookups that it takes, and the networks that it matches.
//
// These follow every include each time it comes up, so the policies must have no loop, and take no
// more than `max_lookups` in all.
import ./addresses { Family, Span }
import ./host_lookups { Trouble }
import ./policies { Policy, Step }
import ./receiver { Rules }

pub const max_lookups = 100

// This counts what's nested in the step too.
pub fn lookups(gathered: [Policy], step: Step) -> Int {
  target = step.action.target() else return if step.action.costs_lookup() { 1 } else { 0 }
  1 + gathered[target].steps.sum(inner => lookups(gathered, inner))
}

pub fn leads_to_unsupported(gathered: [Policy], step: Step) -> Bool {
  target = step.action.target() else return step.action is :unsupported(_)
  gathered[target].steps.any(inner => leads_to_unsupported(gathered, inner))
}

// Returns all that the file lacks for the step, and so `networks` leaves out.
pub fn missing(gathered: [Policy], step: Step) -> List<Trouble> {
  if step.action is :hosts(found) {
    return found.troubles.filter(trouble => trouble is :no_address(_) | :no_mail_host(_))
  }

  target = step.action.target() else return []
  gathered[target].steps.flat_map(inner => missing(gathered, inner))
}

// Returns the fewest networks that hold just the addresses that an `a`, `mx` or `include` matches.
// IPv4 comes first, and each family ascends.
pub fn networks(gathered: [Policy], step: Step) -> List<Span> {
  // Nothing leads back to the domain's own policy, so the step can be traced alone in its place.
  alone = [Policy { domain: gathered[0].domain, steps: [step] }] + gathered[1..]
  Family.all.flat_map(family => {
    receiver.trace(alone, Rules { budget: max_lookups }, family.everything())
      .chunks_by(range => range.verdict.outcome is :matched(_))
      .filter(run => run[0].verdict.outcome is :matched(_))
      .flat_map(run => Span { ..run[0].span, last: run[run.size - 1].span.last }.networks())
      .filter(network => not network.is_mapped())
  })
}
