// Reads a policy as a mail receiver does (RFC 7208, section 4), for whole ranges of addresses.
//
// It traces one address, and notes how far the next ones would take the same path: up to the next
// edge of a network that it tested. The next trace starts there.
import ./addresses { Address, Span }
import ./policies { Policy, Position }
import ./spf { Qualifier }

// A real receiver has a budget of ten and skips nothing. Other rules answer "what if".
pub data Rules { budget: u8 = policies.lookup_budget, skips_unsupported: Bool = false }

pub type Outcome =
  | matched(Qualifier)
  | no_match
  | out_of_lookups
  | in_loop
  | broken
  | invalid
  | undecided

// `chain` leads from the domain's own policy to the step that settled it. If that step was over the
// budget, `lookups` counts it.
pub data Verdict { outcome: Outcome, lookups: Int, chain: List<Position> = [] }

pub data Range { span: Span, verdict: Verdict }

// What one trace holds constant.
data Query { gathered: [Policy], rules: Rules, address: Address }

// Returns whether the network holds the address, and lowers `same_until` so that the answer is the
// same for every address up to it.
fn is_in(network: Span, address: Address, edit same_until: i128) -> Bool {
  if network.family != address.family or network.last < address.number { return false }
  is_inside = network.first <= address.number
  same_until = min(same_until, if is_inside { network.last } else { network.first - 1 })
  is_inside
}

fn is_in_any(networks: [Span], address: Address, edit same_until: i128) -> Bool {
  for network in networks {
    if is_in(network, address, edit same_until) { return true }
  }

  false
}

// `open` holds the policies that are being read, ending with this one. Coming back to one of those
// is a loop, but coming back to one that's finished isn't.
fn read_policy(
  query: Query,
  policy: Size,
  open: [Size],
  spent: Int,
  edit same_until: i128,
) -> Verdict {
  var lookups = spent
  for index, step in query.gathered[policy].steps {
    here = Position { policy, step: index }
    if step.action.costs_lookup() { lookups += 1 }
    if lookups > query.rules.budget {
      return Verdict { outcome: :out_of_lookups, lookups, chain: [here] }
    }

    outcome: Outcome = match step.action {
      :all => :matched(step.qualifier)
      :network(network) => {
        if not is_in(network, query.address, edit same_until) { continue }
        :matched(step.qualifier)
      }
      :hosts(networks) => {
        if not is_in_any(networks, query.address, edit same_until) { continue }
        :matched(step.qualifier)
      }
      :include(target) | :redirect(target) if open.has(target) => :in_loop
      :include(target) => {
        inner = read_policy(query, target, open + [target], lookups, edit same_until)
        lookups = inner.lookups

        // An include matches only if its policy passes the address, but its errors are ours too.
        outer: Outcome = match inner.outcome {
          :matched(:pass) => :matched(step.qualifier)
          :matched(_) | :no_match => continue
          else => inner.outcome
        }

        return Verdict { outcome: outer, lookups, chain: [here] + inner.chain }
      }
      :redirect(target) => {
        inner = read_policy(query, target, open + [target], lookups, edit same_until)
        return Verdict { ..inner, chain: [here] + inner.chain }
      }
      :broken(_) => :broken
      :invalid(_) => :invalid
      :unsupported(_) if not query.rules.skips_unsupported => :undecided
      :unsupported(_) | :other_modifier => continue
    }

    return Verdict { outcome, lookups, chain: [here] }
  }

  Verdict { outcome: :no_match, lookups }
}

// Cuts `span` into ranges, in order, each with the verdict that all of its addresses get.
pub fn trace(gathered: [Policy], rules: Rules, span: Span) -> List<Range> {
  var ranges = List<Range>(), first = span.first
  loop {
    var last = span.last
    query = Query { gathered, rules, address: Address { family: span.family, number: first } }
    verdict = read_policy(query, 0, [0], 0, edit last)
    ranges.push(Range { span: Span { family: span.family, first, last }, verdict })
    if last == span.last { return ranges }
    first = last + 1
  }
}
