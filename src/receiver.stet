// Reads a policy as a mail receiver does (RFC 7208, section 4), for whole ranges of addresses.
//
// It traces one address, and notes how far the next ones would take the same path: up to the next
// edge of a network that it tested. The next trace starts there.
import ./addresses { Address, Span }
import ./policies { Policy, Position }
import ./reading { Answer, Place, holds }
import ./spf { Qualifier }

// A real receiver has a budget of ten and skips nothing. Other rules answer "what if".
pub data Rules { budget: u8 = policies.lookup_budget, skips_unsupported: Bool = false }

pub type Outcome =
  | matched(Qualifier)
  | no_match
  | out_of_lookups
  | in_loop
  | broken
  | invalid
  | undecided

// `chain` leads from the domain's own policy to the step that settled it. If that step was over the
// budget, `lookups` counts it.
pub data Verdict { outcome: Outcome, lookups: Int, chain: List<Position> = [] }

// `trail` has every lookup on the way to the verdict, in order, even inside includes that didn't
// match. It ends with the one that's over the budget, if any is.
pub data Range { span: Span, verdict: Verdict, trail: List<Position> }

// What one trace holds constant.
data Query { gathered: [Policy], rules: Rules, address: Address }

// Returns whether the network holds the address, and lowers `same_until` so that the answer is the
// same for every address up to it.
fn is_in(network: Span, address: Address, edit same_until: i128) -> Bool {
  proved require address.number <= same_until
  claim address.number <= same_until <= old same_until
  claim every ip: i128 {
    if address.number <= ip <= same_until { result == holds(network, address.family, ip) }
  }

  if network.family != address.family or network.last < address.number { return false }
  is_inside = network.first <= address.number
  same_until = min(same_until, if is_inside { network.last } else { network.first - 1 })
  is_inside
}

fn is_in_any(networks: [Span], address: Address, edit same_until: i128) -> Bool {
  proved require address.number <= same_until
  claim address.number <= same_until <= old same_until
  claim every ip: i128 {
    if address.number <= ip <= same_until {
      result == any network in networks { holds(network, address.family, ip) }
    }
  }

  for network in networks {
    if is_in(network, address, edit same_until) { return true }
  }

  false
}

spec fn Query.answer(self, ip: Int, open: [Size], steps: [policies.Step], spent: Int) -> Answer {
  reading.read_steps(@gathered, @rules, @address.family, ip, open, steps, spent)
}

spec fn Query.lookups_made(self, ip: Int, open: [Size], start: Place, spent: Int) -> [Place] {
  reading.lookups_made(@gathered, @rules, @address.family, ip, open, start, spent)
}

// The lookups from a step on are its own, those inside it and, if it settles nothing, those after
// it.
proof fn lookups_by_step(
  query: Query,
  open: [Size],
  start: Place,
  step: policies.Step,
  spent: Int,
) {
  require reading.step_at(query.gathered, start) == step
  claim every ip: i128 {
    own = if reading.cost(step) > 0 { [start] } else { [] }
    inside = if step.action is :include(target) | :redirect(target)
        and spent < query.rules.budget
        and not open.has(target) {
      query.lookups_made(ip, open + [target], Place { policy: target, index: 0 }, spent + 1)
    } else {
      []
    }

    alone = query.answer(ip, open, [step], spent)
    later = if alone.outcome is :no_match and step.action is not :redirect(_) {
      query.lookups_made(ip, open, Place { ..start, index: start.index + 1 }, alone.lookups)
    } else {
      []
    }

    query.lookups_made(ip, open, start, spent) == own + inside + later
  }
}

pub spec fn places_of(trail: [Position]) -> [Place] {
  trail.map(at => Place { policy: at.policy, index: at.step })
}

spec fn text_at(gathered: [Policy], at: Position) -> Text {
  reading.steps_of(gathered, at.policy).get(at.step)?.text else ""
}

pub spec fn Verdict.agrees_with(self, gathered: [Policy], answer: Answer) -> Bool {
  @outcome == answer.outcome
    and @lookups == answer.lookups
    and @chain.map(at => text_at(gathered, at)) == answer.chain
}

// `open` holds the policies that are being read, ending with this one. Coming back to one of those
// is a loop, but coming back to one that's finished isn't.
fn read_policy(
  query: Query,
  policy: Size,
  open: [Size],
  spent: Int,
  edit same_until: i128,
  edit trail: List<Position>,
) -> Verdict {
  proved require query.address.number <= same_until and spent <= query.rules.budget
  claim result.lookups <= query.rules.budget or result.outcome is :out_of_lookups
  claim query.address.number <= same_until <= old same_until
  claim every ip: i128 {
    if query.address.number <= ip <= same_until {
      result.agrees_with(
        query.gathered,
        query.answer(ip, open, reading.steps_of(query.gathered, policy), spent),
      )
    }
  }

  spec start = Place { policy, index: 0 }
  claim every ip: i128 {
    if query.address.number <= ip <= same_until {
      places_of(trail) == places_of(old trail) + query.lookups_made(ip, open, start, spent)
    }
  }

  var lookups = spent
  steps = query.gathered[policy].steps
  for index, step in steps {
    invariant lookups <= query.rules.budget
    invariant query.address.number <= same_until <= old same_until
    invariant every ip: i128 {
      if query.address.number <= ip <= same_until {
        query.answer(ip, open, steps, spent) == query.answer(ip, open, steps[index..], lookups)
      }
    }

    invariant every ip: i128 {
      if query.address.number <= ip <= same_until {
        places_of(old trail) + query.lookups_made(ip, open, start, spent)
          == places_of(trail) + query.lookups_made(ip, open, Place { policy, index }, lookups)
      }
    }

    proof lookups_by_step(query, open, Place { policy, index }, step, lookups)
    here = Position { policy, step: index }
    if step.action.costs_lookup() {
      lookups += 1
      trail.push(here)
      if lookups > query.rules.budget {
        return Verdict { outcome: :out_of_lookups, lookups, chain: [here] }
      }
    }

    outcome: Outcome = match step.action {
      :all => :matched(step.qualifier)
      :network(network) => {
        if not is_in(network, query.address, edit same_until) { continue }
        :matched(step.qualifier)
      }
      :hosts(found) => {
        if not is_in_any(found.networks, query.address, edit same_until) { continue }
        :matched(step.qualifier)
      }
      :include(target) | :redirect(target) if open.has(target) => :in_loop
      :include(target) => {
        inner = read_policy(query, target, open + [target], lookups, edit same_until, edit trail)
        lookups = inner.lookups

        // An include matches only if its policy passes the address, but its errors are ours too.
        outer: Outcome = match inner.outcome {
          :matched(:pass) => :matched(step.qualifier)
          :matched(_) | :no_match => continue
          else => inner.outcome
        }

        return Verdict { outcome: outer, lookups, chain: [here] + inner.chain }
      }
      :redirect(target) => {
        inner = read_policy(query, target, open + [target], lookups, edit same_until, edit trail)
        return Verdict { ..inner, chain: [here] + inner.chain }
      }
      :broken(_) => :broken
      :invalid(_) => :invalid
      :unsupported(_) if not query.rules.skips_unsupported => :undecided
      :unsupported(_) | :no_effect(_) => continue
    }

    return Verdict { outcome, lookups, chain: [here] }
  }

  Verdict { outcome: :no_match, lookups }
}

// Each range begins where the one before it ended, from the first address of `span` up to `last`.
pub spec fn tile(ranges: [Range], span: Span, last: Int) -> Bool {
  if ranges.size == 0 { return last == span.first - 1 }
  ranges[0].span.first == span.first
    and ranges[ranges.size - 1].span.last == last
    and (every i in 1..ranges.size { ranges[i].span.first == ranges[i - 1].span.last + 1 })
    and (every range in ranges { range.span.family == span.family })
}

// `every ip: Int` would cover just 64 bits, and so leave out nearly all of IPv6.
pub spec fn Range.is_right(self, gathered: [Policy], rules: Rules) -> Bool {
  every ip: i128 {
    if @span.first <= ip <= @span.last {
      @verdict.agrees_with(gathered, reading.answer(gathered, rules, @span.family, ip))
        and places_of(@trail) == reading.all_lookups_made(gathered, rules, @span.family, ip)
    }
  }
}

// Cuts `span` into ranges, in order, each with the verdict that all of its addresses get.
pub fn trace(gathered: [Policy], rules: Rules, span: Span) -> List<Range> {
  claim tile(result, span, span.last)
  claim every range in result { range.is_right(gathered, rules) }
  claim every ip: i128 {
    result.count(range => holds(range.span, span.family, ip))
      == if holds(span, span.family, ip) { 1 } else { 0 }
  }

  var ranges = List<Range>(), first = span.first
  loop {
    invariant every ip: i128 {
      ranges.count(range => holds(range.span, span.family, ip))
        == if span.first <= ip < first { 1 } else { 0 }
    }

    var last = span.last, trail = List<Position>()
    query = Query { gathered, rules, address: Address { family: span.family, number: first } }
    verdict = read_policy(query, 0, [0], 0, edit last, edit trail)
    ranges.push(Range { span: Span { family: span.family, first, last }, verdict, trail })
    if last == span.last { return ranges }
    first = last + 1
  }
}
