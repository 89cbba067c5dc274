// What a receiver makes of one address, stated as plainly as possible. None of this is built:
// receiver.stet is proved to agree with it, and promises.stet says what follows from it.
import ./addresses { Family, Span }
import ./policies { Policy, Step }
import ./receiver { Outcome, Rules }

// `chain` is the terms, as they're written, that lead to the one that settled it.
pub spec data Answer { outcome: Outcome, lookups: Int, chain: [Text] }

pub spec fn holds(network: Span, family: Family, ip: Int) -> Bool {
  network.family == family and network.first <= ip <= network.last
}

pub spec fn cost(step: Step) -> Int {
  if step.action is :network(_) | :all | :invalid(_) | :no_effect(_) { 0 } else { 1 }
}

pub spec fn steps_of(gathered: [Policy], policy: Size) -> [Step] {
  if policy < gathered.size { gathered[policy].steps } else { [] }
}

// Reads `steps` from left to right, having spent some lookups, inside the policies in `open`.
pub spec fn read_steps(
  gathered: [Policy],
  rules: Rules,
  family: Family,
  ip: Int,
  open: [Size],
  steps: [Step],
  spent: Int,
) -> Answer {
  decreases (max(rules.budget - spent, 0), steps.size)
  claim result.lookups >= spent

  if steps.size == 0 {
    return Answer { outcome: :no_match, lookups: spent, chain: [] }
  }

  step = steps[0]
  var lookups = spent + cost(step), chain: [Text] = [step.text]
  if lookups > rules.budget { return Answer { outcome: :out_of_lookups, lookups, chain } }
  var is_match = false
  match step.action {
    :all => is_match = true
    :network(network) => is_match = holds(network, family, ip)
    :hosts(found) => is_match = any network in found.networks { holds(network, family, ip) }
    :include(target) | :redirect(target) => {
      if open.has(target) { return Answer { outcome: :in_loop, lookups, chain } }
      inner = read_steps(
        gathered,
        rules,
        family,
        ip,
        open + [target],
        steps_of(gathered, target),
        lookups,
      )
      lookups = inner.lookups
      chain = [step.text] + inner.chain
      if step.action is :redirect(_) or inner.outcome is not :matched(_) | :no_match {
        return Answer { outcome: inner.outcome, lookups, chain }
      }

      is_match = inner.outcome is :matched(:pass)
    }
    :broken(_) => return Answer { outcome: :broken, lookups, chain }
    :invalid(_) => return Answer { outcome: :invalid, lookups, chain }
    :unsupported(_) => if not rules.skips_unsupported {
      return Answer { outcome: :undecided, lookups, chain }
    }
    :no_effect(_) => {}
  }

  if is_match {
    return Answer { outcome: :matched(step.qualifier), lookups, chain }
  }

  read_steps(gathered, rules, family, ip, open, steps[1..], lookups)
}

pub spec fn answer(gathered: [Policy], rules: Rules, family: Family, ip: Int) -> Answer {
  read_steps(gathered, rules, family, ip, [0], steps_of(gathered, 0), 0)
}

// A step of a policy. The index after its last step stands for its end.
pub spec data Place { policy: Size, index: Int }

pub spec fn step_at(gathered: [Policy], place: Place) -> Step? {
  steps_of(gathered, place.policy).get(place.index)
}

pub spec fn target_at(gathered: [Policy], place: Place) -> Size? {
  if step_at(gathered, place) is some(step) { step.action.target() } else { none }
}

// Lists all that's looked at for one address, from `start` on. It stops where the address is
// settled, so it has neither the terms after a match nor the policies that only they lead to.
pub spec fn places_read(
  gathered: [Policy],
  rules: Rules,
  family: Family,
  ip: Int,
  open: [Size],
  start: Place,
  spent: Int,
) -> [Place] {
  decreases (
    max(rules.budget - spent, 0),
    max(steps_of(gathered, start.policy).size - start.index, 0),
  )

  step = step_at(gathered, start) else return [start]
  inside = if step.action is :include(target) | :redirect(target)
      and spent < rules.budget
      and not open.has(target) {
    places_read(
      gathered,
      rules,
      family,
      ip,
      open + [target],
      Place { policy: target, index: 0 },
      spent + 1,
    )
  } else {
    []
  }

  alone = read_steps(gathered, rules, family, ip, open, [step], spent)
  if alone.outcome is not :no_match or step.action is :redirect(_) { return [start] + inside }
  next = Place { policy: start.policy, index: start.index + 1 }
  [start] + inside + places_read(gathered, rules, family, ip, open, next, alone.lookups)
}

pub spec fn all_places_read(gathered: [Policy], rules: Rules, family: Family, ip: Int) -> [Place] {
  places_read(gathered, rules, family, ip, [0], Place { policy: 0, index: 0 }, 0)
}

// Lists the steps that cost a lookup, of those that are read from `start` on.
pub spec fn lookups_made(
  gathered: [Policy],
  rules: Rules,
  family: Family,
  ip: Int,
  open: [Size],
  start: Place,
  spent: Int,
) -> [Place] {
  places_read(gathered, rules, family, ip, open, start, spent)
    .filter(place => step_at(gathered, place) is some(step) and cost(step) > 0)
}

pub spec fn all_lookups_made(gathered: [Policy], rules: Rules, family: Family, ip: Int) -> [Place] {
  lookups_made(gathered, rules, family, ip, [0], Place { policy: 0, index: 0 }, 0)
}
