// An address's answer depends on nothing but the terms that were read for it. So a match stands
// whatever happens later, in its own policy, in those around it or in any that come after.
import ./addresses { Family }
import ./policies { Policy, Step }
import ./reading {
  Place, all_places_read, answer, cost, places_read, read_steps, step_at, steps_of, target_at,
}
import ./receiver { Rules }

// An edit to one record can change the order in which the others are gathered. `numbers` has each
// policy's new number, which may be past the end if it's gone.
pub spec data Edit { before: [Policy], after: [Policy], numbers: [Size] }

pub spec fn Edit.keeps_policies_apart(self) -> Bool {
  every i in 0..@numbers.size {
    every j in 0..@numbers.size { i == j or @numbers[i] != @numbers[j] }
  }
}

spec fn Edit.is_same_step(self, step: Step, edited: Step) -> Bool {
  step.text == edited.text
    and step.qualifier == edited.qualifier
    and match (step.action, edited.action) {
      (:include(target), :include(moved)) | (:redirect(target), :redirect(moved)) =>
        target < @numbers.size and @numbers[target] == moved
      (:include(_), _) | (:redirect(_), _) => false
      else => step.action == edited.action
    }
}

// The same step is still at this place, or the policy still ends there.
pub spec fn Edit.leaves(self, place: Place) -> Bool {
  if place.policy >= @numbers.size { return false }
  edited = step_at(@after, Place { policy: @numbers[place.policy], index: place.index })
  step = step_at(@before, place) else return edited is none
  edited is some(other) and @is_same_step(step, other)
}

pub proof fn only_what_was_read_counts(change: Edit, rules: Rules, family: Family, ip: Int) {
  require change.numbers.first() == 0 and change.keeps_policies_apart()
  require every place in all_places_read(change.before, rules, family, ip) { change.leaves(place) }
  claim answer(change.after, rules, family, ip) == answer(change.before, rules, family, ip)

  reads_alike(change, rules, family, ip, [0], [0], Place { policy: 0, index: 0 }, 0)
}

proof fn reads_alike(
  change: Edit,
  rules: Rules,
  family: Family,
  ip: Int,
  open: [Size],
  open_after: [Size],
  start: Place,
  spent: Int,
) {
  require change.keeps_policies_apart()
  require every old_number in 0..change.numbers.size {
    open_after.has(change.numbers[old_number]) == any number in open { number == old_number }
  }

  require start.policy < change.numbers.size
  require 0 <= start.index <= steps_of(change.before, start.policy).size
  require start.index <= steps_of(change.after, change.numbers[start.policy]).size
  require every place in places_read(change.before, rules, family, ip, open, start, spent) {
    change.leaves(place)
  }

  decreases (max(rules.budget - spent, 0), steps_of(change.before, start.policy).size - start.index)

  spec steps = steps_of(change.before, start.policy)[start.index..]
  spec edited = steps_of(change.after, change.numbers[start.policy])[start.index..]
  claim read_steps(change.after, rules, family, ip, open_after, edited, spent)
    == read_steps(change.before, rules, family, ip, open, steps, spent)

  prove change.leaves(start)
  step = step_at(change.before, start) else return
  if step.action is :include(target) | :redirect(target)
      and spent < rules.budget
      and not open.has(target) {
    reads_alike(
      change,
      rules,
      family,
      ip,
      open + [target],
      open_after + [change.numbers[target]],
      Place { policy: target, index: 0 },
      spent + 1,
    )
  }

  alone = read_steps(change.before, rules, family, ip, open, [step], spent)
  if alone.outcome is :no_match and step.action is not :redirect(_) {
    next = Place { policy: start.policy, index: start.index + 1 }
    reads_alike(change, rules, family, ip, open, open_after, next, alone.lookups)
  }
}

spec fn cost_at(gathered: [Policy], place: Place) -> Int {
  if step_at(gathered, place) is some(step) { cost(step) } else { 0 }
}

// The promise above would be empty if everything counted as read. But the lookups that were read
// are just those that were paid for, and the reading of an address that matches ends with its
// match.
pub proof fn reading_ends_at_the_match(
  gathered: [Policy],
  rules: Rules,
  family: Family,
  ip: Int,
  open: [Size],
  start: Place,
  spent: Int,
) {
  require 0 <= start.index <= steps_of(gathered, start.policy).size and spent <= rules.budget
  decreases (rules.budget - spent, steps_of(gathered, start.policy).size - start.index)

  spec places = places_read(gathered, rules, family, ip, open, start, spent)
  spec settled = read_steps(
    gathered,
    rules,
    family,
    ip,
    open,
    steps_of(gathered, start.policy)[start.index..],
    spent,
  )
  claim spent + places.sum(place => cost_at(gathered, place)) == settled.lookups
  claim if settled.outcome is :matched(_) {
    places.last() is some(place)
      and step_at(gathered, place) is some(step)
      and step.action is :all | :network(_) | :hosts(_)
      and settled.chain.last() == step.text
  }

  claim settled.lookups <= rules.budget or settled.outcome is :out_of_lookups

  step = step_at(gathered, start) else return
  if step.action is :include(target) | :redirect(target)
      and spent < rules.budget
      and not open.has(target) {
    inside = Place { policy: target, index: 0 }
    reading_ends_at_the_match(gathered, rules, family, ip, open + [target], inside, spent + 1)
  }

  alone = read_steps(gathered, rules, family, ip, open, [step], spent)
  if alone.outcome is :no_match and step.action is not :redirect(_) {
    next = Place { policy: start.policy, index: start.index + 1 }
    reading_ends_at_the_match(gathered, rules, family, ip, open, next, alone.lookups)
  }
}

// An address that got an answer or an error read no unsupported term. So by the promise above, it
// would fare the same if each of those were replaced with anything at all.
pub proof fn no_answer_rests_on_a_guess(
  gathered: [Policy],
  rules: Rules,
  family: Family,
  ip: Int,
  open: [Size],
  start: Place,
  spent: Int,
) {
  require 0 <= start.index <= steps_of(gathered, start.policy).size and not rules.skips_unsupported
  decreases (max(rules.budget - spent, 0), steps_of(gathered, start.policy).size - start.index)

  spec settled = read_steps(
    gathered,
    rules,
    family,
    ip,
    open,
    steps_of(gathered, start.policy)[start.index..],
    spent,
  )
  claim if settled.outcome is not :undecided | :out_of_lookups {
    every place in places_read(gathered, rules, family, ip, open, start, spent) {
      not (step_at(gathered, place) is some(step) and step.action is :unsupported(_))
    }
  }

  step = step_at(gathered, start) else return
  if step.action is :include(target) | :redirect(target)
      and spent < rules.budget
      and not open.has(target) {
    inside = Place { policy: target, index: 0 }
    no_answer_rests_on_a_guess(gathered, rules, family, ip, open + [target], inside, spent + 1)
  }

  alone = read_steps(gathered, rules, family, ip, open, [step], spent)
  if alone.outcome is :no_match and step.action is not :redirect(_) {
    next = Place { policy: start.policy, index: start.index + 1 }
    no_answer_rests_on_a_guess(gathered, rules, family, ip, open, next, alone.lookups)
  }
}

// Unless it runs out or meets a loop, an address enters just the policies whose includes and
// redirects it reads.
pub proof fn policies_are_entered_by_lookups(
  gathered: [Policy],
  rules: Rules,
  family: Family,
  ip: Int,
  open: [Size],
  start: Place,
  spent: Int,
) {
  require 0 <= start.index <= steps_of(gathered, start.policy).size
  decreases (max(rules.budget - spent, 0), steps_of(gathered, start.policy).size - start.index)

  spec places = places_read(gathered, rules, family, ip, open, start, spent)
  spec settled = read_steps(
    gathered,
    rules,
    family,
    ip,
    open,
    steps_of(gathered, start.policy)[start.index..],
    spent,
  )
  claim places.has(start)
  claim every place in places {
    place.policy == start.policy or any way in places { target_at(gathered, way) == place.policy }
  }

  claim if settled.outcome is not :out_of_lookups | :in_loop {
    every way in places {
      if target_at(gathered, way) is some(policy) { places.has(Place { policy, index: 0 }) }
    }
  }

  step = step_at(gathered, start) else return
  if step.action is :include(target) | :redirect(target)
      and spent < rules.budget
      and not open.has(target) {
    inside = Place { policy: target, index: 0 }
    policies_are_entered_by_lookups(gathered, rules, family, ip, open + [target], inside, spent + 1)
  }

  alone = read_steps(gathered, rules, family, ip, open, [step], spent)
  if alone.outcome is :no_match and step.action is not :redirect(_) {
    next = Place { policy: start.policy, index: start.index + 1 }
    policies_are_entered_by_lookups(gathered, rules, family, ip, open, next, alone.lookups)
  }
}
