// The harms that must never happen, proved of the plain reading in reading.stet, and so of the
// ranges that receiver.stet traces. Each holds at any depth of includes.
import ./addresses { Family }
import ./policies { Policy, Step }
import ./reading { cost, read_steps, steps_of }
import ./receiver { Rules }

// Once some terms have settled an address, nothing that's written after them changes its result.
pub proof fn later_terms_change_nothing(
  gathered: [Policy],
  rules: Rules,
  family: Family,
  ip: Int,
  open: [Size],
  steps: [Step],
  later: [Step],
  spent: Int,
) {
  decreases steps.size

  spec settled = read_steps(gathered, rules, family, ip, open, steps, spent)
  claim if settled.outcome is not :no_match {
    read_steps(gathered, rules, family, ip, open, steps + later, spent) == settled
  }
}

// Suppose that a receiver with a larger budget settles an address. If that took no more than our
// budget, we give the same result, and otherwise we say that it's out of lookups.
pub proof fn only_the_lookups_needed_count(
  gathered: [Policy],
  rules: Rules,
  generous: Rules,
  family: Family,
  ip: Int,
  open: [Size],
  steps: [Step],
  spent: Int,
) {
  require spent <= rules.budget <= generous.budget
  require rules.skips_unsupported == generous.skips_unsupported
  decreases (rules.budget - spent, steps.size)

  spec ours = read_steps(gathered, rules, family, ip, open, steps, spent)
  spec theirs = read_steps(gathered, generous, family, ip, open, steps, spent)
  claim if theirs.lookups <= rules.budget { ours == theirs and ours.outcome is not :out_of_lookups }
  claim if theirs.lookups > rules.budget {
    ours.outcome is :out_of_lookups and ours.lookups == rules.budget + 1
  }
}

// Skipping unsupported terms makes no difference to an address that doesn't meet one.
pub proof fn skipping_changes_only_the_undecided(
  gathered: [Policy],
  budget: u8,
  family: Family,
  ip: Int,
  open: [Size],
  steps: [Step],
  spent: Int,
) {
  decreases (max(budget - spent, 0), steps.size)

  spec strict =
    read_steps(gathered, Rules { budget, skips_unsupported: false }, family, ip, open, steps, spent)
  spec lax =
    read_steps(gathered, Rules { budget, skips_unsupported: true }, family, ip, open, steps, spent)
  claim if strict.outcome is not :undecided { lax == strict }
}

// If the policies can be ranked so that each leads only to higher ones, there's no real loop. Then
// no address is said to meet one, however often a policy is reached.
pub proof fn no_false_loop(
  gathered: [Policy],
  rules: Rules,
  family: Family,
  ip: Int,
  open: [Size],
  steps: [Step],
  spent: Int,
  ranks: [Int],
  rank: Int,
) {
  require ranks.size == gathered.size
  require every number, policy in gathered { leads_higher(policy.steps, ranks, ranks[number]) }
  require leads_higher(steps, ranks, rank)
  require every number in open { number < ranks.size and ranks[number] <= rank }
  decreases (max(rules.budget - spent, 0), steps.size)
  claim read_steps(gathered, rules, family, ip, open, steps, spent).outcome is not :in_loop

  if steps.size == 0 or spent + cost(steps[0]) > rules.budget { return }
  lookups = spent + cost(steps[0])
  if steps[0].action is :include(target) | :redirect(target) {
    inner = steps_of(gathered, target)
    no_false_loop(
      gathered,
      rules,
      family,
      ip,
      open + [target],
      inner,
      lookups,
      ranks,
      ranks[target],
    )
    after = read_steps(gathered, rules, family, ip, open + [target], inner, lookups).lookups
    no_false_loop(gathered, rules, family, ip, open, steps[1..], after, ranks, rank)
  }

  no_false_loop(gathered, rules, family, ip, open, steps[1..], lookups, ranks, rank)
}

spec fn leads_higher(steps: [Step], ranks: [Int], rank: Int) -> Bool {
  every step in steps {
    if step.action is :include(target) | :redirect(target) {
      target < ranks.size and ranks[target] > rank
    }
  }
}

// Reading some terms again costs as much as it did the first time, if the budget lasts. Other
// includes may lead to them the second time, so long as neither reading meets a loop.
pub proof fn a_repeat_costs_the_same(
  gathered: [Policy],
  rules: Rules,
  family: Family,
  ip: Int,
  open: [Size],
  open_again: [Size],
  steps: [Step],
  spent: Int,
  spent_again: Int,
) {
  decreases (max(rules.budget - spent, 0), steps.size)

  spec first = read_steps(gathered, rules, family, ip, open, steps, spent)
  spec again = read_steps(gathered, rules, family, ip, open_again, steps, spent_again)
  spec meets_loop = first.outcome is :in_loop or again.outcome is :in_loop
  claim if first.outcome is not :out_of_lookups
      and again.outcome is not :out_of_lookups
      and (open == open_again or not meets_loop) {
    again.outcome == first.outcome and again.lookups - spent_again == first.lookups - spent
  }
}
