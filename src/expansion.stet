// Lays the policy out as a tree, with each included policy under the term that names it, and
// numbers the lookups in the order that they're read.
import ./policies { Policy, Position, Step, lookup_budget }

// `lookups` is none if the count is too large for an Int, as it can be when policies share
// includes at many levels.
pub data Expansion { lines: List<Text>, lookups: Int? }

// Deeper levels are numbered and not indented, so that a long chain stays readable.
const max_indented_levels = 12

data Frame { next: Position, lookups_inside: Int? = 0 }

type Walk {
  lines: List<Text> = [],
  lookups: Int? = 0,
  stack: List<Frame> = [],
  open: Set<Size> = Set(),         // the policies on the stack
  costs: Map<Size, Int?> = Map(),  // the lookups inside each policy that has been shown in full
}

fn sum(left: Int?, right: Int?) -> Int? { (try left).checked_add(try right) }

fn Walk.add_to_open_policy(edit self, count: Int?) {
  if @stack.is_empty() { return }
  edit frame = @stack[@stack.size - 1]
  frame.lookups_inside = sum(frame.lookups_inside, count)
}

fn Walk.spend(edit self, count: Int?) {
  @lookups = sum(@lookups, count)
  @add_to_open_policy(count)
}

fn Walk.is_over_budget(self) -> Bool { not (@lookups is some(count) and count <= lookup_budget) }

fn Walk.add_line(edit self, is_counted: Bool, text: Str) {
  number = if is_counted { @lookups.map(count => "{count}") else "many" } else { "" }
  mark = if is_counted and @is_over_budget() { "!" } else { " " }
  level = @stack.size
  indent = "  ".repeat(min(level, max_indented_levels))
  level_label = if level > max_indented_levels { "(level {level}) " } else { "" }
  @lines.push("{number.pad_start(4)}{mark} {indent}{level_label}{text}")
}

fn Walk.enter(edit self, policy: Size) {
  @stack.push(Frame { next: Position { policy, step: 0 } })
  @open.add(policy)
}

fn Walk.leave(edit self, policy: Policy) {
  for term in policy.unread {
    // A modifier such as exp= counts wherever it's written.
    remark = if term.meaning is :other_modifier { "" } else { "  [never read]" }
    @add_line(false, "{term.text}{remark}")
  }

  frame = @stack.pop() else panic("a policy is open")
  _ = @open.swap_remove(frame.next.policy)
  @costs[frame.next.policy] = frame.lookups_inside
  @add_to_open_policy(frame.lookups_inside)
}

// A policy that comes up again is shown again within the budget. Beyond it, only its cost is added,
// since showing every repeat could take exponentially many lines.
fn Walk.follow(edit self, step: Step, target: Size) {
  if @open.has(target) {
    @add_line(true, "{step.text}  [loop]")
  } else if @is_over_budget() and @costs.get(target) is some(cost) {
    inside =
      cost.map(count => count.with_noun("more lookup", "more lookups")) else "many more lookups"
    @add_line(true, "{step.text}  [shown above, with {inside} inside]")
    @spend(cost)
  } else {
    @add_line(true, step.text)
    @enter(target)
  }
}

fn Walk.visit(edit self, step: Step) {
  is_counted = step.action.costs_lookup()
  if is_counted { @spend(1) }
  remark = match step.action {
    :include(target) | :redirect(target) => return @follow(step, target)
    :hosts(found) if found.networks.is_empty() => "  [no addresses]"
    :hosts(found) => "  = {found.networks.map(span => span.describe()).join(", ")}"
    :broken(_) => "  [broken]"
    :unsupported(_) => "  [unsupported]"
    :invalid(_) => "  [invalid]"
    :all | :network(_) | :no_effect(_) => ""
  }

  @add_line(is_counted, "{step.text}{remark}")
}

pub fn expand(gathered: [Policy]) -> Expansion {
  var walk = Walk {}
  walk.add_line(false, gathered[0].domain)
  walk.enter(0)
  while walk.stack.last()?.next is some(at) {
    walk.stack[walk.stack.size - 1].next.step += 1
    policy = gathered[at.policy]
    if policy.steps.get(at.step) is some(step) { walk.visit(step) } else { walk.leave(policy) }
  }

  Expansion { lines: walk.lines, lookups: walk.lookups }
}
