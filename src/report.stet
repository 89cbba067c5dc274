// Puts the report together: a summary, the expanded policy and the problems.
import ./expansion
import ./loops
import ./policies { Policy, lookup_budget }
import ./problems { Problem }

pub table Status | exit_code: u8 {
  sound          | 0
  faulty         | 1
  undecided      | 3
}

pub data Report { lines: List<Text>, status: Status }

// How many loops are listed for one group of policies, unless the full report is wanted.
const brief_loop_limit = 100

// A section with nothing in it is left out.
fn add_section(edit lines: List<Text>, heading: Str, body: [Text]) {
  if body.is_empty() { return }
  lines.append(["", heading])
  lines.extend(body)
}

fn lookups_summary(lookups: Int?) -> Text {
  total =
    lookups.map(count => count.with_noun("lookup", "lookups")) else "too many lookups to count"
  "Reading the whole policy takes {total}. A receiver allows {lookup_budget}."
}

fn status_of(found: [Problem]) -> Status {
  if found.any(problem => problem.kind is :in_loop | :broken | :invalid) { return :faulty }
  if found.any(problem => problem.kind is :unsupported) { :undecided } else { :sound }
}

pub fn on_policy(gathered: [Policy], is_full: Bool) -> Report {
  expanded = expansion.expand(gathered)
  found_loops = loops.find(gathered, if is_full { none } else { brief_loop_limit })
  found = problems.find(gathered, found_loops)
  var lines: List<Text> = [
    "SPF report for {gathered[0].domain}",
    "  {lookups_summary(expanded.lookups)}",
  ]
  var counts = List<Text>()
  for kind in problems.Kind.all {
    count = found.count(problem => problem.kind == kind)
    if count > 0 { counts.push(count.with_noun(kind.singular, kind.plural)) }
  }

  if not counts.is_empty() { lines.push("  Found {counts.join(", ")}.") }
  if not found_loops.is_complete {
    lines.push("  There are more loops among the same policies. Add --full to list them all.")
  }

  add_section(
    edit lines,
    "Expanded policy (lookups are numbered, with ! past the budget)",
    expanded.lines,
  )
  for kind in problems.Kind.all {
    var body = List<Text>()
    for problem in found {
      if problem.kind == kind {
        body.append(["  {problem.chain}", "      {problem.message}"])
      }
    }

    add_section(edit lines, kind.heading, body)
  }

  Report { lines, status: status_of(found) }
}
