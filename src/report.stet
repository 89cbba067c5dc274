// Puts the report together: a summary, the expanded policy, the problems and the address ranges.
import addr
import ./addresses { Family, Span }
import ./expansion
import ./fates { Standing }
import ./grouping { Group }
import ./loops
import ./policies { Policy, lookup_budget }
import ./problems { Problem }
import ./reading
import ./sender_text
import ./senders
import ./strict

pub table Status | exit_code: u8 {
  sound          | 0
  faulty         | 1
  undecided      | 3
}

pub data Report { lines: List<Text>, status: Status }

// How many loops are listed for one group of policies, unless the full report is wanted.
const brief_loop_limit = 100

const tree_heading = "Expanded policy (lookups are numbered, with ! past the budget)"

// A section with nothing in it is left out.
fn add_section(edit lines: List<Text>, heading: Str, body: [Text]) {
  if body.is_empty() { return }
  lines.append(["", heading])
  lines.extend(body)
}

fn lookups_summary(lookups: Int?, found: [Problem]) -> Text {
  // Each of these is counted as one lookup, but may lead to more.
  is_open_ended = found.any(problem => problem.kind is :in_loop | :broken | :unsupported)
  total = match lookups {
    some(count) if is_open_ended => "at least {count.with_noun("lookup", "lookups")}"
    some(count) => count.with_noun("lookup", "lookups")
    none => "too many lookups to count"
  }

  "Reading the whole policy takes {total}. A receiver allows {lookup_budget}."
}

fn range_count(groups: [Group], standing: Standing) -> Int {
  groups.filter(group => group.fate.standing() == standing).sum(group => group.spans.size)
}

fn ranges_run_out(count: Int) -> Text {
  verb = if count == 1 { "runs" } else { "run" }
  "{count.with_noun("range", "ranges")} of authorized senders {verb} out of lookups"
}

fn senders_summary(groups: [Group]) -> List<Text> {
  var lines = List<Text>()
  starved = range_count(groups, :starved)
  at_risk = range_count(groups, :at_risk)
  if starved > 0 {
    lines.push("{ranges_run_out(starved)}.")
  } else if range_count(groups, :out_of_lookups) > 0 {
    lines.push("Some addresses run out of lookups.")
  } else if groups.any(group => group.fate.verdict.outcome is :undecided) {
    lines.push("Some addresses depend on an unsupported term, so they can't be decided.")
  } else if groups.any(group => group.fate.verdict.outcome is :in_loop) {
    lines.push(
      "Some addresses enter a loop, which a receiver follows until it runs out of lookups."
    )
  } else {
    lines.push("No address runs out of lookups.")
  }

  if at_risk > 0 {
    lines.push("Unless an unsupported term matches first, {ranges_run_out(at_risk)}.")
  }

  lines
}

fn problems_summary(found: [Problem], has_every_loop: Bool) -> List<Text> {
  var counts = List<Text>(), lines = List<Text>()
  for kind in problems.Kind.all {
    count = found.count(problem => problem.kind == kind)
    if count > 0 { counts.push(count.with_noun(kind.singular, kind.plural)) }
  }

  if not counts.is_empty() { lines.push("Found {counts.join(", ")}.") }
  if not has_every_loop {
    lines.push("There are more loops among the same policies. Add --full to list them all.")
  }

  lines
}

// An entry is some terms or ranges, with what's said about them underneath.
fn entry(subjects: [Text], details: [Text]) -> List<Text> {
  subjects.map(subject => "  {subject}") + details.map(detail => "      {detail}")
}

fn add_problems(edit lines: List<Text>, gathered: [Policy], found: [Problem]) {
  for kind in problems.Kind.all {
    of_kind = found.filter(problem => problem.kind == kind)
    add_section(
      edit lines,
      kind.heading,
      of_kind.flat_map(problem => entry([problem.chain(gathered)], [problem.message])),
    )
  }
}

fn add_senders(edit lines: List<Text>, gathered: [Policy], groups: [Group], is_full: Bool) {
  has_unsupported = policies.has_unsupported(gathered)
  rest = Map.of(Family.all, family => (family, sender_text.group_of_the_rest(groups, family)))
  for standing in Standing.all {
    var body = List<Text>()
    for index, group in groups {
      if group.fate.standing() != standing { continue }
      ranges =
        sender_text.describe_spans(group.spans, family => not is_full and rest[family] == index)
      body.append(entry(ranges, sender_text.describe_fate(gathered, group.fate, has_unsupported)))
    }

    add_section(edit lines, standing.heading, body)
  }
}

fn status_of(found: [Problem], groups: [Group]) -> Status {
  if problems.has_fault(found) { return :faulty }
  if groups.any(group => group.fate.verdict.outcome is :out_of_lookups) { return :faulty }
  if groups.any(group => group.fate.verdict.outcome is :undecided) { :undecided } else { :sound }
}

pub fn on_policy(gathered: [Policy], is_full: Bool) -> Report {
  expanded = expansion.expand(gathered)
  found_loops = loops.find(gathered, if is_full { none } else { brief_loop_limit })
  parts = fates.everyone(gathered)
  found = problems.find(gathered, found_loops) + problems.empty_lookup_warnings(gathered, parts)
  groups = grouping.groups(gathered, parts)

  summary = [lookups_summary(expanded.lookups, found)]
    + senders_summary(groups)
    + problems_summary(found, found_loops.is_complete)
  var lines = ["SPF report for {gathered[0].domain}"] + entry(summary, [])
  add_section(edit lines, tree_heading, expanded.lines)
  add_problems(edit lines, gathered, found)
  add_senders(edit lines, gathered, groups, is_full)
  Report { lines, status: status_of(found, groups) }
}

// Reports on one sender. The status is sound if it passes, whatever is wrong later in the policy.
pub fn on_address(gathered: [Policy], sender: addr.Addr) -> Report {
  spec checked = addresses.Address.of(sender.unmapped())
  spec outcome = senders.real_answer(gathered, checked.family, checked.number).outcome
  claim (result.status.exit_code == 0) == (outcome is :matched(:pass))
  claim (result.status.exit_code == 3) == (outcome is :undecided)

  // A receiver checks ::ffff:192.0.2.1 as 192.0.2.1 (RFC 7208, section 5).
  address = addresses.Address.of(sender.unmapped())
  only = Span { family: address.family, first: address.number, last: address.number }
  [part] = fates.of_span(gathered, only) else panic("one address has one fate")
  prove reading.holds(only, only.family, address.number)
  var details = sender_text.describe_fate(gathered, part.fate, policies.has_unsupported(gathered))
  if strict.first_stop(gathered, part) is some(stop) {
    details.push(sender_text.describe_stop(gathered, stop))
  }

  Report {
    lines: ["SPF result for {gathered[0].domain}"] + entry([only.describe()], details),
    status: match part.fate.verdict.outcome {
      :matched(:pass) => :sound
      :undecided => :undecided
      :matched(_) | :no_match | :out_of_lookups | :in_loop | :broken | :invalid => :faulty
    },
  }
}
