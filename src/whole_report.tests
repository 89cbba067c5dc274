// Runs the real main on generated worlds, reads what it prints, and compares that with the plain
// receiver. The wording is spelled out again here, so that a slip in the program's isn't shared.
import addr { Addr }
import server/scenarios { run_command }
import ./commands
import ./fates { Standing }
import ./fixtures
import ./model { Check, Sender }
import ./printout { Printout, Range, Subject }
import ./report
import ./worlds { Drawn, Term, World, root }

table heading_of(standing: Standing) -> Str {
  :starved        => "Authorized senders that run out of lookups"
  :at_risk        => "Authorized senders that run out of lookups, unless an unsupported term matches them"
  :out_of_lookups => "Other addresses that run out of lookups"
  :in_error       => "Addresses that meet an error"
  :undecided      => "Addresses that depend on an unsupported term"
  :answered       => "Addresses that get an answer within the budget"
}

fn chain_text(chain: [Term]) -> Text { root + chain.map(term => " -> {term.text}").join("") }

fn check_text(checked: Check) -> Text {
  chain = chain_text(checked.chain)
  cost = if checked.lookups == 1 { "1 lookup" } else { "{checked.lookups} lookups" }
  match checked.ending {
    :matched(given) => "{given} after {cost}, by {chain}"
    :no_match => "neutral after {cost}, as nothing matches in {chain}"
    :out_of_lookups if checked.lookups == 101 => "still no answer after 100 lookups"
    :out_of_lookups => "permerror: out of lookups at {chain}"
    :in_loop => "permerror: a loop at {chain}"
    :broken => "permerror: no policy to read at {chain}"
    :invalid => "permerror: an invalid term at {chain}"
    :undecided => "undecided: an unsupported term at {chain}"
  }
}

fn details(world: World, sender: Sender, shown: fn(Check) -> Check) -> List<Text> {
  actual = check_text(shown(sender.actual))
  meant = sender.meant else return [actual]
  condition = if sender.actual.ending is :out_of_lookups {
    has_unsupported =
      model.reached(world).any(found => found.is_read and found.term.meaning is :unsupported)
    "with more lookups" + if has_unsupported { ", if no unsupported term matches" } else { "" }
  } else {
    "if no unsupported term matches"
      + if meant.lookups > 10 { ", it runs out of lookups, and with more" } else { "" }
  }

  [actual, "{condition}: {check_text(shown(meant))}"]
}

// One line of ranges, with all that the report says of it.
data Line { subject: Subject, heading: Text, details: List<Text> }

fn lines_of(printed: Printout) -> List<Line> {
  Standing.all.flat_map(standing => {
    heading = heading_of(standing)
    printed.entries(heading).flat_map(entry => {
      entry.subjects.map(text => Line {
        subject: Subject.of(text),
        heading,
        details: entry.details,
      })
    })
  })
}

// Returns the position of the one line that speaks for this address.
fn line_for(lines: [Line], ip: Addr) -> Size {
  var listed = List<Size>(), the_rest = List<Size>()
  for index, line in lines {
    match line.subject {
      :listed(range) => if range.holds(ip) { listed.push(index) }
      :the_rest(family, _) => if family.holds(ip) { the_rest.push(index) }
    }
  }

  holders = if listed.is_empty() { the_rest } else { listed }
  expect holders.size == 1
  holders[0]
}

// Both the real results and the printed ones stay the same between these, so they stand for every
// sender. They're in order, with an IPv4-mapped address as the IPv4 sender that it is.
fn edges_in(world: World, lines: [Line]) -> List<Addr> {
  var edges = Set.of(world.edges())
  for line in lines {
    if line.subject is :listed(range) { edges.extend(worlds.edges_of(range.first, range.last)) }
  }

  var sorted = Set.of(edges.map(ip => ip.unmapped())).keys()
  sorted.sort_with((left, right) => left.is_before(right))
  sorted
}

// Returns how many unbroken ranges each line turned out to stand for.
fn check_ranges(world: World, lines: [Line]) -> List<Int> {
  edges = edges_in(world, lines)
  for ip in edges {
    line = lines[line_for(lines, ip)]
    sender = model.sender(world, ip)
    expect (ip, line.heading[..]) == (ip, heading_of(sender.standing))
    expect (ip, line.details) == (ip, details(world, sender, checked => model.as_grouped(checked)))
  }

  runs =
    edges.chunks_by(ip => (ip is :v4(_), line_for(lines, ip))).map(run => line_for(lines, run[0]))
  counts = List.filled_by(lines.size, index => Int(runs.count(run => run == index)))

  // So no line is about addresses that no sender has.
  expect counts == lines.map(line => if line.subject is :the_rest(_, count) { count } else { 1 })
  counts
}

fn ranges_run_out(count: Int) -> Text {
  if count == 1 { return "1 range of authorized senders runs out of lookups." }
  "{count} ranges of authorized senders run out of lookups."
}

// `ranges` has how many ranges are under each heading.
fn senders_summary(ranges: Map<Text, Int>, runs_out_at_receiver: Bool) -> List<Text> {
  at_risk = ranges.get(heading_of(:at_risk))
  first = if ranges.get(heading_of(:starved)) is some(count) {
    ranges_run_out(count)
  } else if ranges.has(heading_of(:out_of_lookups)) {
    "Some addresses run out of lookups."
  } else if ranges.has(heading_of(:undecided)) or at_risk is not none {
    "Some addresses depend on an unsupported term, so they can't be decided."
  } else if runs_out_at_receiver {
    "Some addresses enter a loop, which a receiver follows until it runs out of lookups."
  } else {
    "No address runs out of lookups."
  }

  count = at_risk else return [first]
  [first, "Unless an unsupported term matches first, {ranges_run_out(count)}"]
}

// This is the table in README.md.
fn exit_code(world: World) -> Int {
  endings = world.edges().map(ip => model.sender(world, ip).actual.ending)
  has_fault = model.reached(world).any(found => {
    found.is_loop() or found.is_broken(world) or found.term.meaning is :mistyped
  })

  if has_fault or endings.has(:out_of_lookups) { return 1 }
  if endings.has(:undecided) { 3 } else { 0 }
}

fn check_report(world: World, is_full: Bool) {
  run = run_command("{root} -{if is_full { " --full" } else { "" }}", input: world.zone_file())
  expect run.stderr == ""
  expect run.exit_code == exit_code(world)
  printed = Printout.of(run.stdout)
  expect printed.title == "SPF report for {root}"

  lines = lines_of(printed)
  expect not is_full or lines.all(line => line.subject is :listed(_))
  var ranges = Map<Text, Int>()
  for index, count in check_ranges(world, lines) {
    ranges.get_or_insert(lines[index].heading, 0) += count
  }

  // The ranges end the report, with the authorized senders that run out first.
  expect printed.sections.keys().last_items(ranges.size) == ranges.keys()
  endings = world.edges().map(ip => model.real_check(world, ip).ending)
  expect printed.summary[1..].filter(line => not line.starts_with("Found "))
    == senders_summary(ranges, endings.has(:out_of_lookups))

  // Whatever the headings are, the all-clear is given just when it's true at a real receiver.
  expect printed.summary.has("No address runs out of lookups.")
    == endings.all(ending => ending is not :out_of_lookups | :undecided)
}

// Returns all that --ip should print.
fn result_text(world: World, ip: Addr) -> Text {
  var said = details(world, model.sender(world, ip), checked => checked)
  if model.warning(world, ip) is some(stop) {
    said.push("warning: a strict receiver stops at {chain_text(stop.chain)} ({stop.reason})")
  }

  "SPF result for {root}\n  {ip.unmapped()}\n" + said.map(line => "      {line}\n").join("")
}

fn check_one_address(world: World, ip: Addr) {
  run = run_command("{root} - --ip {ip}", input: world.zone_file())
  expect run.stdout == result_text(world, ip)
  expect run.exit_code == match model.sender(world, ip).actual.ending {
    :matched("pass") => 0
    :undecided => 3
    else => 1
  }
}

// `pick` chooses the address for --ip.
fn check_all(world: World, pick: Int) {
  commands.with_tool(() => {
    for is_full in [false, true] { check_report(world, is_full) }
    edges = world.edges()
    check_one_address(world, edges[pick % edges.size])
  })
}

test "the printed report says what a plain receiver would" (drawn: Drawn, pick: u8) with scenarios {
  check_all(drawn.world(), pick)
}

test "the printed report on a likely world says what a plain receiver would" with scenarios {
  seed = each(0..worlds.seed_count)
  check_all(worlds.likely(seed), seed)
}

fn check_each_address(world: World) {
  gathered = fixtures.policies_in(world.zone_file(), root)
  for ip in world.edges() {
    expect report.on_address(gathered, ip).lines.join("\n") + "\n" == result_text(world, ip)
  }
}

test "each address is warned of just where a strict receiver would stop" (drawn: Drawn) {
  check_each_address(drawn.world())
}

test "each address of a likely world is warned of where a strict receiver would stop" {
  check_each_address(worlds.likely(each(0..worlds.seed_count)))
}

test "the likely worlds often warn for each reason, both in their first policy and below it" {
  var counts = Map<(Text, Bool), Int>()
  for seed in 0..worlds.seed_count {
    world = worlds.likely(seed)
    stops = world.edges().filter_map(ip => model.warning(world, ip))
    for kind in Set.of(stops.map(stop => (stop.reason, stop.chain.size > 1))) {
      counts.increment(kind)
    }
  }

  expect counts.size == 4 * 2 and counts.all((_, count) => count >= 5)
}
