// Checks the loops and faulty terms in the printed report against a search of every path. Each
// printed chain is followed through the generated world, term by term.
import addr { Addr }
import ./fixtures
import ./model { Found, Place }
import ./printout { Entry, Printout }
import ./report
import ./worlds { Drawn, World, root }

// Returns the term that a printed chain ends at, having checked that each step leads to the next.
fn follow(world: World, entry: Entry) -> Found {
  expect entry.subjects.size == 1 and entry.details.size == 1
  links = entry.subjects[0].split_text(" -> ").map(link => "{link}")
  expect links[0] == root
  var path: List<Text> = [root]
  for link in links[1..links.size - 1] {
    target = find_term(world, path, link).target() else panic("{link} should lead on")
    expect not path.has(target)
    path.push(target)
  }

  find_term(world, path, links[links.size - 1])
}

fn find_term(world: World, path: [Text], text: Str) -> Found {
  (in_order, unread) = model.reading_order(world.policies[path[path.size - 1]])
  term = (in_order + unread).first_where(term => term.text == text)
    else panic("{path} should have {text}")
  Found { term, path, is_read: in_order.has(term) }
}

// Keeps each policy's terms once, as they were found by one of the shortest paths to it.
fn nearest(everything: [Found]) -> List<Found> {
  var paths = Map<Text, List<Text>>()
  for found in everything.sorted_by(found => found.path.size) {
    _ = paths.get_or_insert(found.path[found.path.size - 1], found.path)
  }

  everything.filter(found => found.path == paths[found.path[found.path.size - 1]])
}

// Any of the shortest chains will do, so this has only the length of the one that was taken.
fn place_of(found: Found) -> (Text, Text, Int) {
  (found.path[found.path.size - 1], found.term.text, found.path.size)
}

// The domains that a loop goes round, beginning with the lowest.
fn round_of(found: Found) -> List<Text> {
  round = found.path[
    (found.path.find_where(domain => domain == found.target()) else panic("it closes"))..
  ]
  lowest = round.find_min_by(domain => domain[..]) else panic("it isn't empty")
  round[lowest..] + round[..lowest]
}

// Returns how many terms the section lists.
fn check_terms(world: World, entries: [Entry], is_wanted: fn(Found) -> Bool) -> Int {
  expected = nearest(model.reached(world)).filter(found => is_wanted(found))
  expect entries.map(entry => place_of(follow(world, entry))).sorted()
    == expected.map(found => place_of(found)).sorted()
  expected.size
}

fn check_loops(world: World, entries: [Entry]) -> Int {
  everything = model.reached(world)
  expected = Set.of(everything.filter(found => found.is_loop()).map(found => round_of(found)))
  expect entries.map(entry => round_of(follow(world, entry))).sorted() == expected.keys().sorted()
  for entry in entries {
    closing = follow(world, entry)
    start = closing.target() else panic("it closes")
    expect entry.details == ["this leads back to {start}"]

    // The chain enters the loop as soon as any could.
    ways_in = everything.filter(found => round_of(closing).has(found.path[found.path.size - 1]))
    expect closing.path.find(start) == ways_in.map(found => found.path.size - 1).min()
  }

  expected.size
}

fn why_broken(domain: Str) -> Text {
  match domain {
    "twice.test" => "twice.test has 2 SPF records, and may have only one"
    "circle.test" => "its CNAME records form a loop: circle.test -> circle.test"
    else => "{domain} has no SPF record in the file"
  }
}

// The report takes the policies in the order that they're first named, level by level.
fn policy_order(world: World) -> List<Text> {
  var order: List<Text> = [root], next = 0
  while next < order.size {
    for term in model.reading_order(world.policies[order[next]]).0 {
      target = model.target_of(term) else continue
      if world.policies.has(target) { order.push_unique(target) }
    }

    next += 1
  }

  order
}

fn family_of(ip: Addr) -> Str {
  if ip.unmapped() is :v4(_) { "IPv4" } else { "IPv6" }
}

fn third_empty_message(family: Str) -> Text {
  "for some {family} senders this is the third lookup that finds nothing, and receivers may reject more than 2"
}

// These end the warnings: those for IPv4 and then for IPv6, each by policy and then by term.
fn check_third_empty_lookups(world: World, entries: [Entry]) {
  var thirds = Set<(Text, Place)>()
  for ip in world.edges() {
    for objection in model.objections(world, ip) {
      if objection.reason == model.third_empty { thirds.add((family_of(ip), objection.place)) }
    }
  }

  var expected = List<((Text, Text, Int), Text)>()
  shortest = nearest(model.reached(world))
  for family in ["IPv4", "IPv6"] {
    for domain in policy_order(world) {
      for index, found in shortest.filter(found => found.path.last() == domain) {
        if thirds.has((family, Place { domain, index })) {
          expected.push((place_of(found), third_empty_message(family)))
        }
      }
    }
  }

  first = entries.find_where(entry => entry.details[0].contains("third lookup")) else entries.size
  expect entries[first..].map(entry => (place_of(follow(world, entry)), entry.details[0]))
    == expected
}

// Whatever --ip warns of is listed under the same term of the same policy.
fn check_stops_are_listed(world: World, entries: [Entry]) {
  listed = entries.map(entry => (place_of(follow(world, entry)), entry.details[0]))
  for ip in world.edges() {
    stop = model.warning(world, ip) else continue
    words: Text = match stop.reason[..] {
      "an invalid term" => "a strict receiver rejects this whole record"
      "more than ten mail hosts" => "mail hosts, and receivers may reject more than 10"
      "a loop of CNAMEs" => "its CNAME records form a loop"
      else => third_empty_message(family_of(ip))
    }

    expect listed.any((((domain, text, _), message)) => {
      domain == stop.place.domain and text == stop.chain.last()?.text and message.contains(words)
    })
  }
}

// A term that's never read gets a warning, which says if its target is missing too.
fn check_warnings(world: World, entries: [Entry]) -> Int {
  never_read = "receivers never read it, because `all` ends the policy"
  unread = entries.filter(entry => entry.details[0].starts_with(never_read))
  for entry in unread {
    target = model.target_of(follow(world, entry).term) else root
    remark = if world.policies.has(target) { "" } else { ", and {why_broken(target)}" }
    expect entry.details == ["{never_read}{remark}"]
  }

  _ = check_terms(world, unread, found => {
    not found.is_read and found.term.meaning is not :mistyped | :modifier
  })

  check_third_empty_lookups(world, entries)
  entries.size
}

fn check_problems(world: World) {
  gathered = fixtures.policies_in(world.zone_file(), root)
  printed = Printout.of(report.on_policy(gathered, false).lines.join("\n"))
  broken = printed.entries("Broken includes and redirects")
  for entry in broken {
    expect entry.details == [why_broken(follow(world, entry).target() else panic("an include"))]
  }

  check_stops_are_listed(world, printed.entries("Invalid terms") + printed.entries("Warnings"))
  counts = [
    check_loops(world, printed.entries("Loops")).with_noun("loop", "loops"),
    check_terms(world, broken, found => found.is_broken(world))
      .with_noun("broken include or redirect", "broken includes or redirects"),
    check_terms(world, printed.entries("Invalid terms"), found => found.term.meaning is :mistyped)
      .with_noun("invalid term", "invalid terms"),
    check_terms(
      world,
      printed.entries("Unsupported terms"),
      found => found.is_read and found.term.meaning is :unsupported,
    ).with_noun("unsupported term", "unsupported terms"),
    check_warnings(world, printed.entries("Warnings")).with_noun("warning", "warnings"),
  ].filter(count => not count.starts_with("0 "))
  expect printed.summary.first_where(line => line.starts_with("Found "))
    == if counts.is_empty() { none } else { "Found {counts.join(", ")}." }
}

test "every loop and faulty term is printed once, with a shortest real chain" (drawn: Drawn) {
  check_problems(drawn.world())
}

test "every loop and faulty term of a likely world is printed" {
  check_problems(worlds.likely(each(0..worlds.seed_count)))
}

test "the likely worlds often have loops and broken includes below their first policy" {
  var with_loops = 0, with_broken = 0
  for seed in 0..worlds.seed_count {
    world = worlds.likely(seed)
    deep = nearest(model.reached(world)).filter(found => found.path.size > 1)
    if deep.any(found => found.is_loop()) { with_loops += 1 }
    if deep.any(found => found.is_broken(world)) { with_broken += 1 }
  }

  expect with_loops >= 20 and with_broken >= 20
}
