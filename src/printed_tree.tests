// Checks the expanded policy and its total against a plain walk, which reads every repeat again and
// remembers no costs, and against the receiver's own count.
import addr { Net }
import ./addresses { Family }
import ./fixtures
import ./model
import ./printout { Printout }
import ./receiver { Rules }
import ./report
import ./worlds { Drawn, Term, World, root }

data Tree { lines: List<Text> = [], lookups: Int = 0, finished: Set<Text> = Set() }

fn Tree.add(edit self, level: Int, is_counted: Bool, text: Str) {
  number = if is_counted { "{@lookups}{if @lookups > 10 { "!" } else { " " }}" } else { "" }
  @lines.push("{number.pad_start(5)} {"  ".repeat(level)}{text}")
}

fn network_text(network: Net) -> Text {
  if network.first == network.last() { "{network.first}" } else { "{network}" }
}

fn hosts_remark(listed: [Net]) -> Text {
  mapped = addr.parse_net("::ffff:0:0/96") else panic("a valid network")
  shown = listed.filter(
    network => not (network.prefix_length >= 96 and mapped.contains_exact(network.first))
  )
  if shown.is_empty() { return "  [no addresses]" }
  "  = {shown.map(network => network_text(network)).join(", ")}"
}

fn remark(world: World, path: [Text], term: Term) -> Text {
  match term.meaning {
    :hosts(listed) => hosts_remark(listed)
    :include(target) | :redirect(target) if path.has(target) => "  [loop]"
    :include(target) | :redirect(target) if not world.policies.has(target) => "  [broken]"
    :unsupported => "  [unsupported]"
    :mistyped => "  [invalid]"
    else => ""
  }
}

fn Tree.walk(edit self, world: World, path: [Text]) {
  (in_order, unread) = model.reading_order(world.policies[path[path.size - 1]])
  for term in in_order {
    if model.needs_lookup(term) { @lookups += 1 }
    @add(path.size, model.needs_lookup(term), term.text + remark(world, path, term))
    target = model.target_of(term) else continue
    if path.has(target) or not world.policies.has(target) { continue }

    // A repeat past the budget is walked like any other, and its lines are then folded away.
    is_folded = @lookups > 10 and @finished.has(target)
    line_count = @lines.size
    lookups_before = @lookups
    @walk(world, path + [target])
    @finished.add(target)
    if is_folded {
      @lines.truncate(line_count)
      inside = (@lookups - lookups_before).with_noun("more lookup", "more lookups")
      @lines[line_count - 1] += "  [shown above, with {inside} inside]"
    }
  }

  // A modifier means the same wherever it's written (RFC 7208, section 4.6.3).
  for term in unread {
    said = if term.meaning is :modifier { remark(world, path, term) } else { "  [never read]" }
    @add(path.size, false, term.text + said)
  }
}

// Checks that the numbers leave no gaps but the folded ones, and returns where they end.
fn count_shown(lines: [Text]) -> Int {
  var count = 0
  for line in lines {
    label = line.trim().cut(' ').0
    number = label.trim_suffix("!").to_int() else continue
    count += 1
    expect number == count and label.ends_with("!") == (count > 10)
    if line.cut_text("[shown above, with ").1 is some(rest) {
      count += rest.cut(' ').0.replace(",", "").to_int() else panic("a count")
    }
  }

  count
}

// Returns a world that costs the same, in which nothing ends a check early.
fn matching_nobody(world: World) -> World {
  fruitless = Term { text: "a:circle.test", meaning: :hosts([]) }
  var policies = Map<Text, List<Term>>()
  for domain, terms in world.policies {
    policies[domain] = model.reading_order(terms).0
      .filter(term => model.needs_lookup(term))
      .map(term => {
        if model.target_of(term) is some(target) and world.policies.has(target) {
          term
        } else {
          fruitless
        }
      })
  }

  World { policies }
}

fn check_tree(world: World) {
  gathered = fixtures.policies_in(world.zone_file(), root)
  printed = Printout.of(report.on_policy(gathered, false).lines.join("\n"))
  lines = printed.sections["Expanded policy (lookups are numbered, with ! past the budget)"]
  total = count_shown(lines)
  everything = model.reached(world)
  is_open_ended = everything.any(found => {
    found.is_loop()
      or found.is_broken(world)
      or (found.is_read and found.term.meaning is :unsupported)
  })

  bound = if is_open_ended { "at least " } else { "" }
  expect printed.summary[0]
    == "Reading the whole policy takes {bound}{total.with_noun("lookup", "lookups")}. A receiver allows 10."

  // So a total within the budget never stands beside an address that runs out.
  for ip in world.edges() { expect model.sender(world, ip).actual.lookups <= total }

  var plain = Tree {}
  plain.add(0, false, root)
  plain.walk(world, [root])
  if everything.any(found => found.is_loop()) {
    // What a policy in a loop costs depends on where the loop is entered, so a folded one may
    // differ.
    folded_at = plain.lines.find_where(line => line.contains("[shown above")) else plain.lines.size
    expect lines[..folded_at] == plain.lines[..folded_at]
    expect if folded_at == plain.lines.size { lines == plain.lines } else { total > 10 }
    return
  }

  expect lines == plain.lines
  expect total == plain.lookups

  unmatched = fixtures.policies_in(matching_nobody(world).zone_file(), root)
  ranges = receiver.trace(unmatched, Rules { budget: 255 }, Family.v4.everything())
  expect ranges.map(range => range.verdict.lookups) == [min(total, 256)]
}

test "the expanded policy is a plain walk's, and its total is a receiver's" (drawn: Drawn) {
  check_tree(drawn.world())
}

test "the expanded policy of a likely world is a plain walk's" {
  check_tree(worlds.likely(each(0..worlds.seed_count)))
}

test "a number may be wider than its column" {
  include = Term { text: "include:d1.test", meaning: :include("d1.test") }
  exists = Term { text: "exists:e.test", meaning: :unsupported }
  policies: Map<Text, List<Term>> =
    Map.of_pairs([("d0.test", List.filled(49, include)), ("d1.test", List.filled(208, exists))])
  check_tree(World { policies })
}

type Weight = Int where 0 <= it <= 3

// Each policy includes later ones, so there's no loop, and most repeats are past the budget.
test "remembered costs add up as a plain walk's do" (repeats: [[Weight; 4]; 4]) {
  var policies = Map<Text, List<Term>>()
  for own, counts in repeats {
    var terms = List.filled(counts[own], Term { text: "a:circle.test", meaning: :hosts([]) })
    for later in reverse own + 1..4 {
      domain = "d{later}.test"
      terms.grow_by(counts[later], Term { text: "include:{domain}", meaning: :include(domain) })
    }

    policies["d{own}.test"] = terms
  }

  check_tree(World { policies })
}
