// Compares --flatten with its plain version on generated zones. The plain receiver then checks the
// new records against the old policy.
import ./dns
import ./fixtures
import ./flat_model
import ./flat_worlds { crowded_case, mended, seed_count }
import ./flatten
import ./model { Habits }
import ./ordering { Order }
import ./rehearsal
import ./report
import ./worlds { Drawn, World, root }

fn flattened(world: World, keep: [Text], order: Order) -> report.Report {
  file = world.zone_file()
  flatten.flatten(dns.parse(file), fixtures.policies_in(file, root), keep, order).report(root)
}

// No order is an excuse for changing a result, even one that lies past an unsupported term.
fn expect_same_results(world: World, published: World) {
  for ip in Set.of(world.edges() + published.edges()) {
    for skips_unsupported in [false, true] {
      real = Habits { skips_unsupported, sees_loops: false }
      unlimited = Habits { budget: 1000, skips_unsupported }
      expect model.check(published, ip, real).ending == model.check(world, ip, unlimited).ending
    }
  }
}

fn check_flatten(world: World, keep: [Text], order: Order) {
  made = flattened(world, keep, order)
  plain = flat_model.plain_flatten(world, keep, order)
  expect made.lines == plain.lines
  expect made.status.exit_code == if made.lines[0].starts_with("Can't") { 1 } else { 0 }
  if plain.published is some(published) { expect_same_results(world, published) }
}

test "--flatten prints what a plain version does" (drawn: Drawn) {
  for order in Order.all {
    check_flatten(drawn.world(), [], order)
    check_flatten(mended(drawn.world()), [], order)
  }
}

test "--flatten prints what a plain version does for a crowded world" {
  (world, keep) = crowded_case(each(0..seed_count))
  check_flatten(world, keep, :as_read)
}

// Without this, a change to the generator could leave the comparison with nothing hard to compare.
test "the crowded worlds often meet each of the rules of --flatten" {
  set_time_limit(120s)
  outputs = List.filled_by(seed_count, seed => {
    (world, keep) = crowded_case(seed)
    flattened(world, keep, :as_read).lines.join("\n")
  })

  signs = [
    "nothing to do", "more than 100", "would still take", "have to move", "by its terms",
    "left out", "replaced include:", "redirect=_flat2", ":d0.test", "a:d1.test", "ptr:e.test",
    "no A or AAAA", "no mail host",
  ]
  expect signs.filter(sign => outputs.count(output => output.contains(sign)) < 10) == []
}

test "--networks-first prints what a plain version does for a crowded world" {
  (world, keep) = crowded_case(each(0..seed_count), is_agreeable: each(false, true))
  check_flatten(world, keep, :networks_first)
}

test "the crowded worlds often meet each of the rules of --networks-first" {
  set_time_limit(120s)
  outputs = List.filled_by(2 * seed_count, index => {
    (world, keep) = crowded_case(index / 2, is_agreeable: index % 2 == 1)
    flattened(world, keep, :networks_first).lines.join("\n")
  })

  signs = [
    "would still take",
    "have to move",
    "behind exists:",
    "behind include:",
    "behind -a",
    "forward\n; a network",
    "networks forward",
    "forward\n; left out",
    "networks\n; moved",
    "redirect=_flat2",
  ]
  expect signs.filter(sign => outputs.count(output => output.contains(sign)) < 10) == []
}

// The records are made from a file that lacks something, and published in the whole zone.
test "if records that weren't saved would change a result, --flatten names their owner" {
  set_time_limit(120s)
  var harmful = 0
  for seed in 0..seed_count {
    (world, keep) = crowded_case(seed)
    name = "{["h", "d", "m"][seed % 3]}{seed / 3 % 4}.test"
    (unsaved, gap): (Text, worlds.Gap) = if seed % 3 == 2 {
      ("{name} MX", :no_mail_host(name))
    } else {
      ("{name} A", :no_address(name))
    }

    whole = world.zone_file()
    saved = whole.lines().filter(line => not line.starts_with(unsaved)).join("\n")
    made = flatten.flatten(dns.parse(saved), fixtures.policies_in(saved, root), keep, :as_read)
    :new_records(lines) = made else continue
    after = rehearsal.published(dns.parse(whole), root, lines) else panic("they can be read back")
    if rehearsal.keeps_results(fixtures.policies_in(whole, root), after) { continue }
    harmful += 1
    expect (seed, lines.has(flat_model.warning_of(gap))) == (seed, true)
  }

  expect harmful >= 10
}
