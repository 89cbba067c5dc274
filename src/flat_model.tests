// Compares --flatten with a plain version that's written from its ticket, on generated zones. The
// plain receiver then checks that version's records against the old policy.
import addr { Addr, Net }
import random
import ./dns
import ./fixtures
import ./flatten
import ./model { Ending }
import ./ordering { Order }
import ./rehearsal
import ./report
import ./worlds { Drawn, Term, World, root }

fn cost(world: World, terms: [Term]) -> Int {
  terms.count(term => model.needs_lookup(term))
    + terms
      .filter_map(term => model.target_of(term))
      .sum(target => { cost(world, model.reading_order(world.policies[target]).0) })
}

fn with_root(world: World, terms: [Term]) -> World {
  var changed = copy world
  changed.policies[root] = terms
  changed
}

fn unlimited_result(world: World, ip: Addr) -> Ending {
  model.check(world, ip, model.Habits { budget: 1000 }).ending
}

// Halves a network until all of it matches, or none. `edges` says which of those inside it do.
fn cover(world: World, network: Net, edges: [(Addr, Bool)]) -> List<Net> {
  inside = edges.filter(edge => network.contains_exact(edge.0))
  is_match = inside.first()?.1 else (unlimited_result(world, network.first) is :matched(_))
  if inside.all(edge => edge.1 == is_match) {
    return if is_match { [network] } else { [] }
  }

  [network.first, network.last()].flat_map(end => {
    cover(world, Net.new(end, network.prefix_length + 1) else panic("it has two addresses"), inside)
  })
}

fn networks_of(world: World, term: Term) -> List<Term> {
  alone = with_root(world, [term])
  edges = alone.edges()
    .filter(ip => ip == ip.unmapped())
    .map(ip => (ip, unlimited_result(alone, ip) is :matched(_)))
  sign = term.text[..term.text.size - unsigned(term).size]
  [("ip4", "0.0.0.0/0"), ("ip6", "::/0")].flat_map(((name, whole)) => {
    cover(alone, addr.parse_net(whole) else panic("a valid network"), edges).map(network => {
      written = if network.first == network.last() { "{network.first}" } else { "{network}" }
      Term { text: "{sign}{name}:{written}", meaning: :networks([network]), result: term.result }
    })
  })
}

fn unsigned(term: Term) -> Text { term.text.trim_chars(ascii_set("+-~?")).lower_ascii() }

// A term, and the domain whose record it came from.
data Placed { term: Term, home: Text }

fn Placed.text_at(self, name: Str) -> Text {
  needs_name = @home != name and unsigned(@term)[..] is "a" | "mx"
  if needs_name { "{@term.text}:{@home}" } else { @term.text }
}

fn record_text(name: Str, terms: [Placed]) -> Text {
  "v=spf1" + terms.map(placed => " {placed.text_at(name)}").join("")
}

fn records_of(terms: [Placed], number: Int) -> List<(Text, List<Placed>)> {
  name = if number == 0 { "{root}" } else { "_flat{number}.{root}" }
  var count = 0
  while count < terms.size and record_text(name, terms[..count + 1]).size <= 450 { count += 1 }
  if count == terms.size { return [(name, terms)] }

  next = "_flat{number + 1}.{root}"
  link = Placed { term: Term { text: "redirect={next}", meaning: :redirect(next) }, home: name }
  while record_text(name, terms[..count] + [link]).size > 450 { count -= 1 }
  [(name, terms[..count] + [link])] + records_of(terms[count..], number + 1)
}

fn total(world: World, terms: [Placed]) -> Int {
  cost(world, terms.map(placed => placed.term)) + records_of(terms, 0).size - 1
}

data Draft {
  terms: List<Placed> = [],
  replaced: List<Text> = [],
  left_out: List<Text> = [],
  warnings: List<Text> = [],
}

fn reads_unsupported(world: World, term: Term) -> Bool {
  model.reached(with_root(world, [term]))
    .any(found => { found.is_read and found.term.meaning is :unsupported })
}

fn may_pass(world: World, network: Term, other: Term) -> Bool {
  if reads_unsupported(world, other) { return false }
  if network.result == other.result { return true }
  :networks([own]) = network.meaning else panic("an ip4 or an ip6")
  alone = with_root(world, [other])
  not (alone.edges() + [own.first, own.last()]).any(ip => {
    own.contains_exact(ip.unmapped()) and unlimited_result(alone, ip) is :matched(_)
  })
}

// `places` has the terms' indexes, in the order that they're to be printed.
data Arrangement { places: List<Int> = [], stoppers: Set<Int> = Set() }

fn Draft.arranged(self, world: World, order: Order) -> Arrangement {
  var made = Arrangement {}
  for at, placed in @terms {
    made.places.push(at)
    if order is :as_read or placed.term.meaning is not :networks(_) { continue }
    for ahead in reverse 0..at {
      other = @terms[made.places[ahead]].term
      if other.meaning is :networks(_) { break }
      if not may_pass(world, placed.term, other) {
        made.stoppers.add(made.places[ahead])
        break
      }

      made.places.swap(ahead, ahead + 1)
    }
  }

  made
}

fn Draft.ordered(self, world: World, order: Order) -> List<Placed> {
  @arranged(world, order).places.map(at => @terms[at])
}

fn Draft.fits(self, world: World, order: Order) -> Bool {
  // The first test only saves time.
  cost(world, @terms.map(placed => placed.term)) <= 10
    and total(world, @ordered(world, order)) <= 10
}

fn Draft.order_comments(self, world: World, order: Order) -> List<Text> {
  Arrangement { places, stoppers } = @arranged(world, order)
  var count = 0
  for now, was in places {
    has_overtaken = places[now + 1..].any(later => later < was)
    if @terms[was].term.meaning is :networks(_) and has_overtaken { count += 1 }
  }

  stays = stoppers.keys().sorted().map(at => "; a network stays behind {@terms[at].term.text}")
  if count == 0 { stays } else { ["; moved {count.with_noun("network")} forward"] + stays }
}

fn Draft.take_terms(edit self, world: World, home: Str, keep: [Text]) {
  written = world.policies[home]
  all_at = written.find_where(term => term.meaning is :all)
  for at, term in written {
    is_unread = all_at is some(end) and (at > end or term.meaning is :redirect(_))
    if is_unread or term.meaning is :modifier { @left_out.push("; left out {term.text}") }
  }

  for term in model.reading_order(written).0 {
    if term.meaning is :redirect(target) and not keep.has(unsigned(term)) {
      @replaced.push("; replaced {term.text} by its terms")
      @take_terms(world, target, keep)
    } else if term.meaning is not :modifier {
      @terms.push(Placed { term, home })
    }
  }
}

fn may_replace(world: World, term: Term, keep: [Text]) -> Bool {
  term.meaning is :hosts(_) | :include(_)
    and not keep.has(unsigned(term))
    and not reads_unsupported(world, term)
}

fn warning_of(gap: worlds.Gap) -> Text {
  match gap {
    :no_address(name) => "; warning: {name} has no A or AAAA record in the file"
    :no_mail_host(name) => "; warning: {name} has no mail host in the file"
  }
}

// Returns false if there's nothing left to replace.
fn Draft.replace_one(edit self, world: World, keep: [Text]) -> Bool {
  open =
    Set.of(@terms.map(placed => placed.term)).keys().filter(term => may_replace(world, term, keep))
  most = open.map(term => cost(world, [term])).max() else return false
  (term, networks) = open
      .filter(term => cost(world, [term]) == most)
      .map(term => (term, networks_of(world, term)))
      .min_by(tied => tied.1.size)
    else panic("one is the costliest")
  at = @terms.find_where(placed => placed.term == term) else panic("it's among the terms")
  @terms =
    @terms[..at] + networks.map(network => Placed { term: network, home: root }) + @terms[at + 1..]
  @replaced.push(
    "; replaced {term.text} ({most.with_noun("lookup")}) by {networks.size.with_noun("network")}"
  )
  for found in model.reached(with_root(world, [term])) {
    if found.is_read and found.term.gap is some(gap) { @warnings.push_unique(warning_of(gap)) }
  }

  true
}

fn zone_line(name: Str, text: Str) -> Text {
  if text.size <= 255 { return "{name}. TXT \"{text}\"" }
  "{name}. TXT \"{text[..255]}\" \"{text[255..]}\""
}

fn refusal(reason: Str) -> List<Text> { ["Can't flatten {root}: {reason}."] }

fn is_faulty(world: World) -> Bool {
  model.reached(world).any(found => {
    found.is_loop() or found.is_broken(world) or found.term.meaning is :mistyped
  })
}

// That goes for what lies past an unsupported term too.
fn keeps_results(world: World, published: World) -> Bool {
  Set.of(world.edges() + published.edges()).all(ip => {
    [false, true].all(skips_unsupported => {
      model.check(published, ip, model.Habits { skips_unsupported }).ending
        == model.check(world, ip, model.Habits { budget: 1000, skips_unsupported }).ending
    })
  })
}

// Returns the lines to print, and checks that any new records do no harm.
fn plain_flatten(world: World, keep: [Text], order: Order) -> List<Text> {
  if is_faulty(world) {
    return refusal("it has a loop, a broken include or an invalid term")
  }

  before = cost(world, model.reading_order(world.policies[root]).0)
  if before > 100 { return refusal("it takes more than 100 lookups") }
  if before <= 10 { return ["; nothing to do: {before.with_noun("lookup")}"] }

  var draft = Draft {}
  draft.take_terms(world, root, keep)
  while not draft.fits(world, order) {
    if not draft.replace_one(world, keep) {
      return refusal("it would still take {total(world, draft.ordered(world, order))} lookups")
    }
  }

  records = records_of(draft.ordered(world, order), 0)
  var published = copy world
  for (name, terms) in records {
    for placed in terms {
      is_stuck = placed.term.text == "ptr" or placed.term.text.contains(`%{d}`)
      if is_stuck and placed.home != name {
        return refusal("{placed.term.text} would have to move")
      }
    }

    published.policies[name] = terms.map(placed => placed.term)
  }

  // No order is an excuse for changing a result, or for refusing because it would.
  expect keeps_results(world, published)
  for ip in Set.of(world.edges() + published.edges()) {
    expect model.real_check(published, ip).ending == unlimited_result(world, ip)
  }

  ["; {before} lookups before, {total(world, draft.ordered(world, order))} after"]
    + draft.replaced
    + draft.order_comments(world, order)
    + draft.left_out
    + draft.warnings.sorted()
    + records.map(((name, terms)) => zone_line(name, record_text(name, terms)))
}

// Drops the terms that would have the policy refused.
fn mended(world: World) -> World {
  var changed = copy world
  for domain, terms in world.policies {
    changed.policies[domain] = terms.filter(term => {
      target = model.target_of(term) else return term.meaning is not :mistyped
      world.policies.has(target) and target > domain
    })
  }

  changed
}

// Drops the unsupported terms and has all but `all` pass, so that no network has to stay behind.
fn agreeable(world: World) -> World {
  var changed = copy world
  for _, edit terms in changed.policies {
    terms.retain(term => term.meaning is not :unsupported)
    for edit term in terms {
      if term.meaning is :all { continue }
      term.text = term.text.trim_chars(ascii_set("-~?"))
      term.result = "pass"
    }
  }

  changed
}

// Only about a quarter of these end in new records.
const seed_count = 1000

// Returns a sound world, and some of its terms to keep.
fn crowded_case(seed: Int, is_agreeable: Bool = false) -> (World, List<Text>) {
  sound = mended(worlds.crowded(seed))
  world = if is_agreeable { agreeable(sound) } else { sound }
  var rng = random.new(seed + 1), keep = List<Text>()
  var draft = Draft {}
  for term in world.policies[root].filter(term => model.target_of(term) is not none) {
    if rng.chance(0.2) and model.reading_order(world.policies[root]).0.has(term) {
      keep.push(unsigned(term))
    }
  }

  draft.take_terms(world, root, keep)
  (world, keep + draft.terms.filter(_ => rng.chance(0.05)).map(placed => unsigned(placed.term)))
}

fn flattened(world: World, keep: [Text], order: Order) -> report.Report {
  file = world.zone_file()
  flatten.flatten(dns.parse(file), fixtures.policies_in(file, root), keep, order).report(root)
}

fn check_flatten(world: World, keep: [Text], order: Order) {
  made = flattened(world, keep, order)
  expect made.lines == plain_flatten(world, keep, order)
  expect made.status.exit_code == if made.lines[0].starts_with("Can't") { 1 } else { 0 }
}

test "--flatten prints what a plain version does" (drawn: Drawn) {
  for order in Order.all {
    check_flatten(drawn.world(), [], order)
    check_flatten(mended(drawn.world()), [], order)
  }
}

test "--flatten prints what a plain version does for a crowded world" {
  (world, keep) = crowded_case(each(0..seed_count))
  check_flatten(world, keep, :as_read)
}

// Without this, a change to the generator could leave the comparison with nothing hard to compare.
test "the crowded worlds often meet each of the rules of --flatten" {
  set_time_limit(120s)
  outputs = List.filled_by(seed_count, seed => {
    (world, keep) = crowded_case(seed)
    flattened(world, keep, :as_read).lines.join("\n")
  })

  signs = [
    "nothing to do", "more than 100", "would still take", "have to move", "by its terms",
    "left out", "replaced include:", "redirect=_flat2", ":d0.test", "a:d1.test", "ptr:e.test",
    "no A or AAAA", "no mail host",
  ]
  expect signs.filter(sign => outputs.count(output => output.contains(sign)) < 10) == []
}

// The records are made from a file that lacks something, and published in the whole zone.
test "if records that weren't saved would change a result, --flatten names their owner" {
  set_time_limit(120s)
  var harmful = 0
  for seed in 0..seed_count {
    (world, keep) = crowded_case(seed)
    name = "{["h", "d", "m"][seed % 3]}{seed / 3 % 4}.test"
    (unsaved, gap): (Text, worlds.Gap) = if seed % 3 == 2 {
      ("{name} MX", :no_mail_host(name))
    } else {
      ("{name} A", :no_address(name))
    }

    whole = world.zone_file()
    saved = whole.lines().filter(line => not line.starts_with(unsaved)).join("\n")
    made = flatten.flatten(dns.parse(saved), fixtures.policies_in(saved, root), keep, :as_read)
    :new_records(lines) = made else continue
    after = rehearsal.published(dns.parse(whole), root, lines) else panic("they can be read back")
    if rehearsal.keeps_results(fixtures.policies_in(whole, root), after) { continue }
    harmful += 1
    expect (seed, lines.has(warning_of(gap))) == (seed, true)
  }

  expect harmful >= 10
}

test "--networks-first prints what a plain version does for a crowded world" {
  (world, keep) = crowded_case(each(0..seed_count), is_agreeable: each(false, true))
  check_flatten(world, keep, :networks_first)
}

test "the crowded worlds often meet each of the rules of --networks-first" {
  set_time_limit(120s)
  outputs = List.filled_by(2 * seed_count, index => {
    (world, keep) = crowded_case(index / 2, is_agreeable: index % 2 == 1)
    flattened(world, keep, :networks_first).lines.join("\n")
  })

  signs = [
    "would still take",
    "have to move",
    "behind exists:",
    "behind include:",
    "behind -a",
    "forward\n; a network",
    "networks forward",
    "forward\n; left out",
    "networks\n; moved",
    "redirect=_flat2",
  ]
  expect signs.filter(sign => outputs.count(output => output.contains(sign)) < 10) == []
}
