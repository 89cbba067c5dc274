// A plain version of --flatten, written from its rules. It shares no code with the program.
import addr { Addr, Net }
import ./model { Ending }
import ./ordering { Order }
import ./worlds { Term, World, root }

// `published` is the world with the new records in it, if there are any.
pub data Flattened { lines: List<Text>, published: World? = none }

fn cost(world: World, terms: [Term]) -> Int {
  terms.count(term => model.needs_lookup(term))
    + terms
      .filter_map(term => model.target_of(term))
      .sum(target => { cost(world, model.reading_order(world.policies[target]).0) })
}

fn with_root(world: World, terms: [Term]) -> World {
  var changed = copy world
  changed.policies[root] = terms
  changed
}

fn unlimited_result(world: World, ip: Addr) -> Ending {
  model.check(world, ip, model.Habits { budget: 1000 }).ending
}

// Halves a network until all of it matches, or none. `edges` says which of those inside it do.
fn cover(world: World, network: Net, edges: [(Addr, Bool)]) -> List<Net> {
  inside = edges.filter(edge => network.contains_exact(edge.0))
  is_match = inside.first()?.1 else (unlimited_result(world, network.first) is :matched(_))
  if inside.all(edge => edge.1 == is_match) {
    return if is_match { [network] } else { [] }
  }

  [network.first, network.last()].flat_map(end => {
    cover(world, Net.new(end, network.prefix_length + 1) else panic("it has two addresses"), inside)
  })
}

fn networks_of(world: World, term: Term) -> List<Term> {
  alone = with_root(world, [term])
  edges = alone.edges()
    .filter(ip => ip == ip.unmapped())
    .map(ip => (ip, unlimited_result(alone, ip) is :matched(_)))
  sign = term.text[..term.text.size - unsigned(term).size]
  [("ip4", "0.0.0.0/0"), ("ip6", "::/0")].flat_map(((name, whole)) => {
    cover(alone, addr.parse_net(whole) else panic("a valid network"), edges).map(network => {
      written = if network.first == network.last() { "{network.first}" } else { "{network}" }
      Term { text: "{sign}{name}:{written}", meaning: :networks([network]), result: term.result }
    })
  })
}

pub fn unsigned(term: Term) -> Text { term.text.trim_chars(ascii_set("+-~?")).lower_ascii() }

// A term, and the domain whose record it came from.
data Placed { term: Term, home: Text }

fn Placed.text_at(self, name: Str) -> Text {
  needs_name = @home != name and unsigned(@term)[..] is "a" | "mx"
  if needs_name { "{@term.text}:{@home}" } else { @term.text }
}

fn record_text(name: Str, terms: [Placed]) -> Text {
  "v=spf1" + terms.map(placed => " {placed.text_at(name)}").join("")
}

fn records_of(terms: [Placed], number: Int) -> List<(Text, List<Placed>)> {
  name = if number == 0 { "{root}" } else { "_flat{number}.{root}" }
  var count = 0
  while count < terms.size and record_text(name, terms[..count + 1]).size <= 450 { count += 1 }
  if count == terms.size { return [(name, terms)] }

  next = "_flat{number + 1}.{root}"
  link = Placed { term: Term { text: "redirect={next}", meaning: :redirect(next) }, home: name }
  while record_text(name, terms[..count] + [link]).size > 450 { count -= 1 }
  [(name, terms[..count] + [link])] + records_of(terms[count..], number + 1)
}

fn total(world: World, terms: [Placed]) -> Int {
  cost(world, terms.map(placed => placed.term)) + records_of(terms, 0).size - 1
}

data Draft {
  terms: List<Placed> = [],
  replaced: List<Text> = [],
  left_out: List<Text> = [],
  warnings: List<Text> = [],
}

fn reads_unsupported(world: World, term: Term) -> Bool {
  model.reached(with_root(world, [term]))
    .any(found => { found.is_read and found.term.meaning is :unsupported })
}

fn may_pass(world: World, network: Term, other: Term) -> Bool {
  if reads_unsupported(world, other) { return false }
  if network.result == other.result { return true }
  :networks([own]) = network.meaning else panic("an ip4 or an ip6")
  alone = with_root(world, [other])
  not (alone.edges() + [own.first, own.last()]).any(ip => {
    own.contains_exact(ip.unmapped()) and unlimited_result(alone, ip) is :matched(_)
  })
}

// `places` has the terms' indexes, in the order that they're to be printed.
data Arrangement { places: List<Int> = [], stoppers: Set<Int> = Set() }

fn Draft.arranged(self, world: World, order: Order) -> Arrangement {
  var made = Arrangement {}
  for at, placed in @terms {
    made.places.push(at)
    if order is :as_read or placed.term.meaning is not :networks(_) { continue }
    for ahead in reverse 0..at {
      other = @terms[made.places[ahead]].term
      if other.meaning is :networks(_) { break }
      if not may_pass(world, placed.term, other) {
        made.stoppers.add(made.places[ahead])
        break
      }

      made.places.swap(ahead, ahead + 1)
    }
  }

  made
}

fn Draft.ordered(self, world: World, order: Order) -> List<Placed> {
  @arranged(world, order).places.map(at => @terms[at])
}

fn Draft.fits(self, world: World, order: Order) -> Bool {
  // The first test only saves time.
  cost(world, @terms.map(placed => placed.term)) <= 10
    and total(world, @ordered(world, order)) <= 10
}

fn Draft.order_comments(self, world: World, order: Order) -> List<Text> {
  Arrangement { places, stoppers } = @arranged(world, order)
  var count = 0
  for now, was in places {
    has_overtaken = places[now + 1..].any(later => later < was)
    if @terms[was].term.meaning is :networks(_) and has_overtaken { count += 1 }
  }

  stays = stoppers.keys().sorted().map(at => "; a network stays behind {@terms[at].term.text}")
  if count == 0 { stays } else { ["; moved {count.with_noun("network")} forward"] + stays }
}

fn Draft.take_terms(edit self, world: World, home: Str, keep: [Text]) {
  written = world.policies[home]
  all_at = written.find_where(term => term.meaning is :all)
  for at, term in written {
    is_unread = all_at is some(end) and (at > end or term.meaning is :redirect(_))
    if is_unread or term.meaning is :modifier { @left_out.push("; left out {term.text}") }
  }

  for term in model.reading_order(written).0 {
    if term.meaning is :redirect(target) and not keep.has(unsigned(term)) {
      @replaced.push("; replaced {term.text} by its terms")
      @take_terms(world, target, keep)
    } else if term.meaning is not :modifier {
      @terms.push(Placed { term, home })
    }
  }
}

// Returns the domain's terms, with each redirect that isn't kept replaced by its target's.
pub fn inlined_terms(world: World, keep: [Text]) -> List<Term> {
  var draft = Draft {}
  draft.take_terms(world, root, keep)
  draft.terms.map(placed => placed.term)
}

fn may_replace(world: World, term: Term, keep: [Text]) -> Bool {
  term.meaning is :hosts(_) | :include(_)
    and not keep.has(unsigned(term))
    and not reads_unsupported(world, term)
}

pub fn warning_of(gap: worlds.Gap) -> Text {
  match gap {
    :no_address(name) => "; warning: {name} has no A or AAAA record in the file"
    :no_mail_host(name) => "; warning: {name} has no mail host in the file"
  }
}

// Returns false if there's nothing left to replace.
fn Draft.replace_one(edit self, world: World, keep: [Text]) -> Bool {
  open =
    Set.of(@terms.map(placed => placed.term)).keys().filter(term => may_replace(world, term, keep))
  most = open.map(term => cost(world, [term])).max() else return false
  (term, networks) = open
      .filter(term => cost(world, [term]) == most)
      .map(term => (term, networks_of(world, term)))
      .min_by(tied => tied.1.size)
    else panic("one is the costliest")
  at = @terms.find_where(placed => placed.term == term) else panic("it's among the terms")
  @terms =
    @terms[..at] + networks.map(network => Placed { term: network, home: root }) + @terms[at + 1..]
  @replaced.push(
    "; replaced {term.text} ({most.with_noun("lookup")}) by {networks.size.with_noun("network")}"
  )
  for found in model.reached(with_root(world, [term])) {
    if found.is_read and found.term.gap is some(gap) { @warnings.push_unique(warning_of(gap)) }
  }

  true
}

fn zone_line(name: Str, text: Str) -> Text {
  if text.size <= 255 { return "{name}. TXT \"{text}\"" }
  "{name}. TXT \"{text[..255]}\" \"{text[255..]}\""
}

fn refusal(reason: Str) -> Flattened { Flattened { lines: ["Can't flatten {root}: {reason}."] } }

fn is_faulty(world: World) -> Bool {
  model.reached(world).any(found => {
    found.is_loop() or found.is_broken(world) or found.term.meaning is :mistyped
  })
}

// This never refuses for the sake of results, so the program may not either.
pub fn plain_flatten(world: World, keep: [Text], order: Order) -> Flattened {
  if is_faulty(world) {
    return refusal("it has a loop, a broken include or an invalid term")
  }

  before = cost(world, model.reading_order(world.policies[root]).0)
  if before > 100 { return refusal("it takes more than 100 lookups") }
  if before <= 10 {
    return Flattened { lines: ["; nothing to do: {before.with_noun("lookup")}"] }
  }

  var draft = Draft {}
  draft.take_terms(world, root, keep)
  while not draft.fits(world, order) {
    if not draft.replace_one(world, keep) {
      return refusal("it would still take {total(world, draft.ordered(world, order))} lookups")
    }
  }

  records = records_of(draft.ordered(world, order), 0)
  var published = copy world
  for (name, terms) in records {
    for placed in terms {
      is_stuck = placed.term.text == "ptr" or placed.term.text.contains(`%{d}`)
      if is_stuck and placed.home != name {
        return refusal("{placed.term.text} would have to move")
      }
    }

    published.policies[name] = terms.map(placed => placed.term)
  }

  lines = ["; {before} lookups before, {total(world, draft.ordered(world, order))} after"]
    + draft.replaced
    + draft.order_comments(world, order)
    + draft.left_out
    + draft.warnings.sorted()
    + records.map(((name, terms)) => zone_line(name, record_text(name, terms)))
  Flattened { lines, published }
}
