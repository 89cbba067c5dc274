// Compares the whole way from a zone file to the groups of senders with a plain receiver. That is
// written from RFC 7208 and NOTES.md, checks one address at a time, and shares no code with the
// program.
import addr { Addr }
import ./addresses { Address }
import ./fates { Standing }
import ./fixtures
import ./grouping
import ./policies { Policy }
import ./receiver { Verdict }
import ./worlds { Drawn, Term, World }

// Returns a policy's terms in the order that they're read, and then those that never are.
pub fn reading_order(terms: [Term]) -> (List<Term>, List<Term>) {
  ordered = terms.filter(term => not term.text.starts_with("redirect="))
    + terms.filter(term => term.text.starts_with("redirect="))
  count = ordered.find_where(term => term.meaning is :all).map(at => at + 1) else ordered.size
  (ordered[..count], ordered[count..])
}

pub fn needs_lookup(term: Term) -> Bool {
  term.meaning is :hosts(_) | :include(_) | :redirect(_) | :unsupported
}

pub type Ending = matched(Text) | no_match | out_of_lookups | in_loop | broken | invalid | undecided

// `chain` is the terms that lead to the one that ended the check.
pub data Check { ending: Ending, lookups: Int, chain: List<Term> = [] }

// A real receiver doesn't look for loops. It goes round until its lookups run out.
pub data Habits { budget: Int = 10, skips_unsupported: Bool = false, sees_loops: Bool = true }

// A place where a strict receiver would stop. `chain` is the way that the address came there.
pub data Objection { chain: List<Term>, place: Place, reason: Text }

// A term, by its policy and its index in the order of reading.
pub data Place { domain: Text, index: Int }

pub const third_empty = "a third lookup that finds nothing"

// A strict receiver that reads along, and notes each objection in place of stopping.
data Onlooker { way: List<Term> = [], empty_lookups: Int = 0, objections: List<Objection> = [] }

fn Onlooker.object(edit self, term: Term, place: Place, reason: Str) {
  @objections.push(Objection { chain: @way + [term], place, reason })
}

fn Onlooker.enter(edit self, domain: Str, written: [Term]) {
  term = written.first_where(term => term.meaning is :mistyped) else return
  (in_order, unread) = reading_order(written)
  index = (in_order + unread).find(term) else panic("no term is lost")
  @object(term, Place { domain, index }, "an invalid term")
}

fn Onlooker.read(edit self, term: Term, place: Place, ip: Addr) {
  if term.flaws.has(:eleven_hosts) { @object(term, place, "more than ten mail hosts") }
  if term.flaws.has(:alias_loop) { @object(term, place, "a loop of CNAMEs") }
  if term.flaws.has(if ip is :v4(_) { :nothing_for_v4 } else { :nothing_for_v6 }) {
    @empty_lookups += 1
    if @empty_lookups == 3 { @object(term, place, third_empty) }
  }
}

fn check_host(
  world: World,
  habits: Habits,
  path: [Text],
  ip: Addr,
  spent: Int,
  edit onlooker: Onlooker,
) -> Check {
  var lookups = spent
  domain = path[path.size - 1]
  onlooker.enter(domain, world.policies[domain])
  for index, term in reading_order(world.policies[domain]).0 {
    if needs_lookup(term) { lookups += 1 }
    here = Check { ending: :matched(term.result), lookups, chain: [term] }
    if lookups > habits.budget { return Check { ..here, ending: :out_of_lookups } }
    onlooker.read(term, Place { domain, index }, ip)
    match term.meaning {
      :networks(listed) | :hosts(listed) => if listed.any(network => network.contains_exact(ip)) {
        return here
      }
      :include(target) | :redirect(target) => {
        if not world.policies.has(target) { return Check { ..here, ending: :broken } }
        if habits.sees_loops and path.has(target) { return Check { ..here, ending: :in_loop } }
        onlooker.way.push(term)
        inner = check_host(world, habits, path + [target], ip, lookups, edit onlooker)
        _ = onlooker.way.pop()
        through = Check { ..inner, chain: [term] + inner.chain }
        is_error = inner.ending is not :matched(_) | :no_match
        if term.meaning is :redirect(_) or is_error { return through }
        if inner.ending == :matched("pass") { return Check { ..through, ending: here.ending } }
        lookups = inner.lookups
      }
      :all => return here
      :unsupported => if not habits.skips_unsupported {
        return Check { ..here, ending: :undecided }
      }
      :mistyped => return Check { ..here, ending: :invalid }
      :modifier => {}
    }
  }

  Check { ending: :no_match, lookups }
}

// No sender is checked under an IPv4-mapped address (RFC 7208, section 5).
pub fn check(world: World, ip: Addr, habits: Habits) -> Check {
  var onlooker = Onlooker {}
  check_host(world, habits, [worlds.root], ip.unmapped(), 0, edit onlooker)
}

// Returns all that a strict receiver would object to on the way to the address's result, in order.
pub fn objections(world: World, ip: Addr) -> List<Objection> {
  var onlooker = Onlooker {}
  _ = check_host(world, Habits {}, [worlds.root], ip.unmapped(), 0, edit onlooker)
  onlooker.objections
}

// Returns the one that --ip warns of. A permerror gets no warning.
pub fn warning(world: World, ip: Addr) -> Objection? {
  if check(world, ip, Habits {}).ending is not :matched(_) | :no_match | :undecided { return none }
  objections(world, ip).first()
}

pub fn real_check(world: World, ip: Addr) -> Check {
  check(world, ip, Habits { sees_loops: false })
}

// `meant` is what the policy says when it's read on, for an address that got no answer.
pub data Sender { actual: Check, meant: Check?, standing: Standing }

pub fn sender(world: World, ip: Addr) -> Sender {
  actual = check(world, ip, Habits {})
  meant = check(world, ip, Habits { budget: 100, skips_unsupported: true })
  is_authorized = meant.ending == :matched("pass")
  match actual.ending {
    :matched(_) | :no_match => Sender { actual, meant: none, standing: :answered }
    :in_loop | :broken | :invalid => Sender { actual, meant: none, standing: :in_error }
    :out_of_lookups => Sender {
      actual,
      meant,
      standing: if is_authorized { :starved } else { :out_of_lookups },
    }
    :undecided => {
      runs_out = check(world, ip, Habits { skips_unsupported: true }).ending is :out_of_lookups
      Sender {
        actual,
        meant,
        standing: if is_authorized and runs_out { :at_risk } else { :undecided },
      }
    }
  }
}

pub fn target_of(term: Term) -> Text? {
  if term.meaning is :include(target) | :redirect(target) { target } else { none }
}

// A term, with the domains that lead to it. Its own is the last.
pub data Found { term: Term, path: List<Text>, is_read: Bool }

pub fn Found.target(self) -> Text? {
  if @is_read { target_of(@term) } else { none }
}

pub fn Found.is_loop(self) -> Bool { @target() is some(target) and @path.has(target) }

pub fn Found.is_broken(self, world: World) -> Bool {
  @target() is some(target) and not world.policies.has(target)
}

fn reached_from(world: World, path: [Text]) -> List<Found> {
  (in_order, unread) = reading_order(world.policies[path[path.size - 1]])
  var found = in_order.map(term => Found { term, path, is_read: true })
    + unread.map(term => Found { term, path, is_read: false })
  for target in Set.of(in_order.filter_map(term => target_of(term))) {
    if world.policies.has(target) and not path.has(target) {
      found.append(reached_from(world, path + [target]))
    }
  }

  found
}

// Tries every path that visits no domain twice, whether or not an address would get that far.
pub fn reached(world: World) -> List<Found> { reached_from(world, [worlds.root]) }

// The networks that one policy lists are reported together, so a group's chain stops short of them.
pub fn as_grouped(checked: Check) -> Check {
  Check { ..checked, chain: checked.chain.filter(term => term.meaning is not :networks(_)) }
}

fn expect_same(gathered: [Policy], verdict: Verdict, checked: Check) {
  expect verdict.lookups == checked.lookups
  expect verdict.chain.map(at => gathered[at.policy].steps[at.step].text)
    == as_grouped(checked).chain.map(term => term.text)
  expect checked.ending == match verdict.outcome {
    :matched(qualifier) => :matched(qualifier.label)
    :no_match => :no_match
    :out_of_lookups => :out_of_lookups
    :in_loop => :in_loop
    :broken => :broken
    :invalid => :invalid
    :undecided => :undecided
  }
}

fn check_groups(world: World) {
  gathered = fixtures.policies_in(world.zone_file(), worlds.root)
  groups = grouping.groups(gathered, fates.everyone(gathered))
  for ip in world.edges() {
    address = Address.of(ip.unmapped())
    holders = groups.filter(group => {
      group.spans.any(span => {
        span.family == address.family and span.first <= address.number <= span.last
      })
    })

    expect holders.size == 1
    fate = holders[0].fate
    expected = sender(world, ip)
    expect_same(gathered, fate.verdict, expected.actual)
    expect fate.standing() == expected.standing
    expect (fate.what_if is none) == (expected.meant is none)
    if fate.what_if is some(what_if) and expected.meant is some(meant) {
      expect_same(gathered, what_if, meant)
    }

    // Noticing a loop only renames an error that a real receiver would give too.
    real = real_check(world, ip)
    if fate.verdict.outcome is :in_loop {
      expect real.ending == :out_of_lookups
    } else {
      expect_same(gathered, fate.verdict, real)
    }
  }
}

test "each address is in one group, with the result that a plain receiver gives it" (drawn: Drawn) {
  check_groups(drawn.world())
}

test "each address of a likely world gets a plain receiver's result" {
  check_groups(worlds.likely(each(0..worlds.seed_count)))
}

// Without this, a change to the generator could leave the comparisons with nothing hard to compare.
test "the likely worlds often have each standing, in each family" {
  var counts = Map<(Standing, Bool), Int>()
  for seed in 0..worlds.seed_count {
    world = worlds.likely(seed)
    for kind in Set.of(world.edges().map(ip => (sender(world, ip).standing, ip is :v4(_)))) {
      counts.increment(kind)
    }
  }

  for standing in Standing.all {
    for is_v4 in [true, false] { expect (counts.get((standing, is_v4)) else 0) >= 10 }
  }
}
