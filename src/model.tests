// Compares the whole way from a zone file to the groups of senders with a plain receiver. That is
// written from RFC 7208, checks one address at a time, and shares no code with the program.
import addr { Addr }
import ./addresses { Address }
import ./fixtures
import ./senders
import ./worlds { Drawn, Term, World }

// Returns a policy's terms in the order that they're read, and then those that never are.
pub fn reading_order(terms: [Term]) -> (List<Term>, List<Term>) {
  ordered = terms.filter(term => term.meaning is not :redirect(_))
    + terms.filter(term => term.meaning is :redirect(_))
  count = ordered.find_where(term => term.meaning is :all).map(at => at + 1) else ordered.size
  (ordered[..count], ordered[count..])
}

pub fn needs_lookup(term: Term) -> Bool {
  term.meaning is :hosts(_) | :include(_) | :redirect(_) | :unsupported
}

type Stop = out_of_lookups | broken | invalid | undecided

// Like a real receiver, this doesn't look for loops. It goes round until its lookups run out.
fn check_host(world: World, domain: Str, ip: Addr, edit lookups: Int) -> Text fails Stop {
  for term in reading_order(world.policies[domain]).0 {
    if needs_lookup(term) { lookups += 1 }
    if lookups > 10 { fail Stop.out_of_lookups }
    match term.meaning {
      :networks(listed) | :hosts(listed) => if listed.any(network => network.contains_exact(ip)) {
        return term.result
      }
      :include(target) | :redirect(target) => {
        if not world.policies.has(target) { fail Stop.broken }
        inner = check_host(world, target, ip, edit lookups)
        if term.meaning is :redirect(_) { return inner }
        if inner == "pass" { return term.result }
      }
      :all => return term.result
      :unsupported => fail Stop.undecided
      :mistyped => fail Stop.invalid
      :modifier => {}
    }
  }

  "neutral"
}

fn check_groups(world: World) {
  groups = senders.groups(fixtures.policies_in(world.zone_file(), worlds.root))
  for ip in world.edges() {
    address = Address.of(ip)
    holders = groups.filter(group => {
      group.spans.any(span => {
        span.family == address.family and span.first <= address.number <= span.last
      })
    })

    expect holders.size == 1
    verdict = holders[0].fate.verdict
    var lookups = 0
    expected = check_host(world, worlds.root, ip, edit lookups) catch stop { "{stop.name}" }
    if verdict.outcome is :in_loop {
      expect expected == "out_of_lookups"
      continue
    }

    expect verdict.lookups == lookups
    expect expected == match verdict.outcome {
      :matched(qualifier) => qualifier.label
      :no_match => "neutral"
      :out_of_lookups => "out_of_lookups"
      :broken => "broken"
      :invalid => "invalid"
      :undecided => "undecided"
      :in_loop => "it's handled above"
    }
  }
}

test "each address is in one group, with the result that a plain receiver gives it" (drawn: Drawn) {
  check_groups(drawn.world())
}

test "each address of a likely world gets a plain receiver's result" {
  check_groups(worlds.likely(each(0..worlds.seed_count)))
}
