// Puts the new terms in the order that they're to be published in.
//
// The first match wins, so a network passes only the terms from which it can take no result.
import ./addresses { Family, Span }
import ./flat_terms { Term }
import ./policies { Position }
import ./reading { holds }
import ./receiver { Outcome }

pub type Order = as_read | networks_first

// `moved` counts the networks that now come before a term that they used to follow, and `stoppers`
// has the terms that a network couldn't pass.
pub data Arranged { terms: List<read Term>, moved: Int = 0, stoppers: List<read Term> = [] }

fn is_below(lower: Span, upper: Span) -> Bool {
  if lower.family == upper.family { lower.last < upper.first } else { lower.family is :v4 }
}

// A traced term's networks don't overlap, and they ascend, with IPv4 first.
spec fn ascends(term: Term) -> Bool {
  if term.kind is :traced(networks) { are_ascending(networks) }
}

spec fn are_ascending(networks: [Span]) -> Bool {
  every later in 0..networks.size {
    every earlier in 0..later { is_below(networks[earlier], networks[later]) }
  }
}

spec fn overlap(one: Span, other: Span) -> Bool {
  one.family == other.family and one.first <= other.last and other.first <= one.last
}

fn any_overlaps(networks: [Span], span: Span) -> Bool {
  claim if are_ascending(networks) {
    result == any own in networks { overlap(own, span) }
  }

  next = networks.get(networks.partition_point(own => is_below(own, span))) else return false
  not is_below(span, next)
}

// `unknown_outcomes` has what the opaque and untraced terms give this sender, by source, which may
// be anything.
spec data Sender { family: Family, ip: i128, unknown_outcomes: Map<Position, Outcome> }

spec fn outcome(term: Term, sender: Sender) -> Outcome? {
  is_match = match term.kind {
    :network(network) => network is some(own) and holds(own, sender.family, sender.ip)
    :traced(networks) => any own in networks { holds(own, sender.family, sender.ip) }
    :untraced | :opaque => return sender.unknown_outcomes.get(term.source)
  }

  if is_match { :matched(term.qualifier) } else { none }
}

spec fn first_outcome(terms: [read Term], sender: Sender) -> Outcome? {
  last = try terms.last()
  first_outcome(terms[..terms.size - 1], sender) else outcome(last, sender)
}

// It makes no difference to anyone which of the two is read first.
spec fn commute(one: Term, other: Term) -> Bool {
  every sender: Sender {
    outcome(one, sender) is none
      or outcome(other, sender) is none
      or outcome(one, sender) == outcome(other, sender)
  }
}

// A network passes only a traced term, and only one that gives none of its addresses another
// result.
fn stops(term: Term, network: Term) -> Bool {
  claim if ascends(term) and network.kind is :network(_) and not result { commute(term, network) }

  :traced(networks) = term.kind else return true
  term.qualifier != network.qualifier
    and network.kind is :network(some(span))
    and any_overlaps(networks, span)
}

spec fn networks_in(terms: [read Term]) -> [read Term] {
  terms.filter(term => term.kind is :network(_))
}

spec fn others_in(terms: [read Term]) -> [read Term] {
  terms.filter(term => term.kind is not :network(_))
}

// Lists the indexes of the networks.
spec fn places(terms: [read Term]) -> [Int] {
  last = terms.last() else return []
  places(terms[..terms.size - 1]) + if last.kind is :network(_) { [terms.size - 1] } else { [] }
}

// Counts the places that are earlier now than they were.
spec fn count_earlier(now: [Int], was: [Int]) -> Int {
  if now.size == 0 or was.size == 0 { return 0 }
  count_earlier(now[..now.size - 1], was[..was.size - 1])
    + if now[now.size - 1] < was[was.size - 1] { 1 } else { 0 }
}

// No network could go any further forward.
spec fn is_settled(terms: [read Term]) -> Bool {
  every at in 1..terms.size {
    if terms[at].kind is :network(_) and terms[at - 1].kind is not :network(_) {
      stops(terms[at - 1], terms[at])
    }
  }
}

proof fn adding_others(front: [read Term], others: [read Term]) {
  require every other in others { other.kind is not :network(_) }
  claim places(front + others) == places(front)
  claim networks_in(front + others) == networks_in(front)
  claim others_in(front + others) == others_in(front) + others
}

proof fn passing(front: [read Term], network: Term, passed: [read Term], sender: Sender) {
  claim if (every other in passed { commute(other, network) }) {
    first_outcome(front + [network] + passed, sender)
      == (first_outcome(front + passed, sender) else outcome(network, sender))
  }

  if passed.size > 0 { passing(front, network, passed[..passed.size - 1], sender) }
}

pub fn arrange(take terms: List<read Term>, order: Order) -> Arranged {
  spec all_ascend = every term in (old terms) { ascends(term) }
  claim every sender: Sender {
    if all_ascend {
      first_outcome(result.terms, sender) == first_outcome(old terms, sender)
    }
  }

  claim networks_in(result.terms) == networks_in(old terms)
  claim others_in(result.terms) == others_in(old terms)
  claim if order is :as_read { result.terms == old terms } else { is_settled(result.terms) }
  claim result.moved
    == if order is :as_read { 0 } else { count_earlier(places(result.terms), places(old terms)) }

  if order is :as_read { return Arranged { terms } }

  // `placed` ends with the latest network, and `waiting` has the terms that follow it.
  var placed = List<read Term>()
  var waiting = List<read Term>()
  var stoppers = List<read Term>()
  var moved = 0
  for index, term in take terms {
    invariant every other in waiting { other.kind is not :network(_) }
    invariant placed.size + waiting.size == index
    invariant placed.is_empty() or placed[placed.size - 1].kind is :network(_)
    invariant networks_in(placed) == networks_in((old terms)[..index])
    invariant others_in(placed) + waiting == others_in((old terms)[..index])
    invariant is_settled(placed)
    invariant every sender: Sender {
      if all_ascend {
        first_outcome(placed + waiting, sender) == first_outcome((old terms)[..index], sender)
      }
    }

    invariant if all_ascend {
      every other in waiting { ascends(other) }
    }

    invariant moved == count_earlier(places(placed), places((old terms)[..index]))

    if term.kind is not :network(_) {
      waiting.push(term)
      continue
    }

    if waiting.find_last_where(other => stops(other, term)) is some(at) {
      proof adding_others(placed, waiting[..at + 1])
      stoppers.push(waiting[at])
      placed.extend(waiting[..at + 1])
      waiting.remove_range(0, at + 1)
    }

    prove if all_ascend {
      every other in waiting { commute(other, term) }
    }

    prove every sender: Sender {
      if all_ascend {
        first_outcome(placed + [term] + waiting, sender)
          == (first_outcome(placed + waiting, sender) else outcome(term, sender))
      }
    } by {
      passing(placed, term, waiting, sender)
    }

    if not waiting.is_empty() { moved += 1 }
    placed.push(term)
  }

  proof adding_others(placed, waiting)
  Arranged { terms: placed + waiting, moved, stoppers }
}
