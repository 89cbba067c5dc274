// Puts the new terms in the order that they're to be published in.
//
// The first match wins, so a network passes only the terms from which it can take no result.
import ./addresses { Family, Span }
import ./reading { holds }
import ./receiver { Outcome }
import ./spf { Qualifier }

pub type Order = as_read | networks_first

pub type Kind =
  | network  // an ip4 or an ip6
  | lookup   // an a, an mx or an include whose networks are known
  | opaque   // any other term, which might give any address any result

// `source` is the index of the inlined term that this is, or was copied from. The networks in
// `matched` don't overlap, and they ascend, with IPv4 first.
pub data Term { source: Size, kind: Kind, qualifier: Qualifier, matched: [Span] }

// `moved` counts the networks that now come before a term that they used to follow, and `stoppers`
// has the terms that a network couldn't pass.
pub data Arranged { terms: List<Term>, moved: Int = 0, stoppers: List<Term> = [] }

fn is_below(lower: Span, upper: Span) -> Bool {
  if lower.family == upper.family { lower.last < upper.first } else { lower.family is :v4 }
}

spec fn Term.ascends(self) -> Bool {
  every later in 0..@matched.size {
    every earlier in 0..later { is_below(@matched[earlier], @matched[later]) }
  }
}

spec fn overlap(one: Span, other: Span) -> Bool {
  one.family == other.family and one.first <= other.last and other.first <= one.last
}

fn Term.matches_any_of(self, span: Span) -> Bool {
  claim if @ascends() {
    result == any own in @matched { overlap(own, span) }
  }

  next = @matched.get(@matched.partition_point(own => is_below(own, span))) else return false
  not is_below(span, next)
}

// `opaque_outcomes` has what the opaque terms give this sender, by source, which may be anything.
spec data Sender { family: Family, ip: i128, opaque_outcomes: Map<Size, Outcome> }

spec fn Term.outcome(self, sender: Sender) -> Outcome? {
  if @kind is :opaque { return sender.opaque_outcomes.get(@source) }
  is_match = any own in @matched { holds(own, sender.family, sender.ip) }
  if is_match { :matched(@qualifier) } else { none }
}

spec fn first_outcome(terms: [Term], sender: Sender) -> Outcome? {
  last = try terms.last()
  first_outcome(terms[..terms.size - 1], sender) else last.outcome(sender)
}

// It makes no difference to anyone which of the two is read first.
spec fn commute(one: Term, other: Term) -> Bool {
  every sender: Sender {
    one.outcome(sender) is none
      or other.outcome(sender) is none
      or one.outcome(sender) == other.outcome(sender)
  }
}

fn Term.stops(self, network: Term) -> Bool {
  claim if @ascends() and network.kind is :network and not result { commute(self, network) }

  @kind is :opaque
    or (@qualifier != network.qualifier and network.matched.any(span => @matches_any_of(span)))
}

spec fn networks_in(terms: [Term]) -> [Term] { terms.filter(term => term.kind is :network) }
spec fn others_in(terms: [Term]) -> [Term] { terms.filter(term => term.kind is not :network) }

// Lists the indexes of the networks.
spec fn places(terms: [Term]) -> [Int] {
  last = terms.last() else return []
  places(terms[..terms.size - 1]) + if last.kind is :network { [terms.size - 1] } else { [] }
}

// Counts the places that are earlier now than they were.
spec fn count_earlier(now: [Int], was: [Int]) -> Int {
  if now.size == 0 or was.size == 0 { return 0 }
  count_earlier(now[..now.size - 1], was[..was.size - 1])
    + if now[now.size - 1] < was[was.size - 1] { 1 } else { 0 }
}

// No network could go any further forward.
spec fn is_settled(terms: [Term]) -> Bool {
  every at in 1..terms.size {
    if terms[at].kind is :network and terms[at - 1].kind is not :network {
      terms[at - 1].stops(terms[at])
    }
  }
}

proof fn adding_others(front: [Term], others: [Term]) {
  require every other in others { other.kind is not :network }
  claim places(front + others) == places(front)
  claim networks_in(front + others) == networks_in(front)
  claim others_in(front + others) == others_in(front) + others
}

proof fn passing(front: [Term], network: Term, passed: [Term], sender: Sender) {
  claim if (every other in passed { commute(other, network) }) {
    first_outcome(front + [network] + passed, sender)
      == (first_outcome(front + passed, sender) else network.outcome(sender))
  }

  if passed.size > 0 { passing(front, network, passed[..passed.size - 1], sender) }
}

pub fn arrange(take terms: List<Term>, order: Order) -> Arranged {
  spec all_ascend = every term in (old terms) { term.ascends() }
  claim every sender: Sender {
    if all_ascend {
      first_outcome(result.terms, sender) == first_outcome(old terms, sender)
    }
  }

  claim networks_in(result.terms) == networks_in(old terms)
  claim others_in(result.terms) == others_in(old terms)
  claim if order is :as_read { result.terms == old terms } else { is_settled(result.terms) }
  claim result.moved
    == if order is :as_read { 0 } else { count_earlier(places(result.terms), places(old terms)) }

  if order is :as_read { return Arranged { terms } }

  // `placed` ends with the latest network, and `waiting` has the terms that follow it.
  var placed = List<Term>(), waiting = List<Term>(), stoppers = List<Term>(), moved = 0
  for index, term in take terms {
    invariant every other in waiting { other.kind is not :network }
    invariant placed.size + waiting.size == index
    invariant placed.is_empty() or placed[placed.size - 1].kind is :network
    invariant networks_in(placed) == networks_in((old terms)[..index])
    invariant others_in(placed) + waiting == others_in((old terms)[..index])
    invariant is_settled(placed)
    invariant every sender: Sender {
      if all_ascend {
        first_outcome(placed + waiting, sender) == first_outcome((old terms)[..index], sender)
      }
    }

    invariant if all_ascend {
      every other in waiting { other.ascends() }
    }

    invariant moved == count_earlier(places(placed), places((old terms)[..index]))

    if term.kind is not :network {
      waiting.push(term)
      continue
    }

    if waiting.find_last_where(other => other.stops(term)) is some(at) {
      proof adding_others(placed, waiting[..at + 1])
      stoppers.push(waiting[at])
      placed.extend(waiting[..at + 1])
      waiting.remove_range(0, at + 1)
    }

    prove if all_ascend {
      every other in waiting { commute(other, term) }
    }

    prove every sender: Sender {
      if all_ascend {
        first_outcome(placed + [term] + waiting, sender)
          == (first_outcome(placed + waiting, sender) else term.outcome(sender))
      }
    } by {
      passing(placed, term, waiting, sender)
    }

    if not waiting.is_empty() { moved += 1 }
    placed.push(term)
  }

  proof adding_others(placed, waiting)
  Arranged { terms: placed + waiting, moved, stoppers }
}
