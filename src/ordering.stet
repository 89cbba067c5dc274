// Puts the new terms in the order that they're to be published in.
//
// The first match wins, so another order may give other results. It's rehearsal that finds out.
import ./packing { Term }

pub type Order = as_read | networks_first

// `moved` counts the networks that now come before a term that they used to follow.
pub data Arranged { terms: List<Term>, moved: Int = 0 }

// Counts the networks that follow some term that isn't one.
spec fn held_up(terms: [Term]) -> Int {
  range_list(0, terms.size).count(at => {
    terms[at].is_network and terms[..at].any(earlier => not earlier.is_network)
  })
}

// Of the terms that aren't networks, only `all` is free, and that's last in either order.
pub fn arrange(take terms: List<Term>, order: Order) -> Arranged {
  claim result.terms == match order {
    :as_read => old terms
    :networks_first =>
      (old terms).filter(term => term.is_network) + (old terms).filter(term => not term.is_network)
  }

  claim result.moved == if order is :as_read { 0 } else { held_up(old terms) }

  if order is :as_read { return Arranged { terms } }

  var networks = List<Term>(), others = List<Term>(), moved = 0
  for term in take terms {
    if term.is_network {
      if not others.is_empty() { moved += 1 }
      networks.push(term)
    } else {
      others.push(term)
    }
  }

  Arranged { terms: networks + others, moved }
}
