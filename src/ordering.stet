// Puts the new terms in the order that they're to be published in.
//
// The first match wins, so another order may give other results. It's rehearsal that finds out.
import ./packing { Term }

pub type Order = as_read | networks_first

// `moved` counts the networks that now come before a term that they used to follow.
pub data Arranged { terms: List<Term>, moved: Int = 0 }

// Of the terms that aren't networks, only `all` is free, and that's last in either order.
pub fn arrange(take terms: List<Term>, order: Order) -> Arranged {
  if order is :as_read { return Arranged { terms } }

  var networks = List<Term>(), others = List<Term>(), moved = 0
  for term in take terms {
    if term.is_network {
      if not others.is_empty() { moved += 1 }
      networks.push(term)
    } else {
      others.push(term)
    }
  }

  Arranged { terms: networks + others, moved }
}
