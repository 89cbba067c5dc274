// Finds the loops among policies, by Johnson's algorithm ("Finding all the elementary circuits of
// a directed graph", 1975). A loop is a round of includes and redirects that visits no policy
// twice.
import graph
import ./chains
import ./policies { Policy, Position }

// Each chain goes from the domain to a loop, and once around it. `is_complete` is false if the
// limit left some out.
pub data Loops { chains: List<List<Position>> = [], is_complete: Bool = true }

// For each policy of a group, its first step to each policy in the same group.
type Links = Map<Size, List<Link>>
data Link { at: Position, target: Size }

fn links_among(gathered: [Policy], members: [Size]) -> Links {
  var links = Map.of(members, policy => (policy, List<Link>()))
  for policy in members {
    var targets = Set<Size>()
    for index, step in gathered[policy].steps {
      if step.action.target() is some(target) and links.has(target) and not targets.has(target) {
        targets.add(target)
        links[policy].push(Link { at: Position { policy, step: index }, target })
      }
    }
  }

  links
}

// A tangle is a group of policies that all lead to each other, or one that leads to itself. Every
// loop lies inside one. Each is sorted, so it begins with the policy that's nearest to the domain.
fn tangles_among(gathered: [Policy], members: [Size]) -> List<List<Size>> {
  links = links_among(gathered, members)
  var edges = List<(Size, Size)>()
  for policy, outgoing in links { edges.append(outgoing.map(link => (policy, link.target))) }
  graph.strongly_connected_components(members, edges)
    .filter(group => group.size > 1 or links[group[0]].any(link => link.target == group[0]))
    .map(group => group.sorted())
    .sorted()
}

// A policy is blocked while it's on the path, or while it can only get back to the start through
// the path. That keeps the search from exploring the same dead end again and again.
type Blocking { blocked: Set<Size> = Set(), waiting_on: Map<Size, Set<Size>> = Map() }

fn Blocking.release(edit self, policy: Size) {
  var pending: List<Size> = [policy]
  while pending.pop() is some(next) {
    _ = @blocked.swap_remove(next)
    if @waiting_on.swap_remove(next) is some(waiting) { pending.append(waiting.keys()) }
  }
}

data Frame { policy: Size, links_tried: Size = 0, led_to_loop: Bool = false }

// Returns up to `wanted` of the loops that pass through `start`.
fn loops_through(links: Links, start: Size, wanted: Int) -> List<List<Position>> {
  var found = List<List<Position>>(), path: List<Frame> = [Frame { policy: start }]
  var blocking = Blocking {}
  while found.size < wanted and path.pop() is some(frame) {
    if links[frame.policy].get(frame.links_tried) is some(link) {
      is_closed = link.target == start
      path.push(Frame {
        policy: frame.policy,
        links_tried: frame.links_tried + 1,
        led_to_loop: frame.led_to_loop or is_closed,
      })

      if is_closed {
        found.push(path.map(open => links[open.policy][open.links_tried - 1].at))
      } else if not blocking.blocked.has(link.target) {
        blocking.blocked.add(link.target)
        path.push(Frame { policy: link.target })
      }
    } else if frame.led_to_loop {
      blocking.release(frame.policy)
      if not path.is_empty() { path[path.size - 1].led_to_loop = true }
    } else {
      for link in links[frame.policy] {
        blocking.waiting_on.get_or_insert(link.target, Set()).add(frame.policy)
      }
    }
  }

  found
}

// Returns the chains of up to `wanted` of a tangle's loops: those through its first policy, and
// then those that are left without it.
fn loops_in(gathered: [Policy], tangle: List<Size>, wanted: Int) -> List<List<Position>> {
  var found = List<List<Position>>(), pending: List<List<Size>> = [tangle]
  while found.size < wanted and pending.pop() is some(members) {
    lead = chains.to_policy(gathered, members[0])
    rounds = loops_through(links_among(gathered, members), members[0], wanted - found.size)
    found.append(rounds.map(round => lead + round))
    pending.append(tangles_among(gathered, members[1..]).reversed())
  }

  found
}

// A dozen policies that all include each other have over a hundred million loops, so there can be
// a limit. It applies to each tangle, so that one can't hide another.
pub fn find(gathered: [Policy], limit: Size?) -> Loops {
  var loops = Loops {}
  wanted = limit.map(most => most + 1) else Int.max_value()
  for tangle in tangles_among(gathered, List.filled_by(gathered.size, number => Size(number))) {
    var found = loops_in(gathered, tangle, wanted)
    if found.size == wanted {
      _ = found.pop()
      loops.is_complete = false
    }

    loops.chains.append(found)
  }

  loops
}
