import ./fixtures { policies_of }

fn described(lines: [Text], limit: Size? = none) -> List<Text> {
  gathered = policies_of(lines)
  find(gathered, limit).chains.map(chain => chains.describe(gathered, chain))
}

test "a loop is shown with the chain that leads to it" {
  expect described(["a.test include:A.test."]) == ["a.test -> include:A.test."]
  expect described(["a.test include:b.test", "b.test include:c.test", "c.test redirect=b.test"])
    == ["a.test -> include:b.test -> include:c.test -> redirect=b.test"]
}

test "a loop is found through an alias or a wildcard" {
  expect described([
    "a.test include:x.b.test",
    each("x.b.test CNAME a.test", "*.b.test CNAME a.test"),
  ]) == ["a.test -> include:x.b.test -> include:x.b.test"]
}

test "a policy that's reached twice isn't a loop, and nor is a term that's never read" {
  expect described([
    "a.test include:b.test include:c.test include:c.test",
    "b.test include:c.test",
    "c.test redirect=a.test -all include:a.test",
  ]).is_empty()
}

test "the limit is for each tangle" {
  everyone = "include:b.test include:c.test include:d.test"
  lines: List<Text> = [
    "a.test include:b.test include:z.test",
    "b.test {everyone}",
    "c.test {everyone}",
    "d.test {everyone}",
    "z.test include:z.test",
  ]
  expect described(lines).size == 9
  expect described(lines, 2).size == 3
  expect described(lines, 2).last() == "a.test -> include:z.test -> include:z.test"
  expect find(policies_of(lines), 8).is_complete and not find(policies_of(lines), 7).is_complete
}

type Node = Int where 0 <= it < 6

// The model: try every path that begins at its lowest node, and keep those that close.
fn rounds_from(edges: [(Node, Node)], path: [Int]) -> List<List<Int>> {
  var found = List<List<Int>>()
  if edges.any(edge => edge.0 == path[path.size - 1] and edge.1 == path[0]) { found.push(path) }
  for next in path[0] + 1..6 {
    if not path.has(next) and edges.any(edge => edge.0 == path[path.size - 1] and edge.1 == next) {
      found.append(rounds_from(edges, path + [next]))
    }
  }

  found
}

test "every loop is found once, and its chain is real" (
  some_edges: List<(Node, Node)>,
  more: [(Node, Node); 8],
) {
  edges = some_edges + more[..each(0, 8)]
  lines = List.filled_by(6, node => {
    "p{node}.test"
      + edges.filter(edge => edge.0 == node).map(edge => " include:p{edge.1}.test").join("")
  })

  gathered = policies_of(lines)
  var expected = List<List<Int>>(), found = List<List<Int>>()
  for node in 0..6 {
    if gathered.any(policy => policy.domain == "p{node}.test") {
      expected.append(rounds_from(edges, [node]))
    }
  }

  for chain in find(gathered, none).chains {
    var current: Size = 0, visited = List<Int>()
    for at in chain {
      expect at.policy == current
      visited.push(Int(gathered[current].domain[1] - '0'))
      current = gathered[current].steps[at.step].action.target() else panic("an include")
    }

    round = visited[(chain.find_where(at => at.policy == current) else panic("it closes"))..]
    lowest = round.find_min_by(node => node) else panic("it isn't empty")
    found.push(round[lowest..] + round[..lowest])
  }

  expect found.sorted() == expected.sorted()
}
