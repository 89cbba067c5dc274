import ./fixtures { policies_of }

fn found_in(lines: [Text]) -> List<(Kind, Text)> {
  gathered = policies_of(lines)
  find(gathered, loops.find(gathered, none)).map(problem => (problem.kind, problem.chain(gathered)))
}

test "each term that names a missing policy is shown with its chain" {
  expect found_in([
    "a.test include:b.test include:gone.test -all",
    "b.test redirect=c.test",
    "c.test include:gone.test redirect=lost.test",
  ])
    == [
      (:broken, "a.test -> include:gone.test"),
      (:broken, "a.test -> include:b.test -> redirect=c.test -> include:gone.test"),
      (:broken, "a.test -> include:b.test -> redirect=c.test -> redirect=lost.test"),
    ]
}

test "a missing include is found beyond the budget" {
  lines = List.filled_by(30, n => "p{n}.test include:p{n + 1}.test")
  chain = "p0.test" + List.filled_by(30, n => " -> include:p{n + 1}.test").join("")
  expect found_in(lines) == [(:broken, chain)]
}

test "invalid terms, unsupported terms and warnings are shown with their chains" {
  expect found_in(["a.test include:b.test", "b.test ip4:oops ptr mx -all late"]) == [
    (:invalid, "a.test -> include:b.test -> ip4:oops"),
    (:unsupported, "a.test -> include:b.test -> ptr"),
    (:invalid, "a.test -> include:b.test -> late"),
    (:warning, "a.test -> include:b.test -> mx"),
  ]
}

test "a macro is listed once, whichever term has it and wherever that stands" {
  head =
    each("a:", "mx:", "include:", "exists:", "ptr:", "ip4:", "ip6:", "redirect=", "exp=", "ra=")
  term = head + each(`%{d}`, `%{ir}.c.test`, "50%%.c.test")
  policy = each("b.test {term}", "b.test {term} -all", "b.test -all {term}")
  expect found_in(["a.test include:b.test", policy]).map(found => found.1)
    == ["a.test -> include:b.test -> {term}"]
}
