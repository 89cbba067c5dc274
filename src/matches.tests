import ./fixtures

// Returns the networks of the first line's first term.
fn networks_of(lines: [Text]) -> Text {
  gathered = fixtures.policies_of(lines)
  networks(gathered, gathered[0].steps[0]).map(network => network.describe()).join(" ")
}

test "a term's lookups count each repeat inside it" {
  gathered = fixtures.policies_of([
    "d.test include:b.test mx ptr -all",
    "b.test include:c.test redirect=c.test",
    "c.test a -all a",
  ])
  expect gathered[0].steps.map(step => lookups(gathered, step)) == [5, 1, 1, 0]
}

test "only a term that's read makes an include lead to an unsupported one" {
  gathered = fixtures.policies_of([
    "d.test include:b.test include:e.test a",
    "b.test redirect=c.test",
    "c.test ptr",
    `e.test exp=%{d}.test -all ptr`,
  ])
  expect gathered[0].steps.map(step => leads_to_unsupported(gathered, step)) == [true, false, false]
}

test "a term's hosts are sorted and joined, whatever its qualifier" {
  expect networks_of([
    "d.test {each("", "-")}mx/31",
    "d.test MX 1 h.test",
    "h.test AAAA 2001:db8::1",
    "h.test A 192.0.2.9",
    "h.test A 192.0.2.3",
    "h.test A 192.0.2.2",
    "h.test A 192.0.2.0",
  ]) == "192.0.2.0/30 192.0.2.8/31 2001:db8::1"
}

test "an include matches just the addresses that its policy passes" {
  expect networks_of([
    "d.test ~include:b.test",
    "b.test ?ip4:192.0.2.64/26 -include:c.test ip4:192.0.2.0/24 ~all",
    "c.test -ip4:192.0.2.0/27 ip4:192.0.2.0/26",
  ]) == "192.0.2.0/27 192.0.2.128/25"
  expect networks_of(["d.test include:b.test", "b.test all"]) == "0.0.0.0/0 ::/0"
  expect networks_of(["d.test include:b.test", "b.test ~all"]) == ""
}

test "an include is read past the budget" {
  expect networks_of(["d.test include:b.test", "b.test {"a ".repeat(99)}ip4:192.0.2.1"])
    == "192.0.2.1"
}

test "no network is only for IPv4-mapped addresses" {
  expect networks_of(["d.test include:b.test", "b.test -ip6:::fffe:0:0/96 ip6:::fffc:0:0/94"])
    == "::fffc:0:0/95"
  expect networks_of(["d.test include:b.test", "b.test -ip6:::ffff:0:0/96 ip6:::/0"]) == "::/0"
}
