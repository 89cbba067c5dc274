import ./fixtures

fn keeps(before: Str, after: Str) -> Bool {
  keeps_results(fixtures.policies_of(["d.test {before}"]), fixtures.policies_of(["d.test {after}"]))
}

test "policies agree if each address has the same result, however it's reached" {
  expect keeps(
    "{"a ".repeat(100)}ip4:192.0.2.0/24 ~all",
    "ip4:192.0.2.128/25 ip4:192.0.2.0/25 ~all",
  )
  expect keeps("a ptr ip4:192.0.2.1", "ptr ip4:192.0.2.1")
}

test "one address with another result is a difference" {
  expect not keeps("ip4:192.0.2.0/24 -all", "ip4:192.0.2.0/24 ~all")
  expect not keeps("all", each("-ip4:255.255.255.255 all", "?ip6:2001:db8::1 all", "ptr all"))
  expect not keeps("ptr ip4:192.0.2.1", "ptr")
}

test "an address that runs out of lookups is a difference" {
  terms = "a ".repeat(each(11, 101))
  expect not keeps(terms, terms)
}

test "only the IPv4-mapped addresses may differ" {
  expect keeps("-ip6:::fffe:0:0/96 ip6:::fffe:0:0/95", "-ip6:::fffe:0:0/96")
  expect not keeps("ip6:::fffe:0:0/95", "")
}

test "published records replace the old one, and leave the name's addresses" {
  zone = dns.parse(fixtures.zone_file(["d.test -all", "d.test A 192.0.2.1"]))
  after =
    published(zone, "d.test", ["; a comment", `d.test. TXT "v=spf1 a"`]) else panic("a policy")
  expect keeps_results(fixtures.policies_of(["d.test ip4:192.0.2.1"]), after)
  expect published(zone, "d.test", [each(`d.test. TXT "`, `d.test. TXT "x"`)]) is none
}
