import ./fates { Standing }
import ./fixtures { policies_of }

fn ranges_that_are(standing: Standing, lines: [Text]) -> List<List<Text>> {
  gathered = policies_of(lines)
  groups(gathered, fates.everyone(gathered))
    .filter(group => group.fate.standing() == standing)
    .map(group => group.spans.map(span => span.describe()))
}

test "the networks of one policy share a group, and join up where they touch" {
  lines: List<Text> = [
    "a.test ip4:192.0.3.0/24 ip6:2001:db8::/32 ip4:192.0.2.0/24 include:b.test include:gone.test",
    "b.test ip4:192.0.4.0/24",
  ]
  expect ranges_that_are(:answered, lines) == [["192.0.2.0/23", "2001:db8::/32"], ["192.0.4.0/24"]]
  expect ranges_that_are(:in_error, lines).size == 1
}

test "a network that's listed too late runs out, less the part that matched earlier" {
  lines: List<Text> = [
    "a.test ip4:192.0.2.0/25 {"a ".repeat(11)} -ip4:192.0.2.255 ip4:192.0.2.0/24 -all",
  ]
  expect ranges_that_are(:answered, lines) == [["192.0.2.0/25"]]
  expect ranges_that_are(:starved, lines) == [["192.0.2.128 - 192.0.2.254"]]
  expect ranges_that_are(:out_of_lookups, lines)
    == [["0.0.0.0 - 192.0.1.255", "192.0.3.0 - 255.255.255.255", "::/0"], ["192.0.2.255"]]
}

test "a sender behind an unsupported term is at risk only if it's also past the budget" {
  lines: List<Text> = ["a.test ptr {"a ".repeat(9)} ip4:192.0.2.1 a ip4:192.0.2.2 -all"]
  expect ranges_that_are(:at_risk, lines) == [["192.0.2.2"]]
  expect ranges_that_are(:undecided, lines)[0] == ["192.0.2.1"]
  expect ranges_that_are(each(Standing.answered, Standing.starved, Standing.out_of_lookups), lines)
    .is_empty()
}

test "a sender that needs over a hundred lookups still runs out" {
  lines: List<Text> = ["a.test {"a ".repeat(101)} ip4:192.0.2.1"]
  expect ranges_that_are(:out_of_lookups, lines) == [["0.0.0.0/0", "::/0"]]
}
