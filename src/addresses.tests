fn network(text: Str, prefix_length: Int) -> Span {
  Span.around(addr.parse(text) else panic("a valid address"), prefix_length)
}

test "a span is written in its shortest form" {
  expect network("192.0.2.7", 32).describe() == "192.0.2.7"
  expect network("192.0.2.7", 24).describe() == "192.0.2.0/24"
  expect network("2001:db8::1", 32).describe() == "2001:db8::/32"
  expect network("ffff::1", 127).describe() == "ffff::/127"
  expect Span { family: :v4, first: 1, last: 2 }.describe() == "0.0.0.1 - 0.0.0.2"
}

test "a prefix length of 0 takes in the whole family" {
  expect network("192.0.2.7", 0) == Family.v4.everything()
  expect network("2001:db8::1", 0) == Family.v6.everything()
  expect Family.v6.everything().describe() == "::/0"
}

test "an address survives being a number" (address: addr.Addr) {
  numbered = Address.of(address)
  expect to_addr(numbered.family, numbered.number) == address
}

test "IPv6 addresses keep their order" (left: (u64, u64), right: (u64, u64)) {
  expect (Address.of(:v6(left.0, left.1)).number < Address.of(:v6(right.0, right.1)).number)
    == (left < right)
}

test "a span is mapped only if all of it is" {
  expect network("::ffff:192.0.2.1", each(96, 128)).is_mapped()
  expect not network("::ffff:192.0.2.1", each(0, 80, 95)).is_mapped()
  expect not network("192.0.2.1", 32).is_mapped()
  expect not network(each("::192.0.2.1", "::fffe:ffff:ffff", "::1:0:0:0"), 128).is_mapped()
}

test "a span is cut into the fewest networks" {
  expect Span { family: :v4, first: 1, last: 12 }.networks().map(part => part.describe())
    == ["0.0.0.1", "0.0.0.2/31", "0.0.0.4/30", "0.0.0.8/30", "0.0.0.12"]

  whole = each(Family.all).everything()
  expect whole.networks() == [whole]
  expect Span { ..whole, first: whole.first + 1, last: whole.last - 1 }.networks().size
    == 2 * (whole.family.bits - 1)
}

test "a span's networks tile it, and no two of them make one" (ends: [i128; 2]) {
  span = Span { family: :v6, first: min(ends[0], ends[1]), last: max(ends[0], ends[1]) }
  parts = span.networks()
  expect parts[0].first == span.first and parts[parts.size - 1].last == span.last
  expect parts.all(part => not part.describe().contains(" - "))
  for index in 1..parts.size {
    expect parts[index].first == parts[index - 1].last + 1
    expect Span { ..parts[index - 1], last: parts[index].last }.describe().contains(" - ")
  }
}
