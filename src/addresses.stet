// IP addresses as numbers, and unbroken runs of them.
import addr

pub table Family | label: Str | bits: Int {
  v4             | "IPv4"     | 32
  v6             | "IPv6"     | 128
}

// An IPv6 address doesn't fit in a signed number, so it's stored less 2^127, which keeps the order.
pub data Address { family: Family, number: i128 }

// The addresses from `first` to `last`, including both.
pub data Span { family: Family, first: i128, last: i128 } where first <= last

const two_to_the_63: i128 = 1 << 63
const two_to_the_64: i128 = 1 << 64

pub fn Address.of(address: addr.Addr) -> Address {
  match address {
    :v4(number) => Address { family: :v4, number: i128(number) }
    :v6(high, low) => Address {
      family: :v6,
      number: (i128(high) - two_to_the_63) * two_to_the_64 + i128(low),
    }
  }
}

fn to_addr(family: Family, number: i128) -> addr.Addr {
  match family {
    :v4 => :v4(u32(number))
    :v6 => :v6(u64((number >> 64) + two_to_the_63), u64.wrap(number))
  }
}

// Returns the network that holds `address` and has this prefix length.
pub fn Span.around(address: addr.Addr, prefix_length: Int) -> Span {
  network = addr.Net.new(address, prefix_length) else panic("the prefix length suits the family")
  first = Address.of(network.first)
  Span { family: first.family, first: first.number, last: Address.of(network.last()).number }
}

pub spec fn is_mapped_address(family: Family, ip: Int) -> Bool {
  family is :v6 and 0xffff_0000_0000 <= ip - i128.min_value() <= 0xffff_ffff_ffff
}

// Returns whether the span lies inside ::ffff:0:0/96, whose addresses stand for IPv4 ones.
pub fn Span.is_mapped(self) -> Bool {
  claim result == (is_mapped_address(@family, @first) and is_mapped_address(@family, @last))

  @family is :v6 and [@first, @last].all(end => to_addr(:v6, end).unmapped() is :v4(_))
}

pub fn Family.everything(self) -> Span {
  match self {
    :v4 => Span { family: :v4, first: 0, last: 0xffff_ffff }
    :v6 => Span { family: :v6, first: i128.min_value(), last: i128.max_value() }
  }
}

// Writes a single address, a CIDR network if the span is exactly one, or else both of its ends.
pub fn Span.describe(self) -> Text {
  first = to_addr(@family, @first)
  if @first == @last { return "{first}" }
  for prefix_length in 0..@family.bits {
    if Span.around(first, prefix_length) == self { return "{first}/{prefix_length}" }
  }

  "{first} - {to_addr(@family, @last)}"
}

// Returns the fewest networks that hold just the span's addresses, in ascending order.
pub fn Span.networks(self) -> List<Span> {
  var found = List<Span>(), first = @first
  loop {
    address = to_addr(@family, first)
    var widest = Span { family: @family, first, last: first }
    for prefix_length in reverse 0..@family.bits {
      wider = Span.around(address, prefix_length)
      if wider.first != first or wider.last > @last { break }
      widest = wider
    }

    found.push(widest)
    if widest.last == @last { return found }
    first = widest.last + 1
  }
}
