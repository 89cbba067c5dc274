// Reads a printed report back, as an administrator would, from its text alone.
import addr { Addr }

// `sections` has the lines under each heading, in the report's order.
pub data Printout { title: Text, summary: List<Text>, sections: Map<Text, List<Text>> }

// Some ranges or terms, and the lines underneath them.
pub data Entry { subjects: List<Text> = [], details: List<Text> = [] }

pub fn Printout.of(output: Str) -> Printout {
  blocks = output.split_text("\n\n").map(block => block.lines().map(line => "{line}"))
  sections = Map.of(blocks[1..], block => (block[0], copy block[1..]))
  expect sections.size == blocks.size - 1
  Printout { title: blocks[0][0], summary: blocks[0][1..].map(line => "{line.trim()}"), sections }
}

pub fn Printout.entries(self, heading: Str) -> List<Entry> {
  var found = List<Entry>()
  lines = @sections.get(heading) else return found
  for line in lines {
    if line.strip_prefix("      ") is some(detail) {
      found[found.size - 1].details.push(detail)
    } else {
      if found.is_empty() or not found[found.size - 1].details.is_empty() { found.push(Entry {}) }
      found[found.size - 1].subjects.push(line.trim())
    }
  }

  found
}

pub data Range { first: Addr, last: Addr }

pub fn Range.holds(self, ip: Addr) -> Bool { not ip.is_before(@first) and not @last.is_before(ip) }

// `the_rest` is the addresses of `family` that no other line has, said to be `count` ranges.
pub type Subject = listed(Range) | the_rest(family: Range, count: Int)

fn address(text: Str) -> Addr { addr.parse(text) else panic("{text} should be an address") }

// This refuses a network whose host bits aren't zero.
fn network(text: Str) -> Range {
  parsed = addr.parse_net(text) else panic("{text} should be a network")
  Range { first: parsed.first, last: parsed.last() }
}

pub fn Subject.of(text: Str) -> Subject {
  for (label, whole) in [("IPv4", "0.0.0.0/0"), ("IPv6", "::/0")] {
    rest = text.strip_prefix("every {label} address") else continue
    if rest.is_empty() { return :listed(network(whole)) }
    count = rest.strip_prefix(" that isn't in another range of this report (")
      ?.strip_suffix(" ranges)")
      ?.to_int()
    return :the_rest(network(whole), count else panic("{text} should have a count"))
  }

  if text.has('/') { return :listed(network(text)) }
  (first, last) = text.cut_text(" - ")
  :listed(Range { first: address(first), last: address(last else first) })
}
