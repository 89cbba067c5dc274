// Writes generated records in the many ways that a zone file allows, and looks each of them up.
import ./dns
import ./names { Name }
import ./zone_syntax

table Kind | label: Str | number: Int | value: Str {
  txt      | "TXT"      | 16          | `"v=spf1 " "-all"`
  a        | "A"        | 1           | "192.0.2.1"
  aaaa     | "AAAA"     | 28          | "2001:db8::1"
  mx       | "MX"       | 15          | "10 mail.test."
  cname    | "CNAME"    | 5           | "alias.test."
  ns       | "NS"       | 2           | "ns.test."
}

type Owner = Int where 0 <= it < 3
type Spelling = absolute | upper | relative | origin | escaped

table Gap | text: Str {
  space   | " "
  tab     | "\t"
  dig     | "\t300\tIN\t"
  swapped | " in 1h "
}

data Saved {
  name: Owner,
  kind: Kind,
  spelling: Spelling,
  gap: Gap,
  is_numbered: Bool,
  is_wrapped: Bool,
  has_crlf: Bool,
  begins_marked_file: Bool,  // one of several that were joined, with a byte-order mark
}

fn Saved.text(self) -> Text {
  owner = match @spelling {
    :absolute => "n{@name}.test."
    :upper => "N{@name}.TEST."
    :relative => "$ORIGIN test.\nn{@name}"
    :origin => "; a comment\n$ORIGIN n{@name}.test.\n@"
    :escaped => "\\110{@name}.test."
  }

  kind = if @is_numbered { "TYPE{@kind.number}" } else { "{@kind.label}" }
  value = if @is_wrapped { "( ; a comment\n  {@kind.value} )" } else { "{@kind.value}" }
  mark = if @begins_marked_file { "\u{feff}" } else { "" }
  "{mark}{owner}{@gap.text}{kind} {value}\n".replace("\n", if @has_crlf { "\r\n" } else { "\n" })
}

// A name with a CNAME gets these, unless it has its own.
const alias_records = """
  alias.test. TXT far
  alias.test. A 192.0.2.9
  alias.test. MX 1 far.test.

  """

fn answer(saved: [Saved], name: Int, own: [(Kind, Str)], by_alias: Str) -> List<Text> {
  kinds = saved.filter(record => record.name == name).map(record => record.kind)
  found = own.filter(pair => kinds.has(pair.0)).map(pair => "{pair.1}")
  if found.is_empty() and kinds.has(:cname) { ["{by_alias}"] } else { found }
}

test "the records that were saved are the ones found, however they're written" (
  saved: List<Saved>,
) {
  zone = dns.parse(saved.map(record => record.text()).join("") + alias_records)
  for name in 0..3 {
    domain = Name.of("n{name}.test")
    expect zone.look_up(domain, :texts).texts.keys()
      == answer(saved, name, [(Kind.txt, "v=spf1 -all")], "far")
    expect zone.look_up(domain, :addresses).addresses.map(address => "{address}").sorted()
      == answer(saved, name, [(Kind.a, "192.0.2.1"), (Kind.aaaa, "2001:db8::1")], "192.0.2.9")
    expect zone.look_up(domain, :mail_hosts).mail_hosts.map(host => "{host}")
      == answer(saved, name, [(Kind.mx, "mail.test")], "far.test")
  }
}

table Label | text: Str {
  a         | "a"
  b         | "b"
  star      | "*"
}

// A name's labels, from the top down. They're all below `test`.
type Labels = List<Label> where it.size <= 3

fn written(labels: [Label]) -> Text {
  labels.reversed().map(label => "{label.text}.").join("") + "test"
}

// A name exists if it or one below it has a record. If it doesn't, only the wildcard under its
// nearest ancestor that does may answer (RFC 4592, section 3.3.1).
fn answering(owners: [Labels], asked: [Label]) -> Text? {
  depth = List
      .filled_by(asked.size + 1, size => size)
      .last_where(size => owners.any(owner => owner.first_items(size) == asked[..size]))
    else return none
  source = if depth == asked.size { written(asked) } else { "*.{written(asked[..depth])}" }
  if owners.any(owner => written(owner) == source) { source } else { none }
}

test "a name gets its own records, or else the nearest wildcard's" (owners: List<Labels>) {
  zone = dns.parse(owners.map(owner => "{written(owner)} TXT {written(owner)}\n").join(""))
  labels = [each(Label.all), each(Label.a, Label.b), each(Label.a, Label.b), Label.a]
  for depth in 0..=labels.size {
    expect zone.look_up(Name.of(written(labels[..depth])), :texts).texts.keys().first()
      == answering(owners, labels[..depth])
  }
}

table Symbol | text: Str {
  letter     | "d"
  capital    | "D"
  at         | "@"
  dollar     | "$"
  dot        | "."
  backslash  | `\`
}

type Form = bare | escaped | numeric
data Character { symbol: Symbol, form: Form }

// These are short, so that two names often differ only in how they're written.
type OddLabel = List<Character> where 1 <= it.size <= 3
type OddName = List<OddLabel> where 1 <= it.size <= 2

// A character is left bare only where it has no special meaning (RFC 1035, section 5.1).
fn spelled(name: OddName) -> Text {
  var text = ""
  for label in name {
    if not text.is_empty() { text.add(".") }
    for character in label {
      is_special = match character.symbol {
        :letter | :capital => false
        :at => name.size == 1 and label.size == 1
        :dollar => text.is_empty()
        :dot | :backslash => true
      }

      plain = character.symbol.text
      text.add(match character.form {
        :bare if not is_special => "{plain}"
        :bare | :escaped => "\\{plain}"
        :numeric => "\\{Int(plain[0]).zero_pad(3)}"
      })
    }
  }

  text
}

fn labels_of(name: OddName) -> List<Text> {
  name.map(label => label.map(character => character.symbol.text).join("").lower_ascii())
}

test "two names in the file are the same just if their labels are" (
  owner: OddName,
  other: OddName,
) {
  respelled: OddName =
    owner.map(label => label.map(character => Character { ..character, form: :bare }))
  asked = each(other, respelled)
  header = each("{spelled(owner)}.test.", "{spelled(owner)}", "$ORIGIN {spelled(owner)}\n@")
  target = spelled(asked) + each("", ".test.")
  zone = dns.parse("$ORIGIN test.\nc CNAME {target}\nm MX 1 {target}\n{header} TXT found")
  [host] =
    zone.look_up(Name.of("m.test"), :mail_hosts).mail_hosts.keys() else panic("one mail host")
  for name in [Name.of("c.test"), host] {
    expect zone.look_up(name, :texts).texts.has("found") == (labels_of(asked) == labels_of(owner))
  }

  // A term has no escapes, so each of its dots ends a label.
  expect zone.look_up(Name.of("{labels_of(owner).join(".")}.test"), :texts).texts.has("found")
    == labels_of(owner).all(label => not label.has('.'))
  expect zone.look_up(Name.of("test"), :texts).texts.is_empty()
}

test "a record that's written for a domain is found at that domain" (name: OddName) {
  domain = "{labels_of(name).join(".")}.test"
  expect dns.parse(zone_syntax.txt_line(domain, "found"))
    .look_up(Name.of(domain), :texts).texts
    .has("found")
}
