// The saved DNS records: reading them from a zone file, and looking names up as a resolver would.
import addr
import ./names { Name }
import ./zone_syntax { BadLine, Word }

// What a name holds. Each is a Set because DNS ignores a record that's repeated, as happens when
// the output of several queries is saved in one file.
pub data Records {
  texts: Set<Text> = Set(),
  addresses: Set<addr.Addr> = Set(),
  mail_hosts: Set<Name> = Set(),
  alias: Name? = none,
}

// This is without the final dot (RFC 1035, section 2.3.4).
const max_name_size = 253
type SavedName = Name where it.size() <= max_name_size

// Every parent of a name is a key too, since a wildcard doesn't cover a name that has children.
pub type Zone { by_name: Map<SavedName, Records> }

// `names` is the CNAME chain, which ends with the first name that's repeated.
pub data AliasLoop { names: List<Name> }

pub fn AliasLoop.message(self) -> Text {
  "its CNAME records form a loop: {@names.map(name => "{name}").join(" -> ")}"
}

pub type Question = texts | addresses | mail_hosts

// These are listed so that a mistyped TXT is refused, and not skipped. Receivers stopped asking for
// records of the type SPF in 2014 (RFC 7208, section 3.1).
const skipped_types = """
  AFSDB ALIAS APL CAA CDNSKEY CDS CERT CSYNC DHCID DNAME DNSKEY DS EUI48 EUI64 HINFO HIP HTTPS
  IPSECKEY KEY KX LOC NAPTR NS NSEC NSEC3 NSEC3PARAM OPENPGPKEY PTR RP RRSIG SIG SMIMEA SOA SPF SRV
  SSHFP SVCB TLSA URI ZONEMD
  """

fn full_name(word: Word, origin: SavedName?, line: Int) -> SavedName {
  if word.text == "@" and not word.starts_escaped {
    return origin else fail BadLine { line, message: "@ needs an $ORIGIN line" }
  }

  SavedName.of(Name.in_file(word, origin)) else fail BadLine {
    line,
    message: "a name is longer than the {max_name_size} bytes that DNS allows",
  }
}

fn is_ttl_or_class(word: Word) -> Bool {
  text = word.text.lower_ascii()
  is_ttl = text.get(0) is some('0'..='9')
    and text.bytes.all(byte => byte is '0'..='9' | 's' | 'm' | 'h' | 'd' | 'w')
  is_ttl or text == "in"
}

// A type may be written as its number (RFC 3597, section 5).
fn type_name(word: Word) -> Text {
  kind = word.text.upper_ascii()
  match kind.strip_prefix("TYPE")?.to_u64() {
    some(1) => "A"
    some(5) => "CNAME"
    some(15) => "MX"
    some(16) => "TXT"
    some(28) => "AAAA"
    else => kind
  }
}

fn Records.add(edit self, kind: Str, values: [Word], origin: SavedName?, line: Int) {
  match kind {
    "TXT" => {
      // The strings are joined with nothing between them, so unquoted words would run together.
      if values.is_empty() or (values.size > 1 and values.any(word => not word.is_quoted)) {
        fail BadLine { line, message: "TXT needs its text in double quotes" }
      }

      @texts.add(values.map(word => word.text).join(""))
    }
    "A" | "AAAA" => {
      if values is [word]
          and addr.parse(word.text) is some(address)
          and (address is :v4(_)) == (kind == "A") {
        @addresses.add(address)
      } else {
        family = if kind == "A" { "IPv4" } else { "IPv6" }
        fail BadLine { line, message: "{kind} needs one {family} address" }
      }
    }
    "MX" => {
      if values is [preference, host] and preference.text.to_u64() is some(0..=65535) {
        // A host of "." says that the domain takes no mail (RFC 7505).
        if host.text != "." or host.starts_escaped {
          @mail_hosts.add(full_name(host, origin, line))
        }
      } else {
        fail BadLine { line, message: "MX needs a preference and a host" }
      }
    }
    "CNAME" => {
      [word] = values else fail BadLine { line, message: "CNAME needs one name" }
      target = full_name(word, origin, line)
      if @alias is some(earlier) and earlier != target {
        fail BadLine { line, message: "this name already has a different CNAME" }
      }

      @alias = target
    }
    else => {
      is_numbered = kind.strip_prefix("TYPE")?.to_u64() is not none
      if not is_numbered and not skipped_types.words().has(kind) {
        fail BadLine { line, message: "expected a record type such as TXT, but found {kind}" }
      }
    }
  }
}

fn Zone.add_name(edit self, name: SavedName) {
  var next: Name? = name
  while next.take() is some(each_name) and not @by_name.has(each_name) {
    next = each_name.parent()
    @by_name[each_name] = Records {}
  }
}

pub fn parse(text: Str) -> Zone {
  var zone = Zone { by_name: Map() }, origin: SavedName? = none, last_name: SavedName? = none
  for entry in zone_syntax.entries(text) {
    line = entry.line
    first = entry.words[0]
    if first.text.starts_with("$") and not first.starts_escaped {
      match (first.text.upper_ascii()[..], entry.words[1..]) {
        ("$ORIGIN", [name]) => origin = full_name(name, origin, line)
        ("$TTL", [_]) => {}
        else => fail BadLine { line, message: "expected $ORIGIN or $TTL, and one value" }
      }

      continue
    }

    if not entry.is_indented { last_name = full_name(first, origin, line) }
    name = last_name else fail BadLine { line, message: "the first record can't be indented" }
    rest = entry.words[if entry.is_indented { 0 } else { 1 }..]
    type_at = rest.find_where(word => not is_ttl_or_class(word))
      else fail BadLine { line, message: "expected a name, a record type and a value" }
    zone.add_name(name)
    zone.by_name[name].add(type_name(rest[type_at]), rest[type_at + 1..], origin, line)
  }

  zone
}

// Returns this zone with the other's TXT records in place of its own at the same names.
pub fn Zone.with_texts_of(self, other: Zone) -> Zone {
  var changed = copy self
  for name, records in other.by_name {
    if records.texts.is_empty() { continue }
    changed.add_name(name)
    changed.by_name[name].texts = records.texts
  }

  changed
}

// A name that has children exists too, but one that a wildcard only covers doesn't.
pub fn Zone.has_name(self, name: Name) -> Bool { @by_name.has(name) }

// Returns a name's own records, or else those of the wildcard that covers it (RFC 4592).
fn Zone.records_at(self, name: Name) -> read Records? {
  if @by_name.has(name) { return @by_name.get(name) }
  var ancestor = try name.parent()
  while not @by_name.has(ancestor) { ancestor = try ancestor.parent() }
  @by_name.get(ancestor.wildcard())
}

fn Records.answers(self, question: Question) -> Bool {
  match question {
    :texts => not @texts.is_empty()
    :addresses => not @addresses.is_empty()
    :mail_hosts => not @mail_hosts.is_empty()
  }
}

// Returns the target of the first CNAME that `look_up` follows, if it follows any.
pub fn Zone.first_alias(self, name: Name, question: Question) -> Name? {
  records = try @records_at(name)
  if records.answers(question) { none } else { records.alias }
}

// Follows CNAMEs to the records that answer the question. A name's own records come before its
// CNAME, since some DNS hosts allow both at the top of a zone.
pub fn Zone.look_up(self, name: Name, question: Question) -> Records {
  var visited = Set<Name>(), current = name
  while not visited.has(current) {
    visited.add(current)
    records = @records_at(current) else return Records {}
    if records.answers(question) { return records }
    current = records.alias else return Records {}
  }

  fail AliasLoop { names: visited.keys() + [current] }
}
