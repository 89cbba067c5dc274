// The syntax of one SPF record (RFC 7208, section 12).
import addr
import ./addresses { Family, Span }
import ./names

pub table Qualifier | sign: Str | label: Str {
  pass              | "+"       | "pass"
  hard_fail         | "-"       | "fail"
  soft_fail         | "~"       | "softfail"
  neutral           | "?"       | "neutral"
}

// What follows `a` or `mx`. Without a domain, the term is about the policy's own.
pub data Hosts { domain: Text?, v4_prefix: Int = 32, v6_prefix: Int = 128 }

pub type Meaning =
  | all
  | network(Span)
  | a(Hosts)
  | mx(Hosts)
  | include(Text)
  | redirect(Text)
  | other_modifier  // such as exp=, which never changes a result
  | unsupported(feature: Text)
  | invalid(reason: Text)

// `text` is the term as it was written, and `written_at` is its place in that order.
pub data Term { text: Text, qualifier: Qualifier, meaning: Meaning, written_at: Size = 0 }

// `terms` is in the order that a receiver reads them. It never reads those in `unread`.
// `first_invalid` goes by the order in which they're written.
pub data Record { terms: List<Term>, unread: List<Term>, first_invalid: Text? }

// Returns the terms that have no part in any result, in the order that they're written.
pub fn Record.idle_terms(self) -> List<Text> {
  idle = @terms.filter(term => term.meaning is :other_modifier) + @unread
  idle.sorted_by(term => term.written_at).map(term => term.text)
}

// Ends the parsing of a term that can't be followed.
type Unusable = unsupported(Text) | invalid(Text)

const name_ends = ascii_set(":/=")
const prefix_hint = "its prefix length isn't valid"
const domain_hint = "it needs a full domain name"

pub fn is_record(text: Str) -> Bool { text.cut(' ').0.equals_no_case_ascii("v=spf1") }

// This is all that SPF's grammar asks of a name.
fn ends_in_top_label(name: Str) -> Bool {
  top = name.trim_suffix(".").cut_last('.').1 else return false
  top.bytes.all(byte => byte.is_letter() or byte.is_digit() or byte == '-')
    and not top.bytes.all(byte => byte.is_digit())
    and not top.starts_with("-")
    and not top.ends_with("-")
}

pub fn is_domain(name: Str) -> Bool {
  ends_in_top_label(name)
    and name.bytes.all(byte => byte is '!'..='~')
    and name.trim_suffix(".").split('.').all(label => 1 <= label.size <= 63)
}

fn parse_domain(text: Str) -> Text {
  if text.has('%') { fail Unusable.unsupported("macros") }
  if not is_domain(text) { fail Unusable.invalid(domain_hint) }
  names.canonical(text)
}

fn after_colon(rest: Str) -> Str {
  rest.strip_prefix(":") else fail Unusable.invalid("it needs a colon and a value")
}

fn parse_prefix(text: Str?, family: Family) -> Int {
  digits = text else return family.bits
  length = digits.to_int() else fail Unusable.invalid(prefix_hint)

  // Writing the number back rules out signs and leading zeros.
  if "{length}" != digits or not (0 <= length <= family.bits) { fail Unusable.invalid(prefix_hint) }
  length
}

fn parse_network(rest: Str, family: Family) -> Span {
  (host, prefix) = after_colon(rest).cut('/')
  if addr.parse(host) is some(address) and addresses.Address.of(address).family == family {
    return Span.around(address, parse_prefix(prefix, family))
  }

  fail Unusable.invalid("it needs an {family.label} address")
}

// Reads [:domain][/v4_prefix][//v6_prefix].
fn parse_hosts(rest: Str) -> Hosts {
  if rest.has('%') { fail Unusable.unsupported("macros") }

  // A name may have a slash too, but not after its last dot.
  last_dot = rest.find_last('.') else 0
  (front, v6_prefix) = rest[last_dot..].cut_text("//")
  (name_end, v4_prefix) = front.cut('/')
  name = rest[..last_dot + name_end.size]
  Hosts {
    domain: if name.is_empty() { none } else { parse_domain(after_colon(name)) },
    v4_prefix: parse_prefix(v4_prefix, :v4),
    v6_prefix: parse_prefix(v6_prefix, :v6),
  }
}

fn parse_mechanism(name: Str, rest: Str) -> Meaning {
  match name {
    "all" if rest.is_empty() => :all
    "ip4" => :network(parse_network(rest, :v4))
    "ip6" => :network(parse_network(rest, :v6))
    "a" => :a(parse_hosts(rest))
    "mx" => :mx(parse_hosts(rest))
    "include" => :include(parse_domain(after_colon(rest)))
    "ptr" | "exists" => :unsupported(name)
    else => :invalid("SPF has no such term")
  }
}

fn is_modifier_name(name: Str) -> Bool {
  name.get(0) is some('a'..='z')
    and name.bytes.all(byte => byte is 'a'..='z' | '0'..='9' | '-' | '_' | '.')
}

fn parse_meaning(text: Str, has_sign: Bool) -> Meaning {
  if not text.bytes.all(byte => byte is '!'..='~') {
    return :invalid("it has a character that isn't printable ASCII")
  }

  name_size = text.find_in(name_ends) else text.size
  name = text[..name_size].lower_ascii()
  rest = text[name_size..]
  value = rest.strip_prefix("=") else return parse_mechanism(name, rest)
  if has_sign or not is_modifier_name(name) { return :invalid("SPF has no such term") }
  match name[..] {
    "redirect" => :redirect(parse_domain(value))
    "exp" if not value.has('%') and not ends_in_top_label(value) => :invalid(domain_hint)
    else => :other_modifier
  }
}

// Splits a term into its qualifier as it's written, which may be empty, and the rest.
pub fn cut_sign(text: Str) -> (Str, Str) {
  size = if Qualifier.all.any(qualifier => text.starts_with(qualifier.sign)) { 1 } else { 0 }
  (text[..size], text[size..])
}

fn parse_term(text: Str) -> Term {
  (sign, rest) = cut_sign(text)
  qualifier = Qualifier.all.first_where(each_one => each_one.sign == sign)
  meaning = parse_meaning(rest, has_sign: qualifier is not none) catch problem {
    match problem {
      :unsupported(feature) => Meaning.unsupported(feature)
      :invalid(reason) => Meaning.invalid(reason)
    }
  }

  Term { text, qualifier: qualifier else :pass, meaning }
}

// Says whether a term has a macro for the domain whose record it's in. `%%` is only a percent sign.
pub fn has_domain_macro(text: Str) -> Bool { text.replace("%%", " ").lower_ascii().contains(`%{d`) }

// Says whether a term is a `ptr` that's about the domain whose record it's in.
pub fn is_nameless_ptr(text: Str) -> Bool {
  term = cut_sign(text).1.lower_ascii()
  term[..] is "ptr" | "ptr:" or term.starts_with("ptr/")
}

// Writes the domain into an `a` or `mx` that has none.
pub fn with_domain(text: Str, domain: Str) -> Text {
  name_end = text.find_or_end('/')
  "{text[..name_end]}:{domain}{text[name_end..]}"
}

// A redirect is read last wherever it's written, and nothing is read after `all`.
pub fn parse(text: Str) -> Record {
  require is_record(text)

  var terms = List<Term>(), redirects = List<Term>(), modifiers = Set<Text>()
  var first_invalid: Text? = none
  for word in text["v=spf1".size..].split(' ') {
    if word.is_empty() { continue }
    var term = Term { ..parse_term(word), written_at: terms.size + redirects.size }
    modifier = if word.cut('=') is (name, some(_)) { name.lower_ascii() } else { "" }
    is_repeat = modifier[..] is "redirect" | "exp" and modifiers.has(modifier)
    if is_repeat {
      term.meaning = :invalid("a policy may have only one {modifier}")
    }

    if term.meaning is :invalid(_) and first_invalid is none { first_invalid = word }
    if modifier == "redirect" and not is_repeat { redirects.push(term) } else { terms.push(term) }
    modifiers.add(modifier)
  }

  terms.append(redirects)
  read_count = terms.find_where(term => term.meaning is :all).map(at => at + 1) else terms.size
  unread = terms.split_off(read_count)
  Record { terms, unread, first_invalid }
}
