// Compares the reading of the terms that name a domain with the grammar in RFC 7208, section 12.
// The plain version tries every way to cut a term up, and shares no code with the program.
import ./spf { Hosts, Meaning }

fn is_top_label(label: Str) -> Bool {
  label.bytes.all(byte => byte is 'a'..='z' | '0'..='9' | '-')
    and label.bytes.any(byte => byte is 'a'..='z' | '-')
    and not label.starts_with("-")
    and not label.ends_with("-")
}

fn is_domain_spec(text: Str) -> Bool {
  text.trim_suffix(".").cut_last('.').1 is some(top) and is_top_label(top)
}

// A name with an empty label fits the grammar, but can't be asked for.
fn target(text: Str) -> Text? {
  if not is_domain_spec(text) or text.starts_with(".") or text.contains("..") { return none }
  "{text.trim_suffix(".")}"
}

fn length(text: Str, mark: Str, most: Int) -> Int? {
  if text.is_empty() { return most }
  number = try text.strip_prefix(mark)?.to_int()
  if 0 <= number <= most and text == "{mark}{number}" { number } else { none }
}

fn hosts(text: Str) -> Hosts? {
  for v6_at in 0..=text.size {
    v6_prefix = length(text[v6_at..], "//", 128) else continue
    for v4_at in 0..=v6_at {
      v4_prefix = length(text[v4_at..v6_at], "/", 32) else continue
      if v4_at == 0 { return Hosts { domain: none, v4_prefix, v6_prefix } }
      if text.starts_with(":") and target(text[1..v4_at]) is some(domain) {
        return Hosts { domain, v4_prefix, v6_prefix }
      }
    }
  }

  none
}

// Returns none if the term is invalid.
fn by_grammar(head: Str, rest: Str) -> Meaning? {
  match head {
    "a" => Meaning.a(try hosts(rest))
    "mx" => Meaning.mx(try hosts(rest))
    "include" => Meaning.include(try target(try rest.strip_prefix(":")))
    "redirect=" => Meaning.redirect(try target(rest))
    "exp=" => if is_domain_spec(rest) { Meaning.other_modifier } else { none }
    "ra=" => Meaning.other_modifier
    else => panic("the grammar should have {head}")
  }
}

fn by_program(term: Str) -> Meaning? {
  meaning = spf.parse("v=spf1 {term}").terms[0].meaning
  if meaning is :invalid(_) { none } else { meaning }
}

const names: List<Text> = [
  "", "b", "b.test", "b.test.", "0/25.b.test", "b//64.test", "b:c.1-2", ".test",
]

const endings: List<Text> = [
  "", "/", "/0", "/32", "/33", "//128", "//129", "/08", ".", ".5", "-", ":",
]

test "a term that names a domain means what the grammar says" {
  start = each("", ":")
  head = each("a", "mx", "include", "redirect=", "exp=", "ra=")
  for name in names {
    for first in endings {
      for second in endings {
        rest = "{start}{name}{first}{second}"
        expect (rest, by_program("{head}{rest}")) == (rest, by_grammar(head, rest))
      }
    }
  }
}

// The first two may each be given only once (section 6).
table Written | text: Str {
  redirect    | "redirect=b.test"
  exp         | "exp=b.test"
  unknown     | "expires=b.test"
  include     | "include:b.test"
  all         | "-all"
}

test "a record of valid terms is invalid just when it repeats redirect or exp" (
  terms: List<(Written, Bool)>,
) {
  texts =
    terms.map(((term, is_upper)) => if is_upper { term.text.upper_ascii() } else { "{term.text}" })
  record = spf.parse("v=spf1 {texts.join(" ")}")
  expect (record.terms + record.unread).count(term => term.meaning is :invalid(_))
    == [Written.redirect, :exp].sum(once => max(terms.count(term => term.0 == once) - 1, 0))
}
