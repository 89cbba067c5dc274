// A name in DNS. A label may have a dot inside it, so a name isn't just its text.
import ./zone_syntax { Word }

// `stored` is in lower case, with no final dot, and each of its dots ends a label. It's private so
// that it can't be printed, or compared with text, by mistake. Print a Name as "{name}".
pub type Name { stored: Text }

Name is Equal

// This stands for a dot inside a label. It takes one byte as the dot does, and being a capital, it
// can't be mistaken for anything else.
const dot_in_label = "D"

pub Name is Shown {
  fn text(self) -> Text { @stored.replace(dot_in_label, `\.`) }
}

// Returns the one spelling by which a domain is compared.
pub fn canonical(domain: Str) -> Text { domain.trim_suffix(".").lower_ascii() }

// A domain in a term or on the command line has no escapes, so each of its dots ends a label.
pub fn Name.of(domain: Str) -> Name { Name { stored: canonical(domain) } }

// Reads a name in a zone file, which is relative to any origin unless it ends with a dot.
pub fn Name.in_file(word: Word, origin: Name?) -> Name {
  var bytes = word.text.lower_ascii().into_bytes()
  for at in word.escaped_dots { bytes[at] = dot_in_label[0] }
  var stored = bytes.into_text() else panic("only ASCII was replaced")
  if origin is some(parent) and not stored.ends_with(".") { stored.add(".{parent.stored}") }
  if stored.ends_with(".") { stored.truncate(stored.size - 1) }
  Name { stored }
}

// This is in bytes, without the final dot.
pub fn Name.size(self) -> Size { @stored.size }

pub fn Name.parent(self) -> Name? { Name { stored: try @stored.cut('.').1 } }

// Returns the wildcard that's just below this name.
pub fn Name.wildcard(self) -> Name { Name { stored: "*.{@stored}" } }
