// Splits a DNS zone file (RFC 1035, section 5) into entries of words. It knows about comments,
// quotes, escapes and parentheses, but not what the words mean. It also writes a TXT record.
import scan

pub data BadLine { line: Int, message: Text }

// `text` has each escape replaced by its character, and `escaped_dots` are offsets in it.
pub data Word { text: Text, is_quoted: Bool, starts_escaped: Bool, escaped_dots: List<Size> }

// A record or a directive. An indented record has the same name as the one before it.
pub data Entry { line: Int, is_indented: Bool, words: List<Word> }

const blanks = ascii_set(" \t\r")
const word_ends = ascii_set(" \t\r;()\"\\")
const quote_ends = ascii_set("\"\\")
const digits = ascii_set("0123456789")
const max_string_size = 255

// Reads what follows a backslash: three decimal digits, or a character that stands for itself.
fn read_escape(edit input: scan.Scanner, edit bytes: List<u8>, line: Int) {
  number = input.eat_while(digits)
  if number.is_empty() {
    escaped = input.next() else fail BadLine { line, message: "the line ends with a backslash" }
    bytes.extend("{escaped}")
  } else if number.slice(0, 3)?.to_int() is some(code) and u8.of(code) is some(byte) {
    bytes.push(byte)
    bytes.extend(number.bytes[3..])
  } else {
    fail BadLine { line, message: "a numeric escape needs three digits, from 000 to 255" }
  }
}

// A byte that isn't UTF-8 takes more room as text, which moves all that follows it.
fn offsets_in_text(bytes: [u8], offsets: [Size]) -> List<Size> {
  var moved = List<Size>(), previous = 0
  for offset in offsets {
    moved.push((moved.last() else 0) + bytes[previous..offset].utf8_lossy().size)
    previous = offset
  }

  moved
}

fn read_word(edit input: scan.Scanner, line: Int) -> Word {
  is_quoted = input.eat("\"")
  starts_escaped = input.rest.starts_with("\\")
  var bytes = List<u8>(), dots = List<Size>()
  loop {
    bytes.extend(input.eat_until_one_of(if is_quoted { quote_ends } else { word_ends }))
    if not input.eat("\\") { break }
    at = bytes.size
    read_escape(edit input, edit bytes, line)
    if bytes[at] == '.' { dots.push(at) }
  }

  if is_quoted and not input.eat("\"") { fail BadLine { line, message: "a quote isn't closed" } }
  Word {
    text: bytes.utf8_lossy(),
    is_quoted,
    starts_escaped,
    escaped_dots: offsets_in_text(bytes, dots),
  }
}

// Adds a line's words to `words`, and keeps track of whether a parenthesis is open.
fn read_line(text: Str, line: Int, edit words: List<Word>, edit is_open: Bool) {
  var input = scan.new(text)
  loop {
    input.skip_while(blanks)
    if input.is_at_end() or input.eat(";") { return }
    if input.eat("(") {
      if is_open { fail BadLine { line, message: "a ( is inside another" } }
      is_open = true
    } else if input.eat(")") {
      if not is_open { fail BadLine { line, message: "a ) has no ( before it" } }
      is_open = false
    } else {
      words.push(read_word(edit input, line))
    }
  }
}

pub fn entries(text: Str) -> List<Entry> {
  var found = List<Entry>(), is_open = false
  for index, written in text.lines() {
    // Files are often joined, and each may have begun with a byte-order mark.
    line = written.trim_prefix("\u{feff}")
    if not is_open {
      is_indented = line.starts_with(" ") or line.starts_with("\t")
      found.push(Entry { line: index + 1, is_indented, words: [] })
    }

    read_line(line, index + 1, edit found[found.size - 1].words, edit is_open)
  }

  if is_open {
    fail BadLine { line: found[found.size - 1].line, message: "a ( isn't closed" }
  }

  found.retain(entry => not entry.words.is_empty())
  found
}

fn escape(bytes: [u8], special: AsciiSet) -> Text {
  var text = ""
  for byte in bytes {
    if special.has(byte) { text.push('\\') }
    text.push(byte)
  }

  text
}

// The name and the text must be printable ASCII. A string's size is counted before it's escaped.
pub fn txt_line(name: Str, text: Str) -> Text {
  strings = text.bytes.chunks(max_string_size).map(part => "\"{escape(part, quote_ends)}\"")

  // A line that begins with a bare $ is a directive.
  lead = if name.starts_with("$") { "\\" } else { "" }
  "{lead}{escape(name, word_ends)}. TXT {strings.join(" ")}"
}
