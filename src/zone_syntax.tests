fn words(text: Str) -> List<List<Text>> {
  entries(text).map(entry => entry.words.map(word => word.text))
}

test "comments, blank lines and a byte-order mark are skipped" {
  expect words("\u{feff}; saved by dig\r\n\r\na\tb ; c\r\nd;e") == [["a", "b"], ["d"]]
}

test "quotes keep spaces, semicolons and parentheses" {
  expect words(`a "b ;(c)" "" d"e"`) == [["a", "b ;(c)", "", "d", "e"]]
}

test "escapes stand for one character" {
  expect words(`\042.a "\"b\\" "\0321"`) == [["*.a", `"b\`, " 1"]]
}

test "parentheses carry an entry over several lines" {
  text = "a ( b ; comment\n  c )\n  d"
  expect words(text) == [["a", "b", "c"], ["d"]]
  expect entries(text).map(entry => (entry.line, entry.is_indented)) == [(1, false), (3, true)]
}

test "a mistake is reported with its line" {
  mistake = each(`"a`, `a\`, `\25`, `\256`, "a )", "( (", "a (\nb")
  expect entries("fine\n{mistake}") fails BadLine { line: 2, .. }
}

test "a TXT record's text is cut after every 255 bytes" {
  full = "x".repeat(255)
  expect txt_line("d.test", full) == "d.test. TXT \"{full}\""
  expect txt_line("d.test", "{full} y") == "d.test. TXT \"{full}\" \" y\""
  expect txt_line("d.test", full[1..] + `"\`) == `d.test. TXT "` + full[1..] + `\"" "\\"`
}

type Printable = u8 where ' ' <= it <= '~'

test "a TXT record that's written reads back the same" (drawn: List<Printable>) {
  word = drawn.map(byte => "{Char(byte)}").join("") + `;("\1)`
  text = word.repeat(each(1, 50))
  [entry] = entries(txt_line(word, text)) else panic("one line is one entry")
  expect entry.words[0].text == "{word}."
  expect entry.words[2..].map(string => string.text).join("") == text
  expect entry.words[2..].all(string => string.is_quoted and string.text.size <= 255)
}
