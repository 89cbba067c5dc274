fn words(text: Str) -> List<List<Text>> {
  entries(text).map(entry => entry.words.map(word => word.text))
}

test "comments, blank lines and a byte-order mark are skipped" {
  expect words("\u{feff}; saved by dig\r\n\r\na\tb ; c\r\nd;e") == [["a", "b"], ["d"]]
}

test "quotes keep spaces, semicolons and parentheses" {
  expect words(`a "b ;(c)" "" d"e"`) == [["a", "b ;(c)", "", "d", "e"]]
}

test "escapes stand for one character" {
  expect words(`\042.a "\"b\\" "\0321"`) == [["*.a", `"b\`, " 1"]]
}

test "parentheses carry an entry over several lines" {
  text = "a ( b ; comment\n  c )\n  d"
  expect words(text) == [["a", "b", "c"], ["d"]]
  expect entries(text).map(entry => (entry.line, entry.is_indented)) == [(1, false), (3, true)]
}

test "a mistake is reported with its line" {
  mistake = each(`"a`, `a\`, `\25`, `\256`, "a )", "( (", "a (\nb")
  expect entries("fine\n{mistake}") fails BadLine { line: 2, .. }
}
