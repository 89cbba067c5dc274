import ./fixtures
import ./inlining

// Returns a term of this many bytes.
fn filler(size: Int) -> Text { "exists:{"x".repeat(size - 7)}" }

fn terms_of(home: Str, written: Str) -> List<Term> {
  inlining.inline_redirects(fixtures.policies_of(["{home} {written}"]), []).terms
}

fn packed(terms: [Term], file: Str = "") -> Packed {
  var borrowed = List<read Term>()
  for term in terms { borrowed.push(term) }
  pack(dns.parse(file), "d.test", borrowed)
}

fn texts(terms: [Term]) -> List<Text> { packed(terms).records.map(record => record.text) }

test "a record takes up to 450 bytes" {
  expect texts([]) == ["v=spf1"]
  expect texts(terms_of("d.test", "{filler(400)} {filler(42)}")).map(text => text.size) == [450]
  expect packed(terms_of("d.test", "{filler(400)} {filler(43)}")).records == [
    Record { name: "d.test", text: "v=spf1 {filler(400)} redirect=_flat1.d.test" },
    Record { name: "_flat1.d.test", text: "v=spf1 {filler(43)}" },
  ]
}

test "a record that can't take the rest leaves room for its redirect" {
  expect texts(terms_of("d.test", "{filler(400)} {filler(19)} {filler(99)}"))[0].size == 450
  expect texts(terms_of("d.test", "{filler(400)} {filler(20)} {filler(99)}"))[1]
    == "v=spf1 {filler(20)} {filler(99)}"
}

test "the room for a redirect goes by its own number" {
  file = List.filled_by(9, number => "_flat{number + 1}.d.test NS n.test\n").join("")
  terms = terms_of("d.test", "{filler(400)} {filler(19)} {filler(99)}")
  expect packed(terms, file).records[0].text == "v=spf1 {filler(400)} redirect=_flat10.d.test"
}

test "names that the file has are skipped, but not those that a wildcard covers" {
  file = "*.d.test TXT x\n_FLAT1.d.test A 192.0.2.1\nx._flat3.d.test TXT x"
  expect packed(terms_of("d.test", "{filler(400)} ".repeat(3)), file).records
      .map(record => record.name)
    == ["d.test", "_flat2.d.test", "_flat4.d.test"]
}

test "an a or mx gets its old domain only away from home" {
  written = "a -MX/24//64 a//64 mx:b.test/24"
  expect texts(terms_of("d.test", written)) == ["v=spf1 {written}"]
  expect texts(terms_of("r.test", written))
    == ["v=spf1 a:r.test -MX:r.test/24//64 a:r.test//64 mx:b.test/24"]
  expect texts(terms_of("d.test", "{filler(420)} {written}"))[1]
    == "v=spf1 a:d.test -MX:d.test/24//64 a:d.test//64 mx:b.test/24"
}

test "the domain that a term gets counts toward the size" {
  expect texts(terms_of("d.test", "{filler(420)} {filler(20)} a")).size == 1
  expect texts(terms_of("r.test", "{filler(420)} {filler(20)} a")).size == 2
}

test "the first nameless ptr or d macro that leaves home is stranded" {
  stuck = each(
    "ptr",
    "-PTR",
    "ptr:",
    "ptr/24",
    `ptr:%{d}.b.test`,
    `a:%{d}`,
    `exists:%{i}.%{D2}`,
    `include:%%%{dr}.test`,
  )
  expect packed(terms_of("d.test", stuck)).stranded is none
  expect packed(terms_of("r.test", "{stuck} ?ptr")).stranded == stuck
  expect packed(terms_of("d.test", "+ptr {filler(415)} {stuck} {filler(400)} ?ptr")).stranded
    == stuck
}

test "a ptr that has a name may move" {
  named = each("ptr:r.test", "-PTR:b.test", `ptr:%{o}`, `ptr:%%{d}.test`)
  expect packed(terms_of("r.test", named))
    == Packed { records: [Record { name: "d.test", text: "v=spf1 {named}" }] }
  expect packed(terms_of("d.test", "{filler(415)} {named} {filler(99)}")).stranded is none
}

test "other unsupported terms may move" {
  free = each("exists:d.test", `exists:%{i}.%{o}`, `a:%%{d}.test`, `redirect=%{i}.d.test`)
  expect packed(terms_of("r.test", free))
    == Packed { records: [Record { name: "d.test", text: "v=spf1 {free}" }] }
}

test "a term that no record has room for is refused" {
  expect texts(terms_of("d.test", "{filler(20)} {filler(443)}")).size == 2
  expect packed(terms_of("d.test", "a {filler(444)}")) fails TooLong { term: filler(444) }
  expect packed(terms_of("d.test", "{filler(421)} {filler(99)}")) fails TooLong { .. }
}
