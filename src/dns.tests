fn texts(file: Str, name: Str) -> List<Text> {
  parse(file).look_up(Name.of(name), :texts).texts.keys()
}

test "dig's output is read, in any letter case" {
  zone = parse("""
    Example.COM.  300 IN TXT  "v=spf1 ip4:192.0." "2.1 -all"
    example.com.  300 IN MX   10 Mail.example.com.
    example.com.  IN 1h a     192.0.2.1
    example.com   AAAA        2001:db8::1
    example.com.  300 IN NS   ns.example.com.
    example.com.  300 IN SPF  "v=spf1 +all"
    """)
  records = zone.look_up(Name.of("example.com"), :texts)
  expect records.texts.keys() == ["v=spf1 ip4:192.0.2.1 -all"]
  expect records.mail_hosts.keys() == [Name.of("mail.example.com")]
  expect records.addresses.map(address => "{address}") == ["192.0.2.1", "2001:db8::1"]
}

test "names are relative to $ORIGIN, and an indented record shares the name above" {
  file = "$TTL 1h\n$ORIGIN a.test.\n@ MX 1 mail\n  TXT top\nsub TXT below\nb.test. TXT other"
  expect texts(file, "a.test") == ["top"]
  expect texts(file, "sub.a.test") == ["below"]
  expect texts(file, "b.test") == ["other"]
  expect parse(file).look_up(Name.of("a.test"), :mail_hosts).mail_hosts.keys()
    == [Name.of("mail.a.test")]
}

test "a record that was saved twice counts once" {
  expect texts("a.test TXT one\na.test. 60 IN TXT \"one\"", "a.test") == ["one"]
}

test "a type may be given by its number" {
  expect texts("a.test TYPE16 \"v=spf1 -all\"\na.test TYPE65 \\# 0", "a.test") == ["v=spf1 -all"]
  expect parse(`a.test TYPE1 \# 4 c0000201`) fails BadLine { line: 1, .. }
}

test "files that each begin with a byte-order mark can be joined" {
  expect texts("\u{feff}a.test TXT one\r\n\u{feff}b.test TXT two\r\n", "b.test") == ["two"]
}

test "a name may be as long as DNS allows, and no longer" {
  longest = "a.".repeat(124) + "tests"
  expect texts("{longest}. TXT text", longest) == ["text"]
  too_long = each("a{longest} TXT text", "$ORIGIN {longest}\nb TXT text", "a.test MX 1 a{longest}")
  expect parse(too_long) fails BadLine {
    message: "a name is longer than the 253 bytes that DNS allows",
    ..,
  }
}

test "a null MX names no host" {
  expect parse("a.test MX 0 .").look_up(Name.of("a.test"), :mail_hosts).mail_hosts.is_empty()
}

test "a CNAME is followed, unless the name answers for itself" {
  file = "a.test CNAME b.test\nb.test CNAME c.test\nc.test TXT far\nd.test CNAME c.test\n TXT near"
  expect texts(file, "a.test") == ["far"]
  expect texts(file, "d.test") == ["near"]
  expect texts("a.test CNAME b.test\nb.test CNAME b.test", "a.test") fails AliasLoop {
    names: [Name.of("a.test"), Name.of("b.test"), Name.of("b.test")],
  }
}

test "a wildcard covers only the names that don't exist" {
  file = "*.a.test TXT any\nx.y.a.test A 192.0.2.1"
  expect texts(file, each("b.a.test", "c.b.a.test")) == ["any"]
  expect texts(file, each("a.test", "y.a.test", "x.y.a.test", "z.y.a.test", "b.other")).is_empty()
}

test "a record that can't be understood is refused with its line" {
  mistake = each(
    "a.test",
    "a.test TXTT \"v=spf1\"",
    "a.test TXT v=spf1 -all",
    "a.test TXT",
    "a.test A 2001:db8::1",
    "a.test AAAA 192.0.2.1",
    "a.test MX mail.test",
    "a.test CNAME c.test",
    "c.test CNAME",
    "  1st.test TXT text",
    "@ TXT text",
    "$INCLUDE other.zone",
  )
  expect parse("a.test CNAME b.test\n{mistake}") fails BadLine { line: 2, .. }
  expect parse(" TXT text") fails BadLine { line: 1, .. }
}

test "an escaped dot takes one byte, and gives its name no parent" {
  longest = `a\.`.repeat(124) + "tests"
  _ = parse("{longest} TXT text")
  expect parse("a{longest} TXT text") fails BadLine { line: 1, .. }
  expect texts("*.test TXT any\n" + `a\.b.test TXT own`, "b.test") == ["any"]
  expect texts("b.test TXT own\n" + `*\.b.test TXT any`, "a.b.test").is_empty()
}

test "other escapes stand for their characters, even before an escaped dot" {
  expect texts(each(`\*`, `\042`, `\A`, `\065`) + ".test TXT text", "a.test") == ["text"]
  hosts =
    parse(`a.test MX 1 \255\.\195\169\0461.test`).look_up(Name.of("a.test"), :mail_hosts).mail_hosts
  expect hosts.map(host => "{host}") == ["\u{fffd}\\.\u{e9}\\.1.test"]
}
