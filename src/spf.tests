fn meaning_of(text: Str) -> Meaning { parse_term(text).meaning }
fn texts(terms: [Term]) -> List<Text> { terms.map(term => term.text) }

test "only a text that begins with the version is an SPF record" {
  expect is_record(each("v=spf1", "V=SPF1 -all"))
  expect not is_record(each("", "v=spf10", "v=spf1-all", " v=spf1", "spf2.0/pra"))
}

test "a term passes unless it has another sign" {
  expect parse("v=spf1 a +a -a ~a ?a").terms.map(term => term.qualifier.label)
    == ["pass", "pass", "fail", "softfail", "neutral"]
}

test "a network's host bits are ignored" {
  expect meaning_of("ip4:192.0.2.9/24") is :network(span) and span.describe() == "192.0.2.0/24"
  expect meaning_of("IP6:2001:DB8::1") is :network(span) and span.describe() == "2001:db8::1"
}

test "a and mx take a domain and two prefix lengths" {
  expect meaning_of("a") == :a(Hosts { domain: none })
  expect meaning_of("a/24") == :a(Hosts { domain: none, v4_prefix: 24 })
  expect meaning_of("mx//64") == :mx(Hosts { domain: none, v6_prefix: 64 })
  expect meaning_of("mx:B.test./0//0")
    == :mx(Hosts { domain: "b.test", v4_prefix: 0, v6_prefix: 0 })
}

test "the name after a or mx may have a slash" {
  expect meaning_of("a:foo:bar/baz.b.test") == :a(Hosts { domain: "foo:bar/baz.b.test" })
  expect meaning_of("mx:0/25.b.test/24//64")
    == :mx(Hosts { domain: "0/25.b.test", v4_prefix: 24, v6_prefix: 64 })
}

test "names are compared without case or a final dot" {
  expect meaning_of("Include:_SPF.B.test.") == :include("_spf.b.test")
  expect meaning_of("REDIRECT=b.test") == :redirect("b.test")
}

test "macros, ptr and exists are unsupported" {
  expect meaning_of(each("ptr", "-ptr:b.test")) == :unsupported("ptr")
  expect meaning_of(`exists:%{i}.b.test`) == :unsupported("exists")
  expect meaning_of(each(`include:%{d}.b.test`, `a:%{l/}.b.test/24`, `mx:%{d}`, `redirect=%{d}`))
    == :unsupported("macros")
}

test "other modifiers do nothing" {
  expect meaning_of(each("exp=why.b.test", "ra=postmaster", `exp=%{d}`)) == :other_modifier
}

test "a mistyped term is invalid" {
  mistake = each(
    "-",
    "al",
    "all:b.test",
    "ipv4:192.0.2.1",
    "ip4:192.0.2",
    "ip4:::1",
    "ip6:192.0.2.1",
    "ip4:192.0.2.1/33",
    "ip4:192.0.2.1/024",
    "ip4:192.0.2.1/",
    "ip6:::/129",
    "a:",
    "a/-1",
    "a:192.0.2.1",
    "include",
    "include:",
    "include:localhost",
    "include:b..test",
    "include:b.test,",
    "-redirect=b.test",
    "redirect:b.test",
    "=b",
    "–all",
    "a\tmx",
  )
  expect meaning_of(mistake) is :invalid(_)
}

test "exp needs a domain name, and may be given only once" {
  expect meaning_of(each("exp=", "exp=Sorry", "EXP=192.0.2.1")) is :invalid(_)
  record = parse("v=spf1 exp=b.test -all Exp=c.test")
  expect record.terms[0].meaning is :other_modifier and record.unread[0].meaning is :invalid(_)
}

test "a redirect is read last, and only once" {
  terms = parse("v=spf1  redirect=b.test a redirect=c.test ").terms
  expect texts(terms) == ["a", "redirect=c.test", "redirect=b.test"]
  expect terms[1].meaning is :invalid(_)
}

test "nothing is read after all, not even an earlier redirect" {
  record = parse("v=spf1 redirect=b.test a ~all mx")
  expect texts(record.terms) == ["a", "~all"]
  expect texts(record.unread) == ["mx", "redirect=b.test"]
}

test "any text can be parsed, and no term is lost" (start: Qualifier, text: Text) {
  terms = "{start.sign}{each("", "a", "mx:", "ip4:", "include:")}{text}"
  record = parse("v=spf1 {terms}")
  expect record.terms.size + record.unread.size
    == terms.split(' ').filter(word => not word.is_empty()).size
}
