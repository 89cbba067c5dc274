// Examples of the records that --flatten prints. Its refusals are in flat_refusals.tests.
import server/scenarios { CommandResult }
import ./commands { expect_run }
import ./flat_fixtures {
  a_terms, expect_printed, expect_refusal, five_lookups, providers, six_hosts, sixteens,
}

// Which terms are replaced

test "a policy that fits is left alone" with scenarios {
  expect_printed(
    "",
    ["d.test include:b.test include:b.test -all", five_lookups],
    ["; nothing to do: 10 lookups"],
  )
  expect_printed("", ["d.test redirect=r.test", "r.test -all"], ["; nothing to do: 1 lookup"])
}

test "the costliest term becomes the networks that it matches" with scenarios {
  lines: List<Text> = [
    "d.test mx include:a.test ~include:b.test ip4:203.0.113.10 -all",
    "d.test MX 10 h1.test",
    "a.test {a_terms([1, 2, 3])} -all",
    "b.test ip6:2001:DB8:0:0::/64 -ip4:192.0.2.64/26 ip4:192.0.2.0/24 {a_terms([4, 5, 6])} include:c.test ~all",
    "c.test ?a:h3.test ip4:198.51.100.2/31 ip6:2001:db8:0:1::/64 -all",
  ]
  expect_printed("", lines, [
    "; 11 lookups before, 5 after",
    "; replaced ~include:b.test (6 lookups) by 6 networks",
    `d.test. TXT "v=spf1 mx include:a.test ~ip4:192.0.2.0/26 ~ip4:192.0.2.128/25 ~ip4:198.51.100.2 ~ip4:198.51.100.4/31 ~ip4:198.51.100.6 ~ip6:2001:db8::/63 ip4:203.0.113.10 -all"`,
  ])
}

test "kept terms stay, and ties go to the fewest networks and then the first" with scenarios {
  lines: List<Text> = [
    "d.test include:two.test a mx +include:Big.test a:gone.test a:h2.test include:big2.test -all",
    "d.test A 192.0.2.1",
    "d.test MX 10 h1.test",
    "two.test ip4:192.0.2.16/28 ip4:192.0.2.64/28 -all",
    "big.test {a_terms([3, 4, 5])} -all",
    "big2.test {a_terms([6, 5, 4])} -all",
  ]
  expect_printed(
    "--keep include:big.test --keep include:big2.test --keep {each("a", "-A")}",
    lines,
    [
      "; 13 lookups before, 10 after",
      "; replaced a:gone.test (1 lookup) by 0 networks",
      "; replaced mx (1 lookup) by 1 network",
      "; replaced a:h2.test (1 lookup) by 1 network",
      "; warning: gone.test has no A or AAAA record in the file",
      `d.test. TXT "v=spf1 include:two.test a ip4:198.51.100.1 +include:Big.test ip4:198.51.100.2 include:big2.test -all"`,
    ],
  )
}

test "a redirect is replaced, but not an include that leads to an unsupported term" with scenarios {
  lines: List<Text> = [
    "d.test redirect=r.test exp=why.d.test a",
    "d.test A 192.0.2.1",
    "r.test MX 10 h6.test",
    "r.test mx include:crm.test include:b.test -all ip4:203.0.113.1",
    "crm.test {a_terms([1, 2, 3])} exists:%\{i}.crm.test -all",
    "b.test {a_terms([4, 5, 4])} -all",
  ]
  expect_printed("", lines, [
    "; 12 lookups before, 7 after",
    "; replaced redirect=r.test by its terms",
    "; replaced include:b.test (4 lookups) by 1 network",
    "; left out exp=why.d.test",
    "; left out ip4:203.0.113.1",
    `d.test. TXT "v=spf1 a mx:r.test include:crm.test ip4:198.51.100.4/31 -all"`,
  ])
}

test "a redirect may be all that's replaced, or may be kept" with scenarios {
  lines: List<Text> = [
    "d.test redirect=r.test include:b.test",
    "r.test include:b.test exp=x.test",
    five_lookups,
  ]
  expect_printed("", lines, [
    "; 11 lookups before, 10 after",
    "; replaced redirect=r.test by its terms",
    "; left out exp=x.test",
    `d.test. TXT "v=spf1 include:b.test include:b.test"`,
  ])
  expect_printed("--keep REDIRECT=r.test", lines, [
    "; 11 lookups before, 6 after",
    "; replaced include:b.test (5 lookups) by 3 networks",
    `d.test. TXT "v=spf1 ip4:198.51.100.1 ip4:198.51.100.2/31 ip4:198.51.100.4 redirect=r.test"`,
  ])
}

// Which record a term goes in

test "terms that don't fit go on in a record with a free name" with scenarios {
  lines: List<Text> = [
    "d.test a include:big.test mx/24 include:e.test -all",
    "d.test A 192.0.2.1",
    "d.test MX 10 h1.test",
    "_flat1.d.test A 192.0.2.9",
    "big.test {sixteens(100, 26)} {a_terms([1, 2, 3, 4, 5, 6, 1])} -all",
    "e.test {a_terms([1, 2, 3, 4, 5, 6])} -all",
  ]
  expect_printed("", lines, [
    "; 17 lookups before, 10 after",
    "; replaced include:big.test (8 lookups) by 30 networks",
    "d.test. TXT \"v=spf1 a {sixteens(100, 13)} ip4:10.126.0\" \".0/16 {sixteens(128, 9)} redirect=_flat2.d.test\"",
    "_flat2.d.test. TXT \"v=spf1 {sixteens(146, 3)} ip4:198.51.100.1 ip4:198.51.100.2/31 ip4:198.51.100.4/31 ip4:198.51.100.6 mx:d.test/24 include:e.test -all\"",
  ])
}

test "a ptr with a name can move to another domain's record" with scenarios {
  lines: List<Text> = [
    "d.test redirect=r.test",
    "r.test include:a.test include:b.test ptr:r.test -all",
  ]
  expect_printed("", lines + providers, [
    "; 12 lookups before, 5 after",
    "; replaced redirect=r.test by its terms",
    "; replaced include:b.test (6 lookups) by 3 networks",
    `d.test. TXT "v=spf1 include:a.test ip4:192.0.2.128/25 ip4:198.51.100.4/31 ip6:2001:db8:b::/48 ptr:r.test -all"`,
  ])
}

// How names and terms are written

test "a record's name is in lower case, and a missing policy gets the usual message"
    with scenarios {
  expect_run("D.Test. - --flatten", ["d.test {"a ".repeat(11)}"], CommandResult {
    stdout: """
      ; 11 lookups before, 10 after
      ; replaced a (1 lookup) by 0 networks
      ; warning: d.test has no A or AAAA record in the file
      d.test. TXT "v=spf1 a a a a a a a a a a"

      """,
  })

  expect_run("d.test - --flatten --keep a", [], CommandResult {
    exit_code: 1,
    stdout: "No SPF policy for d.test: d.test has no SPF record in the file.\n",
  })
}

test "a name is printed with the escapes that it needs" with scenarios {
  terms = "include:b.test include:b.test a"
  lines: List<Text> = [
    `d.test CNAME E\.f.test`,
    "e\\046f.test {terms}",
    "\\$x.test {terms}",
    five_lookups,
  ]
  expect_refusal("", lines, `it's a CNAME for e\.f.test`)
  expect_run("$x.test - --flatten", lines + six_hosts, CommandResult {
    stdout: """
      ; 11 lookups before, 6 after
      ; replaced include:b.test (5 lookups) by 3 networks
      \\$x.test. TXT "v=spf1 ip4:198.51.100.1 ip4:198.51.100.2/31 ip4:198.51.100.4 include:b.test a"

      """,
  })
}

test "a quote or a backslash in a term is escaped" with scenarios {
  expect_printed(
    "",
    [`d.test exists:\"\\.test include:b.test include:b.test`, five_lookups],
    [
      "; 11 lookups before, 6 after",
      "; replaced include:b.test (5 lookups) by 3 networks",
      `d.test. TXT "v=spf1 exists:\"\\.test ip4:198.51.100.1 ip4:198.51.100.2/31 ip4:198.51.100.4 include:b.test"`,
    ],
  )
}

// Warnings of what the file lacks

test "a mail host whose addresses weren't saved is named" with scenarios {
  lines: List<Text> = [
    "d.test mx {"a ".repeat(10)}-all",
    "d.test A 198.51.100.1",
    "d.test MX 10 m1.test.",
    "d.test MX 20 m2.test.",
    "m1.test A 192.0.2.1",
  ]
  expect_printed("", lines, [
    "; 11 lookups before, 10 after",
    "; replaced mx (1 lookup) by 1 network",
    "; warning: m2.test has no A or AAAA record in the file",
    `d.test. TXT "v=spf1 ip4:192.0.2.1 a a a a a a a a a a -all"`,
  ])
}

test "what a replaced include lacks is named once, in order, but not what stays" with scenarios {
  lines: List<Text> = [
    "d.test a:stays.test include:b.test a a a a exp=why.d.test -all",
    "d.test A 192.0.2.1",
    "b.test mx:x.test a:Gone.test include:c.test -all a:unread.test",
    "c.test a:gone.test a:six.test a -all",
    "six.test AAAA 2001:db8::6",
  ]
  expect_printed("", lines, [
    "; 12 lookups before, 5 after",
    "; replaced include:b.test (7 lookups) by 1 network",
    "; left out exp=why.d.test",
    "; warning: c.test has no A or AAAA record in the file",
    "; warning: gone.test has no A or AAAA record in the file",
    "; warning: x.test has no mail host in the file",
    `d.test. TXT "v=spf1 a:stays.test ip6:2001:db8::6 a a a a -all"`,
  ])
}

test "a line break in a missing host's name doesn't end its comment" with scenarios {
  lines: List<Text> = [
    "d.test mx {"a ".repeat(10)}-all",
    `d.test MX 10 m\010x.test`,
    `d.test MX 10 m\013x.test`,
    "d.test MX 10 mz.test",
  ]
  expect_printed("", lines, [
    "; 11 lookups before, 10 after",
    "; replaced mx (1 lookup) by 0 networks",
    "; warning: mz.test has no A or AAAA record in the file",
    "; warning: m\u{fffd}x.test has no A or AAAA record in the file",
    `d.test. TXT "v=spf1 a a a a a a a a a a -all"`,
  ])
}
