// Examples of --flatten with --networks-first.
import server/scenarios
import ./flat_fixtures { a_terms, expect_printed, matches_nobody, providers, sixteens, ten_lookups }

// Which networks move, and how they're counted

test "--networks-first leaves a policy that fits alone" with scenarios {
  expect_printed(
    "--networks-first",
    ["d.test include:a.test include:b.test ip4:203.0.113.10 -all"] + providers,
    ["; nothing to do: 10 lookups"],
  )
}

test "--networks-first moves written and copied networks, in their order" with scenarios {
  lines: List<Text> = [
    "d.test ip4:203.0.113.1 mx ip6:2001:DB8:1::/48 include:a.test include:b.test ip4:203.0.113.10 -all",
    "d.test MX 10 h6.test",
  ]
  expect_printed("--networks-first", lines + providers, [
    "; 11 lookups before, 5 after",
    "; replaced include:b.test (6 lookups) by 3 networks",
    "; moved 5 networks forward",
    `d.test. TXT "v=spf1 ip4:203.0.113.1 ip6:2001:DB8:1::/48 ip4:192.0.2.128/25 ip4:198.51.100.4/31 ip6:2001:db8:b::/48 ip4:203.0.113.10 mx include:a.test -all"`,
  ])
}

test "networks that are already first, or behind a kept redirect, don't move" with scenarios {
  terms = "ip4:203.0.113.1 include:b.test include:a.test"
  lines: List<Text> = [
    each("d.test {terms} redirect=r.test", "d.test redirect=r.test {terms}"),
    "r.test ip4:203.0.113.10 -all",
  ]
  expect_printed("--networks-first --keep redirect=r.test", lines + providers, [
    "; 11 lookups before, 5 after",
    "; replaced include:b.test (6 lookups) by 3 networks",
    `d.test. TXT "v=spf1 ip4:203.0.113.1 ip4:192.0.2.128/25 ip4:198.51.100.4/31 ip6:2001:db8:b::/48 include:a.test redirect=r.test"`,
  ])
}

test "a network that only followed a replaced term hasn't moved" with scenarios {
  lines: List<Text> = [
    "d.test include:e.test ip4:203.0.113.1 include:e.test a ip6:::ffff:192.0.2.1",
    matches_nobody,
  ]
  expect_printed("--networks-first", lines, [
    "; 11 lookups before, 6 after",
    "; replaced include:e.test (5 lookups) by 0 networks",
    "; moved 1 network forward",
    "; warning: gone.test has no A or AAAA record in the file",
    `d.test. TXT "v=spf1 ip4:203.0.113.1 ip6:::ffff:192.0.2.1 include:e.test a"`,
  ])
}

test "the count of moved networks comes before what's left out" with scenarios {
  lines: List<Text> = [
    "d.test a exp=why.d.test redirect=r.test",
    "d.test A 192.0.2.1",
    "r.test MX 10 h6.test",
    "r.test mx include:a.test include:e.test ?ip4:203.0.113.0/24 -all ip4:192.0.2.9",
    matches_nobody,
  ]
  expect_printed("--networks-first", lines + providers, [
    "; 12 lookups before, 6 after",
    "; replaced redirect=r.test by its terms",
    "; replaced include:e.test (5 lookups) by 0 networks",
    "; moved 1 network forward",
    "; left out exp=why.d.test",
    "; left out ip4:192.0.2.9",
    "; warning: gone.test has no A or AAAA record in the file",
    `d.test. TXT "v=spf1 ?ip4:203.0.113.0/24 a mx:r.test include:a.test -all"`,
  ])
}

// What stops a network

test "networks aren't put first if that would change a result" with scenarios {
  terms = each(
    "-a:h6.test ip4:198.51.100.0/24",  // A host that's turned down would pass.
    "a:h6.test -ip4:198.51.100.0/24",  // A host that passes would fail.
    "exists:e.test",                   // They're all undecided.
  )
  lines = ["d.test {terms} include:b.test include:a.test -all"] + providers
  expect_printed("--networks-first", lines, [
    "; 11 lookups before, 5 after",
    "; replaced include:b.test (6 lookups) by 3 networks",
    "; a network stays behind {terms.cut(' ').0}",
    "d.test. TXT \"v=spf1 {terms} ip4:192.0.2.128/25 ip4:198.51.100.4/31 ip6:2001:db8:b::/48 include:a.test -all\"",
  ])
}

test "a network stays behind an include with an unsupported term, and others move" with scenarios {
  lines: List<Text> = [
    "d.test mx include:b.test include:s.test a ip4:192.0.2.1 -all",
    `s.test exists:%{i}.s.test -all`,
  ]
  expect_printed("--networks-first", lines + ten_lookups, [
    "; 14 lookups before, 4 after",
    "; replaced include:b.test (10 lookups) by 1 network",
    "; moved 2 networks forward",
    "; a network stays behind include:s.test",
    `d.test. TXT "v=spf1 ip4:198.51.100.1 mx include:s.test ip4:192.0.2.1 a -all"`,
  ])
}

test "a network stays behind a term that gives one of its addresses another result" with scenarios {
  lines: List<Text> = [
    "d.test a -a:bad.test ip4:203.0.113.0/24 ip4:192.0.2.0/24 mx include:b.test exp=why.d.test ~all",
    "bad.test A 192.0.2.66",
  ]
  expect_printed("--networks-first {each("", "--keep a:bad.test")}", lines + ten_lookups, [
    "; 13 lookups before, 3 after",
    "; replaced include:b.test (10 lookups) by 1 network",
    "; moved 2 networks forward",
    "; a network stays behind -a:bad.test",
    "; left out exp=why.d.test",
    `d.test. TXT "v=spf1 ip4:203.0.113.0/24 a -a:bad.test ip4:192.0.2.0/24 ip4:198.51.100.1 mx ~all"`,
  ])
}

test "a term stops a network even if an earlier one takes the addresses they share" with scenarios {
  lines: List<Text> = [
    "d.test -ip4:198.51.100.6 -a:h6.test include:a.test ip4:198.51.100.0/24 include:b.test ptr",
  ]
  expect_printed("--networks-first", lines + providers, [
    "; 12 lookups before, 6 after",
    "; replaced include:b.test (6 lookups) by 3 networks",
    "; moved 4 networks forward",
    "; a network stays behind -a:h6.test",
    `d.test. TXT "v=spf1 -ip4:198.51.100.6 -a:h6.test ip4:198.51.100.0/24 ip4:192.0.2.128/25 ip4:198.51.100.4/31 ip6:2001:db8:b::/48 include:a.test ptr"`,
  ])
}

test "IPv4-mapped addresses, which no sender has, hold no network back" with scenarios {
  (terms, network) = each(
    ("all", "ip6:::ffff:192.0.2.1"),
    ("-ip6:::fffe:0:0/96 ip6:::fffe:0:0/95 ip6:::1:0:0:0", "ip6:::fffe:0:0/95"),
  )
  lines: List<Text> = ["d.test -include:s.test {network} -include:b.test", "s.test {terms}"]
  expect_printed("--networks-first", lines + ten_lookups, [
    "; 11 lookups before, 1 after",
    "; replaced -include:b.test (10 lookups) by 1 network",
    "; moved 2 networks forward",
    "d.test. TXT \"v=spf1 {network} -ip4:198.51.100.1 -include:s.test\"",
  ])
}

test "each term that stops a network, written or copied, is named as written" with scenarios {
  lines: List<Text> = [
    "d.test redirect=r.test",
    "r.test ~A ~a:h5.test +a include:b.test ~A ip4:198.51.100.4 ~A ?ip4:198.51.100.4",
    "r.test A 198.51.100.4",
  ]
  expect_printed("--networks-first", lines + providers, [
    "; 12 lookups before, 5 after",
    "; replaced redirect=r.test by its terms",
    "; replaced include:b.test (6 lookups) by 3 networks",
    "; moved 3 networks forward",
    "; a network stays behind ~a:h5.test",
    "; a network stays behind ~A",
    "; a network stays behind ~A",
    `d.test. TXT "v=spf1 ip4:192.0.2.128/25 ~A:r.test ~a:h5.test ip4:198.51.100.4/31 ip6:2001:db8:b::/48 +a:r.test ~A:r.test ip4:198.51.100.4 ~A:r.test ?ip4:198.51.100.4"`,
  ])
}

// How the new order fills the records

test "the networks may push the other terms into a later record" with scenarios {
  lines: List<Text> = [
    "d.test a mx/24 include:big.test ip4:203.0.113.10 -all",
    "d.test A 192.0.2.1",
    "d.test MX 10 h1.test",
    "big.test {sixteens(100, 25)} {"a:h2.test ".repeat(8)}-all",
  ]
  expect_printed("--networks-first", lines, [
    "; 11 lookups before, 3 after",
    "; replaced include:big.test (9 lookups) by 26 networks",
    "; moved 27 networks forward",
    "d.test. TXT \"v=spf1 {sixteens(100, 13)} ip4:10.126.0.0\" \"/16 {sixteens(128, 9)} redirect=_flat1.d.test\"",
    "_flat1.d.test. TXT \"v=spf1 {sixteens(146, 2)} ip4:198.51.100.2 ip4:203.0.113.10 a:d.test mx:d.test/24 -all\"",
  ])
}

test "the networks don't push a ptr out of its record" with scenarios {
  lines = ["d.test ptr {sixteens(100, 25)} include:a.test include:b.test"] + providers
  expect_printed("--networks-first", lines, [
    "; 11 lookups before, 6 after",
    "; replaced include:b.test (6 lookups) by 3 networks",
    "; moved 3 networks forward",
    "; a network stays behind ptr",
    "d.test. TXT \"v=spf1 ptr {sixteens(100, 13)} ip4:10.126\" \".0.0/16 {sixteens(128, 9)} redirect=_flat1.d.test\"",
    "_flat1.d.test. TXT \"v=spf1 {sixteens(146, 2)} ip4:192.0.2.128/25 ip4:198.51.100.4/31 ip6:2001:db8:b::/48 include:a.test\"",
  ])
}

test "whether a policy fits is judged on the reordered records" with scenarios {
  lines: List<Text> = [
    "d.test a mx include:a.test {a_terms([4, 5, 6])} include:big.test -all",
    "d.test A 192.0.2.1",
    "d.test MX 10 h7.test",
    "big.test {sixteens(100, 43)} {"a:h8.test ".repeat(4)}-all",
    "h7.test A 198.51.100.7",
    "h8.test A 198.51.100.8",
  ]
  expect_printed("--networks-first", lines + providers, [
    "; 14 lookups before, 7 after",
    "; replaced include:big.test (5 lookups) by 44 networks",
    "; replaced include:a.test (4 lookups) by 2 networks",
    "; moved 46 networks forward",
    "d.test. TXT \"v=spf1 ip4:198.51.100.1 ip4:198.51.100.2/31 {sixteens(100, 11)} ip4:10.122.0.\" \"0/16 {sixteens(124, 9)} redirect=_flat1.d.test\"",
    "_flat1.d.test. TXT \"v=spf1 {sixteens(142, 13)} ip4:10.168.0.0\" \"/16 {sixteens(170, 8)} ip4:198.51.100.8 redirect=_flat2.d.test\"",
    "_flat2.d.test. TXT \"v=spf1 a:d.test mx:d.test {a_terms([4, 5, 6])} -all\"",
  ])
}
