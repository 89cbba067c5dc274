// Examples of --flatten, as the real main prints them.
import server/scenarios { CommandResult }
import ./commands { expect_run }

// h1.test to h6.test, at 198.51.100.1 to 198.51.100.6.
const six_hosts = List.filled_by(6, index => "h{index + 1}.test A 198.51.100.{index + 1}")

// These two flatten d.test, in a zone of `lines` and the six hosts.
fn expect_printed(options: Str, lines: [Text], printed: [Text]) {
  stdout = printed.join("\n") + "\n"
  expect_run("d.test - --flatten {options}", lines + six_hosts, CommandResult { stdout })
}

fn expect_refusal(options: Str, lines: [Text], reason: Str) {
  stdout = "Can't flatten d.test: {reason}.\n"
  expect_run("d.test - --flatten {options}", lines + six_hosts, CommandResult {
    exit_code: 1,
    stdout,
  })
}

// Returns an `a` term for each of these hosts.
fn a_terms(hosts: [Int]) -> Text { hosts.map(host => "a:h{host}.test").join(" ") }

// Returns terms for 10.FIRST.0.0/16 and every second such network after it.
fn sixteens(first: Int, count: Int) -> Text {
  List.filled_by(count, index => "ip4:10.{first + 2 * index}.0.0/16").join(" ")
}

test "the costliest term becomes the networks that it matches" with scenarios {
  lines: List<Text> = [
    "d.test mx include:a.test ~include:b.test ip4:203.0.113.10 -all",
    "d.test MX 10 h1.test",
    "a.test {a_terms([1, 2, 3])} -all",
    "b.test ip6:2001:DB8:0:0::/64 -ip4:192.0.2.64/26 ip4:192.0.2.0/24 {a_terms([4, 5, 6])} include:c.test ~all",
    "c.test ?a:h3.test ip4:198.51.100.2/31 ip6:2001:db8:0:1::/64 -all",
  ]
  expect_printed("", lines, [
    "; 11 lookups before, 5 after",
    "; replaced ~include:b.test (6 lookups) by 6 networks",
    `d.test. TXT "v=spf1 mx include:a.test ~ip4:192.0.2.0/26 ~ip4:192.0.2.128/25 ~ip4:198.51.100.2 ~ip4:198.51.100.4/31 ~ip4:198.51.100.6 ~ip6:2001:db8::/63 ip4:203.0.113.10 -all"`,
  ])
}

test "kept terms stay, and ties go to the fewest networks and then the first" with scenarios {
  lines: List<Text> = [
    "d.test include:two.test a mx +include:Big.test a:gone.test a:h2.test include:big2.test -all",
    "d.test A 192.0.2.1",
    "d.test MX 10 h1.test",
    "two.test ip4:192.0.2.16/28 ip4:192.0.2.64/28 -all",
    "big.test {a_terms([3, 4, 5])} -all",
    "big2.test {a_terms([6, 5, 4])} -all",
  ]
  expect_printed(
    "--keep include:big.test --keep include:big2.test --keep {each("a", "-A")}",
    lines,
    [
      "; 13 lookups before, 10 after",
      "; replaced a:gone.test (1 lookup) by 0 networks",
      "; replaced mx (1 lookup) by 1 network",
      "; replaced a:h2.test (1 lookup) by 1 network",
      "; warning: gone.test has no A or AAAA record in the file",
      `d.test. TXT "v=spf1 include:two.test a ip4:198.51.100.1 +include:Big.test ip4:198.51.100.2 include:big2.test -all"`,
    ],
  )
}

test "terms that don't fit go on in a record with a free name" with scenarios {
  lines: List<Text> = [
    "d.test a include:big.test mx/24 include:e.test -all",
    "d.test A 192.0.2.1",
    "d.test MX 10 h1.test",
    "_flat1.d.test A 192.0.2.9",
    "big.test {sixteens(100, 26)} {a_terms([1, 2, 3, 4, 5, 6, 1])} -all",
    "e.test {a_terms([1, 2, 3, 4, 5, 6])} -all",
  ]
  expect_printed("", lines, [
    "; 17 lookups before, 10 after",
    "; replaced include:big.test (8 lookups) by 30 networks",
    "d.test. TXT \"v=spf1 a {sixteens(100, 13)} ip4:10.126.0\" \".0/16 {sixteens(128, 9)} redirect=_flat2.d.test\"",
    "_flat2.d.test. TXT \"v=spf1 {sixteens(146, 3)} ip4:198.51.100.1 ip4:198.51.100.2/31 ip4:198.51.100.4/31 ip4:198.51.100.6 mx:d.test/24 include:e.test -all\"",
  ])
}

test "a redirect is replaced, but not an include that leads to an unsupported term" with scenarios {
  lines: List<Text> = [
    "d.test redirect=r.test exp=why.d.test a",
    "d.test A 192.0.2.1",
    "r.test MX 10 h6.test",
    "r.test mx include:crm.test include:b.test -all ip4:203.0.113.1",
    "crm.test {a_terms([1, 2, 3])} exists:%\{i}.crm.test -all",
    "b.test {a_terms([4, 5, 4])} -all",
  ]
  expect_printed("", lines, [
    "; 12 lookups before, 7 after",
    "; replaced redirect=r.test by its terms",
    "; replaced include:b.test (4 lookups) by 1 network",
    "; left out exp=why.d.test",
    "; left out ip4:203.0.113.1",
    `d.test. TXT "v=spf1 a mx:r.test include:crm.test ip4:198.51.100.4/31 -all"`,
  ])
}

// An include of it takes five lookups.
const five: Text = "b.test {a_terms([1, 2, 3, 4])} -all"

test "a policy that fits is left alone" with scenarios {
  expect_printed(
    "",
    ["d.test include:b.test include:b.test -all", five],
    ["; nothing to do: 10 lookups"],
  )
  expect_printed("", ["d.test redirect=r.test", "r.test -all"], ["; nothing to do: 1 lookup"])
}

test "a faulty policy is refused, even if it fits" with scenarios {
  terms = each(
    "include:b.test include:b.test include:gone.test -all",
    "redirect=gone.test",
    "redirect=d.test",
    "-all oops",
  )
  expect_refusal(
    each("", "--keep mx"),
    ["d.test {terms}", five],
    "it has a loop, a broken include or an invalid term",
  )
}

test "a policy is refused if what's kept takes too many lookups" with scenarios {
  lines: List<Text> = [
    "d.test include:b.test a:h6.test -include:b.test -all",
    "b.test {a_terms([1, 2, 3, 4, 5])} -all",
  ]
  expect_refusal("--keep include:b.test", lines, "it would still take 12 lookups")
}

test "a ptr without a name can't move to another domain's record" with scenarios {
  lines: List<Text> = [
    "d.test redirect=r.test",
    "r.test include:b.test include:b.test ptr -all",
    five,
  ]
  expect_refusal("", lines, "ptr would have to move")
  expect_refusal("--keep include:b.test", lines, "it would still take 11 lookups")
}

// Includes of these take four and six lookups.
const providers: List<Text> = [
  "a.test {a_terms([1, 2, 3])} -all",
  "b.test ip6:2001:db8:b::/48 ip4:192.0.2.128/25 {a_terms([4, 5, 4, 5, 4])} ~all",
]

test "a ptr with a name can move to another domain's record" with scenarios {
  lines: List<Text> = [
    "d.test redirect=r.test",
    "r.test include:a.test include:b.test ptr:r.test -all",
  ]
  expect_printed("", lines + providers, [
    "; 12 lookups before, 5 after",
    "; replaced redirect=r.test by its terms",
    "; replaced include:b.test (6 lookups) by 3 networks",
    `d.test. TXT "v=spf1 include:a.test ip4:192.0.2.128/25 ip4:198.51.100.4/31 ip6:2001:db8:b::/48 ptr:r.test -all"`,
  ])
}

test "a redirect may be all that's replaced, or may be kept" with scenarios {
  lines: List<Text> = [
    "d.test redirect=r.test include:b.test",
    "r.test include:b.test exp=x.test",
    five,
  ]
  expect_printed("", lines, [
    "; 11 lookups before, 10 after",
    "; replaced redirect=r.test by its terms",
    "; left out exp=x.test",
    `d.test. TXT "v=spf1 include:b.test include:b.test"`,
  ])
  expect_printed("--keep REDIRECT=r.test", lines, [
    "; 11 lookups before, 6 after",
    "; replaced include:b.test (5 lookups) by 3 networks",
    `d.test. TXT "v=spf1 ip4:198.51.100.1 ip4:198.51.100.2/31 ip4:198.51.100.4 redirect=r.test"`,
  ])
}

test "a policy may take 100 lookups, but no more" with scenarios {
  inner = "b.test {"a ".repeat(99)}ip4:192.0.2.1"
  expect_printed(
    "",
    ["d.test +include:b.test", inner],
    [
      "; 100 lookups before, 0 after",
      "; replaced +include:b.test (100 lookups) by 1 network",
      "; warning: b.test has no A or AAAA record in the file",
      `d.test. TXT "v=spf1 +ip4:192.0.2.1"`,
    ],
  )
  expect_refusal("", ["d.test a include:b.test", inner], "it takes more than 100 lookups")
}

test "the new records' redirects count toward the lookups" with scenarios {
  lines: List<Text> = ["d.test {"ptr ".repeat(10)}include:b.test", "b.test {sixteens(100, 50)}"]
  expect_refusal("", lines, "it would still take 12 lookups")
}

test "a term that's too long for a record is replaced, or else refused" with scenarios {
  long = "a:{"x.".repeat(220)}test"
  lines: List<Text> = ["d.test {long} include:b.test include:b.test", five]
  expect_printed("--keep include:b.test", lines, [
    "; 11 lookups before, 10 after",
    "; replaced {long} (1 lookup) by 0 networks",
    "; warning: {long[2..]} has no A or AAAA record in the file",
    `d.test. TXT "v=spf1 include:b.test include:b.test"`,
  ])
  expect_refusal("--keep {long}", lines, "{long} is too long for a record")
}

test "a record's name is in lower case, and a missing policy gets the usual message"
    with scenarios {
  expect_run("D.Test. - --flatten", ["d.test {"a ".repeat(11)}"], CommandResult {
    stdout: """
      ; 11 lookups before, 10 after
      ; replaced a (1 lookup) by 0 networks
      ; warning: d.test has no A or AAAA record in the file
      d.test. TXT "v=spf1 a a a a a a a a a a"

      """,
  })

  expect_run("d.test - --flatten --keep a", [], CommandResult {
    exit_code: 1,
    stdout: "No SPF policy for d.test: d.test has no SPF record in the file.\n",
  })
}

test "options that don't go together, or a --keep that names nothing, exit with 2" with scenarios {
  (options, message): (Str, Str) = each(
    ("--flatten --full", "--flatten can't be used with --ip or --full (see --help)"),
    ("--flatten --ip 192.0.2.1", "--flatten can't be used with --ip or --full (see --help)"),
    ("--keep a", "--keep needs --flatten (see --help)"),
    ("--networks-first", "--networks-first needs --flatten (see --help)"),
    ("--flatten --keep a --keep a:h1.test", "--keep a:h1.test names none of the policy's terms"),
    ("--flatten --keep exp=x.test", "--keep exp=x.test names none of the policy's terms"),
    ("--flatten --keep mx", "--keep mx names none of the policy's terms"),
    ("--flatten --keep redirect=r.test --keep all", "--keep all names none of the policy's terms"),
  )
  expect_run(
    "d.test - {options}",
    ["d.test a exp=x.test redirect=r.test", "r.test include:b.test -all mx", five] + six_hosts,
    CommandResult { exit_code: 2, stderr: "spf-budget: {message}\n" },
  )
}

const changes_results = "the new records wouldn't give the same results"

test "records that would hide a wildcard from the policy are refused" with scenarios {
  // The domain's own name is new.
  lines: List<Text> = ["*.test a include:b.test include:b.test", five]
  expect_refusal("", lines + ["*.test A 192.0.2.1"], changes_results)
  expect_printed("", lines, [
    "; 11 lookups before, 6 after",
    "; replaced include:b.test (5 lookups) by 3 networks",
    `d.test. TXT "v=spf1 a ip4:198.51.100.1 ip4:198.51.100.2/31 ip4:198.51.100.4 include:b.test"`,
  ])

  // The second record's name is new.
  terms = "{each("", "ptr ")}a:x._flat1.d.test include:b.test include:b.test {sixteens(100, 30)}"
  expect_refusal("", ["d.test {terms}", "*.d.test A 192.0.2.1", five], changes_results)
}

test "a domain that a redirect can't name is refused if it needs one" with scenarios {
  domain = each("a%b.test", "{"x.".repeat(123)}test")
  expect_run(
    "{domain} - --flatten",
    ["{domain} include:b.test include:b.test mx {sixteens(100, 30)}", five] + six_hosts,
    CommandResult { exit_code: 1, stdout: "Can't flatten {domain}: {changes_results}.\n" },
  )
}

test "a domain that has its own policy beside a CNAME is flattened" with scenarios {
  lines: List<Text> = [
    "d.test CNAME e.test",
    "d.test a -include:b.test include:b.test",
    "e.test A 192.0.2.1",
    five,
  ]
  expect_printed("", lines, [
    "; 11 lookups before, 6 after",
    "; replaced -include:b.test (5 lookups) by 3 networks",
    `d.test. TXT "v=spf1 a -ip4:198.51.100.1 -ip4:198.51.100.2/31 -ip4:198.51.100.4 include:b.test"`,
  ])
}

test "a quote or a backslash in a term is escaped" with scenarios {
  expect_printed(
    "",
    [`d.test exists:\"\\.test include:b.test include:b.test`, five],
    [
      "; 11 lookups before, 6 after",
      "; replaced include:b.test (5 lookups) by 3 networks",
      `d.test. TXT "v=spf1 exists:\"\\.test ip4:198.51.100.1 ip4:198.51.100.2/31 ip4:198.51.100.4 include:b.test"`,
    ],
  )
}

test "--networks-first moves written and copied networks, in their order" with scenarios {
  lines: List<Text> = [
    "d.test ip4:203.0.113.1 mx ip6:2001:DB8:1::/48 include:a.test include:b.test ip4:203.0.113.10 -all",
    "d.test MX 10 h6.test",
  ]
  expect_printed("--networks-first", lines + providers, [
    "; 11 lookups before, 5 after",
    "; replaced include:b.test (6 lookups) by 3 networks",
    "; moved 5 networks forward",
    `d.test. TXT "v=spf1 ip4:203.0.113.1 ip6:2001:DB8:1::/48 ip4:192.0.2.128/25 ip4:198.51.100.4/31 ip6:2001:db8:b::/48 ip4:203.0.113.10 mx include:a.test -all"`,
  ])
}

test "networks that are already first, or behind a kept redirect, don't move" with scenarios {
  terms = "ip4:203.0.113.1 include:b.test include:a.test"
  lines: List<Text> = [
    each("d.test {terms} redirect=r.test", "d.test redirect=r.test {terms}"),
    "r.test ip4:203.0.113.10 -all",
  ]
  expect_printed("--networks-first --keep redirect=r.test", lines + providers, [
    "; 11 lookups before, 5 after",
    "; replaced include:b.test (6 lookups) by 3 networks",
    `d.test. TXT "v=spf1 ip4:203.0.113.1 ip4:192.0.2.128/25 ip4:198.51.100.4/31 ip6:2001:db8:b::/48 include:a.test redirect=r.test"`,
  ])
}

// An include of it takes five lookups, and matches nobody.
const nobody: Text = "e.test {"a:gone.test ".repeat(4)}-all"

test "the count of moved networks comes before what's left out" with scenarios {
  lines: List<Text> = [
    "d.test a exp=why.d.test redirect=r.test",
    "d.test A 192.0.2.1",
    "r.test MX 10 h6.test",
    "r.test mx include:a.test include:e.test ?ip4:203.0.113.0/24 -all ip4:192.0.2.9",
    nobody,
  ]
  expect_printed("--networks-first", lines + providers, [
    "; 12 lookups before, 6 after",
    "; replaced redirect=r.test by its terms",
    "; replaced include:e.test (5 lookups) by 0 networks",
    "; moved 1 network forward",
    "; left out exp=why.d.test",
    "; left out ip4:192.0.2.9",
    "; warning: gone.test has no A or AAAA record in the file",
    `d.test. TXT "v=spf1 ?ip4:203.0.113.0/24 a mx:r.test include:a.test -all"`,
  ])
}

test "a network that only followed a replaced term hasn't moved" with scenarios {
  lines: List<Text> = [
    "d.test include:e.test ip4:203.0.113.1 include:e.test a ip6:::ffff:192.0.2.1",
    nobody,
  ]
  expect_printed("--networks-first", lines, [
    "; 11 lookups before, 6 after",
    "; replaced include:e.test (5 lookups) by 0 networks",
    "; moved 1 network forward",
    "; warning: gone.test has no A or AAAA record in the file",
    `d.test. TXT "v=spf1 ip4:203.0.113.1 ip6:::ffff:192.0.2.1 include:e.test a"`,
  ])
}

test "the networks may push the other terms into a later record" with scenarios {
  lines: List<Text> = [
    "d.test a mx/24 include:big.test ip4:203.0.113.10 -all",
    "d.test A 192.0.2.1",
    "d.test MX 10 h1.test",
    "big.test {sixteens(100, 25)} {"a:h2.test ".repeat(8)}-all",
  ]
  expect_printed("--networks-first", lines, [
    "; 11 lookups before, 3 after",
    "; replaced include:big.test (9 lookups) by 26 networks",
    "; moved 27 networks forward",
    "d.test. TXT \"v=spf1 {sixteens(100, 13)} ip4:10.126.0.0\" \"/16 {sixteens(128, 9)} redirect=_flat1.d.test\"",
    "_flat1.d.test. TXT \"v=spf1 {sixteens(146, 2)} ip4:198.51.100.2 ip4:203.0.113.10 a:d.test mx:d.test/24 -all\"",
  ])
}

test "the networks don't push a ptr out of its record" with scenarios {
  lines = ["d.test ptr {sixteens(100, 25)} include:a.test include:b.test"] + providers
  expect_printed("--networks-first", lines, [
    "; 11 lookups before, 6 after",
    "; replaced include:b.test (6 lookups) by 3 networks",
    "; moved 3 networks forward",
    "; a network stays behind ptr",
    "d.test. TXT \"v=spf1 ptr {sixteens(100, 13)} ip4:10.126\" \".0.0/16 {sixteens(128, 9)} redirect=_flat1.d.test\"",
    "_flat1.d.test. TXT \"v=spf1 {sixteens(146, 2)} ip4:192.0.2.128/25 ip4:198.51.100.4/31 ip6:2001:db8:b::/48 include:a.test\"",
  ])
}

test "whether a policy fits is judged on the reordered records" with scenarios {
  lines: List<Text> = [
    "d.test a mx include:a.test {a_terms([4, 5, 6])} include:big.test -all",
    "d.test A 192.0.2.1",
    "d.test MX 10 h7.test",
    "big.test {sixteens(100, 43)} {"a:h8.test ".repeat(4)}-all",
    "h7.test A 198.51.100.7",
    "h8.test A 198.51.100.8",
  ]
  expect_printed("--networks-first", lines + providers, [
    "; 14 lookups before, 7 after",
    "; replaced include:big.test (5 lookups) by 44 networks",
    "; replaced include:a.test (4 lookups) by 2 networks",
    "; moved 46 networks forward",
    "d.test. TXT \"v=spf1 ip4:198.51.100.1 ip4:198.51.100.2/31 {sixteens(100, 11)} ip4:10.122.0.\" \"0/16 {sixteens(124, 9)} redirect=_flat1.d.test\"",
    "_flat1.d.test. TXT \"v=spf1 {sixteens(142, 13)} ip4:10.168.0.0\" \"/16 {sixteens(170, 8)} ip4:198.51.100.8 redirect=_flat2.d.test\"",
    "_flat2.d.test. TXT \"v=spf1 a:d.test mx:d.test {a_terms([4, 5, 6])} -all\"",
  ])
}

test "--networks-first leaves a policy that fits alone" with scenarios {
  expect_printed(
    "--networks-first",
    ["d.test include:a.test include:b.test ip4:203.0.113.10 -all"] + providers,
    ["; nothing to do: 10 lookups"],
  )
}

test "networks aren't put first if that would change a result" with scenarios {
  terms = each(
    "-a:h6.test ip4:198.51.100.0/24",  // A host that's turned down would pass.
    "a:h6.test -ip4:198.51.100.0/24",  // A host that passes would fail.
    "exists:e.test",                   // They're all undecided.
  )
  lines = ["d.test {terms} include:b.test include:a.test -all"] + providers
  expect_printed("--networks-first", lines, [
    "; 11 lookups before, 5 after",
    "; replaced include:b.test (6 lookups) by 3 networks",
    "; a network stays behind {terms.cut(' ').0}",
    "d.test. TXT \"v=spf1 {terms} ip4:192.0.2.128/25 ip4:198.51.100.4/31 ip6:2001:db8:b::/48 include:a.test -all\"",
  ])
}

test "each term that stops a network, written or copied, is named as written" with scenarios {
  lines: List<Text> = [
    "d.test redirect=r.test",
    "r.test ~A ~a:h5.test +a include:b.test ~A ip4:198.51.100.4 ~A ?ip4:198.51.100.4",
    "r.test A 198.51.100.4",
  ]
  expect_printed("--networks-first", lines + providers, [
    "; 12 lookups before, 5 after",
    "; replaced redirect=r.test by its terms",
    "; replaced include:b.test (6 lookups) by 3 networks",
    "; moved 3 networks forward",
    "; a network stays behind ~a:h5.test",
    "; a network stays behind ~A",
    "; a network stays behind ~A",
    `d.test. TXT "v=spf1 ip4:192.0.2.128/25 ~A:r.test ~a:h5.test ip4:198.51.100.4/31 ip6:2001:db8:b::/48 +a:r.test ~A:r.test ip4:198.51.100.4 ~A:r.test ?ip4:198.51.100.4"`,
  ])
}

test "a term stops a network even if an earlier one takes the addresses they share" with scenarios {
  lines: List<Text> = [
    "d.test -ip4:198.51.100.6 -a:h6.test include:a.test ip4:198.51.100.0/24 include:b.test ptr",
  ]
  expect_printed("--networks-first", lines + providers, [
    "; 12 lookups before, 6 after",
    "; replaced include:b.test (6 lookups) by 3 networks",
    "; moved 4 networks forward",
    "; a network stays behind -a:h6.test",
    `d.test. TXT "v=spf1 -ip4:198.51.100.6 -a:h6.test ip4:198.51.100.0/24 ip4:192.0.2.128/25 ip4:198.51.100.4/31 ip6:2001:db8:b::/48 include:a.test ptr"`,
  ])
}

test "a mail host whose addresses weren't saved is named" with scenarios {
  lines: List<Text> = [
    "d.test mx {"a ".repeat(10)}-all",
    "d.test A 198.51.100.1",
    "d.test MX 10 m1.test.",
    "d.test MX 20 m2.test.",
    "m1.test A 192.0.2.1",
  ]
  expect_printed("", lines, [
    "; 11 lookups before, 10 after",
    "; replaced mx (1 lookup) by 1 network",
    "; warning: m2.test has no A or AAAA record in the file",
    `d.test. TXT "v=spf1 ip4:192.0.2.1 a a a a a a a a a a -all"`,
  ])
}

test "what a replaced include lacks is named once, in order, but not what stays" with scenarios {
  lines: List<Text> = [
    "d.test a:stays.test include:b.test a a a a exp=why.d.test -all",
    "d.test A 192.0.2.1",
    "b.test mx:x.test a:Gone.test include:c.test -all a:unread.test",
    "c.test a:gone.test a:six.test a -all",
    "six.test AAAA 2001:db8::6",
  ]
  expect_printed("", lines, [
    "; 12 lookups before, 5 after",
    "; replaced include:b.test (7 lookups) by 1 network",
    "; left out exp=why.d.test",
    "; warning: c.test has no A or AAAA record in the file",
    "; warning: gone.test has no A or AAAA record in the file",
    "; warning: x.test has no mail host in the file",
    `d.test. TXT "v=spf1 a:stays.test ip6:2001:db8::6 a a a a -all"`,
  ])
}

test "a line break in a missing host's name doesn't end its comment" with scenarios {
  lines: List<Text> = [
    "d.test mx {"a ".repeat(10)}-all",
    `d.test MX 10 m\010x.test`,
    `d.test MX 10 m\013x.test`,
    "d.test MX 10 mz.test",
  ]
  expect_printed("", lines, [
    "; 11 lookups before, 10 after",
    "; replaced mx (1 lookup) by 0 networks",
    "; warning: mz.test has no A or AAAA record in the file",
    "; warning: m\u{fffd}x.test has no A or AAAA record in the file",
    `d.test. TXT "v=spf1 a a a a a a a a a a -all"`,
  ])
}

test "a domain whose policy comes by a CNAME is refused" with scenarios {
  lines: List<Text> = [
    "news.d.test. CNAME P.test.",
    "p.test mx include:b.test -all",
    "p.test MX 10 m.test.",
    "m.test A 192.0.2.1",
    "b.test {"a ".repeat(9)}-all",
    "b.test A 198.51.100.1",
  ]
  expect_run("news.d.test - --flatten", lines, CommandResult {
    exit_code: 1,
    stdout: "Can't flatten news.d.test: it's a CNAME for p.test.\n",
  })
}

test "the first CNAME is named, even if it's a wildcard's" with scenarios {
  lines: List<Text> = [
    "{each("d", "*")}.test CNAME e.test",
    "e.test CNAME f.test",
    "f.test include:b.test include:b.test a",
    five,
  ]
  expect_refusal(each("", "--keep a --keep include:b.test"), lines, "it's a CNAME for e.test")
}

test "a CNAME is refused only if there's something to flatten" with scenarios {
  alias: Text = "d.test CNAME e.test"
  expect_printed("", [alias, "e.test {"a ".repeat(10)}"], ["; nothing to do: 10 lookups"])
  expect_refusal("", [alias, "e.test {"a ".repeat(101)}"], "it takes more than 100 lookups")
  expect_refusal(
    "",
    [alias, "e.test {"a ".repeat(11)}oops"],
    "it has a loop, a broken include or an invalid term",
  )
  expect_run("d.test - --flatten --keep mx", [alias, "e.test {"a ".repeat(11)}"], CommandResult {
    exit_code: 2,
    stderr: "spf-budget: --keep mx names none of the policy's terms\n",
  })
}

// An include of b.test takes ten lookups.
const ten_and_hosts: List<Text> = [
  "d.test A 203.0.113.1",
  "d.test MX 10 d.test.",
  "b.test {"a ".repeat(9)}-all",
  "b.test A 198.51.100.1",
]

test "a network stays behind an include with an unsupported term, and others move" with scenarios {
  lines: List<Text> = [
    "d.test mx include:b.test include:s.test a ip4:192.0.2.1 -all",
    `s.test exists:%{i}.s.test -all`,
  ]
  expect_printed("--networks-first", lines + ten_and_hosts, [
    "; 14 lookups before, 4 after",
    "; replaced include:b.test (10 lookups) by 1 network",
    "; moved 2 networks forward",
    "; a network stays behind include:s.test",
    `d.test. TXT "v=spf1 ip4:198.51.100.1 mx include:s.test ip4:192.0.2.1 a -all"`,
  ])
}

test "a network stays behind a term that gives one of its addresses another result" with scenarios {
  lines: List<Text> = [
    "d.test a -a:bad.test ip4:203.0.113.0/24 ip4:192.0.2.0/24 mx include:b.test exp=why.d.test ~all",
    "bad.test A 192.0.2.66",
  ]
  expect_printed("--networks-first {each("", "--keep a:bad.test")}", lines + ten_and_hosts, [
    "; 13 lookups before, 3 after",
    "; replaced include:b.test (10 lookups) by 1 network",
    "; moved 2 networks forward",
    "; a network stays behind -a:bad.test",
    "; left out exp=why.d.test",
    `d.test. TXT "v=spf1 ip4:203.0.113.0/24 a -a:bad.test ip4:192.0.2.0/24 ip4:198.51.100.1 mx ~all"`,
  ])
}

test "IPv4-mapped addresses, which no sender has, hold no network back" with scenarios {
  (terms, network) = each(
    ("all", "ip6:::ffff:192.0.2.1"),
    ("-ip6:::fffe:0:0/96 ip6:::fffe:0:0/95 ip6:::1:0:0:0", "ip6:::fffe:0:0/95"),
  )
  lines: List<Text> = ["d.test -include:s.test {network} -include:b.test", "s.test {terms}"]
  expect_printed("--networks-first", lines + ten_and_hosts, [
    "; 11 lookups before, 1 after",
    "; replaced -include:b.test (10 lookups) by 1 network",
    "; moved 2 networks forward",
    "d.test. TXT \"v=spf1 {network} -ip4:198.51.100.1 -include:s.test\"",
  ])
}

test "a name is printed with the escapes that it needs" with scenarios {
  terms = "include:b.test include:b.test a"
  lines: List<Text> = [`d.test CNAME E\.f.test`, "e\\046f.test {terms}", "\\$x.test {terms}", five]
  expect_refusal("", lines, `it's a CNAME for e\.f.test`)
  expect_run("$x.test - --flatten", lines + six_hosts, CommandResult {
    stdout: """
      ; 11 lookups before, 6 after
      ; replaced include:b.test (5 lookups) by 3 networks
      \\$x.test. TXT "v=spf1 ip4:198.51.100.1 ip4:198.51.100.2/31 ip4:198.51.100.4 include:b.test a"

      """,
  })
}
