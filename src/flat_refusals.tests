// Examples of what --flatten refuses, and of the nearest cases that it accepts. They follow the
// order of the reasons in README.md.
import server/scenarios { CommandResult }
import ./commands { expect_run }
import ./flat_fixtures {
  a_terms, expect_printed, expect_refusal, five_lookups, six_hosts, sixteens,
}

const changes_results = "the new records wouldn't give the same results"

// A wrong command line

test "options that don't go together, or a --keep that names nothing, exit with 2" with scenarios {
  (options, message): (Str, Str) = each(
    ("--flatten --full", "--flatten can't be used with --ip or --full (see --help)"),
    ("--flatten --ip 192.0.2.1", "--flatten can't be used with --ip or --full (see --help)"),
    ("--keep a", "--keep needs --flatten (see --help)"),
    ("--networks-first", "--networks-first needs --flatten (see --help)"),
    ("--flatten --keep a --keep a:h1.test", "--keep a:h1.test names none of the policy's terms"),
    ("--flatten --keep exp=x.test", "--keep exp=x.test names none of the policy's terms"),
    ("--flatten --keep mx", "--keep mx names none of the policy's terms"),
    ("--flatten --keep redirect=r.test --keep all", "--keep all names none of the policy's terms"),
  )
  expect_run(
    "d.test - {options}",
    ["d.test a exp=x.test redirect=r.test", "r.test include:b.test -all mx", five_lookups]
      + six_hosts,
    CommandResult { exit_code: 2, stderr: "spf-budget: {message}\n" },
  )
}

// A faulty policy, or too costly a one

test "a faulty policy is refused, even if it fits" with scenarios {
  terms = each(
    "include:b.test include:b.test include:gone.test -all",
    "redirect=gone.test",
    "redirect=d.test",
    "-all oops",
  )
  expect_refusal(
    each("", "--keep mx"),
    ["d.test {terms}", five_lookups],
    "it has a loop, a broken include or an invalid term",
  )
}

test "a policy may take 100 lookups, but no more" with scenarios {
  inner = "b.test {"a ".repeat(99)}ip4:192.0.2.1"
  expect_printed(
    "",
    ["d.test +include:b.test", inner],
    [
      "; 100 lookups before, 0 after",
      "; replaced +include:b.test (100 lookups) by 1 network",
      "; warning: b.test has no A or AAAA record in the file",
      `d.test. TXT "v=spf1 +ip4:192.0.2.1"`,
    ],
  )
  expect_refusal("", ["d.test a include:b.test", inner], "it takes more than 100 lookups")
}

// A policy that comes by a CNAME

test "a domain whose policy comes by a CNAME is refused" with scenarios {
  lines: List<Text> = [
    "news.d.test. CNAME P.test.",
    "p.test mx include:b.test -all",
    "p.test MX 10 m.test.",
    "m.test A 192.0.2.1",
    "b.test {"a ".repeat(9)}-all",
    "b.test A 198.51.100.1",
  ]
  expect_run("news.d.test - --flatten", lines, CommandResult {
    exit_code: 1,
    stdout: "Can't flatten news.d.test: it's a CNAME for p.test.\n",
  })
}

test "the first CNAME is named, even if it's a wildcard's" with scenarios {
  lines: List<Text> = [
    "{each("d", "*")}.test CNAME e.test",
    "e.test CNAME f.test",
    "f.test include:b.test include:b.test a",
    five_lookups,
  ]
  expect_refusal(each("", "--keep a --keep include:b.test"), lines, "it's a CNAME for e.test")
}

test "a CNAME is refused only if there's something to flatten" with scenarios {
  alias: Text = "d.test CNAME e.test"
  expect_printed("", [alias, "e.test {"a ".repeat(10)}"], ["; nothing to do: 10 lookups"])
  expect_refusal("", [alias, "e.test {"a ".repeat(101)}"], "it takes more than 100 lookups")
  expect_refusal(
    "",
    [alias, "e.test {"a ".repeat(11)}oops"],
    "it has a loop, a broken include or an invalid term",
  )
  expect_run("d.test - --flatten --keep mx", [alias, "e.test {"a ".repeat(11)}"], CommandResult {
    exit_code: 2,
    stderr: "spf-budget: --keep mx names none of the policy's terms\n",
  })
}

test "a domain that has its own policy beside a CNAME is flattened" with scenarios {
  lines: List<Text> = [
    "d.test CNAME e.test",
    "d.test a -include:b.test include:b.test",
    "e.test A 192.0.2.1",
    five_lookups,
  ]
  expect_printed("", lines, [
    "; 11 lookups before, 6 after",
    "; replaced -include:b.test (5 lookups) by 3 networks",
    `d.test. TXT "v=spf1 a -ip4:198.51.100.1 -ip4:198.51.100.2/31 -ip4:198.51.100.4 include:b.test"`,
  ])
}

// New records that still don't fit the budget

test "a policy is refused if what's kept takes too many lookups" with scenarios {
  lines: List<Text> = [
    "d.test include:b.test a:h6.test -include:b.test -all",
    "b.test {a_terms([1, 2, 3, 4, 5])} -all",
  ]
  expect_refusal("--keep include:b.test", lines, "it would still take 12 lookups")
}

test "the new records' redirects count toward the lookups" with scenarios {
  lines: List<Text> = ["d.test {"ptr ".repeat(10)}include:b.test", "b.test {sixteens(100, 50)}"]
  expect_refusal("", lines, "it would still take 12 lookups")
}

// A term that can't be placed

test "a term that's too long for a record is replaced, or else refused" with scenarios {
  long = "a:{"x.".repeat(220)}test"
  lines: List<Text> = ["d.test {long} include:b.test include:b.test", five_lookups]
  expect_printed("--keep include:b.test", lines, [
    "; 11 lookups before, 10 after",
    "; replaced {long} (1 lookup) by 0 networks",
    "; warning: {long[2..]} has no A or AAAA record in the file",
    `d.test. TXT "v=spf1 include:b.test include:b.test"`,
  ])
  expect_refusal("--keep {long}", lines, "{long} is too long for a record")
}

test "a ptr without a name can't move to another domain's record" with scenarios {
  lines: List<Text> = [
    "d.test redirect=r.test",
    "r.test include:b.test include:b.test ptr -all",
    five_lookups,
  ]
  expect_refusal("", lines, "ptr would have to move")
  expect_refusal("--keep include:b.test", lines, "it would still take 11 lookups")
}

// New records that would change a result

test "records that would hide a wildcard from the policy are refused" with scenarios {
  // The domain's own name is new.
  lines: List<Text> = ["*.test a include:b.test include:b.test", five_lookups]
  expect_refusal("", lines + ["*.test A 192.0.2.1"], changes_results)
  expect_printed("", lines, [
    "; 11 lookups before, 6 after",
    "; replaced include:b.test (5 lookups) by 3 networks",
    `d.test. TXT "v=spf1 a ip4:198.51.100.1 ip4:198.51.100.2/31 ip4:198.51.100.4 include:b.test"`,
  ])

  // The second record's name is new.
  terms = "{each("", "ptr ")}a:x._flat1.d.test include:b.test include:b.test {sixteens(100, 30)}"
  expect_refusal("", ["d.test {terms}", "*.d.test A 192.0.2.1", five_lookups], changes_results)
}

test "a domain that a redirect can't name is refused if it needs one" with scenarios {
  domain = each("a%b.test", "{"x.".repeat(123)}test")
  expect_run(
    "{domain} - --flatten",
    ["{domain} include:b.test include:b.test mx {sixteens(100, 30)}", five_lookups] + six_hosts,
    CommandResult { exit_code: 1, stdout: "Can't flatten {domain}: {changes_results}.\n" },
  )
}
