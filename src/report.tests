import ./fixtures { policies_of }

fn report_on(lines: [Text], is_full: Bool = false) -> Report {
  on_policy(policies_of(lines), is_full)
}

fn Report.text(self) -> Text { @lines.join("\n") }

test "a broken include is counted and explained" {
  report = report_on(["a.test include:gone.test -all"])
  expect report.status == :faulty
  expect report.lines.has("  Found 1 broken include or redirect.")
  expect report.text().contains("""
    Broken includes and redirects
      a.test -> include:gone.test
          gone.test has no SPF record in the file
    """)
}

test "the status says whether anything is wrong" {
  (terms, status) = each(
    ("ip4:192.0.2.1 -all", Status.sound),
    ("mx -all", Status.sound),
    ("ptr -all", Status.undecided),
    ("ptr include:gone.test", Status.faulty),
    ("include:a.test", Status.faulty),
    ("-all oops", Status.faulty),
  )
  expect report_on(["a.test {terms}"]).status == status
}

test "a loop says where it leads back to" {
  expect report_on(["a.test include:b.test", "b.test redirect=b.test"]).text().contains("""
    Loops
      a.test -> include:b.test -> redirect=b.test
          this leads back to b.test
    """)
}

test "a report that leaves loops out says so, and the full one has them all" {
  everyone = List.filled_by(6, n => "include:p{n}.test").join(" ")
  lines = List.filled_by(6, n => "p{n}.test {everyone}")
  brief = report_on(lines).text()
  expect brief.contains("Found 100 loops.\n  There are more loops")
  full = report_on(lines, is_full: true).text()
  expect full.contains("Found 415 loops.") and not full.contains("There are more loops")
}

test "the summary and the status say who runs out of lookups" {
  ten = "a ".repeat(10)
  (terms, summary, status) = each(
    ("{ten} ip4:192.0.2.1 -all", "No address runs out of lookups.", Status.sound),
    ("{ten} a -all", "Some addresses run out of lookups.", Status.faulty),
    ("{ten} a ip4:192.0.2.1", "1 range of authorized senders runs out of lookups.", Status.faulty),
    (
      "ptr {ten} ip4:192.0.2.1 ip6:::1",
      "Unless an unsupported term matches first, 2 ranges of authorized senders run out of lookups.",
      Status.undecided,
    ),
  )
  report = report_on(["a.test {terms}"])
  expect report.lines.has("  {summary}") and report.status == status
}

test "the summary doesn't say that nobody runs out when addresses enter a loop" {
  expect report_on(["a.test ip4:192.0.2.1 include:a.test -all"]).lines[2]
    == "  Some addresses enter a loop, which a receiver follows until it runs out of lookups."
}

test "the gaps between networks take one line, except in the full report" {
  lines: List<Text> = ["a.test ip4:192.0.2.0/24 -all"]
  expect report_on(lines).text().ends_with("""
    Addresses that get an answer within the budget
      192.0.2.0/24
          pass after 0 lookups, by a.test
      every IPv4 address that isn't in another range of this report (2 ranges)
      every IPv6 address
          fail after 0 lookups, by a.test -> -all
    """)
  expect report_on(lines, is_full: true)
    .text()
    .contains("  0.0.0.0 - 192.0.1.255\n  192.0.3.0 - 255.255.255.255\n  every IPv6 address\n")
}

test "an address behind an unsupported term is undecided, and is told what it depends on" {
  expect report_on(["a.test ptr ip4:192.0.2.1"]).text().contains("""
    Addresses that depend on an unsupported term
      192.0.2.1
          undecided: an unsupported term at a.test -> ptr
          if no unsupported term matches: pass after 1 lookup, by a.test
    """)
}

test "the total is exact only if every term could be followed" {
  (term, total) = each(
    ("mx", "2"),
    ("include:a.test", "at least 2"),
    ("include:gone.test", "at least 2"),
    (`include:%{d}.test`, "at least 2"),
  )
  expect report_on(["a.test a {term}"]).lines[1]
    == "  Reading the whole policy takes {total} lookups. A receiver allows 10."
}

test "a total that's too large to count isn't given as a number" {
  expect report_on(fixtures.doubled_includes(70)).lines[1]
    == "  Reading the whole policy takes too many lookups to count. A receiver allows 10."
}

test "each family has its own rest" {
  expect report_on(["a.test ip4:192.0.2.1 ip6:::1 ~ip6:::/0 -all"]).text().ends_with("""
      every IPv4 address that isn't in another range of this report (2 ranges)
          fail after 0 lookups, by a.test -> -all
      every IPv6 address that isn't in another range of this report (2 ranges)
          softfail after 0 lookups, by a.test
    """)
}

test "an IPv4-mapped address in a policy authorizes nobody, and gets a warning" {
  (term, spelled) = each(
    ("ip6:::ffff:192.0.2.1", "::ffff:192.0.2.1"),
    ("ip6:::ffff:0:0/96", "::ffff:0.0.0.0/96"),
    ("a", "::ffff:192.0.2.1"),
    ("mx//120", "::ffff:192.0.2.0/120"),
  )
  text =
    report_on(["a.test {term} -all", "a.test AAAA ::ffff:192.0.2.1", "a.test MX 1 a.test"]).text()
  expect not text.contains("pass after")
  expect text.contains("""
    Warnings
      a.test -> {term}
          {spelled} matches nobody, because receivers check an IPv4-mapped address as IPv4
    """)
}

test "a macro in a modifier is reported as unsupported, and leaves the results alone" {
  term = `exp=why.%{d}`
  report = report_on([each("a.test -all {term}", "a.test {term} -all")])
  expect report.status == :sound
  expect report.text().contains("""
    Warnings
      a.test -> {term}
          macros are unsupported, but this modifier changes no result
    """)
}

test "a range of only IPv4-mapped addresses isn't listed" {
  lines: List<Text> = ["d.test -ip6:::fffe:0:0/96 ip6:::fffe:0:0/95 -all"]
  expect report_on(lines).text() == """
    SPF report for d.test
      Reading the whole policy takes 0 lookups. A receiver allows 10.
      No address runs out of lookups.

    Expanded policy (lookups are numbered, with ! past the budget)
          d.test
            -ip6:::fffe:0:0/96
            ip6:::fffe:0:0/95
            -all

    Addresses that get an answer within the budget
      every IPv4 address
      every IPv6 address that isn't in another range of this report (2 ranges)
          fail after 0 lookups, by d.test -> -all
      ::fffe:0:0/96
          fail after 0 lookups, by d.test
    """
  expect not report_on(lines, is_full: true).text().contains("pass after")
}

test "a range of only IPv4-mapped addresses has no part in the summary or the status" {
  // These hold every IPv6 address but the mapped ones.
  all_v6 = Family.v6.everything()
  mapped = Span.around(addr.parse("::ffff:0:0") else panic("an address"), 96)
  others = Span { ..all_v6, last: mapped.first - 1 }.networks()
    + Span { ..all_v6, first: mapped.last + 1 }.networks()
  terms = others.map(network => "ip6:{network.describe()} ").join("")
  report = report_on(["d.test ip4:0.0.0.0/0 {terms}{each("a ", "ptr ").repeat(11)}all"])
  expect report.lines[2] == "  No address runs out of lookups."
  expect report.status == :sound and not report.text().contains("uthorized senders")
}
