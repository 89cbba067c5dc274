// Examples of the warnings about strict receivers, as the real main prints them.
import server/scenarios { CommandResult }
import ./commands { expect_run }
import ./fixtures
import ./printout { Printout }
import ./report

// `details` is all that --ip says below the address.
fn expect_details(ip: Str, lines: [Text], exit_code: Int, details: [Str]) {
  said = details.map(detail => "      {detail}\n").join("")
  stdout = "SPF result for d.test\n  {ip}\n{said}"
  expect_run("d.test - --ip {ip}", lines, CommandResult { exit_code, stdout })
}

test "a sender that matches before an invalid term passes, with a warning" with scenarios {
  expect_details("192.0.2.1", ["d.test ip4:192.0.2.0/24 ip4:198.51.100.300 -all"], 0, [
    "pass after 0 lookups, by d.test -> ip4:192.0.2.0/24",
    "warning: a strict receiver stops at d.test -> ip4:198.51.100.300 (an invalid term)",
  ])
}

test "only a sender that enters a record is warned of its invalid term" with scenarios {
  lines: List<Text> = [
    "d.test ip4:203.0.113.5 include:b.test ip4:192.0.2.0/24 -all",
    "b.test ip4:198.51.100.1 -all oops",
  ]
  expect_details("192.0.2.1", lines, 0, [
    "pass after 1 lookup, by d.test -> ip4:192.0.2.0/24",
    "warning: a strict receiver stops at d.test -> include:b.test -> oops (an invalid term)",
  ])
  expect_details("203.0.113.5", lines, 0, ["pass after 0 lookups, by d.test -> ip4:203.0.113.5"])
}

test "the warning names the invalid term that's written first, even if it's read last"
    with scenarios {
  expect_details("192.0.2.1", ["d.test redirect=Bad ip4:192.0.2.1 {each("", "-all")} oops"], 0, [
    "pass after 0 lookups, by d.test -> ip4:192.0.2.1",
    "warning: a strict receiver stops at d.test -> redirect=Bad (an invalid term)",
  ])
}

test "a sender that gets past a loop of CNAMEs is warned of it" with scenarios {
  lines: List<Text> = [
    "d.test a mx a:x.test ip4:192.0.2.0/24 -all",
    "x.test CNAME y.test",
    "y.test CNAME x.test",
  ]
  expect_details("192.0.2.1", lines, 0, [
    "pass after 3 lookups, by d.test -> ip4:192.0.2.0/24",
    "warning: a strict receiver stops at d.test -> a:x.test (a loop of CNAMEs)",
  ])
}

test "a sender that an mx matches is warned if it has more than ten hosts" with scenarios {
  var lines: List<Text> = ["d.test mx -all"]
  for n in 1..=11 {
    lines.append(["d.test MX 10 m{n}.test", "m{n}.test A 192.0.2.{n}"])
  }

  passes = "pass after 1 lookup, by d.test -> mx"
  expect_details("192.0.2.10", lines[..lines.size - 2], 0, [passes])
  expect_details("192.0.2.11", lines, 0, [
    passes,
    "warning: a strict receiver stops at d.test -> mx (more than ten mail hosts)",
  ])
}

const v4_only_hosts: List<Text> = [
  "d.test a:h1.test a:h2.test a:h3.test ip6:2001:db8::/32 -all",
  "h1.test A 192.0.2.1",
  "h2.test A 192.0.2.2",
  "h3.test A 192.0.2.3",
]

test "an IPv6 sender is warned of the third host that has only an A record" with scenarios {
  expect_details("2001:db8::1", v4_only_hosts, 0, [
    "pass after 3 lookups, by d.test -> ip6:2001:db8::/32",
    "warning: a strict receiver stops at d.test -> a:h3.test (a third lookup that finds nothing)",
  ])
}

test "the whole report warns of that host too" with scenarios {
  expect_run("d.test -", v4_only_hosts, CommandResult {
    stdout: """
      SPF report for d.test
        Reading the whole policy takes 3 lookups. A receiver allows 10.
        No address runs out of lookups.
        Found 1 warning.

      Expanded policy (lookups are numbered, with ! past the budget)
            d.test
         1    a:h1.test  = 192.0.2.1
         2    a:h2.test  = 192.0.2.2
         3    a:h3.test  = 192.0.2.3
              ip6:2001:db8::/32
              -all

      Warnings
        d.test -> a:h3.test
            for some IPv6 senders this is the third lookup that finds nothing, and receivers may reject more than 2

      Addresses that get an answer within the budget
        192.0.2.1
            pass after 1 lookup, by d.test -> a:h1.test
        192.0.2.2
            pass after 2 lookups, by d.test -> a:h2.test
        192.0.2.3
            pass after 3 lookups, by d.test -> a:h3.test
        2001:db8::/32
            pass after 3 lookups, by d.test
        every IPv4 address that isn't in another range of this report (2 ranges)
        every IPv6 address that isn't in another range of this report (2 ranges)
            fail after 3 lookups, by d.test -> -all

      """,
  })
}

test "includes share the count of empty lookups, and a repeat counts again" with scenarios {
  lines: List<Text> = [
    "d.test mx include:b.test include:c.test -all",
    "b.test a:gone.test",
    "c.test include:b.test",
  ]
  expect_details("192.0.2.1", lines, 1, [
    "fail after 6 lookups, by d.test -> -all",
    "warning: a strict receiver stops at d.test -> include:c.test -> include:b.test -> a:gone.test (a third lookup that finds nothing)",
  ])
}

// Returns the terms that the whole report calls a third empty lookup, each after its family.
fn third_empty_lookups(lines: [Text]) -> List<Text> {
  printed = Printout.of(report.on_policy(fixtures.policies_of(lines), false).lines.join("\n"))
  printed.entries("Warnings")
    .filter(entry => entry.details[0].contains("third lookup"))
    .map(entry => "{entry.details[0].words().list()[2]} {entry.subjects[0]}")
}

test "a third empty lookup is listed if it's the tenth lookup, but not the eleventh" {
  others = each(7, 8)
  policy = "d.test {"a ".repeat(others)} mx mx mx:last.test a"
  expect third_empty_lookups([policy, "d.test A 192.0.2.1", "d.test AAAA ::1"])
    == if others == 7 {
      ["IPv4 d.test -> mx:last.test", "IPv6 d.test -> mx:last.test"]
    } else {
      []
    }
}

test "empty lookups aren't counted past an unsupported term or round a loop" {
  expect third_empty_lookups([each("d.test a a ptr a", "d.test a a include:d.test a")]).is_empty()
}

test "IPv4-mapped addresses aren't warned of as IPv6 senders" {
  // Of IPv6, only the mapped addresses and the 2^32 before them get past the include. The first
  // term takes away all or half of those before.
  prefix = each(96, 97)
  listed = third_empty_lookups([
    "d.test ip6:::fffe:0:0/{prefix} include:b.test a a mx",
    "b.test -ip6:::fffe:0:0/95 ip6:::/0",
  ])
  expect listed.has("IPv4 d.test -> mx") and listed.has("IPv6 d.test -> mx") == (prefix == 97)
}
