// Examples of the warnings about strict receivers, as the real main prints them.
import server/scenarios { CommandResult, run_command }
import ./fixtures
import ./main

fn expect_run(options: Str, lines: [Str], expected: CommandResult) {
  scenarios.run(main.main, autostart: false, () => {
    expect run_command("d.test - {options}".trim(), input: fixtures.zone_file(lines)) == expected
  })
}

// `details` is all that --ip says below the address.
fn expect_details(ip: Str, lines: [Str], exit_code: Int, details: [Str]) {
  said = details.map(detail => "      {detail}\n").join("")
  stdout = "SPF result for d.test\n  {ip}\n{said}"
  expect_run("--ip {ip}", lines, CommandResult { exit_code, stdout })
}

test "a sender that matches before an invalid term passes, with a warning" with scenarios {
  expect_details("192.0.2.1", ["d.test ip4:192.0.2.0/24 ip4:198.51.100.300 -all"], 0, [
    "pass after 0 lookups, by d.test -> ip4:192.0.2.0/24",
    "warning: a strict receiver stops at d.test -> ip4:198.51.100.300 (an invalid term)",
  ])
}

test "only a sender that enters a record is warned of its invalid term" with scenarios {
  lines = [
    "d.test ip4:203.0.113.5 include:b.test ip4:192.0.2.0/24 -all",
    "b.test ip4:198.51.100.1 -all oops",
  ]
  expect_details("192.0.2.1", lines, 0, [
    "pass after 1 lookup, by d.test -> ip4:192.0.2.0/24",
    "warning: a strict receiver stops at d.test -> include:b.test -> oops (an invalid term)",
  ])
  expect_details("203.0.113.5", lines, 0, ["pass after 0 lookups, by d.test -> ip4:203.0.113.5"])
}

test "the warning names the invalid term that's written first, even if it's read last"
    with scenarios {
  expect_details(
    "192.0.2.1",
    ["d.test redirect=Bad ip4:192.0.2.1 {each("", "-all")} oops"[..]],
    0,
    [
      "pass after 0 lookups, by d.test -> ip4:192.0.2.1",
      "warning: a strict receiver stops at d.test -> redirect=Bad (an invalid term)",
    ],
  )
}

test "a sender that gets past a loop of CNAMEs is warned of it" with scenarios {
  lines = [
    "d.test a mx a:x.test ip4:192.0.2.0/24 -all",
    "x.test CNAME y.test",
    "y.test CNAME x.test",
  ]
  expect_details("192.0.2.1", lines, 0, [
    "pass after 3 lookups, by d.test -> ip4:192.0.2.0/24",
    "warning: a strict receiver stops at d.test -> a:x.test (a loop of CNAMEs)",
  ])
}

test "a sender that an mx matches is warned if it has more than ten hosts" with scenarios {
  var lines: List<Text> = ["d.test mx -all"]
  for n in 1..=11 {
    lines.append(["d.test MX 10 m{n}.test", "m{n}.test A 192.0.2.{n}"])
  }

  eleven = lines.map(line => line[..])
  passes = "pass after 1 lookup, by d.test -> mx"
  expect_details("192.0.2.10", eleven[..eleven.size - 2], 0, [passes])
  expect_details("192.0.2.11", eleven, 0, [
    passes,
    "warning: a strict receiver stops at d.test -> mx (more than ten mail hosts)",
  ])
}
