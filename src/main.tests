// These tests run the real main on a simulated machine.
import server/scenarios { CommandResult, start_command }
import ./commands { run }

const sound_zone = "a.test. 300 IN TXT \"v=spf1 ip4:192.0.2.0/24 -all\"\n"

const files: List<(Str, [u8])> = [
  ("sound", sound_zone.bytes),
  ("bad", "; saved\na.test TXT \"v=spf1\n".bytes),
]

test "records come from a file or from standard input" with scenarios {
  from_file = run("A.test. sound", files: files)
  expect from_file.exit_code == 0 and from_file.stdout.contains("ip4:192.0.2.0/24")
  expect run("a.test -", sound_zone) == from_file
}

test "a domain without a policy exits with 1" with scenarios {
  expect run("b.test sound", files: files) == CommandResult {
    exit_code: 1,
    stdout: "No SPF policy for b.test: b.test has no SPF record in the file.\n",
  }
}

test "a bad command line or file exits with 2" with scenarios {
  expect run("a.test x", files: files)
    == CommandResult { exit_code: 2, stderr: "spf-budget: \"x\": no such file or folder\n" }
  expect run("a.test bad", files: files)
    == CommandResult { exit_code: 2, stderr: "spf-budget: bad, line 2: a quote isn't closed\n" }
  expect run("sound a.test", files: files).exit_code == 2
  expect run("--help").stdout.contains("usage")
}

test "a record can't send control characters to the terminal" with scenarios {
  output = run("a.test -", `a.test TXT "v=spf1 \027[2J a\010b"`).stdout
  expect output.contains("\u{fffd}[2J") and output.contains("a\u{fffd}b")
  expect not output.has(0x1b)
}

test "a reader that goes away ends the tool with 141" with scenarios {
  commands.with_tool(files, () => {
    process = start_command("a.test sound")
    process.close_output()
    expect process.wait_for_exit(1m) == 141
  })
}

const example_zone: [u8] = embed "../examples/example.zone"
const example_report: [u8] = embed "../examples/example.report"

test "the example gives its saved report" with scenarios {
  expect run("example.com -", example_zone.utf8_lossy())
    == CommandResult { exit_code: 1, stdout: example_report.utf8_lossy() }
}

test "the example flattens as README.md shows, once its broken include is gone" with scenarios {
  zone = example_zone.utf8_lossy().replace(" include:old-host.example", "")
  expect run("example.com - --flatten", zone) == CommandResult {
    stdout: """
      ; 11 lookups before, 6 after
      ; replaced include:crm.example (5 lookups) by 3 networks
      example.com. TXT "v=spf1 mx include:office.example ip4:198.51.100.0/25 ip4:203.0.113.7 ip6:2001:db8:1::/48 include:news.example -all"

      """,
  }

  expect run("example.com - --flatten --networks-first", zone) == CommandResult {
    stdout: """
      ; 11 lookups before, 6 after
      ; replaced include:crm.example (5 lookups) by 3 networks
      ; moved 3 networks forward
      example.com. TXT "v=spf1 ip4:198.51.100.0/25 ip4:203.0.113.7 ip6:2001:db8:1::/48 mx include:office.example include:news.example -all"

      """,
  }
}

test "--ip reports on one sender, and exits with 0 only if it passes" with scenarios {
  zone = example_zone.utf8_lossy()
  expect run("example.com - --ip ::ffff:203.0.113.70", zone) == CommandResult {
    stdout: """
      SPF result for example.com
        203.0.113.70
            pass after 10 lookups, by example.com -> include:news.example -> ip4:203.0.113.64/27

      """,
  }

  starved = run("example.com - --ip 2001:db8:2::9", zone)
  expect starved.exit_code == 1 and starved.stdout.contains("permerror: out of lookups")
  expect run("a.test sound --ip 192.0.3.1", files: files).exit_code == 1
  expect run("a.test - --ip 192.0.3.1", `a.test TXT "v=spf1 ptr"`).exit_code == 3
  expect run("a.test sound --ip 192.0.2", files: files).exit_code == 2
}

// Changes one byte of the example, or cuts it short there.
test "a damaged file is refused or reported on, and never panics" (position: u16, new_byte: u8?) {
  var bytes = copy example_zone
  index = Int(position) % bytes.size
  if new_byte is some(byte) { bytes[index] = byte } else { bytes.truncate(index) }
  zone = dns.parse(bytes.utf8_lossy()) catch _ { return }
  gathered = policies.gather(zone, "example.com") catch _ { return }
  expect report.on_policy(gathered, true).lines[0] == "SPF report for example.com"
}

test "a record at an escaped @ isn't the origin's" with scenarios {
  input = "$ORIGIN d.test.\n" + each(`\@`, `\064`) + ` TXT "v=spf1 ip4:192.0.2.1 -all"`
  expect run("d.test -", input) == CommandResult {
    exit_code: 1,
    stdout: "No SPF policy for d.test: d.test has no SPF record in the file.\n",
  }
}

test "an escaped $ begins no directive, and an escaped dot ends no label" with scenarios {
  lines = [
    `\$x.d.test. A 192.0.2.1`,
    `d.test. TXT "v=spf1 include:a.b.test -all"`,
    `a\.b.test. TXT "v=spf1 ip4:192.0.2.1 -all"`,
    `a\046b.test. TXT "v=spf1 ip4:192.0.2.1 -all"`,
  ]
  expect run("d.test - --ip 192.0.2.1", lines.join("\n")) == CommandResult {
    exit_code: 1,
    stdout: """
      SPF result for d.test
        192.0.2.1
            permerror: no policy to read at d.test -> include:a.b.test

      """,
  }
}
