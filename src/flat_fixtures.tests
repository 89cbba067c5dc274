// The helpers and records that the examples of --flatten share.
import server/scenarios { CommandResult }
import ./commands { expect_run }

// h1.test to h6.test, at 198.51.100.1 to 198.51.100.6.
pub const six_hosts = List.filled_by(6, index => "h{index + 1}.test A 198.51.100.{index + 1}")

// These two flatten d.test, in a zone of `lines` and the six hosts.
pub fn expect_printed(options: Str, lines: [Text], printed: [Text]) {
  stdout = printed.join("\n") + "\n"
  expect_run("d.test - --flatten {options}", lines + six_hosts, CommandResult { stdout })
}

pub fn expect_refusal(options: Str, lines: [Text], reason: Str) {
  stdout = "Can't flatten d.test: {reason}.\n"
  expect_run("d.test - --flatten {options}", lines + six_hosts, CommandResult {
    exit_code: 1,
    stdout,
  })
}

// Returns an `a` term for each of these hosts.
pub fn a_terms(hosts: [Int]) -> Text { hosts.map(host => "a:h{host}.test").join(" ") }

// Returns terms for 10.FIRST.0.0/16 and every second such network after it.
pub fn sixteens(first: Int, count: Int) -> Text {
  List.filled_by(count, index => "ip4:10.{first + 2 * index}.0.0/16").join(" ")
}

// An include of b.test takes five lookups.
pub const five_lookups: Text = "b.test {a_terms([1, 2, 3, 4])} -all"

// An include of a.test takes four lookups, and one of b.test takes six.
pub const providers: List<Text> = [
  "a.test {a_terms([1, 2, 3])} -all",
  "b.test ip6:2001:db8:b::/48 ip4:192.0.2.128/25 {a_terms([4, 5, 4, 5, 4])} ~all",
]

// An include of e.test takes five lookups, and matches nobody.
pub const matches_nobody: Text = "e.test {"a:gone.test ".repeat(4)}-all"

// An include of b.test takes ten lookups, and d.test has records for its own `a` and `mx`.
pub const ten_lookups: List<Text> = [
  "d.test A 203.0.113.1",
  "d.test MX 10 d.test.",
  "b.test {"a ".repeat(9)}-all",
  "b.test A 198.51.100.1",
]
