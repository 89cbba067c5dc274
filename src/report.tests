import ./fixtures { policies_of }

fn report_on(lines: [Str]) -> Report { on_policy(policies_of(lines)) }
fn Report.text(self) -> Text { @lines.join("\n") }

test "a broken include is counted and explained" {
  report = report_on(["a.test include:gone.test -all"])
  expect report.status == :faulty
  expect report.lines.has("  Found 1 broken include or redirect.")
  expect report.text().contains("""
    Broken includes and redirects
      a.test -> include:gone.test
          gone.test has no SPF record in the file
    """)
}

test "the status says whether anything is wrong" {
  (terms, status) = each(
    ("ip4:192.0.2.1 -all", Status.sound),
    ("mx -all", Status.sound),
    ("ptr -all", Status.undecided),
    ("ptr include:gone.test", Status.faulty),
    ("-all oops", Status.faulty),
  )
  expect report_on(["a.test {terms}"[..]]).status == status
}
