import ./fixtures { policies_of }

fn report_on(lines: [Str], is_full: Bool = false) -> Report {
  on_policy(policies_of(lines), is_full)
}

fn Report.text(self) -> Text { @lines.join("\n") }

test "a broken include is counted and explained" {
  report = report_on(["a.test include:gone.test -all"])
  expect report.status == :faulty
  expect report.lines.has("  Found 1 broken include or redirect.")
  expect report.text().contains("""
    Broken includes and redirects
      a.test -> include:gone.test
          gone.test has no SPF record in the file
    """)
}

test "the status says whether anything is wrong" {
  (terms, status) = each(
    ("ip4:192.0.2.1 -all", Status.sound),
    ("mx -all", Status.sound),
    ("ptr -all", Status.undecided),
    ("ptr include:gone.test", Status.faulty),
    ("include:a.test", Status.faulty),
    ("-all oops", Status.faulty),
  )
  expect report_on(["a.test {terms}"[..]]).status == status
}

test "a loop says where it leads back to" {
  expect report_on(["a.test include:b.test", "b.test redirect=b.test"]).text().contains("""
    Loops
      a.test -> include:b.test -> redirect=b.test
          this leads back to b.test
    """)
}

test "a report that leaves loops out says so, and the full one has them all" {
  everyone = List.filled_by(6, n => "include:p{n}.test").join(" ")
  lines = List.filled_by(6, n => "p{n}.test {everyone}")
  brief = report_on(lines.map(line => line[..])).text()
  expect brief.contains("Found 100 loops.\n  There are more loops")
  full = report_on(lines.map(line => line[..]), is_full: true).text()
  expect full.contains("Found 415 loops.") and not full.contains("There are more loops")
}
