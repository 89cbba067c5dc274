import ./fixtures { policies_of }

fn networks(step: Step) -> List<Text> {
  :hosts(found) = step.action else panic("an a or mx term")
  found.networks.map(span => span.describe())
}

fn warnings(policy: Policy) -> List<Text> {
  policy.warnings().map(warning => "{warning.term}: {warning.message}")
}

test "each policy is gathered once, by its shortest chain" {
  found = policies_of([
    "a.test include:b.test redirect=C.test.",
    "b.test include:c.test include:a.test",
    "c.test -all",
    "unrelated.test -all",
  ])
  expect found.map(policy => policy.domain) == ["a.test", "b.test", "c.test"]
  expect found[0].steps.map(step => step.action) == [:include(1), :redirect(2)]
  expect found[1].steps.map(step => step.action) == [:include(2), :include(0)]
  expect found[2].reached_by == Position { policy: 0, step: 1 }
}

test "a and mx use the domain of the policy that they're in" {
  steps = policies_of([
    "a.test include:b.test",
    "a.test A 192.0.2.1",
    "b.test a mx/24//64 a:a.test",
    "b.test A 192.0.2.2",
    "b.test MX 10 mail.test",
    "mail.test A 198.51.100.9",
    "mail.test AAAA 2001:db8::9",
  ])[1].steps
  expect steps.map(step => networks(step))
    == [["192.0.2.2"], ["198.51.100.0/24", "2001:db8::/64"], ["192.0.2.1"]]
}

test "an include needs exactly one SPF record" {
  steps = policies_of([
    "a.test include:none.test include:two.test redirect=alias.test",
    "none.test TXT other",
    "two.test -all",
    "two.test ~all",
    "alias.test CNAME alias.test",
  ])[0].steps
  expect steps.map(step => step.action) == [
    :broken("none.test has no SPF record in the file"),
    :broken("two.test has 2 SPF records, and may have only one"),
    :broken("its CNAME records form a loop: alias.test -> alias.test"),
  ]
  expect policies_of(["a.test A 192.0.2.1"]) fails NoPolicy { .. }
}

test "terms that find nothing or are never read get warnings" {
  found =
    policies_of(["a.test mx a:b.test -all include:gone.test exp=why.test", "a.test A 192.0.2.1"])
  expect networks(found[0].steps[0]).is_empty()
  expect warnings(found[0]) == [
    "mx: a.test has no mail host in the file",
    "a:b.test: b.test has no A or AAAA record in the file",
    "include:gone.test: receivers never read it, because `all` ends the policy, and gone.test has no SPF record in the file",
  ]
}

test "a host behind a loop of CNAMEs matches nobody, and the warning says why" {
  policy = policies_of(["a.test a:b.test", "b.test CNAME b.test"])[0]
  expect networks(policy.steps[0]).is_empty()
  expect warnings(policy)[0] == "a:b.test: its CNAME records form a loop: b.test -> b.test"
}

test "an mx with more than ten hosts gets a warning" {
  host_count = each(10, 11)
  hosts = List.filled_by(host_count, n => "a.test MX 1 m{n}.a.test")
  policy = policies_of(["a.test mx", "*.a.test A 192.0.2.1"] + hosts)[0]
  expect networks(policy.steps[0]).size == host_count
  expect policy.warnings().size == host_count - 10
}

test "a dot inside a label is shown with its backslash" {
  policy = policies_of(["a.test mx", `a.test MX 1 M\046D.test`, `m\.d.test CNAME m\.d.test`])[0]
  expect warnings(policy) == [
    `mx: its CNAME records form a loop: m\.d.test -> m\.d.test`,
    `mx: m\.d.test has no A or AAAA record in the file`,
  ]
}
