import addr
import ./fixtures { policies_of }

fn verdict_for(ip: Str, lines: [Text], rules: Rules = Rules {}) -> Verdict {
  address = Address.of(addr.parse(ip) else panic("a valid address"))
  trace(policies_of(lines), rules, address.family.everything())
      .first_where(range => range.span.last >= address.number)?.verdict
    else panic("every address is in a range")
}

fn result_for(ip: Str, lines: [Text], rules: Rules = Rules {}) -> (Outcome, Int) {
  verdict = verdict_for(ip, lines, rules)
  (verdict.outcome, verdict.lookups)
}

// Terms that cost this many lookups and match nothing.
fn spend(count: Int) -> Text { "a ".repeat(count) }

test "the tenth lookup is allowed, free terms after it are read, and the eleventh fails" {
  policy = "a.test {spend(9)} a:ten.test ip4:192.0.2.2 ip6:2001:db8::/32 a:eleven.test -all"
  lines: List<Text> = [policy, "ten.test A 192.0.2.1", "eleven.test A 192.0.2.3"]
  expect result_for(each("192.0.2.1", "192.0.2.2", "2001:db8::5"), lines) == (:matched(:pass), 10)
  expect result_for(each("192.0.2.3", "0.0.0.0", "::"), lines) == (:out_of_lookups, 11)
}

test "nothing later in the policy fails an address that has matched" {
  later = each(spend(11), "include:gone.test", "include:a.test", "ptr", "oops", "-all")
  lines: List<Text> = ["a.test include:b.test {later}", "b.test ip4:192.0.2.1 {later}"]
  expect result_for("192.0.2.1", lines) == (:matched(:pass), 1)
}

test "a match stands when a policy that's only included after it changes" {
  later = each("-all", spend(11), "include:gone.test", "include:a.test", "redirect=c.test", "oops")
  lines: List<Text> = [
    "a.test include:b.test include:later.test",
    "b.test include:c.test include:later.test",
    "c.test ip4:192.0.2.1 include:later.test",
    "later.test {later}",
  ]
  verdict = verdict_for("192.0.2.1", lines[..each(3, 4)])
  expect (verdict.outcome, verdict.lookups) == (:matched(:pass), 2)
  expect verdict.chain.map(at => at.step) == [0, 0, 0]
}

test "nested includes share the budget, and a policy that's reached twice costs twice" {
  lines: List<Text> = [
    "a.test include:b.test include:c.test ip4:192.0.2.1 a -all",
    "b.test include:shared.test",
    "c.test include:shared.test",
    "shared.test a a a",
  ]
  expect result_for("192.0.2.1", lines) == (:matched(:pass), 10)
  expect result_for("192.0.2.2", lines) == (:out_of_lookups, 11)
}

test "an address that an include turns down leaves it early, and saves its lookups" {
  lines: List<Text> = [
    "a.test include:b.test a ip4:192.0.2.0/24",
    "b.test -ip4:192.0.2.1 {spend(9)}",
  ]
  expect result_for("192.0.2.1", lines) == (:matched(:pass), 2)
  expect result_for("192.0.2.2", lines) == (:out_of_lookups, 11)
}

test "an include gives its own sign, and a redirect gives its policy's result" {
  lines: List<Text> = [
    "a.test redirect=c.test ~include:b.test",
    "b.test ip4:192.0.2.1",
    "c.test -ip4:192.0.2.2",
  ]
  expect result_for("192.0.2.1", lines) == (:matched(:soft_fail), 1)
  expect result_for("192.0.2.2", lines) == (:matched(:hard_fail), 2)
  expect result_for("192.0.2.3", lines) == (:no_match, 2)
}

test "an error inside an include ends the check, with the chain that led there" {
  (term, outcome, lookups) = each(
    ("include:gone.test", Outcome.broken, 2),
    ("redirect=a.test", Outcome.in_loop, 2),
    ("exists:b.test", Outcome.undecided, 2),
    ("oops", Outcome.invalid, 1),
  )
  chain = [Position { policy: 0, step: 1 }, Position { policy: 1, step: 0 }]
  expect verdict_for("192.0.2.1", ["a.test ip6::: include:b.test all", "b.test {term}"])
    == Verdict { outcome, lookups, chain }
}

test "other rules say what would happen with more lookups, or past an unsupported term" {
  lines: List<Text> = ["a.test {spend(10)} ptr ip4:192.0.2.1"]
  expect result_for("192.0.2.1", lines) == (:out_of_lookups, 11)
  expect result_for("192.0.2.1", lines, Rules { budget: 11 }) == (:undecided, 11)
  expect result_for("192.0.2.1", lines, Rules { budget: 11, skips_unsupported: true })
    == (:matched(:pass), 11)
}

test "networks at the ends of a family are traced" {
  gathered = policies_of(["a.test ip6::: ip6:ffff::/16 ip4:255.255.255.255"])
  family = each(addresses.Family.all)
  expect trace(gathered, Rules {}, family.everything()).map(range => range.span.describe())
    == match family {
      :v4 => ["0.0.0.0 - 255.255.255.254", "255.255.255.255"]
      :v6 => ["::", "::1 - fffe:ffff:ffff:ffff:ffff:ffff:ffff:ffff", "ffff::/16"]
    }
}
