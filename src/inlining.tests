import ./fixtures

fn chain_policies() -> List<Policy> {
  fixtures.policies_of([
    "d.test redirect=r.test exp=why.test a ip6:::ffff:192.0.2.1",
    "r.test reDirect=S.test. -mx",
    "s.test ra=x redirect=gone.test rp=y ~all mx rr=z",
  ])
}

fn inlined_chain(keep: [Text]) -> Inlined { inline_redirects(chain_policies(), keep) }

fn Inlined.described(self, gathered: [Policy]) -> List<Text> {
  @terms.map(term => "{gathered[term.source.policy].domain} {term.text}")
}

test "each redirect gives way to its target's terms" {
  inlined = inlined_chain([])
  expect inlined.described(chain_policies())
    == ["d.test a", "d.test ip6:::ffff:192.0.2.1", "r.test -mx", "s.test ~all"]
  expect inlined.redirects == ["redirect=r.test", "reDirect=S.test."]
}

test "modifiers and unread terms are left out, in the order that they're written" {
  expect inlined_chain([]).left_out
    == ["exp=why.test", "ra=x", "redirect=gone.test", "rp=y", "mx", "rr=z"]
}

test "a kept redirect is the last term, and its target is left alone" {
  inlined = inlined_chain(["redirect=s.TEST.", "+A"])
  expect inlined.described(chain_policies())[2..] == ["r.test -mx", "r.test reDirect=S.test."]
  expect inlined.terms.map(term => term.is_kept) == [true, false, false, true]
  expect inlined.redirects == ["redirect=r.test"] and inlined.left_out == ["exp=why.test"]
}

test "a redirect with a macro stays" {
  gathered = fixtures.policies_of([`d.test redirect=%{i}.test a`])
  expect inline_redirects(gathered, []).described(gathered)
    == ["d.test a", `d.test redirect=%{i}.test`]
}

test "a term is named without regard to case or qualifiers, but otherwise as it's written" {
  expect names(each("mx:b.test", "-MX:B.test"), each("mx:b.test", "?Mx:b.TEST"))
  expect not names(each("", "-", "mx", "mx:b.test.", "--mx:b.test"), "mx:b.test")
}
