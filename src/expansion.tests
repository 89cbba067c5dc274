import ./fixtures { doubled_includes, policies_of }

fn doubling(levels: Int) -> Expansion {
  expand(policies_of(doubled_includes(levels) + ["p{levels}.test"]))
}

test "included policies are shown under their terms, with the lookups numbered" {
  expansion = expand(policies_of([
    "a.test redirect=b.test a ip4:192.0.2.0/24 include:b.test",
    "a.test A 192.0.2.1",
    "b.test mx include:a.test include:gone.test ptr oops ~all a",
  ]))
  expect expansion.lookups == 11
  expect expansion.lines[..12] == [
    "      a.test",
    "   1    a  = 192.0.2.1",
    "        ip4:192.0.2.0/24",
    "   2    include:b.test",
    "   3      mx  [no addresses]",
    "   4      include:a.test  [loop]",
    "   5      include:gone.test  [broken]",
    "   6      ptr  [unsupported]",
    "          oops  [invalid]",
    "          ~all",
    "          a  [never read]",
    "   7    redirect=b.test",
  ]
  expect expansion.lines.has("  10      include:gone.test  [broken]")
  expect expansion.lines.has("  11!     ptr  [unsupported]")
}

test "a modifier after all isn't said to go unread" {
  expect expand(policies_of(["a.test -all exp=why.test a"])).lines[2..]
    == ["        exp=why.test", "        a  [never read]"]
}

test "a policy that's reached twice costs twice, even where it isn't shown again" {
  levels = each(1, 2, 3, 10, 62)
  expansion = doubling(levels)
  expect expansion.lookups == Int((i128(1) << (levels + 1)) - 2)
  expect not expansion.lines.any(line => line.contains("[loop]"))
  expect expansion.lines.size <= 2 * levels + 11
}

test "a repeat beyond the budget says what it costs" {
  expect doubling(4).lines.last()
    == "  16!   include:p1.test  [shown above, with 14 more lookups inside]"
}

test "a count that doesn't fit isn't given" {
  expansion = doubling(70)
  expect expansion.lookups is none
  expect expansion.lines.last() is some(line) and line.starts_with("many! ")
  expect expansion.lines[70] == "  70! {"  ".repeat(12)}(level 70) include:p70.test"
}

test "a small policy keeps its own cost after the count has stopped fitting" {
  top: List<Text> = ["a.test include:p0.test include:b.test include:b.test", "b.test a mx"]
  expect expand(policies_of(top + doubled_includes(70))).lines.last()
    == "many!   include:b.test  [shown above, with 2 more lookups inside]"
}

type Levels = Int where 0 <= it <= 80
type Count = Int where 0 <= it <= 3

test "what a repeat costs doesn't depend on what came before it" (
  levels: Levels,
  own: Count,
  repeats: Count,
) {
  lines = doubled_includes(levels)
    + ["b.test {"a ".repeat(own)} {"include:c.test ".repeat(repeats)}", "c.test a mx"]
  top = "a.test {"a ".repeat(10)} include:p0.test include:b.test include:b.test"
  inside = (own + 3 * repeats).with_noun("more lookup", "more lookups")
  expect expand(policies_of([top] + lines)).lines.last() is some(line)
    and line.ends_with("include:b.test  [shown above, with {inside} inside]")
}
