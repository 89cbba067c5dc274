# Notes

## Rules that must always hold
1. An address that matches within ten lookups is never reported as failing because of something
   later in the policy.
2. An address is reported as out of lookups exactly when it needs an eleventh before it meets a loop.
   Nested includes share the one budget.
3. A policy that is reached twice costs twice, and isn't called a loop.
4. Every real loop and every missing include is shown with the chain that leads there, even if it
   lies beyond the budget. Among the same policies, loops past the first 100 are shown only with
   `--full`, and the report says that there are more.
5. Every address gets exactly one result, and a range's result is true of every address in it.
6. A macro, `ptr` or `exists` is never guessed at: an address that depends on one is undecided.
7. A warning never changes an address's result, its count of lookups or an exit code.
8. `--ip` warns only of what the whole report lists too, and never of a record that the address
   doesn't enter or of a lookup that comes after its match.
9. Published in place of the old record, the records that `--flatten` prints give every address,
   within ten lookups, the result that the old policy would give it with no limit. An undecided
   address stays undecided. Moving networks forward changes no result, so the new order alone never
   causes the refusal about results.
10. This program reads those records back unchanged, and none exceeds 450 bytes.
11. The count of moved networks is true of the printed records.
12. `--flatten` never replaces a term whose hosts the file lacks without naming them.

## Other rules that a user would notice

### The file
- A line that can't be understood stops the run, with its line number. So does a name of more than
  253 bytes, one of the five record types in the hexadecimal form of RFC 3597, or a type that the
  program doesn't know, in case it's a mistyped TXT.
- Other common types are skipped with their values unchecked, including DNAME and the obsolete SPF.
- A record that's in the file twice counts once, even if a TXT is cut into strings differently.
- A name's own records come before its CNAME, which is followed only if it has none of that kind. A
  and AAAA are one kind.
- After an `$ORIGIN` line, a name without a final dot is relative to it.
- In a name, an escaped `@`, `$` or dot, such as `\@` or `\046`, is an ordinary character of its label.
  Such a dot counts as one byte, and is printed as `\.`. No term can name its label, nor can the
  command line, since each of their dots ends a label. In a TXT's text, `\.` is a plain dot.

### Terms
- Terms after `all`, and a `redirect` beside one, are never read. They cost nothing, make no loop,
  and get a warning, which also says if their target is missing. A mistyped one is still invalid,
  and another modifier, such as `exp`, is as good there as anywhere.
- A mistyped term fails only the addresses that reach it. That goes by the order of reading, in which
  a `redirect` is last, so `redirect=b.example oops` fails everyone. A second `redirect` or `exp` is an
  invalid term where it stands, so no address gets past it to the first `redirect`.
- The syntax of `ptr`, `exists` and a name with a `%` isn't checked, so a mistyped one is unsupported
  and not invalid. A macro in a modifier other than `redirect` only gets a warning.
- An include or a redirect is broken if its target has no SPF record, has several, or is a loop of
  CNAMEs. An `a` or `mx` that finds nothing costs its lookup, matches nobody and gets a warning.
- A broken, looping or unsupported term costs one lookup. If that's the eleventh, the address is out
  of lookups, since a receiver would stop before it looked.

### IPv4-mapped addresses
- A sender with such an address is an IPv4 sender. `--ip` checks it as one, and it's among the report's
  IPv4 ranges even if a wider IPv6 range spans it. A range of only such addresses isn't listed, even
  with `--full`, and has no part in any count or in the exit code.
- An `ip6` term or an AAAA record of only such addresses matches nobody, and gets a warning. An IPv6
  sender's lookup still finds that record, and that term moves and counts like any other network.
- A new `ip6` network may span such addresses, but none is printed for them alone. A term doesn't stop
  a network if they're all that the two share.

### The report
- A loop or a broken term is listed once, with the shortest chain to its policy. Loops that pass
  through the same policies in the same order are one loop.
- An address that enters a loop is listed as meeting the loop, and not as running out of lookups. A
  receiver would go round until it did, so the summary doesn't then say that no address runs out.
- A range's chain leaves off a final `ip4` or `ip6`, which `--ip` shows.
- To say what a policy meant for an address that ran out, it's read on for up to 100 lookups, and the
  address is called authorized if it then passes. A sender that needs more is listed as out of lookups,
  but not as authorized. Reading on passes over unsupported terms, and says so.
- The numbers in the expanded policy count every term in order. An address that an included policy
  turns down leaves it early, and so may use fewer. Past the budget, a policy that has already been
  shown isn't shown again, but its lookups are counted. If it's in a loop, they're counted as they
  were shown, though entering the loop elsewhere may take another number.

### Strict receivers
- Lookups that find nothing, an `mx` with more than ten hosts, and a loop of CNAMEs behind `a` or
  `mx` fail nobody here.
- An `a` finds nothing if its name has no address record of the sender's family, and an `mx` if its
  name has no mail host. So a null MX finds nothing, as does a name that's a loop of CNAMEs, but an `mx`
  whose hosts lack addresses doesn't count. All includes share the count, and a term that's read twice
  counts twice.
- The whole report warns of each term that's the third to find nothing for some address, within that
  address's ten lookups and whatever its result. The count ends with the result, so it doesn't go
  past an unsupported term or round a loop. A term is listed once for each family. These come after
  the other warnings, IPv4 first, and then by policy and by term.
- Unless the result is a permerror, the warning of `--ip` comes last, with the way that the address
  came. The reading on past an unsupported term doesn't count. If several reasons hold at one term, the
  first of these is given:
  1. The address enters a record that has an invalid term anywhere, even after `all`. This is met
     before any of the record's terms is read, and names the invalid term that's written first.
  2. An `mx` has more than ten hosts.
  3. An `a` or `mx` meets a loop of CNAMEs, at its own name or at any of its mail hosts.
  4. The term is the third lookup that finds nothing.

### What `--flatten` replaces
- It replaces one `a`, `mx` or `include` at a time. Among the costliest, the one with the fewest
  networks goes first, and then the earliest.
- An include stays if a term that's read in it, at any depth, is unsupported. A `redirect` with a macro
  stays, as the last term.
- Terms that are never read are left out, and so are modifiers such as `exp`. They're listed in the
  order that they're written.
- `--keep` compares a term as it was written, apart from case and qualifier. So `mx:r.test` doesn't
  name an `mx` of r.test, and a final dot counts. It names every copy of the term. Nothing beyond a
  kept `redirect` can be named.
- The comments end with a warning for each name that lacks its records, if its `a` or `mx` is replaced
  or is read inside an include that is. A null MX or a loop of CNAMEs lacks them too. A control
  character in a name is printed as U+FFFD, and the warnings are compared and sorted as printed.

### The new records
- The first is named for the domain, even if its old one was a wildcard's. A `_flat` name is skipped if
  the file has a record of any type there or below it. A wildcard doesn't count.
- An `a` or `mx` that ends up in another domain's record gets its old domain, as in `mx:example.com`.
  A `ptr` may end up there only if it has a name, which is anything after `ptr:`, and no `d` macro.
  `%{D}` and `%{d2}` are `d` macros, but `%%{d}` isn't.
- A domain is written in lower case, and a `$` that begins a record's name is escaped. Counts are
  worded as in the report, as in `1 lookup` and `1,200`.

### What `--flatten` refuses
- It exits with 2 for `--flatten` with `--ip` or `--full`, for `--keep` or `--networks-first` without
  `--flatten`, and for a `--keep` that names no term. That last is reported before any other message,
  unless there's no policy, or a loop, a broken include or an invalid term.
- A domain that a wildcard's CNAME covers is refused, as one with its own CNAME is. A domain that has
  its own SPF record beside a CNAME isn't.
- `TERM is too long for a record` means that the term leaves no room for what has to follow it, even
  once all that may be replaced has been. It comes in place of `it would still take N lookups`.

### `--networks-first`
- Written and copied networks move, but not those inside an include or a `redirect` that stays. The
  networks keep their order, and so do the other terms.
- Each network in turn, from the first, moves forward until it meets another network or a term that
  stops it. An unsupported term stops it, as does an include in which one is read at any depth. So does
  a term with another qualifier that matches any of its addresses, even if an earlier term takes all
  that they share. Two copies of a term that each stop a network get a comment each.
- A network counts as moved if it now comes before a term of the new records that it used to follow, so
  not for passing one that was replaced. That goes by the order of reading.
- It's the reordered records that have to fit, so more or fewer terms may be replaced. A network in a
  `_flat` record still waits for the redirects to it.
