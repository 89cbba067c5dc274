# Notes

## Rules that must always hold
1. An address that matches within ten lookups is never reported as failing because of something
   later in the policy.
2. An address is reported as out of lookups exactly when it needs an eleventh before it meets a loop.
   Nested includes share the one budget.
3. A policy that is reached twice costs twice, and isn't called a loop.
4. Every real loop and every missing include is shown with the chain that leads there, even if it
   lies beyond the budget. Among the same policies, loops past the first 100 are shown only with
   `--full`, and the report says that there are more.
5. Every address gets exactly one result, and a range's result is true of every address in it.
6. A macro, `ptr` or `exists` is never guessed at: an address that depends on one is undecided.
7. A warning never changes an address's result, its count of lookups or an exit code.
8. `--ip` never warns of a record that the address doesn't enter, or of a lookup that comes after
   its match.
9. Whatever `--ip` warns of, the whole report lists too.
10. Published in place of the old record, the records that `--flatten` prints give every address,
    within ten lookups, the result that the old policy would give it with no limit. An undecided
    address stays undecided.
11. This program reads those records back unchanged, and none exceeds 450 bytes.
12. The count of moved networks is true of the printed records.
13. `--flatten` never replaces a term whose hosts the file lacks without naming them.
14. Networks that move forward change no address's result, so the new order alone never causes the
    refusal about results.

## Other rules that a user would notice
- A loop or a broken term is listed once, with the shortest chain to its policy. Loops that pass
  through the same policies in the same order are one loop.
- Terms after `all`, and a `redirect` beside one, are never read. They cost nothing, make no loop,
  and get a warning, which also says if their target is missing. A mistyped one is still invalid,
  and another modifier, such as `exp`, is as good there as anywhere.
- A mistyped term fails only the addresses that reach it, though a strict receiver rejects its whole
  record. That goes by the order of reading, in which a `redirect` is last, so
  `redirect=b.example oops` fails everyone.
- Lookups that find nothing, an `mx` with more than ten hosts, and a loop of CNAMEs behind `a` or
  `mx` get warnings and fail nobody.
- An `a` finds nothing if its name has no address record of the sender's family, and an `mx` if its
  name has no mail host. So a null MX finds nothing, as does a name that's a loop of CNAMEs. An `mx`
  whose hosts lack addresses doesn't count, nor does an IPv6 sender's lookup of a mapped AAAA record.
  All includes share the count, and a term that's read twice counts twice.
- The whole report warns of each term that's the third to find nothing for some address, within that
  address's ten lookups and whatever its result. The count ends with the result, so it doesn't go
  past an unsupported term or round a loop. A term is listed once for each family. These come after
  the other warnings, IPv4 first, and then by policy and by term.
- Unless the result is a permerror, `--ip` ends with a warning of the first place where a strict
  receiver would stop, by the way that the address came. The reading on past an unsupported term
  doesn't count. If several reasons hold at one term, the first of these is given:
  1. The address enters a record that has an invalid term anywhere, even after `all`. This is met
     before any of the record's terms is read, and names the invalid term that's written first.
  2. An `mx` has more than ten hosts.
  3. An `a` or `mx` meets a loop of CNAMEs, at its own name or at any of its mail hosts.
  4. The term is the third lookup that finds nothing.
- A second `redirect` or `exp` is an invalid term where it stands. The first `redirect` is read last,
  so no address gets to it past the second.
- An include or a redirect is broken if its target has no SPF record, has several, or is a loop of
  CNAMEs. An `a` or `mx` that finds nothing costs its lookup, matches nobody and gets a warning.
- The syntax of `ptr`, `exists` and a name with a `%` isn't checked, so a mistyped one is unsupported
  and not invalid. A macro in a modifier other than `redirect` only gets a warning.
- A broken, looping or unsupported term costs one lookup. If that's the eleventh, the address is out
  of lookups, since a receiver would stop before it looked.
- An address that enters a loop is listed as meeting the loop, and not as running out of lookups. A
  receiver would go round until it did, so the summary doesn't then say that no address runs out.
- To say what a policy meant for an address that ran out, it's read on for up to 100 lookups. A
  sender that needs more is still listed as out of lookups, but not as authorized. Reading on passes
  over unsupported terms, so a sender that ran out may be called authorized on that stated condition.
- The numbers in the expanded policy count every term in order. An address that an included policy
  turns down leaves it early, and so may use fewer. Past the budget, a policy that has already been
  shown isn't shown again, but its lookups are counted. If it's in a loop, they're counted as they
  were shown, though entering the loop elsewhere may take another number.
- A sender with an IPv4-mapped address is an IPv4 sender, so `--ip` checks it as one, and it's to be
  looked for among the IPv4 ranges, even if a wider IPv6 range spans it. An `ip6` term or an AAAA
  record that gives only such addresses matches nobody, and gets a warning. A range of only such
  addresses isn't listed, even with `--full`, and has no part in any count or in the exit code.
- A record that's in the file twice counts once, even if a TXT is cut into strings differently.
  Records of the obsolete type SPF are skipped, as receivers skip them.
- A name's own records come before its CNAME, which is followed only if it has none of that kind. A
  and AAAA are one kind.
- A dot inside a label counts as one byte, and is printed as `\.`. No term can name such a label, nor
  can the command line, since each of their dots ends a label. In a TXT's text, `\.` is a plain dot.
  `--flatten` escapes a `$` that begins a record's name.
- A line that can't be understood stops the run, with its line number. So does a name of more than
  253 bytes, or one of the five record types in the hexadecimal form of RFC 3597.
- `--keep` compares a term as it was written, apart from case and qualifier. So `mx:r.test` doesn't
  name an `mx` of r.test, and a final dot counts. It names every copy of the term. Nothing beyond a
  kept `redirect` can be named.
- `--flatten` replaces an include unless a term that's read in it, at any depth, is unsupported. A
  `redirect` with a macro stays, as the last term. `%{D}` and `%{d2}` are `d` macros, but `%%{d}` isn't.
- A `ptr` may end up in another domain's record only if it has a name, which is anything after
  `ptr:`, and no `d` macro.
- A `--keep` that names nothing is reported before any other message of `--flatten`, unless there's
  no policy, or a loop, a broken include or an invalid term.
- `TERM is too long for a record` means that the term leaves no room for what has to follow it, even
  once all that may be replaced has been. It comes in place of `it would still take N lookups`.
- A network counts as moved only if it passes a term that's in the new records, so not for passing
  one that was replaced. That goes by the order of reading, in which a `redirect` is last. An `ip6` of
  only IPv4-mapped addresses moves and counts like any other.
- A term with another qualifier stops a network even if an earlier term takes all the addresses that
  they share, but not if those are all IPv4-mapped. Two copies of a term that each stop a network get a
  comment each.
- A new `ip6` network may span the IPv4-mapped addresses, but none is printed for those alone.
- `--flatten` warns of a null MX or a loop of CNAMEs as of any name that lacks its records. A control
  character in a name is printed as U+FFFD, and the warnings are compared and sorted as printed.
- The file has a `_flat` name if it has a record of any type there or below it. A wildcard doesn't count.
- What's left out of a record is listed in the order that it's written. A domain that `--flatten`
  writes is in lower case, and its counts are worded as in the report, as in `1 lookup` and `1,200`.
- The first new record is named for the domain, even if its old one was a wildcard's. A domain that
  a wildcard's CNAME covers is refused, as one with its own CNAME is.
- Huge policies may take the time and memory that README.md gives under Speed.
