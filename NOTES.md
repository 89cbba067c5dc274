# Notes

## Open questions
- **Should a mistyped term fail the addresses that match before it?** RFC 7208 has a receiver reject
  the whole record. SPEC.md says that an address is never reported as failing because of something
  later, and it wins here: only the addresses that reach the term fail. The report still lists the
  term as a problem, and says that a strict receiver rejects the whole record.
- **Should the RFC's two other limits count?** They are two lookups that find nothing, and ten hosts
  for one `mx`. SPEC.md gives only the limit of ten terms, so these get warnings and fail nobody.

## Rules that must always hold
1. An address that matches within ten lookups is never reported as failing because of something
   later in the policy.
2. An address is reported as out of lookups exactly when it needs an eleventh. Nested includes share
   the one budget.
3. A policy that is reached twice costs twice, and isn't called a loop.
4. Every real loop and every missing include is shown with the chain that leads there, even if it
   lies beyond the budget.
5. Every address gets exactly one result, and a range's result is true of every address in it.
6. A macro, `ptr` or `exists` is never guessed at: an address that depends on one is undecided.
