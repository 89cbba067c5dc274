# Reviews

## 2027-01-06, at 325305d
Two bugs, both on unusual input. Neither is in `--networks-first`.

### What was tried
- 3,000 generated zones against a separate receiver and flattener: every range of `--full`, one `--ip`
  each, and `--flatten` with and without `--keep` and `--networks-first`. Records, counts of moved
  networks and refusals all agreed. The `left out` lines weren't compared.
- By hand: odd addresses and prefixes, `ptr` and `d` macros that move, CNAMEs, wildcards, text that
  resembles SPF, repeated records, CR LF, UTF-16, files that are empty, cut short, linked or piped, a
  full disk, and the program's output as its input.
- A million records, 10,000 networks and a loop of 50,000 policies each took under two seconds.

### Bugs, worst first
**1. Flattening a domain that's a CNAME can bounce a sender that passed, with no warning.**

    news.d.test. CNAME p.test.
    p.test. TXT "v=spf1 mx include:b.test -all"
    p.test. MX 10 m.test.
    m.test. A 192.0.2.1
    b.test. TXT "v=spf1 a a a a a a a a a -all"
    b.test. A 198.51.100.1

For news.d.test, `--ip 192.0.2.1` says `pass after 1 lookup`.
- Right: `--flatten` prints records under which it still passes (rule 10), or refuses. DNS allows no
  TXT beside a CNAME (RFC 1034, section 3.6.2), so publishing at that name means removing the CNAME.
- Seen: it exits with 0, and prints `news.d.test. TXT "v=spf1 mx ip4:198.51.100.1 -all"`. With that
  line in place of the CNAME, `--ip 192.0.2.1` says `fail after 1 lookup, by news.d.test -> -all`.
  It passes only if the CNAME stays beside the TXT.

**2. The report can list a range of only IPv4-mapped addresses, with the wrong result.** This is
minor, since the input is contrived.

    d.test. TXT "v=spf1 -ip6:::fffe:0:0/96 ip6:::fffe:0:0/95 -all"

- Right: nobody passes, since a mapped address is an IPv4 sender (NOTES.md), and a range's result is
  true of every address in it (rule 5). `--ip ::ffff:192.0.2.1` rightly says `fail`.
- Seen: the report lists `::ffff:0.0.0.0/96` as `pass after 0 lookups`. With eleven lookups between
  the two `ip6` terms, it says `1 range of authorized senders runs out of lookups`, of that range.

### For the owner to decide
These follow a ticket, README.md or NOTES.md, but could hurt a user. Each was seen.
1. **`--flatten` drops a host whose addresses weren't saved.** With `mx`, ten `a` terms, two MX hosts
   and an A record for just one, it prints `replaced mx (1 lookup) by 1 network` and exits with 0.
   Only the report warns. `dig +noall +answer NAME MX` saves no addresses, so this is an easy slip,
   and "fewest networks" picks such terms early. Should it warn, or refuse?
2. **`--networks-first` refuses a policy with an `exists` ahead of a network,** even inside a
   provider's include, as in `include:s.test include:b.test ip4:192.0.2.1 -all` where s.test has
   `exists:%{i}.s.test`. That's the ticket's own situation. The refusal names neither the term nor
   the option, and the same policy flattens without it. This is NOTES.md's first open question.
3. **With `--networks-first`, your own `ip4` can still come last.** Written after an include of 200
   networks, it lands in the last `_flat` record, and passes only after eight redirects.
4. **`--flatten` gives a lower bound as the total.** Nine `a` terms and `include:%{d}.x.test` get
   `; nothing to do: 10 lookups` and exit code 0, though any lookup in that include is over the
   budget. The report says "at least 10" and exits with 3.
5. **New records may still stop a strict receiver.** `--flatten` keeps three IPv4-only `a` terms ahead
   of an `ip6` and says nothing. `--ip` on the new records warns that the IPv6 sender would be stopped.
6. **A new record can hide a wildcard from others.** If d.w.test gets its TXT and MX from `*.w.test`,
   its new record takes that MX away. Another domain's `mx:d.w.test` went from pass to fail.
7. **Some typos get no warning of a bounce.** With `ip4:192.0.2.1 exists -all`, or `ptr/24` or
   `include:foo%.test` in place of `exists`, `--ip 192.0.2.1` says only "pass", though a strict receiver
   rejects the record. `include=b.test` and `ip4=192.0.2.9` are legal modifiers that do nothing, and
   the report has no warning of them.
8. **An SPF record that's saved twice, cut into strings differently, counts once.** If both are really
   published, receivers see two records and give a permerror, while the report exits with 0.
