# Reviews

## 2027-01-06, at 325305d
Two bugs, both on unusual input. Neither is in `--networks-first`.

### What was tried
- 3,000 generated zones against a separate receiver and flattener: every range of `--full`, one `--ip`
  each, and `--flatten` with and without `--keep` and `--networks-first`. Records, counts of moved
  networks and refusals all agreed. The `left out` lines weren't compared.
- By hand: odd addresses and prefixes, `ptr` and `d` macros that move, CNAMEs, wildcards, text that
  resembles SPF, repeated records, CR LF, UTF-16, files that are empty, cut short, linked or piped, a
  full disk, and the program's output as its input.
- A million records, 10,000 networks and a loop of 50,000 policies each took under two seconds.

### Bugs, worst first
**1. Flattening a domain that's a CNAME can bounce a sender that passed, with no warning.**

    news.d.test. CNAME p.test.
    p.test. TXT "v=spf1 mx include:b.test -all"
    p.test. MX 10 m.test.
    m.test. A 192.0.2.1
    b.test. TXT "v=spf1 a a a a a a a a a -all"
    b.test. A 198.51.100.1

For news.d.test, `--ip 192.0.2.1` says `pass after 1 lookup`.
- Right: `--flatten` prints records under which it still passes (rule 10), or refuses. DNS allows no
  TXT beside a CNAME (RFC 1034, section 3.6.2), so publishing at that name means removing the CNAME.
- Seen: it exits with 0, and prints `news.d.test. TXT "v=spf1 mx ip4:198.51.100.1 -all"`. With that
  line in place of the CNAME, `--ip 192.0.2.1` says `fail after 1 lookup, by news.d.test -> -all`.
  It passes only if the CNAME stays beside the TXT.

**2. The report can list a range of only IPv4-mapped addresses, with the wrong result.** This is
minor, since the input is contrived.

    d.test. TXT "v=spf1 -ip6:::fffe:0:0/96 ip6:::fffe:0:0/95 -all"

- Right: nobody passes, since a mapped address is an IPv4 sender (NOTES.md), and a range's result is
  true of every address in it (rule 5). `--ip ::ffff:192.0.2.1` rightly says `fail`.
- Seen: the report lists `::ffff:0.0.0.0/96` as `pass after 0 lookups`. With eleven lookups between
  the two `ip6` terms, it says `1 range of authorized senders runs out of lookups`, of that range.

### For the owner to decide
These follow a ticket, README.md or NOTES.md, but could hurt a user. Each was seen.
1. **`--flatten` drops a host whose addresses weren't saved.** With `mx`, ten `a` terms, two MX hosts
   and an A record for just one, it prints `replaced mx (1 lookup) by 1 network` and exits with 0.
   Only the report warns. `dig +noall +answer NAME MX` saves no addresses, so this is an easy slip,
   and "fewest networks" picks such terms early. Should it warn, or refuse?
2. **`--networks-first` refuses a policy with an `exists` ahead of a network,** even inside a
   provider's include, as in `include:s.test include:b.test ip4:192.0.2.1 -all` where s.test has
   `exists:%{i}.s.test`. That's the ticket's own situation. The refusal names neither the term nor
   the option, and the same policy flattens without it. This is NOTES.md's first open question.
3. **With `--networks-first`, your own `ip4` can still come last.** Written after an include of 200
   networks, it lands in the last `_flat` record, and passes only after eight redirects.
4. **`--flatten` gives a lower bound as the total.** Nine `a` terms and `include:%{d}.x.test` get
   `; nothing to do: 10 lookups` and exit code 0, though any lookup in that include is over the
   budget. The report says "at least 10" and exits with 3.
5. **New records may still stop a strict receiver.** `--flatten` keeps three IPv4-only `a` terms ahead
   of an `ip6` and says nothing. `--ip` on the new records warns that the IPv6 sender would be stopped.
6. **A new record can hide a wildcard from others.** If d.w.test gets its TXT and MX from `*.w.test`,
   its new record takes that MX away. Another domain's `mx:d.w.test` went from pass to fail.
7. **Some typos get no warning of a bounce.** With `ip4:192.0.2.1 exists -all`, or `ptr/24` or
   `include:foo%.test` in place of `exists`, `--ip 192.0.2.1` says only "pass", though a strict receiver
   rejects the record. `include=b.test` and `ip4=192.0.2.9` are legal modifiers that do nothing, and
   the report has no warning of them.
8. **An SPF record that's saved twice, cut into strings differently, counts once.** If both are really
   published, receivers see two records and give a permerror, while the report exits with 0.

## 2027-01-06, at 4e06396
A second review of the same code, looking where the first didn't. One new bug, on unusual input.

### What was tried
- 2,000 generated graphs of 7 to 14 policies, against a search of every path: each loop and broken
  include, their chains, and the notice of more than 100 loops. All agreed.
- 2,000 generated zones, five addresses each, against a separate strict receiver: the result, the
  warning with its chain and reason, and that the whole report lists that term. All agreed.
- 2,000 more with `--flatten`. The `left out` lines were right in the 439 that got records. These
  answers, and the reports on the zones above, are the same as before the ticket (8c42156).
- 2,000 damaged files, with no panic.
- By hand: a zone in BIND's style, escaped and longest names, two zones in one file, repeated options,
  closed input and output, flattening twice, and flattening a domain that another includes.
- 200 levels of doubled includes, and a chain of 20,000 CNAMEs, each took under a second. 35,000
  networks took 13 seconds, where README.md says about five, and 34 with `--flatten`.

### Bug
**A backslash in a name is ignored, so a missing policy can be reported as sound.** A zone gets such
a name when someone types `@` into a DNS host's form that takes it literally.

    $ORIGIN d.test.
    \@ TXT "v=spf1 ip4:192.0.2.1 -all"

- Right: `No SPF policy for d.test`, with exit code 1. A backslash takes away a character's special
  meaning (RFC 1035, section 5.1), so this record is at `@.d.test`. The program gives that answer
  when the same name is written in full, as `\@.d.test.`.
- Seen: the report shows it as d.test's policy and exits with 0, and `--ip 192.0.2.1` says `pass`.
  With a real `@ TXT "v=spf1 -all"` beside it, it says `d.test has 2 SPF records`.
- Likewise, a record at `a\.b.test.` satisfies `include:a.b.test`, which should be shown as missing.
  And the legal line `\$x.d.test. A 192.0.2.1` stops the run with `expected $ORIGIN or $TTL`.

### For the owner to decide
Nothing in the spec, the tickets or the notes rules these out, but they could hurt a user. Each was seen.
1. **Flattening again, as README.md advises, can bounce a sender during the change.** Flatten an
   include of 40 addresses, `10.0.0.1` to `10.0.39.1`, and ten `a` terms. Drop the first address, and
   flatten the saved policy again. Both runs use `_flat1`. With the new `_flat1` published first, as
   advised, 10.0.30.1 fails for as long as the domain's earlier record is live or cached. Names in
   the file are skipped, but README.md doesn't say to save the live `_flat` records there.
2. **`--keep` doesn't keep a provider that's also nested.** In README.md's example,
   `--keep include:office.example` still copies that provider's networks, by way of
   `include:crm.example`, with no warning. They stay authorized after the provider gives them up.
3. **Flattening can break a domain that includes this one.** p.test has seven `a` terms and
   `include:d.test`, which includes 100 networks and ten `a` terms. The last network passed for p.test
   after 9 lookups. Once d.test is flattened, it's behind three redirects and runs out.
4. **Addresses that don't belong together are merged, and `--flatten` authorizes them all.** This
   happens if fresh `dig` output is appended after a host has moved, or if two zones with no `$ORIGIN`
   are joined and each has `MX 10 mail` and `mail A ...`. There's no warning of a name with no dot.
5. **`--ip` says a plain `fail` when the file lacks a host's addresses.** That's so for `mx -all` with
   the host's A record unsaved, and for `a -all` at an ALIAS, a type that's skipped.
6. **An email address or a URL is taken as the domain.** With a wildcard `*.d.test` of `-all`,
   `bob@mail.d.test` and `https://mail.d.test` get `fail` for a sender that mail.d.test passes.
7. **A second `--ip` silently replaces the first.** A failing address and then a passing one exit with 0.
8. **A skipped type's line isn't checked.** If a file ends in an NS record with no newline, the first
   record that's appended joins that line, and is lost with no warning.
9. **A mistyped macro in `exp` is said to be harmless.** `exp=%{z}.test` gets "this modifier changes no
   result", and no warning from `--ip`, though a strict receiver rejects the record (RFC 7208, 4.6).
10. **`--flatten` prints `_flat1.d.test` though d.test has a DNAME,** below which DNS serves no
    records (RFC 6672, section 2.4).
