// Examples of whole runs, each of which brings several rules together.
import server/scenarios { CommandResult }
import ./commands { run }

test "a policy that's included twice starves the senders after it" with scenarios {
  zone = """
    d.test. TXT "v=spf1 ip4:192.0.2.0/25 include:b.test include:b.test a ip4:192.0.2.0/24 -all"
    d.test. A 203.0.113.1
    b.test. TXT "v=spf1 a a a a -all"
    b.test. A 198.51.100.1
    b.test. AAAA 2001:db8::1
    """
  expect run("d.test -", zone) == CommandResult {
    exit_code: 1,
    stdout: """
      SPF report for d.test
        Reading the whole policy takes 11 lookups. A receiver allows 10.
        2 ranges of authorized senders run out of lookups.

      Expanded policy (lookups are numbered, with ! past the budget)
            d.test
              ip4:192.0.2.0/25
         1    include:b.test
         2      a  = 198.51.100.1, 2001:db8::1
         3      a  = 198.51.100.1, 2001:db8::1
         4      a  = 198.51.100.1, 2001:db8::1
         5      a  = 198.51.100.1, 2001:db8::1
                -all
         6    include:b.test
         7      a  = 198.51.100.1, 2001:db8::1
         8      a  = 198.51.100.1, 2001:db8::1
         9      a  = 198.51.100.1, 2001:db8::1
        10      a  = 198.51.100.1, 2001:db8::1
                -all
        11!   a  = 203.0.113.1
              ip4:192.0.2.0/24
              -all

      Authorized senders that run out of lookups
        192.0.2.128/25
            permerror: out of lookups at d.test -> a
            with more lookups: pass after 11 lookups, by d.test
        203.0.113.1
            permerror: out of lookups at d.test -> a
            with more lookups: pass after 11 lookups, by d.test -> a

      Other addresses that run out of lookups
        every IPv4 address that isn't in another range of this report (4 ranges)
        every IPv6 address that isn't in another range of this report (2 ranges)
            permerror: out of lookups at d.test -> a
            with more lookups: fail after 11 lookups, by d.test -> -all

      Addresses that get an answer within the budget
        192.0.2.0/25
            pass after 0 lookups, by d.test
        198.51.100.1
        2001:db8::1
            pass after 2 lookups, by d.test -> include:b.test -> a

      """,
  }
}

test "the full report lists a loop through a redirect, and a missing include" with scenarios {
  zone = """
    d.test. TXT "v=spf1 ip4:192.0.2.0/24 include:b.test include:gone.test -all"
    b.test. TXT "v=spf1 ip6:2001:db8::/32 redirect=c.test"
    c.test. TXT "v=spf1 include:b.test"
    """
  expect run("d.test - --full", zone) == CommandResult {
    exit_code: 1,
    stdout: """
      SPF report for d.test
        Reading the whole policy takes at least 4 lookups. A receiver allows 10.
        Some addresses enter a loop, which a receiver follows until it runs out of lookups.
        Found 1 loop, 1 broken include or redirect.

      Expanded policy (lookups are numbered, with ! past the budget)
            d.test
              ip4:192.0.2.0/24
         1    include:b.test
                ip6:2001:db8::/32
         2      redirect=c.test
         3        include:b.test  [loop]
         4    include:gone.test  [broken]
              -all

      Loops
        d.test -> include:b.test -> redirect=c.test -> include:b.test
            this leads back to b.test

      Broken includes and redirects
        d.test -> include:gone.test
            gone.test has no SPF record in the file

      Addresses that meet an error
        0.0.0.0 - 192.0.1.255
        192.0.3.0 - 255.255.255.255
        :: - 2001:db7:ffff:ffff:ffff:ffff:ffff:ffff
        2001:db9:: - ffff:ffff:ffff:ffff:ffff:ffff:ffff:ffff
            permerror: a loop at d.test -> include:b.test -> redirect=c.test -> include:b.test

      Addresses that get an answer within the budget
        192.0.2.0/24
            pass after 0 lookups, by d.test
        2001:db8::/32
            pass after 1 lookup, by d.test -> include:b.test

      """,
  }
}

test "senders past an unsupported term are undecided" with scenarios {
  zone = """
    d.test. TXT "v=spf1 ip4:192.0.2.1 exists:%\{i}.d.test ip4:192.0.2.2 -all mx"
    """
  expect run("d.test -", zone) == CommandResult {
    exit_code: 3,
    stdout: """
      SPF report for d.test
        Reading the whole policy takes at least 1 lookup. A receiver allows 10.
        Some addresses depend on an unsupported term, so they can't be decided.
        Found 1 unsupported term, 1 warning.

      Expanded policy (lookups are numbered, with ! past the budget)
            d.test
              ip4:192.0.2.1
         1    exists:%\{i}.d.test  [unsupported]
              ip4:192.0.2.2
              -all
              mx  [never read]

      Unsupported terms
        d.test -> exists:%\{i}.d.test
            this tool doesn't evaluate exists

      Warnings
        d.test -> mx
            receivers never read it, because `all` ends the policy

      Addresses that depend on an unsupported term
        192.0.2.2
            undecided: an unsupported term at d.test -> exists:%\{i}.d.test
            if no unsupported term matches: pass after 1 lookup, by d.test
        every IPv4 address that isn't in another range of this report (2 ranges)
        every IPv6 address
            undecided: an unsupported term at d.test -> exists:%\{i}.d.test
            if no unsupported term matches: fail after 1 lookup, by d.test -> -all

      Addresses that get an answer within the budget
        192.0.2.1
            pass after 0 lookups, by d.test

      """,
  }
}

test "a mapped sender passes by way of a wildcard, a CNAME and an escaped dot" with scenarios {
  zone = """
    $ORIGIN test.
    d TXT ( "v=spf1 include:x.b.te" "st -all" ) ; cut in two
    *.b CNAME c
    c TXT "v=spf1 mx/24"
      MX 10 m\\.1
    m\\0461 A 192.0.2.1
    """
  expect run("d.test - --ip ::ffff:192.0.2.9", zone) == CommandResult {
    stdout: """
      SPF result for d.test
        192.0.2.9
            pass after 2 lookups, by d.test -> include:x.b.test -> mx/24

      """,
  }
}

test "a mistyped record type stops the run" with scenarios {
  zone = """
    d.test. TXT "v=spf1 -all"
    d.test. TXTT "v=spf1 +all"
    """
  expect run("d.test z.zone", files: [("z.zone", zone.bytes)]) == CommandResult {
    exit_code: 2,
    stderr: "spf-budget: z.zone, line 2: expected a record type such as TXT, but found TXTT\n",
  }
}

test "networks move up to a kept term, and an unsaved host is named" with scenarios {
  zone = """
    d.test. TXT "v=spf1 mx -include:k.test a ip4:203.0.113.0/24 include:b.test -all"
    d.test. A 192.0.2.1
    d.test. MX 10 d.test.
    k.test. TXT "v=spf1 ip4:198.51.100.0/24"
    b.test. TXT "v=spf1 a a a a a a a mx -all"
    b.test. A 198.51.100.1
    b.test. MX 10 M\\.D.test.
    """
  expect run("d.test - --flatten --networks-first --keep include:k.test", zone) == CommandResult {
    stdout: """
      ; 12 lookups before, 3 after
      ; replaced include:b.test (9 lookups) by 1 network
      ; moved 2 networks forward
      ; a network stays behind -include:k.test
      ; warning: m\\.d.test has no A or AAAA record in the file
      d.test. TXT "v=spf1 ip4:203.0.113.0/24 mx -include:k.test ip4:198.51.100.1 a -all"

      """,
  }
}

test "a wildcard's CNAME is refused by its target's escaped name" with scenarios {
  zone = """
    *.d.test. CNAME P\\046Q.test.
    p\\.q.test. TXT "v=spf1 a a a a a a a a a a a -all"
    """
  expect run("n.d.test - --flatten", zone) == CommandResult {
    exit_code: 1,
    stdout: "Can't flatten n.d.test: it's a CNAME for p\\.q.test.\n",
  }
}

test "a record that would hide a wildcard's address is refused" with scenarios {
  zone = """
    *.test. TXT "v=spf1 a include:b.test include:b.test -all"
    *.test. A 192.0.2.1
    b.test. TXT "v=spf1 a a a a -all"
    b.test. A 198.51.100.1
    """
  expect run("d.test - --flatten", zone) == CommandResult {
    exit_code: 1,
    stdout: "Can't flatten d.test: the new records wouldn't give the same results.\n",
  }
}
