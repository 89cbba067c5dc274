#!/bin/sh
# Runs the built program, $PROGRAM, on large and hostile files. It runs in an empty folder.
set -eu

# Checks p0.test against the records on standard input, and looks for a line of the report.
# Any further arguments are options.
expect_report() {
  expected_code=$1 line=$2 code=0
  shift 2
  "$PROGRAM" p0.test - "$@" > out || code=$?
  [ "$code" = "$expected_code" ] || { echo "expected exit code $expected_code, but got $code"; exit 1; }
  grep -qF -- "$line" out || { echo "expected '$line', but got: $(head -5 out)"; exit 1; }
}

# A ring of 100,000 includes is one loop, and doesn't overflow the stack.
awk 'BEGIN {
  for (i = 0; i < 100000; i++) printf "p%d.test TXT \"v=spf1 include:p%d.test\"\n", i, (i + 1) % 100000
}' | expect_report 1 'Found 1 loop.'

# Prints $1 policies, each of which includes the next twice.
doubled_includes() {
  awk -v levels="$1" 'BEGIN {
    for (i = 0; i < levels; i++)
      printf "p%d.test TXT \"v=spf1 include:p%d.test include:p%d.test\"\n", i, i + 1, i + 1
  }'
}

# These make 2^10,000 chains and no loop.
doubled_includes 10000 | expect_report 1 'Found 2 broken includes or redirects.'

# 200 policies all include each other.
awk 'BEGIN {
  for (i = 0; i < 200; i++) {
    printf "p%d.test TXT \"v=spf1", i
    for (j = 0; j < 200; j++) printf " include:p%d.test", j
    print "\""
  }
}' | expect_report 1 'There are more loops'

# 20 includes have 500 separate addresses each, and the last ten are over the budget.
awk 'BEGIN {
  printf "p0.test TXT \"v=spf1"
  for (i = 1; i <= 20; i++) printf " include:p%d.test", i
  print " -all\""
  for (i = 1; i <= 20; i++) {
    printf "p%d.test TXT \"v=spf1", i
    for (j = 0; j < 500; j++) printf " ip4:10.%d.%d.%d", i, j / 100, j % 100 * 2
    print "\""
  }
}' | expect_report 1 '5,000 ranges of authorized senders run out of lookups.'

# Each of 2,000 addresses leaves the include after the first empty lookup, and meets its third later.
awk 'BEGIN {
  print "p0.test TXT \"v=spf1 include:p1.test a mx -all\""
  printf "p1.test TXT \"v=spf1 a"
  for (j = 0; j < 2000; j++) printf " -ip4:10.0.%d.%d", j / 100, j % 100 * 2
  print " a mx\""
}' | expect_report 0 'for some IPv4 senders this is the third lookup that finds nothing'
[ "$(grep -c 'third lookup' out)" = 3 ] || { echo "expected three such warnings"; exit 1; }

# The policy is one record among half a million.
awk 'BEGIN {
  for (i = 0; i < 500000; i++) printf "h%d.test. 300 IN A 192.0.2.%d\n", i, i % 256
  print "p0.test TXT \"v=spf1 a:h7.test -all\""
}' | expect_report 0 'a:h7.test  = 192.0.2.7'

# A chain of 100,000 redirects is sound, and far too costly to flatten.
awk 'BEGIN {
  for (i = 0; i < 100000; i++) printf "p%d.test TXT \"v=spf1 redirect=p%d.test\"\n", i, i + 1
  print "p100000.test TXT \"v=spf1 -all\""
}' | expect_report 1 'it takes more than 100 lookups' --flatten

# So are 2^100 lookups, which are too many to count.
{ doubled_includes 100; echo 'p100.test TXT "v=spf1 -all"'; } |
  expect_report 1 'it takes more than 100 lookups' --flatten

# Prints a policy of 100 includes, each of $1 addresses that are $2 apart.
hundred_includes() {
  awk -v count="$1" -v gap="$2" 'BEGIN {
    printf "p0.test TXT \"v=spf1"
    for (i = 100; i < 200; i++) printf " include:p%d.test", i
    print " -all\""
    for (i = 100; i < 200; i++) {
      printf "p%d.test TXT \"v=spf1", i
      for (j = 0; j < count; j++) printf " ip4:10.%d.0.%d", i, j * gap
      print "\""
    }
  }'
}

# 25,600 addresses join into 100 networks, and the program finds nothing more to do with the result.
hundred_includes 256 1 | expect_report 0 '; 100 lookups before, 10 after' --flatten
{ cat out; hundred_includes 256 1 | sed 1d; } > published
expect_report 0 '; nothing to do: 10 lookups' --flatten < published

# 12,800 separate addresses need hundreds of records.
hundred_includes 128 2 | expect_report 1 'it would still take' --flatten
hundred_includes 128 2 | expect_report 1 'it would still take' --flatten --networks-first

# Six includes and four redirects are left, and all the networks pass the include that is kept.
hundred_includes 256 1 |
  expect_report 0 '; moved 94 networks forward' --flatten --networks-first --keep include:p100.test

# 10 of 20 networks stay behind terms that turn down 3,000 hosts, and 3,000 more hosts are unsaved.
awk 'BEGIN {
  printf "p0.test TXT \"v=spf1 mx:unsaved.test"
  for (i = 0; i < 10; i++) printf " -mx"
  for (i = 0; i < 20; i++) printf " ip4:10.0.0.%d", i
  print " -all\""
  for (i = 0; i < 3000; i++) {
    printf "p0.test MX 10 m%d.test\nunsaved.test MX 10 u%d.test\n", i, i
    printf "m%d.test A 10.0.%d.%d\n", i, i / 100, i % 100 * 2 + 10
  }
}' | expect_report 0 '; a network stays behind -mx' --flatten --networks-first
grep -qF '; moved 10 networks forward' out || { echo "expected 10 networks to move"; exit 1; }
[ "$(grep -c '^; warning: ' out)" = 3000 ] || { echo "expected 3,000 warnings"; exit 1; }
