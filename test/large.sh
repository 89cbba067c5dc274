#!/bin/sh
# Runs the built program, $PROGRAM, on large and hostile files. It runs in an empty folder.
set -eu

# Checks p0.test against the records on standard input, and looks for a line of the report.
expect_report() {
  code=0
  "$PROGRAM" p0.test - > out || code=$?
  [ "$code" = "$1" ] || { echo "expected exit code $1, but got $code"; exit 1; }
  grep -qF -- "$2" out || { echo "expected '$2', but got: $(head -5 out)"; exit 1; }
}

# A ring of 100,000 includes is one loop, and doesn't overflow the stack.
awk 'BEGIN {
  for (i = 0; i < 100000; i++) printf "p%d.test TXT \"v=spf1 include:p%d.test\"\n", i, (i + 1) % 100000
}' | expect_report 1 'Found 1 loop.'

# Each policy includes the next twice, so there are 2^10,000 chains and no loop.
awk 'BEGIN {
  for (i = 0; i < 10000; i++)
    printf "p%d.test TXT \"v=spf1 include:p%d.test include:p%d.test\"\n", i, i + 1, i + 1
}' | expect_report 1 'Found 2 broken includes or redirects.'

# 200 policies all include each other.
awk 'BEGIN {
  for (i = 0; i < 200; i++) {
    printf "p%d.test TXT \"v=spf1", i
    for (j = 0; j < 200; j++) printf " include:p%d.test", j
    print "\""
  }
}' | expect_report 1 'There are more loops'

# 20 includes have 500 separate addresses each, and the last ten are over the budget.
awk 'BEGIN {
  printf "p0.test TXT \"v=spf1"
  for (i = 1; i <= 20; i++) printf " include:p%d.test", i
  print " -all\""
  for (i = 1; i <= 20; i++) {
    printf "p%d.test TXT \"v=spf1", i
    for (j = 0; j < 500; j++) printf " ip4:10.%d.%d.%d", i, j / 100, j % 100 * 2
    print "\""
  }
}' | expect_report 1 '5,000 ranges of authorized senders run out of lookups.'

# Each of 2,000 addresses leaves the include after the first empty lookup, and meets its third later.
awk 'BEGIN {
  print "p0.test TXT \"v=spf1 include:p1.test a mx -all\""
  printf "p1.test TXT \"v=spf1 a"
  for (j = 0; j < 2000; j++) printf " -ip4:10.0.%d.%d", j / 100, j % 100 * 2
  print " a mx\""
}' | expect_report 0 'for some IPv4 senders this is the third lookup that finds nothing'
[ "$(grep -c 'third lookup' out)" = 3 ] || { echo "expected three such warnings"; exit 1; }

# The policy is one record among half a million.
awk 'BEGIN {
  for (i = 0; i < 500000; i++) printf "h%d.test. 300 IN A 192.0.2.%d\n", i, i % 256
  print "p0.test TXT \"v=spf1 a:h7.test -all\""
}' | expect_report 0 'a:h7.test  = 192.0.2.7'
