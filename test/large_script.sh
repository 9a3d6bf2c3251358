#!/bin/sh
# Runs the built program on long scripts, from a file and from a pipe.
set -eu
. "$(dirname "$0")/rehearse.inc"

# Each of 100,000 lines has a writer of its own, and one of 1,000 services.
awk 'BEGIN {
  for (n = 0; n < 100000; n++) print "append w" n, "s" n % 1000, "line", n
  print "read"
  for (n = 0; n < 1000; n++) print "read s" n
}' > script
rehearse --script script
grep -qx '100001  positions read: 100000' report
test "$(grep -c 'positions read: 100$' report)" = 1000
awk '$1 == "append" { print NR - 1, $3, $4, $5 }' script > given
awk '$1 == 100001 && $2 == "found" { print $3, $4, $5, $6 }' report > found
cmp given found

# Every other writer dies before it writes, the rest die at the head, and one read repairs them all.
awk 'BEGIN {
  for (n = 0; n < 100000; n++) print "begin w" n, n % 2, "api line", n "\nkill w" n
  print "restart\nread api"
}' | rehearse --script -
test "$(grep -c 'filled with junk on' report)" = 50000
test "$(grep -c 'completed writer' report)" = 50000
test "$(grep -c ' found ' report)" = 50000

# One standby takes over 100,000 lines, every other one from a head, and a read finds each once.
awk 'BEGIN {
  for (n = 0; n < 100000; n++) {
    print "begin w" n, n % 2, "s" n % 1000, "line", n "\nkill w" n "\nhandover w" n, "standby"
  }
  print "read"
}' > script
rehearse --script script
test "$(grep -c 'standby takes over' report)" = 100000
test "$(grep -c 'standby wins' report)" = 50000
awk '$1 == "begin" { print $4, $5, $6 }' script > given
awk '$2 == "found" { print $4, $5, $6 }' report > found
cmp given found

# One line changes hands 100,000 times while the only head is down.
awk 'BEGIN {
  print "down 0.0\nappend w0 api the  line"
  for (n = 0; n < 100000; n++) print "kill w" n "\nhandover w" n, "w" n + 1
  print "up 0.0\nresume w100000\nread api"
}' | rehearse --script - --chains 1
test "$(grep ' found ' report)" = '200005  found 100000 api the  line'
