#!/bin/sh
# Runs the built program on scripts whose reads pass over much, and print almost nothing.
# slow/memory.sh runs this too, to measure it.
set -eu
. "$(dirname "$0")/rehearse.inc"

# After a restart, each of 100 quiet services is found by going back through 100,000 other lines.
awk 'BEGIN {
  for (n = 0; n < 100; n++) print "append ann s" n, "quiet"
  for (n = 0; n < 100000; n++) print "append ann api line", n
  print "restart"
  for (n = 0; n < 100; n++) print "read s" n
}' | rehearse --script -
awk 'BEGIN { for (n = 0; n < 100; n++) print "found", n, "s" n "\npositions read:", 100100 - n }' \
  > expected
awk '$2 == "found" || $2 == "positions" { print $2, $3, $4 }' report | cmp expected -

# 100 reads each pass 100,000 lines, and then wait.
awk 'BEGIN {
  for (n = 0; n < 100000; n++) print "append ann api line", n
  print "begin z 0 api x\ndown 1.0"
  for (n = 0; n < 100; n++) print "read"
}' | rehearse --script -
test "$(grep -c 'the reader waits for node 1\.0$' report)" = 100

# The same, along links that skip every other position.
awk 'BEGIN {
  print "begin z 0 api x"
  for (n = 0; n < 50000; n++) print "append ann db line", n "\nappend ann api line", n
  print "down 0.0"
  for (n = 0; n < 100; n++) print "read api"
}' | rehearse --script -
test "$(grep -c 'the reader waits for node 0\.0$' report)" = 100

# Each of 4,000 services begins with junk, so its read goes back through all that came before.
awk 'BEGIN {
  for (n = 0; n < 4000; n++) print "begin b" n, "0 s" n, "x\nkill b" n "\nhandover b" n, "c"
  for (n = 0; n < 4000; n++) print "read s" n
}' | rehearse --script -
awk 'BEGIN {
  for (n = 0; n < 4000; n++) print "found", 2 * n + 1, "s" n "\npositions read:", 2 * n + 2
}' > expected
awk '$2 == "found" || $2 == "positions" { print $2, $3, $4 }' report | cmp expected -
