#!/bin/sh
# Runs far more than a classroom would: 100 hosts, 1,000 addresses and 1,000 clients. Half of the
# hosts crash and come back, on a network that delays messages and loses half the announcements.
# Then they do the same, while the other half lose one of their two subnets for a while.
set -eu

awk 'function ip(n) { return "10." n % 10 ".0." (1 + int(n / 10)) }
BEGIN {
  for (s = 0; s < 10; s++) print "subnet s" s, "10." s ".0.0/24"
  for (h = 0; h < 100; h++) print "host h" h, "s" h % 10, "s" (h + 1) % 10
  for (n = 0; n < 1000; n++) print "address", ip(n) "\nclient c" n, ip(n)
  for (h = 0; h < 100; h += 2) print "at", 10 + h "s crash h" h "\nat", 40 + h "s restart h" h
  print "set jitter 500ms\nset announcement-loss 50%\nset run 4m"
}' > scenario

# Each subnet's 100 addresses end up five to each of its 20 hosts, and every outage has ended.
expect_recovery() {
  "$PROGRAM" scenario > report
  test "$(sed -n '/^Final spread/,$p' report | grep -cE '^ +h[0-9]+ +5 ')" = 200
  test "$(grep -c ' of 240 requests failed$' report)" = 1000
  grep -q 'announcements were lost' report
  test "$(grep -c 'to the end' report)" = 0
}

expect_recovery

awk 'BEGIN {
  for (h = 1; h < 100; h += 2) {
    print "at", 10 + h "s unplug h" h, "s" h % 10 "\nat", 40 + h "s plug h" h, "s" h % 10
  }
}' >> scenario

expect_recovery
test "$(grep -c 'notices that' report)" = 100
grep -q 'holds the address, but is unplugged' report

# Then the holding time changes twice a second as well, between 3s and 9s.
awk 'BEGIN { for (n = 0; n < 480; n++) print "at", n * 500 "ms set hold", 3 + n % 7 "s" }' >> scenario

expect_recovery
test "$(grep -c 'IS SET to a holding time' report)" = 480
