#!/bin/sh
# Runs 100 hosts and 5,000 addresses that no host can take. That should take about a second, as it
# does when all is well, so the limit leaves room for a far slower machine.
set -eu

awk 'BEGIN {
  print "subnet net 10.0.0.0/16\nset jitter 500ms\nset run 2m"
  for (h = 0; h < 100; h++) print "host h" h, "net\nat 10s drain h" h
  for (n = 0; n < 5000; n++) print "address 10.0." int(n / 250) "." n % 250
}' > scenario

timeout 30 "$PROGRAM" scenario > report || { echo "failed, or took over 30s"; exit 1; }
grep -qE '^ +\(no host\) +5000 ' report
