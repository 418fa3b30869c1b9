#!/bin/sh
# Runs 100 hosts and 5,000 addresses, with each way of leaving the addresses without a host. A run
# should take about a second, as when all is well, so the limit leaves room for a far slower machine.
set -eu

# Takes the subnet that the hosts reach, and a line to add for each, with HOST for its name.
expect_quick() {
  awk -v reach="$1" -v extra="$2" 'BEGIN {
    print "subnet net 10.0.0.0/16\nsubnet other 10.1.0.0/16\nset jitter 500ms\nset run 2m"
    for (h = 0; h < 100; h++) {
      line = extra
      sub(/HOST/, "h" h, line)
      print "host h" h, reach "\n" line
    }
    for (n = 0; n < 5000; n++) print "address 10.0." int(n / 250) "." (1 + n % 250)
  }' > scenario

  timeout 30 "$PROGRAM" scenario > report || { echo "$*: failed, or took over 30s"; exit 1; }
  grep -qE '^ +\(no host\) +5000 ' report || { echo "$*: some address has a host"; exit 1; }
}

expect_quick net 'at 10s drain HOST'
expect_quick net 'at 10s crash HOST'
expect_quick net 'at 10s cut HOST'
expect_quick net 'at 10s unplug HOST net'
expect_quick net 'at 10s crash coordinator'
expect_quick net 'set latency 4s'
expect_quick net 'set hold 5ms'
expect_quick other ''
