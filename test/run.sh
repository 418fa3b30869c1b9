#!/bin/sh
# Tests the output and exit codes of the built program, $PROGRAM. It runs in an empty folder.
set -eu

# Runs a command, saves what it prints in the files out and err, and checks its exit code.
expect_exit() {
  expected_code=$1
  shift
  code=0
  "$@" > out 2> err || code=$?
  if [ "$code" != "$expected_code" ]; then
    echo "$*: expected exit code $expected_code, but got $code: $(cat err)"
    exit 1
  fi
}

expect_text() {
  grep -qF -- "$2" "$1" || { echo "expected '$2' in $1, but got: $(cat "$1")"; exit 1; }
}

cat > crash <<END
subnet office 203.0.113.0/24
host web1 office
host web2 office
address 203.0.113.10
at 10s crash web1
END
expect_exit 0 "$PROGRAM" crash
expect_text out '14.010s  web2         claims 203.0.113.10'

# A warning follows the report, when both go to one place.
{ cat crash; echo 'at 90s crash web2'; } > late
echo 'takeover: line 6: the run ends at 60.000s, so this never happens' >> out
"$PROGRAM" late > both 2>&1
cmp out both

echo 'at 10s crash web9' >> crash
expect_exit 1 "$PROGRAM" crash
expect_text err 'line 6: no host named web9'

expect_exit 2 "$PROGRAM" missing
expect_text err 'no such file or folder'

expect_exit 0 "$PROGRAM" --help
expect_text out usage
