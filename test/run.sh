#!/bin/sh
# Runs the built program, $PROGRAM, on the example. It starts in an empty folder.
set -eu
here=$(dirname "$0")

# Runs a command, saves what it prints in the files out and err, and checks its exit code.
expect_exit() {
  expected_code=$1
  shift
  code=0
  "$@" > out 2> err || code=$?
  if [ "$code" != "$expected_code" ]; then
    echo "$*: expected exit code $expected_code, but got $code: $(cat err)"
    exit 1
  fi
}

expect_text() {
  grep -qF -- "$2" "$1" || { echo "expected '$2' in $1, but got: $(cat "$1")"; exit 1; }
}

friday=2025-03-07T18:00:00-06:00

expect_exit 0 "$PROGRAM" "$here/../example" --as-of $friday --out reports
diff "$here/expected/summary.txt" out
diff -r "$here/expected/reports" reports

expect_exit 3 "$PROGRAM" "$here/../example" --as-of $friday --grace 1h --out reports
expect_text err 'it already exists'
diff -r "$here/expected/reports" reports

# A group's folder stays theirs, and so are the reports in a new one inside it.
mkdir accounts
chgrp 1234 accounts 2> /dev/null || chgrp "$(id -G | awk '{ print $NF }')" accounts
chmod 2770 accounts
group=$(stat -c %g accounts)
expect_exit 3 "$PROGRAM" "$here/../example" --as-of $friday --out accounts
expect_text err 'name a new folder inside it'
expect_exit 0 "$PROGRAM" "$here/../example" --as-of $friday --out accounts/friday
[ "$(stat -c '%a %g' accounts)" = "2770 $group" ]
[ "$(stat -c %g accounts/friday/entries.csv)" = "$group" ]

expect_exit 2 "$PROGRAM" missing --as-of $friday
expect_text err 'no such file or folder'

expect_exit 0 "$PROGRAM" --help
expect_text out usage
