#!/bin/sh
# Runs the built program on the example district, as README.md does.
set -eu
example=$(dirname "$0")/../example

# Plans with these options, saves the plan in the file out, and checks the exit code.
expect_exit() {
  expected=$1
  shift
  code=0
  "$PROGRAM" "$example/towers.csv" "$example/roads.csv" --start 2027-01-07 "$@" > out || code=$?
  [ "$code" = "$expected" ] || { echo "$*: expected exit code $expected, but got $code"; exit 1; }
}

expect_exit 0 --tanker 3000
grep -qx 'Loaded 6,000 L = delivered 6,000 L + returned 0 L.' out

# The three relays are safe, and only towers that nobody depends on go short.
expect_exit 1 --tanker 3000 --stock 2000
[ "$(awk '/may be at or below/ { printf "%s ", $1 }' out)" = "Yangoji Abaji Rubochi Dobi " ]
grep -qx 'Order 1,115 L more, to be at the depot by the start of Sun 17 Jan.' out

# The order is enough, and it isn't with a liter less or a day later.
expect_exit 0 --tanker 3000 --stock 2000 --restock 2027-01-17:1115
grep -qx 'The depot has 0 L left of 3,115 L.' out
expect_exit 1 --tanker 3000 --stock 2000 --restock 2027-01-17:1114
expect_exit 1 --tanker 3000 --stock 2000 --restock 2027-01-18:1115

expect_exit 2 --tanker 0
[ ! -s out ]

# A plan that couldn't be written mustn't look like a success.
if [ -w /dev/full ]; then
  code=0
  "$PROGRAM" "$example/towers.csv" "$example/roads.csv" --start 2027-01-07 --tanker 3000 \
    > /dev/full 2> errors || code=$?
  [ "$code" = 3 ] || { echo "a full disk: expected exit code 3, but got $code"; exit 1; }
fi
