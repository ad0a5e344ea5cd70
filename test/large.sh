#!/bin/sh
# Plans for 1,000 towers, far more than one tanker can serve, and audits what's printed. It does
# that with a whole first day, with a late start, with a break, and with a restock that calls for an
# order.
set -eu

awk 'BEGIN {
  print "name,capacity,reserve,reading,read_on,burn_per_hour,outage_hours,relays_for"
  for (n = 1; n <= 1000; n++) {
    behind = n < 500 ? "T" 2 * n ";T" 2 * n + 1 : ""
    print "T" n ",1000,150," 200 + n * 37 % 800 ",," 2 + n % 3 "," 8 + n % 17 "," behind
  }
}' > towers.csv

awk 'BEGIN {
  print "from,to,minutes"
  for (n = 1; n <= 1000; n++) {
    if (n % 10 == 1) print "depot,T" n "," 20 + n * 13 % 100
    if (n > 1) print "T" n - 1 ",T" n "," 3 + n * 7 % 15
  }
}' > roads.csv

for options in '07:00 60000' '13:00 60000' '07:00 60000 --break 13:00-14:00' \
  '07:00 20000 --restock 2027-01-14:40000'; do
  set -- $options
  ready=$1 stock=$2
  shift 2
  code=0
  timeout 50 "$PROGRAM" towers.csv roads.csv --tanker 5000 --stock $stock --start 2027-01-07 \
    --ready $ready "$@" > plan || code=$?
  [ "$code" = 1 ] || { echo "expected exit code 1, but got $code"; exit 1; }

  tr -d , < plan | awk -v ready=$ready -v stock=$stock -v option="${1:-}" '
    function fail(why) { print why ": " $0; failed = 1 }
    $NF == "loaded" {
      runs++; on_board = $(NF - 1)
      if ($(NF - 3) < "07:00") fail("before daylight")
      if (option == "--break" && $5 ~ /^13/) fail("starts in the break")
      if ($3 == 7 && $5 < ready) fail("before the tanker is ready")
      if (delivered + on_board > ($3 < 14 ? stock : 60000)) fail("not at the depot")
    }
    $1 ~ /^..:..$/ && $2 != "depot" { on_board -= $3; delivered += $3 }
    option == "--break" && $1 ~ /^..:..$/ && $1 > "13:00" && $1 <= "14:00" { fail("in the break") }
    $NF == "returned" {
      if ($3 != on_board || on_board < 0) fail("liters are lost")
      if ($1 > "18:00") fail("after dark")
    }
    $1 ~ /^T[0-9]+$/ && $2 ~ /^[0-9]+$/ { tanks++; if ($7 > 1000) fail("overfilled") }
    END { exit failed || runs < 14 || tanks != 1000 || delivered > 60000 }
  '
done

grep -q '^Order ' plan
