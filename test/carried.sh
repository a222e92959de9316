#!/bin/sh
# Pipes 10,000 pages with page lines through the built program. An entry is split at each break, and
# one page total near the end is a cent out.
set -eu

code=0
awk 'function money(cents) { return sprintf("%9d.%02d\r\n", cents / 100, cents % 100) }
BEGIN {
  for (page = 1; page <= 10000; page++) {
    printf "\fRUNWAY INN      PAGE %d\r\n\r\n", page
    printf "ROOM  DESCRIPTION         AMOUNT\r\n----  ------------  ------------\r\n"
    if (page > 1) printf "Brought forward     %s", money(total)
    sum = page == 9999
    for (entry = 0; entry < 20; entry++) {
      cents = (page * 7919 + entry * 104729) % 5000
      sum += cents
      total += cents
      if (page == 1 || entry > 0) printf "0412  King room at\r\n"
      printf "      crew rate     %s", money(cents)
    }
    if (page < 10000) printf "0412  King room at\r\n\r\nCarried forward     %s", money(total)
    printf "PAGE TOTAL          %s", money(sum)
  }
}' | "$PROGRAM" > out 2> err || code=$?

test "$code" = 1
test "$(wc -l < out)" -eq 200001
test "$(grep -c '^,0412,King room at crew rate,[0-9]*\.[0-9][0-9]$' out)" = 200000
test "$(grep -vc '^OK' err)" = 2
test "$(tail -n 1 err)" = '200,000 rows, 29,997 totals agree, 1 differs, 0 other problems'
