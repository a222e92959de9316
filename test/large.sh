#!/bin/sh
# Pipes 400,000 wrapped entries through the built program, with one cent wrong near the end.
set -eu

code=0
awk 'function line(text) {
  if (lines++ % 55 == 0) {
    printf "\fRUNWAY INN      PAGE %d\r\n\r\n", ++page
    printf "ROOM  DESCRIPTION       AMOUNT\r\n----  ------------  ----------\r\n"
  }
  printf "%s\r\n", text
}
function money(cents) { return sprintf("%7d.%02d", cents / 100, cents % 100) }
BEGIN {
  for (section = 1; section <= 10000; section++) {
    sum = section == 9999
    for (entry = 0; entry < 40; entry++) {
      cents = (section * 7919 + entry * 104729) % 500000
      sum += cents
      line("0412  King room at  " money(cents))
      line("      crew rate")
    }
    line("SUBTOTAL            " money(sum) "\rSUBTOTAL            " money(sum))
  }
}' | "$PROGRAM" > out 2> err || code=$?

test "$code" = 1
test "$(wc -l < out)" -eq 400001
test "$(grep -c '^,0412,King room at crew rate,[0-9]*\.[0-9][0-9]$' out)" = 400000
test "$(tail -n 1 err)" = '400,000 rows, 9,999 totals agree, 1 differs, 0 other problems'
