#!/bin/sh
# Pipes 10,000 pages with remarks and footers through the built program. An entry is split at each
# break, and one subtotal near the end is a cent out.
set -eu

code=0
awk 'function money(cents) { return sprintf("%9d.%02d\r\n", cents / 100, cents % 100) }
BEGIN {
  for (page = 1; page <= 10000; page++) {
    printf "RUNWAY INN      PAGE %d\r\n\r\n", page
    printf "ROOM  DESCRIPTION         AMOUNT\r\nCONFIDENTIAL\r\n----  ------------  ------------\r\n"
    sum = page == 9999
    for (entry = 0; entry < 20; entry++) {
      cents = (page * 7919 + entry * 104729) % 5000
      sum += cents
      if (page == 1 || entry > 0) printf "0412  King room at\r\n"
      printf "** late\tposting **\r\n      crew rate     %s", money(cents)
    }
    printf "Subtotal            %s", money(sum)
    if (page < 10000) printf "0412  King room at\r\n"
    printf "\r\nCONFIDENTIAL\rCONFIDENTIAL\r\nNA101   Printed 07JAN27 03:12   by ANN\f"
  }
}' | "$PROGRAM" --skip 'late posting' --skip confidential --skip 'NA101 printed' > out 2> err || code=$?

test "$code" = 1
test "$(wc -l < out)" -eq 200001
test "$(grep -c '^,0412,King room at crew rate,[0-9]*\.[0-9][0-9]$' out)" = 200000
test "$(grep -vc '^OK' err)" = 2
test "$(tail -n 1 err)" = '200,000 rows, 9,999 totals agree, 1 differs, 0 other problems'
