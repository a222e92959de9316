#!/bin/sh
# Prints two pages as the front desk would send them. The page breaks in the middle of an entry, and
# the second subtotal is a cent out.
set -e

bold() { printf '%s\r\033\\\001\000%s\r\n' "$1" "$1"; }  # A second pass, one dot to the right.

heading() {
  printf '\033@\033D\006\022\056\000'  # Reset, and set tab stops at columns 6, 18 and 46.
  bold "RUNWAY INN      NIGHT AUDIT JOURNAL      07JAN27  PAGE $1"
  printf '\r\nROOM\tGUEST\tDESCRIPTION\t    AMOUNT\r____\t__________\t___________\t__________\r\n'
}

heading 1
bold 'ROOM CHARGES'
printf '0412\tOKAFOR\tKing room, crew rate\t    129.00\r\n'
printf '0518\tM\334LLER\t\033P\017Day room, delayed flight LH401, airline\033P\012\t  1,045.50\r\n'
printf '\r\n\t\tContinued on next page\r\n\f'
heading 2
printf '\t\t\033P\017voucher 88213\033P\012\r\n'
printf '0412\tOKAFOR\tRate adjustment\t     20.00CR\r\n'
printf '\t\t\t----------\r\n'
printf '\t\tSubtotal\t  1\b1,\b,1\b15\b54\b4.\b.5\b50\b0\r\n\r\n'
bold 'RESTAURANT'
printf '0233\tTANAKA\tDinner for two, with a\r\n\t\tbottle of wine\t     86.40\r\n'
printf '\t\tSubtotal\t     _\b8_\b6_\b._\b4_\b1\r\n\r\n'
printf 'GRAND TOTAL\t\t  1,240.90\r\n\f'
