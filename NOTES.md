# Notes

## Open questions
- SPEC.md gives neither the printer's codes nor the reports' layout, so both are invented here, and
  README.md describes them. Does a capture from the real front desk look like that?

## Rules that must always hold
1. A character that's struck twice appears once.
2. An underline never replaces a digit, or any other character.
3. A repeated page heading never becomes a row or a part of one, even in the middle of an entry.
4. Every subtotal that differs from its rows by even a cent is reported.
5. No amount goes missing or is guessed at in silence: it's in a row, or it's checked as a total, or
   I'm told about its line.
6. No stream of bytes, however damaged, crashes the command.
