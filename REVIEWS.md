# Reviews

## 2027-01-07, at 917dcae

I ran about 90 handmade reports through the built program: labels and look-alikes, dates and dots in
headings, other column layouts, page lines, `--skip`, the same report twice, and some of the limits in
README.md. 60,000 jumbled and damaged streams gave no crash. Captures of up to 32 MB, and an entry of
400,000 lines, each took under a second.

Unless an input has its own titles, it goes below these lines. `(bold)` marks a line that's struck
twice, and isn't printed.

    RUNWAY INN      NIGHT AUDIT JOURNAL      07JAN27  PAGE 1

    ROOM  GUEST       DESCRIPTION                     AMOUNT
    ----  ----------  --------------------------  ----------
    0412  OKAFOR      King room, crew                 129.00

### Bugs, worst first

**1. A wrong unlabeled subtotal passes, and becomes a row, if it has a figure in the first column.**

        AMOUNT  GUEST       DESCRIPTION
    ----------  ----------  -----------
        129.00  OKAFOR      King room
         80.00  LI          Day room
    ----------
        209.01                            (bold)

- Right: two rows, a DIFFERS and exit 1. README.md makes an unlabeled amount that's bold or ruled off a
  subtotal, and this is both (rule 4).
- Got: a third row, `,209.01,,`, a NOTE that no total covers 3 rows, and exit 0. The sheet's sum is
  doubled. The same happens under `QTY  DESCRIPTION  AMOUNT`, with a total of just `3` and `209.01`.

**2. A wrong total that starts with `TOTAL` passes, and becomes a row, if a currency stands beside it.**

    0518  LI          Day room                         80.00
    TOTAL ROOMS                                  USD  209.01

- Right: two rows, a failure and exit 1 (rule 4). README.md's limits only excuse a `TOTAL` that comes
  after other text, and this line meets both of NOTES.md's conditions for a total.
- Got: the row `,TOTAL,ROOMS,,USD 209.01`, a NOTE that no total covers 3 rows, and exit 0. So it is
  with `209.01  USD`, and with `Total for room 0412   OKAFOR   209.01`. A test wants
  `TOTAL WINE  Dinner  1.00` to be an entry, so that last form may be one for the owner.

**3. Under centered titles, cells go to the wrong columns with no warning.**

    ROOM     GUEST            DESCRIPTION             AMOUNT
    --------------------------------------------------------
    0412  OKAFOR      King room, crew                 129.00
    0518  LI          Day room                         80.00
    0233  TANAKA      Taxi                             40.00
                      Subtotal                        249.00

- Right: each room, guest and description in its own column, as they plainly line up on paper.
  README.md allows one unbroken rule, and nothing says that titles have to start where their text does.
- Got: `,0412,"OKAFOR King room, crew",,129.00`, `,0518 LI,Day room,,80.00` and
  `,0233,TANAKA Taxi,,40.00`, with an OK and exit 0.

**4. A lone `...` counts as an amount, so `Continued from previous page` can change rows and verdicts.**
After a form feed and page 2's heading:

    ... Continued from previous page
                      rate
    0518  LI          Day room                         80.00
                      Subtotal                        209.00

- Right: `King room, crew rate`, an OK and exit 0. README.md allows punctuation around those words
  (rule 9), and without the space after the dots that's what happens.
- Got: `PROBLEM … an amount is in no row`, `rate` as the section of LI's row, a DIFFERS and exit 1.
- With the dots last, and no `rate`, the CSV gains a row of `Continued from previous page` and `...`,
  with an OK and exit 0.
- The banner `RUNWAY INN ... NIGHT AUDIT` is a PROBLEM, and `--skip 'exclude tax'` doesn't skip
  `Subtotals exclude tax ...`, so the next right subtotal differs (rule 12).

**5. A date written `07.01.2027` counts as an amount, so a heading becomes rows.** Print this heading
on two pages, with OKAFOR's line on the first, and the last three lines of bug 4 on the second:

    RUNWAY INN      NIGHT AUDIT JOURNAL      ACCOUNTS
    ========================================================
    07.01.2027      03:12                    ANN

    ROOM  GUEST       DESCRIPTION                     AMOUNT
    ----  ----------  --------------------------  ----------

- Right: one table, two rows and an OK, as with `07.01.27`. A heading is recognized whatever its date,
  and never becomes a row (rule 3).
- Got: four tables, the row `,07.01.2027,03:12,ANN` twice, `rate` as a section, a DIFFERS and exit 1.
- With `--skip 'exclude tax'`, the remark `Subtotals exclude tax from 07.01.2027` between two entries is
  a PROBLEM, and the right subtotal differs (rule 12). With `07.01.27` it's skipped.
- `--skip NA101` gives `NOTE … an amount is skipped` for `NA101   Printed 07.01.2027 03:12   by ANN`,
  where there should be no message.

**6. A caption partway down a page is dropped if one like it has stood above a page's titles.**

    RUNWAY INN      NIGHT AUDIT JOURNAL      07JAN27  PAGE 1

    FLOOR 4                                                    (bold)
    ROOM  GUEST       DESCRIPTION                     AMOUNT
    ----  ----------  --------------------------  ----------
    0412  OKAFOR      King room, crew                 129.00
                      Subtotal                        129.00

    FLOOR 5                                                    (bold)
    ROOM  GUEST       DESCRIPTION                     AMOUNT
    ----  ----------  --------------------------  ----------
    0518  LI          Day room                         80.00
                      Subtotal                         80.00
                      Page total                      209.00

- Right: LI's section is `FLOOR 5`, three OKs and exit 0, as with `ROOMS` in place of `FLOOR 4`. NOTES.md
  says that titles which repeat after a caption or a total don't start a page.
- Got: LI has no section, with no message about it. The right page total differs, and it exits with 1.
- So a report can pass once and fail when it's in a capture twice. That happens if `BAR` is a caption
  partway down page 1, and stands above the titles on page 2.

### For the owner to decide

These look deliberate, or README.md or NOTES.md names them, but each could hurt. All but the last exit
with 0.

- **Wrong totals that become rows,** with only a NOTE that no total covers the rows. Should that NOTE be
  a failure when one of those rows says `total`, or is just an amount?
  - `ROOMS TOTAL FOR 07JAN27   209.01` at the margin, even in bold under a rule, since `TOTAL` is in the
    middle of its phrase. README.md's limits only warn of plain type.
  - `0233  TANAKA  Total for the room  209.01`, and `**   209.01`.
  - A plain, unlabeled `209.01`, where the rule above it is an underline on the last row's amount.
  - `TOTAL late posting` with its figure on the next line, under `--skip 'late posting'`.
- **Two entries are mixed with no message** if the second leaves the room blank and has its amount on
  its last line. `LI  Minibar, two waters and`, then `a sandwich  15.00`, under OKAFOR's line, gives the
  guest `OKAFOR LI` and a row of just `a sandwich`. The subtotal is OK.
- **`--skip` can take an entry's first line with no message.** With `--skip late`, the line
  `0518  LI  late checkout, flight` goes, and `delayed  80.00` below it is a row with no room or guest.
  If the amount is on the first line there's a NOTE, but `delayed` joins OKAFOR's description.
- **`C/F` and `B/F` lines are rows,** so the sheet counts that money three times.
- **`Day room-----80.00`** is a row with no amount, and no message names its line.
- **Two nights in one capture** share their amounts carried forward if the first ends with `TOTAL` and
  not `GRAND TOTAL`. The second night's right ones differ.
