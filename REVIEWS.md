# Reviews

## 2027-01-07, at 917dcae

I ran about 90 handmade reports through the built program: labels and look-alikes, dates and dots in
headings, other column layouts, page lines, `--skip`, the same report twice, and some of the limits in
README.md. 60,000 jumbled and damaged streams gave no crash. Captures of up to 32 MB, and an entry of
400,000 lines, each took under a second.

Unless an input has its own titles, it goes below these lines. `(bold)` marks a line that's struck
twice, and isn't printed.

    RUNWAY INN      NIGHT AUDIT JOURNAL      07JAN27  PAGE 1

    ROOM  GUEST       DESCRIPTION                     AMOUNT
    ----  ----------  --------------------------  ----------
    0412  OKAFOR      King room, crew                 129.00

### Bugs, worst first

**1. A wrong unlabeled subtotal passes, and becomes a row, if it has a figure in the first column.**

        AMOUNT  GUEST       DESCRIPTION
    ----------  ----------  -----------
        129.00  OKAFOR      King room
         80.00  LI          Day room
    ----------
        209.01                            (bold)

- Right: two rows, a DIFFERS and exit 1. README.md makes an unlabeled amount that's bold or ruled off a
  subtotal, and this is both (rule 4).
- Got: a third row, `,209.01,,`, a NOTE that no total covers 3 rows, and exit 0. The sheet's sum is
  doubled. The same happens under `QTY  DESCRIPTION  AMOUNT`, with a total of just `3` and `209.01`.

**2. A wrong total that starts with `TOTAL` passes, and becomes a row, if a currency stands beside it.**

    0518  LI          Day room                         80.00
    TOTAL ROOMS                                  USD  209.01

- Right: two rows, a failure and exit 1 (rule 4). README.md's limits only excuse a `TOTAL` that comes
  after other text, and this line meets both of NOTES.md's conditions for a total.
- Got: the row `,TOTAL,ROOMS,,USD 209.01`, a NOTE that no total covers 3 rows, and exit 0. So it is
  with `209.01  USD`, and with `Total for room 0412   OKAFOR   209.01`. A test wants
  `TOTAL WINE  Dinner  1.00` to be an entry, so that last form may be one for the owner.

**3. Under centered titles, cells go to the wrong columns with no warning.**

    ROOM     GUEST            DESCRIPTION             AMOUNT
    --------------------------------------------------------
    0412  OKAFOR      King room, crew                 129.00
    0518  LI          Day room                         80.00
    0233  TANAKA      Taxi                             40.00
                      Subtotal                        249.00

- Right: each room, guest and description in its own column, as they plainly line up on paper.
  README.md allows one unbroken rule, and nothing says that titles have to start where their text does.
- Got: `,0412,"OKAFOR King room, crew",,129.00`, `,0518 LI,Day room,,80.00` and
  `,0233,TANAKA Taxi,,40.00`, with an OK and exit 0.

**4. A lone `...` counts as an amount, so `Continued from previous page` can change rows and verdicts.**
After a form feed and page 2's heading:

    ... Continued from previous page
                      rate
    0518  LI          Day room                         80.00
                      Subtotal                        209.00

- Right: `King room, crew rate`, an OK and exit 0. README.md allows punctuation around those words
  (rule 9), and without the space after the dots that's what happens.
- Got: `PROBLEM … an amount is in no row`, `rate` as the section of LI's row, a DIFFERS and exit 1.
- With the dots last, and no `rate`, the CSV gains a row of `Continued from previous page` and `...`,
  with an OK and exit 0.
- The banner `RUNWAY INN ... NIGHT AUDIT` is a PROBLEM, and `--skip 'exclude tax'` doesn't skip
  `Subtotals exclude tax ...`, so the next right subtotal differs (rule 12).

**5. A date written `07.01.2027` counts as an amount, so a heading becomes rows.** Print this heading
on two pages, with OKAFOR's line on the first, and the last three lines of bug 4 on the second:

    RUNWAY INN      NIGHT AUDIT JOURNAL      ACCOUNTS
    ========================================================
    07.01.2027      03:12                    ANN

    ROOM  GUEST       DESCRIPTION                     AMOUNT
    ----  ----------  --------------------------  ----------

- Right: one table, two rows and an OK, as with `07.01.27`. A heading is recognized whatever its date,
  and never becomes a row (rule 3).
- Got: four tables, the row `,07.01.2027,03:12,ANN` twice, `rate` as a section, a DIFFERS and exit 1.
- With `--skip 'exclude tax'`, the remark `Subtotals exclude tax from 07.01.2027` between two entries is
  a PROBLEM, and the right subtotal differs (rule 12). With `07.01.27` it's skipped.
- `--skip NA101` gives `NOTE … an amount is skipped` for `NA101   Printed 07.01.2027 03:12   by ANN`,
  where there should be no message.

**6. A caption partway down a page is dropped if one like it has stood above a page's titles.**

    RUNWAY INN      NIGHT AUDIT JOURNAL      07JAN27  PAGE 1

    FLOOR 4                                                    (bold)
    ROOM  GUEST       DESCRIPTION                     AMOUNT
    ----  ----------  --------------------------  ----------
    0412  OKAFOR      King room, crew                 129.00
                      Subtotal                        129.00

    FLOOR 5                                                    (bold)
    ROOM  GUEST       DESCRIPTION                     AMOUNT
    ----  ----------  --------------------------  ----------
    0518  LI          Day room                         80.00
                      Subtotal                         80.00
                      Page total                      209.00

- Right: LI's section is `FLOOR 5`, three OKs and exit 0, as with `ROOMS` in place of `FLOOR 4`. NOTES.md
  says that titles which repeat after a caption or a total don't start a page.
- Got: LI has no section, with no message about it. The right page total differs, and it exits with 1.
- So a report can pass once and fail when it's in a capture twice. That happens if `BAR` is a caption
  partway down page 1, and stands above the titles on page 2.

### For the owner to decide

These look deliberate, or README.md or NOTES.md names them, but each could hurt. All but the last exit
with 0.

- **Wrong totals that become rows,** with only a NOTE that no total covers the rows. Should that NOTE be
  a failure when one of those rows says `total`, or is just an amount?
  - `ROOMS TOTAL FOR 07JAN27   209.01` at the margin, even in bold under a rule, since `TOTAL` is in the
    middle of its phrase. README.md's limits only warn of plain type.
  - `0233  TANAKA  Total for the room  209.01`, and `**   209.01`.
  - A plain, unlabeled `209.01`, where the rule above it is an underline on the last row's amount.
  - `TOTAL late posting` with its figure on the next line, under `--skip 'late posting'`.
- **Two entries are mixed with no message** if the second leaves the room blank and has its amount on
  its last line. `LI  Minibar, two waters and`, then `a sandwich  15.00`, under OKAFOR's line, gives the
  guest `OKAFOR LI` and a row of just `a sandwich`. The subtotal is OK.
- **`--skip` can take an entry's first line with no message.** With `--skip late`, the line
  `0518  LI  late checkout, flight` goes, and `delayed  80.00` below it is a row with no room or guest.
  If the amount is on the first line there's a NOTE, but `delayed` joins OKAFOR's description.
- **`C/F` and `B/F` lines are rows,** so the sheet counts that money three times.
- **`Day room-----80.00`** is a row with no amount, and no message names its line.
- **Two nights in one capture** share their amounts carried forward if the first ends with `TOTAL` and
  not `GRAND TOTAL`. The second night's right ones differ.

## 2027-01-07, second review, at e1e4769

I looked where the review above didn't, and its six bugs aren't repeated here. I ran about 100 handmade
reports: signs and marks beside figures, kinds of caption, empty sections, a description as the first
column, second tables and reports, and text that resembles a heading. I also checked 20,000 generated
reports against their known rows, with page breaks between any two lines of the body.
Those showed bug 10, and the first two points for the owner. A link, a folder, a full disk, a stream sent
a byte at a time and the command piped into itself were all handled well. Nothing crashed.

Inputs go below the same heading and OKAFOR's line as above, unless they have their own titles. `(bold)`
and `(underlined)` aren't printed.

### Bugs, worst first

**1. A wrong unlabeled subtotal vanishes with no message if it's marked with a star.**

    0518  LI          Day room                         80.00
                                                  ----------
                                                     209.01*   (bold)
    0233  TANAKA      Taxi                             40.00
                      GRAND TOTAL                     249.00

- Right: a DIFFERS or a PROBLEM, and exit 1, as without the star (rules 4 and 5). The figure has cents
  and a space before it, which is all that README.md's limits ask of an amount.
- Got: one OK, no NOTE and exit 0. TANAKA's section is `209.01*`. So it is with `**209.01`, `209.01Cr`
  and `£209.01`.
- A bold, ruled-off `6` under `NIGHTS` of 2 and 3 also becomes the next row's section, with exit 0.
  NOTES.md says that whole numbers are checked like amounts.

**2. A refund becomes a charge if its sign stands left of the column's title.**

    ROOM  GUEST       DESCRIPTION                     AMOUNT   (each word underlined)
    0412  OKAFOR      King room                   $   129.00
    0412  OKAFOR      Refund                      -$   20.00
                      Subtotal                    $   149.00

- Right: `Refund,-20.00`, a DIFFERS as the sum is 109.00, and exit 1 (rule 4). Under the usual rule of
  dashes, the row is right and 109.00 agrees.
- Got: `King room $,129.00` and `Refund -$,20.00`, an OK and exit 0. The right subtotal differs, as it
  does under one unbroken rule.
- A subtotal of `-$  129.00` or `-   129.00` under a single row of `129.00` is OK too.

**3. A subtotal under a caption with no rows is checked against the section before.**

    ROOMS                                                      (bold, above OKAFOR's line)
    0412  OKAFOR      King room, crew                 129.00

    BAR                                                        (bold)
                      Subtotal                        129.00

- Right: a DIFFERS and exit 1. README.md has a `SUBTOTAL` cover the rows since their caption, and BAR
  has none (rule 4).
- Got: `OK … 129.00 is the sum of 1 row`, and exit 0. The right subtotal, `0.00`, differs.

**4. A description that wraps onto the hotel's name loses it, and can lose the rows below.**

    RUNWAY INN
    NIGHT AUDIT JOURNAL      07JAN27  PAGE 1

    DESCRIPTION                     AMOUNT
    --------------------------  ----------
    Taxi from the airport to         40.00
    Runway Inn
    Day room                         80.00
    Subtotal                        120.00

- Right: `Taxi from the airport to Runway Inn`, as with `the hotel` on that line. No heading follows it,
  and README.md's limits don't give this.
- Got: `Taxi from the airport to`, with no message, an OK and exit 0. A right page total there differs.
- If page 2's heading comes above the subtotal, on continuous paper, `Day room` is a PROBLEM and is in
  no row, and the subtotal differs.

**5. Under a hanging indent, an entry's first line goes to the entry above.** With bug 4's heading:

    King room                       129.00
    Dinner for two, with a
      bottle of wine                 86.40
    Subtotal                        215.40

- Right: `King room` and `Dinner for two, with a bottle of wine`. NOTES.md lets a wide first column wrap
  without an indent, but here the indent shows which lines belong together, and an entry's amount may
  be on any of its lines.
- Got: `"King room Dinner for two, with a",129.00` and `bottle of wine,86.40`, an OK and exit 0. If the
  dinner comes first, its first line becomes the section of both rows.

**6. A caption that's underlined word by word replaces the table's columns.** Straight under the titles:

    ROOM CHARGES
    ---- -------
    0412  OKAFOR      King room, crew                 129.00
    0518  LI          Day room                         80.00

- Right: two rows of four columns in the section `ROOM CHARGES`, as with one unbroken run of dashes.
  The lines below keep to the real titles.
- Got: the header `Section,ROOM,CHARGES`, the row `,0412,"OKAFOR King room, crew 129.00"`, a NOTE that
  the real titles are a banner, and exit 0. A subtotal below is a PROBLEM.
- Partway down a page it starts a new table in the same way. So do an underlined `**  DAY ROOMS  **`,
  and `DEPT 20  RESTAURANT` or `D A Y   R O O M S` with their words underlined.
- A caption with a wide gap can be a row: a bold `D A Y   R O O M S` gives `,D A Y,R O O M S,,`, and the
  right subtotal below it differs.

**7. A second report's heading becomes rows on continuous paper, if its page number is padded.** After
the first report's subtotal, print this heading twice, with `PAGE   2` the second time. Put OKAFOR's line
under the first, and `rate`, LI's line and a subtotal of 209.00 under the second.

    LEDGER            RUNWAY INN       07JAN27  PAGE   1

    ROOM  GUEST       DESCRIPTION                       OWED
    ----  ----------  --------------------------  ----------

- Right: `King room, crew rate`, an OK and exit 0, as with `PAGE 1` and `PAGE 2` (rule 3).
- Got: the rows `,LEDGER,,RUNWAY INN 07JAN27,PAGE 1` and `,LEDGER,,RUNWAY INN 07JAN27 rate,PAGE 2`, a
  PROBLEM for the right subtotal, and exit 1.
- If the banner starts `RUNWAY INN      GUEST LEDGER`, it's the section of every row, with exit 0.
- The upper line of a second table's two-line titles, partway down a page, is a row of the first table
  too: `CARD  CARD  AMOUNT` over `TYPE  HOLDER  PAID` gives `,CARD,CARD,AMOUNT,` and exit 0.

**8. A new entry at the top of a page is dropped if its first line ends in `(cont.)`.** After a form
feed and page 2's heading:

    0518  LI          Breakfast (cont.)
                      for two                          20.00
                      Subtotal                        149.00

- Right: `,0518,LI,Breakfast (cont.) for two,20.00`, as it is without the page break. The open entry is
  OKAFOR's, so this line can't be a reminder of it.
- Got: `,,,for two,20.00`, with no message about the room and guest, an OK and exit 0.

**9. Wrapped text above a subtotal's rule becomes column titles, if it has two spaces after a stop.**

    0518  VAN DER     Day room, flight was             80.00
          BERG        late.  Airline pays
                                                  ----------
                      Subtotal                        209.00

- Right: one table, an OK and exit 0. With one space after `late.` the entry is rejoined. The rule isn't
  even under those words.
- Got: the entry without its last line, a new table `Section,BERG,late.,Airline pays`, a DIFFERS against
  0 rows, and exit 1.

**10. A page with a banner, no titles and no amount breaks the entry that runs over it.** It takes
continuous paper and a very short page. Under pages 1, 2 and 3, where only page 1 has titles:

    0412  OKAFOR      King room, crew                 129.00   (page 1)
    0518  LI          Dinner for two, with a                   (page 2)
                      bottle of wine                   86.40   (page 3)

- Right: LI's entry is one row, since an entry carries on across a heading.
- Got: LI's row has no amount, and `bottle of wine` is a row with no room or guest, with exit 0. If a
  description runs over all three pages, its last line is lost with no message, or names a section.

**11. `--skip 'Signed Date'` doesn't skip `Signed________Date________`.** Put it above LI's line and a
subtotal of 209.00.

- Right: it's skipped, as it is with spaces around the blanks. NOTES.md says that underscores under no
  character match as a space (rule 12).
- Got: LI's section is `Signed________Date`, the right subtotal differs, and it exits with 1.

### For the owner to decide

These look deliberate, or README.md or NOTES.md names them, but each could hurt.

- **A plain caption that's a page's last line is dropped** as a footer, with no message. With `BAR` there,
  the bar's rows on the next page are in the section `ROOMS` if that had no subtotal. Then BAR's right
  subtotal differs, and one that wrongly includes the rooms is OK.
- **A caption at the top of a page joins the open entry** if it starts where a later column does, even
  in bold. That gives the guest `OKAFOR BAR`, and the bar's rows stay in the section before.
- **A capture that's cut short exits with 0,** with only the NOTE that no total covers its rows. Cut
  within its last line, a refund of `120.00CR` is written as `120.00` or `12`. Should a last line with
  no ending be a PROBLEM?
- **Codes and times that look like amounts are rewritten.** The account `0410.10` comes out as `410.10`,
  and the time `00.05` as `0.05`.
- **An entry with its rate on one line and its amount on the next is two rows,** the second with no room.
  The subtotal is OK.
- **A number that overruns its description** goes to the amount's cell. `… on flight 401`, with `80.00`
  on the next line, gives the amount `401 80.00`, and no message unless a total covers it.
- **`20.00 CR` is a charge of 20.00** if its `CR` lies under the next column's title.
- **A line of stars is a caption,** and not a rule. It names the next rows, and starts their subtotal again.
- **A second table partway down a page is read as rows of the first** if its titles have a number, as in
  `GUEST  CURRENT  30  60`. So it is if its columns are in the same places and there's no blank line
  straight above its titles. Its subtotal is then a PROBLEM.
- **A `-` for nothing** in a column of amounts makes each total over it a PROBLEM.
