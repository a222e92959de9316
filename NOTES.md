# Notes

## Rules that must always hold
Rules 3 to 6 can fail where two kinds of line look the same. The owner has accepted that, and README.md
gives each limit.

1. A character that's struck twice appears once.
2. An underline never replaces a digit, or any other character.
3. A repeated page heading never becomes a row or a part of one, even in the middle of an entry, and
   never starts any sum again but the page's own, however it's underlined or ruled, and whichever pages
   have a number at the foot.
4. Every subtotal or page line that differs from the rows it covers by even a cent is reported, whatever
   I skip. A subtotal may have stars or a currency, and its label may be plain, spaced out, joined to its
   figure by dots or missing. It never ends up in a row.
5. No amount goes missing or is guessed at in silence: it's in a row, or it's checked as a total, or
   I'm told about its line.
6. An amount keeps its sign, however the titles are underlined or ruled.
7. Printing any of these changes no row, no section's name and no other total's verdict:
   - `Continued on next page` at the foot of a page, or `Continued from previous page` under a heading.
   - Page lines, which are page totals and amounts carried or brought forward. The owner has accepted
     two exceptions, which are marked below.
   - A remark or a footer that I skip. One that looks like a line of a total that wraps gets a PROBLEM,
     though.
8. No stream of bytes, however damaged, crashes the command.

## Other rules
These are the ones that neither SPEC.md nor README.md gives.

### Reading a line
- Underscores that just fill a gap between two characters are text, as in `NO_SHOW`. Others are not.
- Characters that overlap by more than 3 dots, without being in the same place, are both kept, and
  that's a PROBLEM. Only a line's first kind of damage is reported.

### Headings
- Up to 24 lines of text, with the titles, make a heading. Only its last line names the columns, and its
  banner can have several ruled lines.
- An amount above the titles, or in a caption, is a PROBLEM. A heading that repeats it gets a NOTE each
  time, since it could be a row. So does an amount among the titles.
- A line above the titles that starts with a number and keeps to the columns, or that's a `SUBTOTAL`
  without cents, is left out with a NOTE. So is a page's last row if it repeats such a line of the
  first heading.
- At the top of a later page, a line that says `SUBTOTAL`, `GRAND TOTAL` or just `TOTAL` and ends in
  a number is a total, unless it repeats a line of the heading. Stars will do for the number. A new line
  there that has no first column and ends in an odd figure isn't heading either.
- A ruled banner that's known is left out on a page without titles too, unless the lines below it suit
  its columns better than the current table's.

### Headings on continuous paper
- A page's last line is the one above the next banner or titles. A row there that repeats a banner's
  amount is taken for that banner, unless `Continued on next page` lies between. So are several, if they
  repeat the banner's amounts in its order.
- A ruled line starts a page only if the last page began with it, or began with another ruled line and
  had one of the same lines below it. A page number above it doesn't count, as it may be a footer, unless
  one like it has begun the capture or come first after a form feed.
- A date's height above the titles counts blank lines and rules. Its form may change, but a bare number
  only stands in for another. The latest heading's date counts as well as the first's, and a banner's
  own amount may lie between, but `Continued on next page` may not. A date also starts the heading if
  the line below it is the one that was below the heading's, since a page may have no titles.

### Tables
- Different titles start a new table, with a blank line and its own header in the CSV, and its own
  totals. The same titles carry the table on.
- Titles with only captions under them, and then other titles, are part of a banner anywhere on a page.
  So an empty table there isn't in the CSV.
- Titles aren't new if they're the current table's, or those of the last table with an amount. A line
  with a page number is never titles.
- A stream without any column titles is a PROBLEM, even if it's empty.

### Entries
- An entry's amount may be on any of its lines. An entry with no amount is still a row.
- The first column can wrap if the line is indented, or if it's the widest and the line has no more.
  It wraps onto a number or a date beside the entry's amount if that's indented or it's the widest.
- Wrapped text is rejoined with a space, except after a word that ends in a hyphen.
- A blank line or a rule ends an entry's wrapping, unless it's at the foot or the top of a page, or
  next to a page line. There it still sets off an unlabeled subtotal, if the entry has its amount,
  despite rule 7.

### Captions
- A caption names rows until the next caption or total. At the foot of a page, one is a footer if it's
  in plain type, says `continued` or starts with `END OF`. The last that isn't names the next page's
  rows. `BAR (continued)` at the top of a page is passed over.
- The name before `continued from page 1` is matched whatever its capitals and the punctuation around
  it. It can be that of a caption at the foot of the last page, but not one that a total has ended.

### Amounts
- An amount can have 16 digits before the point.
- Whole numbers, such as nights, are checked like amounts, and are written as they were printed.
- An odd figure such as `£4.00`, `4.00*` or `4,00` counts as an amount beside `TOTAL`, under a ruled
  banner, and on a line with no words but a currency, `CR` or `DR`. So in a caption or above the titles,
  such a line is a PROBLEM.
- A sign that stands apart has at most one each of `$`, `-` and `(`, so a run of dashes isn't one. Dots
  can lead up to it, unless it's a lone dash.
- Dots before a number without cents count as blank only if they lead into a later column, and the
  number ends in its right half. So `gate...12` in a description stays. Every dot of the run is
  blank, so `.....50` is 50.
- Stars are a mark after a `$` too, as in `$**4.00`, and on a page line, but not among a figure's digits
  or on a row. A row's starred amount goes in its column as printed, and can't be added up.

### Finding totals
- A line that could be an entry or a total is taken as a total if it says `SUBTOTAL` or `GRAND TOTAL`.
  Unless the line would start a row with an amount and no first column, a `TOTAL` has to start or end
  its phrase. In plain type, straight under the rows, it also has to be in the line's first phrase or
  be a phrase by itself.
- A spaced-out label is read, and named in messages, as if it were closed up. Its words can be up to
  three spaces apart. Letters that are all one space apart have to spell the label and nothing more,
  so `G R A N D T O T A L` is one, but `T O T A L L Y` and `B A R T O T A L` are not.
- A label without a figure is wrapped text if it's straight under an entry. It's a PROBLEM if the
  next amount has nothing in the first column, since that may be the total's figure.
- A bold or underlined amount by itself, under an entry that has no amount, is a subtotal if the last
  row's amount was plain.
- A figure with letters other than a currency's, as in `US$4.00`, can be an unlabeled subtotal only if
  it's alone on its line, under a column of amounts.
- A page break doesn't set off an unlabeled subtotal in the first column, unless a rule that leaves out
  a column is beside it. Nor is a line with a date such a subtotal, or one where only the first figure
  is bold.

### Checking totals
- Totals are compared with the rows and never with other totals, so one mistake is reported once.
- A `TOTAL` with just a caption between it and the last one covers an empty section, and should be 0.
- A total's figure under a column that every row left blank is checked, and should be 0. A number that's
  part of the label has only digits and commas, so `$3` and `-3` are figures.
- A total that leaves a column of amounts blank gets a NOTE with the rows' sum. An amount in its label
  gets a NOTE, or a PROBLEM if the total leaves such a column blank.
- A total is a PROBLEM if it has no figure, or if a cell above it holds something other than a number,
  such as `N/C`. So is one whose figure is joined to it by anything but three or more dots, as in
  `Subtotal..40.00` or `Subtotal----40.00`, or is written as `+40.00` or `40,00`.

### Page lines
- A page line's `TOTAL` can end in an S, as in `PAGE TOTALS`. `CR`, `DR`, `USD`, `EUR` and `GBP` count as
  part of its figure, but a date isn't a figure.
- Titles that repeat with no banner or form feed start a page, for its total, in the middle of a
  section's rows or after an amount carried forward, but not after a caption or a total.
- A page total covers only its own table's rows. A page number in a footer above it doesn't end its page.
- A split entry counts among the rows of the page where it starts, and of each that has a figure of it.
  It's covered once a total has covered its last figure.
- Text under a page line and a blank line joins the open entry, unless it's a caption that starts where
  no column does, says `continued` or starts with `END OF`.
- Wrapped text between an amount carried forward and one brought forward isn't a row. But if it's on the
  next page, or has an amount, it shows that the rest of the report isn't missing.
- On a page without titles, a page total or an amount carried forward shows that the rows above it aren't
  part of the next heading, as a total does. That keeps rows that would be PROBLEMs without it, despite
  rule 7. One with only a banner above it and titles below it is an amount above the titles.

### Skipping lines
- A TEXT may start with a dash, and a tab or a no-break space in it is a space. Accents count, and `ß`
  isn't `SS`.
- Dots that lead up to an amount match as dots or as a space. Underscores that are under no character,
  as in `Signed ____`, match as underscores or as a space, if their line has words. An underline hides
  an underscore, so an underlined `NO_SHOW` reads as `NO SHOW`.
- A skipped line doesn't part titles from their rule, or count in a date's height above the titles. But
  a skipped rule still sets off an unlabeled subtotal.
- A line that says `TOTAL` has a figure, and so isn't skipped, if it has an amount, or a number that's
  set apart after the label. Beside a `TOTAL` that's part of a longer phrase, an amount that isn't set
  apart isn't one if words follow. It takes four stars to make a figure, or two if the label says no
  more, and not the same stars as start the line.
- Headings, page lines, `Continued on next page` and other skipped lines don't part the lines of a total
  that wraps. A line that's skipped within a heading is no total's label.

### Output
- The CSV is UTF-8 with LF endings. A cell that a spreadsheet would run as a formula gets a `'`.
- Messages count pages by form feeds, so continuous paper is all page 1. A page that has only skipped
  lines counts too.
