import ./printing { Lettering, catch_all, latin_1, outcome, print_line, wide_line }

fn is_skipped(printed: Str, text: Str) -> Bool {
  var skipping = Skips([text]), wrapped = WrappedTotals(), out = Output()
  skipping.filter(print_line(latin_1("{printed}\n")), edit wrapped, edit out) is none
}

test is_skipped {
  "** late posting **", "late posting"             => true
  "** late posting **", "TE POST"                  => true
  "late posting\rlate posting", "late posting"     => true
  "late posting\r____________", "late posting"     => true
  "late\t\u{a0} posting", "  late   posting "      => true
  "late\x1b\\\x05\0posting", "late\t\u{a0}posting" => true
  "     posting\rlate", "late posting"             => true
  "CAF\u{c9} FERM\u{c9}", "caf\u{e9} ferm\u{e9}"   => true
  "caf\u{e9} \u{ff}", "CAFE\u{301} \u{178}"        => true
  "NO_SHOW", "no_show"                             => true
  "caf\u{e9}", "cafe"                              => false
  "2 \u{d7} 2", "2 \u{f7} 2"                       => false
  "lateposting", "late posting"                    => false
  "L A T E", "late"                                => false
  "late posting", "late.posting"                   => false
  "NO_SHOW", "no show"                             => false
  "", "late"                                       => false
}

test "leaders and blanks to fill in match as they're printed, or as gaps" {
  expect is_skipped("Euro rate.....1.08", each("rate...", "..1.08", "rate 1.08"))
  expect not is_skipped("late...posting", "late posting")

  signed = "{each("", "\x1bP\x11")}__ Signed ______  Date____"
  expect is_skipped(signed, each("__ signed ______ date____", "signed ___", "signed date"))
  expect not is_skipped(signed, each("signed _______", "signed_", "date _"))
  expect not is_skipped(each("Date signed\r___________", "____  ____"), "_")
}

const heading = "ROOM  ITEM        AMOUNT\n----  ----------  ------\n"
const room = "0412  Room          4.00\n"

test "damage on a skipped line is a problem, and messages count its line and its page" {
  stream = "Draft\x0c{heading}{room}Draft\x01\nTOTAL               4.00\n"
  expect catch_all(stream, skipped: ["draft"]).messages.lines() == [
    "PROBLEM page 2, line 4: the printer has no such control code",
    "OK      page 2, line 5: TOTAL, AMOUNT: 4.00 is the sum of 1 row",
    "1 row, 1 total agrees, 0 differ, 1 other problem",
  ]
}

test "an amount on a skipped line gets a note, and is in no row or sum" {
  text =
    each("0413  Late bar      9.00", "** late fee is $9.00 **", "Late..9.00", "      late 9,00")
  caught = catch_all("{heading}{room}{text}\nTOTAL               4.00\n", skipped: ["late"])
  expect caught.rows == "Section,ROOM,ITEM,AMOUNT\n,0412,Room,4.00\n" and not caught.needs_a_look
  expect caught.messages.lines()[0]
    == "NOTE    page 1, line 4: an amount is skipped: {text.words().list().join(" ")}"
}

const wide_heading = """
  ROOM  ITEM                        AMOUNT
  ----  -------------------------  -------

  """
const wide_room = "{"0412  Room".pad_end(36)}4.00\n"

test "a total or a page line isn't skipped, so a wrong one still fails" {
  label =
    each(Lettering.closed, :spaced).spell(each("SUBTOTAL", "Total", "Bar total", "PAGE TOTAL"))
  figure = each("4.00", "4.01", "5", "4.01 CR", "4,01")
  total = each(
    "{label.pad_end(40 - figure.size)}{figure}",
    "{label.pad_end(40 - figure.size, '.')}{figure}",
    "{"      Bar total due".pad_end(40 - figure.size)}{figure}",
    "{"Carried forward".pad_end(40 - figure.size)}{figure}",
  )
  report = "{wide_heading}{wide_room}{total}\n{wide_room}{"Subtotal".pad_end(36)}4.00\n"
  expect catch_all(report, skipped: ["total", "t o t", "forward"]) == catch_all(report)
}

test "an amount by itself isn't skipped, as it may be a subtotal without a label" {
  amount = each("                    4.01", "....................4.01", "..................4.01CR")
  report = "{heading}{room}{each("\n{amount}", "{amount}\r{amount}")}\n"
  expect catch_all(report, skipped: ["4.01"]).messages.starts_with("DIFFERS")
}

test "a total's figure is a problem if its label is on a line that's skipped" {
  report = "{heading}{room}      {each(Lettering.all).spell("Subtotal")}\n{Piece.amount.text}"
  expect catch_all(report, skipped: ["total", "t o t"]).messages
    .starts_with("PROBLEM page 1, line 5: this may be the figure of a total that's skipped: 4.00")
}

test "a remark that only mentions a total is skipped" {
  remark = each(
    "TOTALS",
    "Subtotals exclude room 0412",
    "Total pages: 2",
    "NA101   Totals as of   07JAN27   03:12",
    "** total includes 12.00 deposit **",
    "Page total is unaudited",
  )
  (above, below) = ("{heading}{room}", "      for two\n{Piece.subtotal.text}")
  expect outcome("{above}{remark}\n{below}", leave_out: "is skipped", skipped: ["total"])
    == outcome("{above}{below}")
}

const date = "      07JAN27\n"

// These come in any order, so they make headings of every kind, whole or broken.
table Piece     | text: Text {
  dated_heading | "{date}LATE SHIFT\n{heading}"
  next_shift    | "{date}NIGHT SHIFT\n{heading}"
  ruled_banner  | "RUNWAY INN    NIGHT AUDIT    JOURNAL\n{"=".repeat(36)}\nRun 1   by ANN\n"
  page_number   | "RUNWAY INN   PAGE 2\n"
  titles        | "{heading}"
  underlined    | "ROOM  ITEM        AMOUNT\r____  ____        ______\n"
  other_titles  | "CARD  NAME          PAID\n----  ----------  ------\n"
  entry         | "{room}"
  no_amount     | "0413  Upgrade\n"
  more_text     | "      for two\n"
  wrapped_date  | "{date}"
  amount        | "                    4.00\n"
  caption       | "BAR\n"
  bold_caption  | "GRILL\rGRILL\n"
  subtotal      | "      Subtotal      4.00\n"
  page_total    | "PAGE TOTAL          4.00\n"
  carried       | "Carried forward     4.00\n"
  brought       | "Brought forward     4.00\n"
  next_page     | "      Continued on next page\n"
  previous_page | "      Continued from previous page\n"
  rule          | "                  ------\n"
  blank         | "\n"
  form_feed     | "\x0c"
}

table Remark  | text: Str {
  starred     | "** late posting **"
  indented    | "      Late\tposting"
  bold        | "CONFIDENTIAL\rCONFIDENTIAL"
  like_titles | "FOR   YOUR EYES   CONFIDENTIAL\r___   ____ ____   ____________"
  stamp       | "NA101   Printed 07JAN27 03:12   by ANN"
  page_number | "Confidential   PAGE 2"
  like_a_row  | "0412  Late posting     2"
  says_total  | "Confidential total, page 2"
}

const split_message = "this may be the figure of a total that's skipped"
const remark_texts: List<Text> = ["late posting", "confidential", "na101 printed"]

// A remark goes above one of the report's lines. If that's a form feed, it may end the remark.
data Insertion { position: u8, remark: Remark, shares_form_feed: Bool }

fn with_remarks(report: Str, insertions: [Insertion]) -> Text {
  lines = report.replace("\n", "\n|").replace("\x0c", "\x0c|").split('|').list()
  var printed = ""
  for index, line in lines {
    here = insertions.filter(insertion => Int(insertion.position) % lines.size == index)
    printed.add(here.map(insertion => insertion.remark.text).join("\n"))
    if here.last() is some(last) and not (last.shares_form_feed and line is "\x0c" | "") {
      printed.push('\n')
    }

    printed.add(line)
  }

  printed
}

test "printing a remark that's skipped changes no row, section or message, wherever it is" (
  pieces: List<Piece>,
  insertions: List<Insertion>,
) {
  report = pieces.map(piece => piece.text).join("")
  printed = with_remarks(report, insertions)
  messages = catch_all(printed, skipped: remark_texts).messages

  // One that says total, above an amount by itself, looks just like a total that wraps.
  if messages.contains("{split_message}: 4.00\n") {
    expect insertions.any(insertion => insertion.remark == :says_total)
    (rows, verdicts) = outcome(printed, leave_out: "{split_message}: 4.00", skipped: remark_texts)
    (plain_rows, plain) = outcome(report)
    expect rows == plain_rows and verdicts[..verdicts.size - 1] == plain[..plain.size - 1]
  } else {
    expect outcome(printed, skipped: remark_texts) == outcome(report)
  }

  expect catch_all(report, skipped: remark_texts) == catch_all(report)
}

test "a skipped line doesn't part titles from their rule, or a banner's date from the titles" {
  report = "{Piece.dated_heading.text}{room}{Piece.next_shift.text}{Piece.more_text.text}"
  insertion = Insertion { position: u8(each(0..=10)), remark: :starred, shares_form_feed: false }
  expect catch_all(with_remarks(report, [insertion]), skipped: remark_texts).rows
    == "Section,ROOM,ITEM,AMOUNT\n,0412,Room for two,4.00\n"
}

// A line with no room, under the wide heading.
fn item_line(text: Str, figure: Str = "") -> Text { wide_line("      {text}", figure, width: 40) }

// Each is a subtotal of the wide room, and none is right. A | stands for whatever comes between two
// of its lines.
table WrongTotal | text: Text {
  label_first    | "{item_line("Subtotal for cashier")}|{item_line("ANN", "4.01")}"
  long_label     | "{item_line("TOTAL late posting")}|{item_line("", "4.01")}"
  spaced_label   | "{item_line("S U B T O T A L  for")}|{item_line("ANN", "4.01")}"
  starred_figure | "{item_line("Sub-total with")}|{item_line("late postings", "4.01*")}"
  signed_figure  | "{item_line("Grand totals with")}|{item_line("late postings", "(  4.00)")}"
  dotted_figure  | "{item_line("Subtotal for")}|{item_line("ANN{".".repeat(27)}4.01")}"
  stars          | "|{item_line("Subtotal", "*******")}"
  dotted_stars   | "|{item_line("Subtotal for ANN{".".repeat(11)}*******")}"
  few_stars      | "|{"SUBTOTAL".pad_end(37)}***\n"
  ruled_off      | "{item_line("", "=======")}|{item_line("", "4.01")}"
}

test "a wrong total fails, whichever of its words are skipped" {
  between = each("", "\n", "\x0c", "\x0c{wide_heading}", "Continued on next page\n{wide_heading}")
  total = each(WrongTotal.all).text
  below = each("", wide_room, "\n{Piece.other_titles.text}")
  report = "{wide_heading}{wide_room}{total.replace("|", between)}{below}"
  expect catch_all(report).needs_a_look

  // These match its first line, its last line, or both.
  (first, last) = (total.lines()[0].replace("|", ""), total.cut('|').1 else "")
  skipped: List<Text> = each([first], ["{last}"], [first, "{last}"])
  expect catch_all(report, skipped: skipped).needs_a_look
}

test "skipping part of a wrapped total gives one problem, and the rows are as if it weren't printed" {
  label = item_line("Subtotal for cashier")
  (text, skipped) = each(("", "cashier"), ("ANN", "cashier"), ("ANN", "ann"))
  figure = item_line(text, "4.00")
  rest = if skipped == "ann" { label } else { figure }
  caught = catch_all("{wide_heading}{wide_room}{label}{figure}", skipped: [skipped])
  expect caught.rows == catch_all("{wide_heading}{wide_room}{rest}").rows
  expect caught.messages.count("PROBLEM") == 1
  expect caught.messages.contains("PROBLEM page 1, line 5: {split_message}")
}

test "a skipped remark that says total is no problem, unless a row with no room comes next" {
  remark = item_line("Totals exclude tax")
  wine = item_line("Wine", "4.00")
  (above, below) = each(
    (wide_room, wide_room),
    (wide_room, item_line("Subtotal", "4.00")),
    (wide_room, "{item_line("", "----")}{item_line("", "4.00")}"),
    (wide_room, "{item_line("for two")}{wine}"),
    (wide_room, "BAR\n{wine}"),
    (wide_room, "\n{Piece.other_titles.text}      Visa          4.00\n"),
    ("0413  Upgrade\n", wine),
    ("{wide_room}\x0c", "RUNWAY INN\n{wide_heading}{wine}"),
    ("{wide_room}RUNWAY INN\n", "{wide_heading}{wine}"),
  )
  top = "RUNWAY INN\n{wide_heading}{above}"
  expect outcome("{top}{remark}{below}", skipped: ["exclude"]) == outcome("{top}{below}")
}

test "a skipped amount is no problem, unless it would start a row with no room below a label" {
  above = each(
    "{item_line("in total")}0413  Late bar{"9.00".pad_start(26)}\n",
    "{item_line("in total")}{item_line("** late fee 9.00 **")}",
    "{item_line("in total")}{wide_room}{item_line("Late bar", "9.00")}",
    "{item_line("****  Late totals  ****")}",
    "{item_line("Late totals exclude tax  **")}",
  )
  caught = catch_all("{wide_heading}{wide_room}{above}", skipped: ["late"])
  expect not caught.needs_a_look and not caught.rows.lower_ascii().contains("late")
}
