// Tries page lines in whole reports.
import ./printing { Lettering, catch_all, checks_of, rows_of, tags_of, wide_line }

const titles = """
  ROOM  ITEM                        NTS      AMOUNT
  ----  --------------------------  ---  ----------

  """
const heading = "RUNWAY INN\n{titles}"

fn line(text: Str, amount: Str) -> Text { wide_line(text, amount, width: 49) }

fn room(amount: Str) -> Text { line("0412  Room", amount) }

fn page_total(amount: Str) -> Text { line("PAGE TOTAL", amount) }

fn report(body: [Str]) -> Text { heading + body.join("") }

// What can lie between two pages.
table Turn    | text: Text {
  new_sheet   | "\x0c{heading}"
  form_feed   | "\x0c"
  continuous  | "{heading}"
  just_banner | "RUNWAY INN\n"
  just_titles | "{titles}"
}

test "a page total covers the rows since the top of its page, or since the last page total" {
  expect checks_of(report([
    room("1.00"),
    each(Turn.all).text,
    room("2.00"),
    line("GRAND TOTAL", "3.00"),
    "BAR\n",
    room("4.00"),
    page_total("6.00"),
    room("8.00"),
    page_total("8.01"),
    line("Subtotal", "12.00"),
  ]))
    == [
      "OK GRAND TOTAL, AMOUNT: 3.00 is the sum of 2 rows",
      "OK PAGE TOTAL, AMOUNT: 6.00 is the sum of 2 rows",
      "DIFFERS PAGE TOTAL, AMOUNT: 8.01 is 0.01 too high, as the sum of 1 row is 8.00",
      "OK Subtotal, AMOUNT: 12.00 is the sum of 2 rows",
    ]
}

test "a page that has no rows adds up to nothing" {
  turn = each(Turn.new_sheet, :form_feed, :continuous).text
  expect checks_of(report([room("1.00"), turn, page_total("0.00")]))[0]
    == "OK PAGE TOTAL, AMOUNT: 0.00 is the sum of 0 rows"
}

test "titles between two sections don't start a page, and nor does a page number in a footer" {
  between = each("\nBAR\n{titles}", "{line("Subtotal", "1.00")}\n{titles}BAR\n")
  footer = each("", "\n      Page 1\n")
  expect checks_of(report([room("1.00"), between, room("2.00"), footer, page_total("3.00")])).last()
    == "OK PAGE TOTAL, AMOUNT: 3.00 is the sum of 2 rows"
}

test "each figure of a split entry counts on the page where it's printed" {
  body = [
    "0412  Room for the                  2\n",
    "PAGE TOTAL                          2        0.00\n",
    each(Turn.all).text,
    line("      late", "4.00"),
    "PAGE TOTAL                          0        4.00\n",
    each(Turn.all).text,
    "      crew\n",
    "PAGE TOTAL                          0        0.00\n",
    "Subtotal                            2        4.00\n",
  ]
  expect rows_of(report(body)) == ["|0412|Room for the late crew|2|4.00"]
  expect tags_of(report(body)) == "OK OK OK OK OK OK OK OK"
  expect checks_of(report(body))[3].ends_with("1 row")
    and checks_of(report(body))[5].ends_with("0 rows")
}

test "a cell that can't be read spoils only its own page's total" {
  expect tags_of(report([
    room("N/C"),
    page_total("0.00"),
    Turn.new_sheet.text,
    "      rate\n",
    page_total("0.00"),
  ])) == "PROBLEM OK"
}

test "a page total's figures get the messages that a total's do" {
  figure = each("1.00", "1.01", "+1.00", "1,00", "*****", "USD 1.00", "1O.00")
  (lettering, filler) = (each(Lettering.all), each(u8(' '), '.', '-'))
  (page_line, subtotal) = (lettering.spell("Page total"), lettering.spell("Subtotal"))
  body = [room("1.00"), line(page_line.pad_end(49 - figure.size, filler), figure)]
  expect rows_of(report(body)) == ["|0412|Room||1.00"]
  expect tags_of(report(body))
    == tags_of(report([room("1.00"), line(subtotal.pad_end(49 - figure.size, filler), figure)]))
}

test "a page total may leave out a column, and have dots before a whole number" {
  expect checks_of(report([
    "0412  Room                          2        4.00\n",
    "Total for page 1....................3\n",
  ]))
    == [
      "DIFFERS Total for page 1, NTS: 3 is 1.00 too high, as the sum of 1 row is 2.00",
      "NOTE Total for page 1, AMOUNT: nothing is printed, and the sum of 1 row is 4.00",
    ]
}

test "the rows that no total covers are counted, however pages and sections overlap" {
  (one, turn, open) = (room("1.00"), Turn.new_sheet.text, "0413  Upgrade\n")
  (subtotal, late) = (line("Subtotal", "1.00"), line("      for two", "1.00"))
  (body, count) = each(
    ("{one}{page_total("1.00")}", 0),
    ("{one}{turn}{one}{page_total("1.00")}", 1),
    ("{one}{turn}{one}{subtotal}{one}{page_total("2.00")}", 0),
    ("{one}{turn}BAR\n{one}{subtotal}{page_total("1.00")}", 1),
    ("{one}{turn}BAR\n{one}{page_total("1.00")}{turn}{subtotal}", 1),
    ("{one}{turn}      for two\n{page_total("0.00")}", 1),
    ("{one}{page_total("1.00")}{turn}      88213\n", 0),
    ("{open}{page_total("0.00")}{turn}{late}", 1),
    ("{open}{page_total("0.00")}{turn}{late}{page_total("1.00")}", 0),
    ("{open}{turn}{late}{page_total("1.00")}", 0),
  )
  notes = checks_of(report([body])).filter(check => check.contains("no total covers"))
  expect notes.map(note => note.words().get(4)?.to_int() else 0) == List.filled(count, count)
}

fn carried(amount: Str) -> Text { line("      Carried forward", amount) }

fn brought(amount: Str) -> Text { line("      Brought forward", amount) }

test "an amount that's carried covers the table, or its section if it or the option says so" {
  (before, carries_subtotals) = (each("", "Total ", "Balance ", "Subtotal "), each(false, true))
  sum = if carries_subtotals or before == "Subtotal " { "4.00" } else { "6.00" }
  body = [
    room("1.00"),
    line("GRAND TOTAL", "1.00"),
    room("2.00"),
    "BAR\n",
    room("4.00"),
    line("{before}carried forward", sum),
    page_total("7.00"),
    each(Turn.all).text,
    line("{before}brought forward", sum),
    room("8.00"),
    line("Subtotal", "12.00"),
    line("TOTAL", "14.00"),
  ]
  expect catch_all(report(body), carries_subtotals).messages.lines().last()
    == "4 rows, 6 totals agree, 0 differ, 0 other problems"
}

test "amounts carried and brought forward are compared with the rows, and not each other" {
  (first, second, tags) = each(("1.01", "1.01", "DIFFERS DIFFERS"), ("0.99", "1.00", "DIFFERS OK"))
  expect tags_of(report([room("1.00"), carried(first), Turn.new_sheet.text, brought(second)]))
    == tags
}

test "several amounts may be carried at once, and past a page that has no rows" {
  foot = "{line("Subtotal carried forward", "1.00")}{carried("1.00")}"
  top = "{each(Turn.all).text}{line("Subtotal brought forward", "1.00")}{brought("1.00")}"
  expect tags_of(report([room("1.00"), foot, top, foot, top])) == "OK OK OK OK OK OK OK OK"
}

const other_titles = titles.replace("ITEM", "KIND")

test "an amount that's brought forward is a row, unless the last page carried one" {
  (one, turn) = (room("1.00"), Turn.new_sheet.text)
  above = each(
    "",
    "{one}{turn}",
    "{one}{page_total("1.00")}{turn}",
    "{one}{carried("1.00")}",
    "{one}{carried("1.00")}{one}{turn}",
    "{one}{carried("1.00")}{turn}{one}",
    "{one}{carried("1.00")}\x0c{other_titles}",
  )
  expect rows_of(report([above, brought("1.00")])).last() == "||Brought forward||1.00"
}

test "a table that ends with an amount carried forward is a problem, unless that's a balance" {
  turn = Turn.new_sheet.text
  label = each("Carried", "Total carried", "Subtotal carried", "Balance carried")
  (below, is_answered) = each(
    ("", false),
    ("{page_total("1.00")}{turn}BAR\n", false),
    ("      Confidential\n", false),
    ("{turn}{other_titles}{room("1.00")}", false),
    ("{turn}{brought("1.00")}", true),
    ("{turn}      for two\n", true),
    (room("1.00"), true),
    (line("TOTAL", "1.00"), true),
  )
  checks = checks_of(report([room("1.00"), line("{label} forward", "1.00"), below]))
  problem = "PROBLEM the rest of the report is missing after this: {label} forward 1.00"
  expect checks.filter(check => not check.starts_with("OK") and not check.starts_with("NOTE"))
    == List.filled(Int(not is_answered and label != "Balance carried"), problem)
}

test "a description may wrap onto a label, unless an amount is beside it" {
  text = each("carried forward", "carried forward 2026", "page total", "total for page 2")
  expect rows_of(report([room("1.00"), "      {text}\n"])) == ["|0412|Room {text}||1.00"]
  expect tags_of(report(["0412  Deposit\n", line("      carried forward", "1.00")]))
    == "DIFFERS PROBLEM"
}

const rule = "                                       ----------\n"

test "an entry wraps past page lines and the gaps around them, in any order with the reminders" {
  (gap, turn) = (each("", "\n", rule), each(Turn.all).text)
  (total, carry) = ("{gap}{page_total("1.00")}{gap}", "{gap}{carried("1.00")}{gap}")
  (next, previous) = ("      Continued on next page\n", "      Continued from previous page\n")
  foot = each([total, carry, next], [carry, next, total], [next, carry, total]).join("")
  top = each([brought("1.00"), gap, previous], [previous, brought("1.00"), gap]).join("")
  body = ["BAR\n", room("1.00"), foot, turn, top, "      rate\n", line("Subtotal", "1.00")]
  expect rows_of(report(body)) == ["BAR|0412|Room rate||1.00"]
  expect tags_of(report(body)) == "OK OK OK OK"
}

test "a gap around a page line ends nothing partway down a page" {
  (above, below) = (each("", "\n", rule), each("", "\n", rule))
  (rest, rows) = each(
    (line("      rate", "1.00"), "|0412|Room rate||1.00"),
    (line("", "1.00"), "|0412|Room||1.00"),
    (line("0413  Total spa day", "1.00"), "|0412|Room|| |0413|Total spa day||1.00"),
  )
  body = ["0412  Room\n", above, page_total("0.00"), below, rest, line("Subtotal", "1.00")]
  expect rows_of(report(body)).join(" ") == rows and tags_of(report(body)) == "OK OK"
}

test "a page line's gap sets off a footer, a centered caption or an unlabeled subtotal" {
  (above, below) = each(("\n", ""), ("", rule), (rule, "\n"))
  top = "{room("1.00")}{above}{page_total("1.00")}{below}"
  footer = each(
    "      *** END OF REPORT ***\n",
    "      Continued overleaf\n",
    "            Confidential\n",
  )
  expect rows_of(report([top, footer])) == ["|0412|Room||1.00"]
  expect rows_of(report([top, "            BAR\n", room("2.00")]))[1] == "BAR|0412|Room||2.00"
  expect tags_of(report([top, line("", "1.01")])) == "OK DIFFERS"
}

test "a page line shows that the rows above it aren't part of the next page's heading" {
  foot = each(page_total("2.00"), carried("3.00"))
  turn = each(Turn.continuous, :just_titles).text
  body = [
    room("1.00"),
    page_total("1.00"),
    "\x0c",
    room("2.00"),
    foot,
    turn,
    line("Subtotal", "3.00"),
  ]
  expect rows_of(report(body)).size == 2 and tags_of(report(body)) == "OK OK OK"
}

test "a line that's above the titles isn't a page line" {
  top = each(brought("1.00"), carried("1.00"), page_total("0.00"))
  body = [
    room("1.00"),
    carried("1.00"),
    "{each("", "\x0c")}RUNWAY INN\n",
    top,
    titles,
    room("2.00"),
  ]
  expect rows_of(report(body)).size == 2
  expect checks_of(report(body))[1].starts_with("PROBLEM an amount is in no row")
}

test "a capture that starts late doesn't take a page total without cents for a banner's line" {
  total = "PAGE TOTAL                          3\n"
  messages = catch_all("{total}{heading}0412  Room                          2\n{total}").messages
  expect messages.starts_with("NOTE") and messages.contains("3 is 1.00 too high")
}

test "any number of page lines is checked on a page without titles" {
  expect tags_of(report([room("1.00"), "\x0c", page_total("0.00").repeat(60), heading])).count("OK")
    == 60
}
