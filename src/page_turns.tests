// Tries page lines in whole reports.
import ./printing { Lettering, catch_all }

const titles = """
  ROOM  ITEM                        NTS      AMOUNT
  ----  --------------------------  ---  ----------

  """
const heading = "RUNWAY INN\n{titles}"

fn line(text: Str, amount: Str) -> Text { "{text.pad_end(49 - amount.size)}{amount}\n" }

fn room(amount: Str) -> Text { line("0412  Room", amount) }

fn page_total(amount: Str) -> Text { line("PAGE TOTAL", amount) }

fn rows_of(body: [Str]) -> List<Text> {
  catch_all(heading + body.join("")).rows.lines()[1..].map(row => "{row}")
}

// The messages without their places, or the summary.
fn checks_of(body: [Str]) -> List<Text> {
  lines = catch_all(heading + body.join("")).messages.lines()
  lines[..lines.size - 1].map(message => {
    (start, rest) = message.cut(':')
    if rest is some(text) { "{start.cut(' ').0}{text}" } else { "{message}" }
  })
}

fn tags_of(body: [Str]) -> Text { checks_of(body).map(check => check.cut(' ').0).join(" ") }

// What can lie between two pages.
table Turn    | text: Text {
  new_sheet   | "\x0c{heading}"
  form_feed   | "\x0c"
  continuous  | "{heading}"
  just_banner | "RUNWAY INN\n"
  just_titles | "{titles}"
}

test "a page total covers the rows since the top of its page, or since the last page total" {
  expect checks_of([
    room("1.00"),
    each(Turn.all).text,
    room("2.00"),
    line("GRAND TOTAL", "3.00"),
    "BAR\n",
    room("4.00"),
    page_total("6.00"),
    room("8.00"),
    page_total("8.01"),
    line("Subtotal", "12.00"),
  ])
    == [
      "OK GRAND TOTAL, AMOUNT: 3.00 is the sum of 2 rows",
      "OK PAGE TOTAL, AMOUNT: 6.00 is the sum of 2 rows",
      "DIFFERS PAGE TOTAL, AMOUNT: 8.01 is 0.01 too high, as the sum of 1 row is 8.00",
      "OK Subtotal, AMOUNT: 12.00 is the sum of 2 rows",
    ]
}

test "a page that has no rows adds up to nothing" {
  turn = each(Turn.new_sheet, :form_feed, :continuous).text
  expect checks_of([room("1.00"), turn, page_total("0.00")])[0]
    == "OK PAGE TOTAL, AMOUNT: 0.00 is the sum of 0 rows"
}

test "titles between two sections don't start a page, and nor does a page number in a footer" {
  between = each("\nBAR\n{titles}", "{line("Subtotal", "1.00")}\n{titles}BAR\n")
  footer = each("", "\n      Page 1\n")
  expect checks_of([room("1.00"), between, room("2.00"), footer, page_total("3.00")]).last()
    == "OK PAGE TOTAL, AMOUNT: 3.00 is the sum of 2 rows"
}

test "each figure of a split entry counts on the page where it's printed" {
  body = [
    "0412  Room for the                  2\n",
    "PAGE TOTAL                          2        0.00\n",
    each(Turn.all).text,
    line("      late", "4.00"),
    "PAGE TOTAL                          0        4.00\n",
    each(Turn.all).text,
    "      crew\n",
    "PAGE TOTAL                          0        0.00\n",
    "Subtotal                            2        4.00\n",
  ]
  expect rows_of(body) == [",0412,Room for the late crew,2,4.00"]
  expect tags_of(body) == "OK OK OK OK OK OK OK OK"
  expect checks_of(body)[3].ends_with("1 row") and checks_of(body)[5].ends_with("0 rows")
}

test "a cell that can't be read spoils only its own page's total" {
  expect tags_of([
    room("N/C"),
    page_total("0.00"),
    Turn.new_sheet.text,
    "      rate\n",
    page_total("0.00"),
  ]) == "PROBLEM OK"
}

test "a page total's figures get the messages that a total's do" {
  figure = each("1.00", "1.01", "+1.00", "1,00", "*****", "USD 1.00", "1O.00")
  (lettering, filler) = (each(Lettering.all), each(u8(' '), '.', '-'))
  (page_line, subtotal) = (lettering.spell("Page total"), lettering.spell("Subtotal"))
  body = [room("1.00"), line(page_line.pad_end(49 - figure.size, filler), figure)]
  expect rows_of(body) == [",0412,Room,,1.00"]
  expect tags_of(body)
    == tags_of([room("1.00"), line(subtotal.pad_end(49 - figure.size, filler), figure)])
}

test "a page total may leave out a column, and have dots before a whole number" {
  expect checks_of([
    "0412  Room                          2        4.00\n",
    "Total for page 1....................3\n",
  ])
    == [
      "DIFFERS Total for page 1, NTS: 3 is 1.00 too high, as the sum of 1 row is 2.00",
      "NOTE Total for page 1, AMOUNT: nothing is printed, and the sum of 1 row is 4.00",
    ]
}

test "the rows that no total covers are counted, however pages and sections overlap" {
  (one, turn, open) = (room("1.00"), Turn.new_sheet.text, "0413  Upgrade\n")
  (subtotal, late) = (line("Subtotal", "1.00"), line("      for two", "1.00"))
  (body, count) = each(
    ("{one}{page_total("1.00")}", 0),
    ("{one}{turn}{one}{page_total("1.00")}", 1),
    ("{one}{turn}{one}{subtotal}{one}{page_total("2.00")}", 0),
    ("{one}{turn}BAR\n{one}{subtotal}{page_total("1.00")}", 1),
    ("{one}{turn}BAR\n{one}{page_total("1.00")}{turn}{subtotal}", 1),
    ("{one}{turn}      for two\n{page_total("0.00")}", 1),
    ("{one}{page_total("1.00")}{turn}      88213\n", 0),
    ("{open}{page_total("0.00")}{turn}{late}", 1),
    ("{open}{page_total("0.00")}{turn}{late}{page_total("1.00")}", 0),
    ("{open}{turn}{late}{page_total("1.00")}", 0),
  )
  notes = checks_of([body]).filter(check => check.contains("no total covers"))
  expect notes.map(note => note.words().get(4)?.to_int() else 0) == List.filled(count, count)
}
