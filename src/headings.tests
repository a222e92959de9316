// Tries banners and their dates in whole reports. A heading is never in the rows, so the same pages
// have to come out the same under any of them.
import ./printing {
  BodyLine, Paper, Trim, catch_all, dinner, outcome, places, print_body, rows_of, rule,
  ruled_banner, titles,
}

const heading = "HARBOR HOTEL\n{titles}{rule}"
const header = "Section,ROOM,GUEST,ITEM,DEBIT,CREDIT\n"

// Each # is the page's number.
table TopLine   | text: Str {
  name          | "HARBOR HOTEL"
  three_phrases | "HARBOR HOTEL    NIGHT AUDIT    JOURNAL"
  like_titles   | "HARBOR          NIGHT AUDIT"
  with_time     | "HARBOR HOTEL    07JAN27    03:1#"
  with_year     | "HARBOR HOTEL    202#"
  page_number   | "HARBOR HOTEL    PAGE #"
}

// None has an amount, is a total or starts with a whole number.
table LowerLine | text: Str {
  printed       | "Printed 07JAN27   03:1#   by ANN"
  one_phrase    | "FRONT DESK"
  indented      | "                Run #"
  groups        | "GUEST DETAILS     CHARGE        POSTED"
  page_number   | "AUDIT    PAGE #"
  date          | "          07/0#/27"
}

data Lower { line: LowerLine, trim: Trim, has_blank_below: Bool }
type LowerLines = List<Lower> where it.size <= 3

// The top line's trim may change from page to page.
data Page { trim: Trim, lines: List<BodyLine> }

fn print_banner(top: TopLine, trim: Trim, below: [Lower]) -> Text {
  var banner = trim.print(top.text)
  for index, lower in below {
    // A line that came twice, or a second page number, would be the start of another page.
    if below[..index].any(earlier => earlier.line == lower.line) { continue }
    if top == :page_number and lower.line == :page_number { continue }
    banner.add("{lower.trim.print(lower.line.text)}{"\n".repeat(Int(lower.has_blank_below))}")
  }

  banner
}

test "a banner of up to four lines changes no row or check, whatever its trim and the paper" (
  top: TopLine,
  below: LowerLines,
  pages: List<Page>,
  paper: Paper,
  ends_without_titles: Bool,
) {
  var simple = "", printed = ""
  for index, page in pages {
    has_titles = not (ends_without_titles and 0 < index == pages.size - 1)
    lines = if index == 0 { [BodyLine.entry] + page.lines } else { page.lines }
    body = print_body(lines)
    rest = "{if has_titles { "{titles}{rule}" } else { "" }}{body}{paper.page_end}"
    simple.add("RUNWAY INN\n{rest}")
    printed.add("{print_banner(top, page.trim, below).replace("#", "{index % 9 + 1}")}{rest}")
  }

  expect outcome(printed, leave_out: "taken for a banner") == outcome(simple)
}

// Each # is the page's number.
table Foot    | text: Str {
  centered    | "\n                Page #\n"
  of_many     | "\nPage # of 9\n\n"
  with_code   | "\nNA101     Page #\n"
  underlined  | "\n   Page #\r   ______\n"
  with_footer | "\n                Page #\n                Continued on next page\n"
}

data Footed { trim: Trim, lines: List<BodyLine>, has_number: Bool }

test "no heading becomes a row, whichever pages have a number at the foot" (
  top: TopLine,
  below: LowerLines,
  foot: Foot,
  pages: List<Footed>,
  paper: Paper,
  ends_without_titles: Bool,
) {
  var simple = "", printed = ""
  for index, page in pages {
    has_titles = not (ends_without_titles and 0 < index == pages.size - 1)
    body = print_body(page.lines + [BodyLine.entry])
    rest = "{if has_titles { "{titles}{rule}" } else { "" }}{body}"
    whole = "{print_banner(top, page.trim, below)}{rest}{foot.text.repeat(Int(page.has_number))}"
    simple.add("RUNWAY INN\n{rest}{paper.page_end}")
    printed.add("{whole.replace("#", "{index % 9 + 1}")}{paper.page_end}")
  }

  expect outcome(printed, leave_out: "taken for a banner") == outcome(simple)
}

const lobby = "Lobby   Closed\n"
const journal = "\n{titles}{rule}{dinner}"
const journal_rows = "{header},0412,LI,Dinner,45.00,\n"

test "a tiny table of words at the top of a page is left out, with a note the first time" {
  count = each(0..=3)
  page =
    "{each("", "RUNWAY INN\n")}{places}{lobby.repeat(count)}{journal}{each(Paper.all).page_end}"
  caught = catch_all(page.repeat(3))
  expect caught.rows == "{header}{",0412,LI,Dinner,45.00,\n".repeat(3)}"
  expect caught.messages.count("PLACE STATE DAYS") == 1
  expect caught.messages.starts_with("NOTE") and caught.messages.count("Lobby Closed") == count
}

test "a table is kept if it has a fourth line, an amount, a total or a line that starts with a number" {
  last = each(
    "{lobby}{lobby}{lobby}",
    "Pool    Closed  4.00\n",
    "Pool    Closed +4.00\n",
    "TOTAL              0\n",
    "S U B T O T A L....0\n",
    "0101    Closed\n",
    "1,000   Closed\n",
  )

  // It makes no difference that a table like it was left out before.
  above = each("", "{places}{lobby}{journal}\x0c")
  rows = catch_all("{above}{places}{lobby}{last}{journal}").rows
  expect rows.contains("Section,PLACE,STATE,DAYS\n,Lobby,Closed,\n")
    and rows.ends_with(journal_rows)
}

test "titles that were once left out still start a table at the foot of a page" {
  first = "RUNWAY INN\n{places}None\n{journal}\x0c{BodyLine.subtotal.text}\n{places}"
  expect catch_all("{first}\x0c{lobby}").rows
    == "{journal_rows}\nSection,PLACE,STATE,DAYS\n,Lobby,Closed,\n"
}

test "a ruled line that changes its words on continuous paper is known by the line below it" {
  renamed = ruled_banner.replace("JOURNAL", "LEDGERS")
  expect catch_all("{ruled_banner}{journal}{renamed}{journal}{ruled_banner}{journal}").rows
    == "{header}{",0412,LI,Dinner,45.00,\n".repeat(3)}"
}

test "a tiny table is kept if it's partway down a page, carried on, or the last on its page" {
  (above, below) = each(
    ("RUNWAY INN\n{journal}\n", ""),
    ("RUNWAY INN\n{places}{lobby}{journal}\n", ""),
    ("{ruled_banner}\n{places}Pool    Open\n{journal}\n", ""),
    ("{places}0101    Closed\n\x0c", ""),
    ("", "\x0c"),
    ("{places}{lobby}{journal}\x0c", "\x0c"),
    ("RUNWAY INN\n{journal}RUNWAY INN\n", "RUNWAY INN\n"),
    ("RUNWAY INN   PAGE 1\n", "BAR   PAGE 1\n"),
  )
  rows = catch_all("{above}{places}{lobby}{below}{journal}").rows
  expect rows.ends_with(",Lobby,Closed,\n\n{journal_rows}")
}

// These lie where a description's lines do. Each # is the page's number.
table Stamp | text: Str {
  compact   | "                0#JAN27\n"
  slashed   | "                1/#/27\n"
  with_time | "                Thu #JAN 03:12\n"
}

// Each @ is a word that changes from page to page.
table DatedLine | text: Str {
  shift         | "                @ SHIFT\n"
  clerk         | "Run by  @\n"
  name          | "RUNWAY INN\n"
  page_number   | "@ AUDIT   PAGE #\n"
  ruled_off     | "JOURNAL\n-------\n"
  second_date   | "                2/#/27\n"
  exchange_rate | "EURO 1.08\n"
  blank         | "\n"
}

type DatedLines = List<DatedLine> where it.size <= 5

// What's printed of an entry at the foot of a page, below its first line.
type Wrapped = date(Stamp) | words

data DatedPage { stamp: Stamp, wrapped: List<Wrapped> }

test "a banner's date is in no row and every wrapped date is, whatever changes below the date" (
  below: DatedLines,
  pages: List<DatedPage>,
  paper: Paper,
) {
  var stream = "", expected = List<Text>()
  for index, page in pages {
    number = "{index % 9 + 1}"
    top = "{page.stamp.text}{below.map(line => line.text).join("")}"
    wrapped = page.wrapped.map(line => match line {
      :date(stamp) => stamp.text.replace("#", number)
      :words => "                for two\n"
    })

    stream.add(top.replace("#", number).replace("@", ["LATE", "NIGHT", "EARLY"][index % 3]))
    stream.add(
      "ROOM  GUEST     {"ITEM".pad_end(20)}  PAID\n----  --------  {"-".repeat(20)}  ----\n"
    )
    stream.add("0412  LI        {"Dinner".pad_end(20)}  4.00\n{wrapped.join("")}{paper.page_end}")
    expected.push(",0412,LI,{(["Dinner"] + wrapped).map(text => text.trim()).join(" ")},4.00")
  }

  expect catch_all(stream).rows.lines().map(row => "{row}").last_items(pages.size) == expected
  expect catch_all(stream).rows.lines().size <= 1 + pages.size
}

const date = "                07JAN27\n"

test "a date stays in its entry if it's at another height, or an amount or the footer is below it" {
  below = each(
    "",
    "RUNWAY INN\n",
    "\n\nRUNWAY INN\n",
    "{dinner}RUNWAY INN\n",
    "Continued on next page\nRUNWAY INN\n",
  )
  first = "{date}LATE SHIFT\nRUNWAY INN\n{titles}{rule}{dinner}"
  expect catch_all("{first}{date}{below}{titles}{rule}").rows.lines()[1]
    == ",0412,LI,Dinner 07JAN27,45.00,"
}

test "a wrapped date is kept above a banner that has a date over each of two like lines" {
  top = "{date}RUNWAY INN\n{date}{date}RUNWAY INN\n{titles}{rule}"
  expect catch_all("{top}{dinner}{date}{top}").rows == "{header},0412,LI,Dinner 07JAN27,45.00,\n"
}

test "a date starts the heading below a rate, above a ruled line, or above just the banner" {
  (first, second) = each(
    ("EURO 1.08\n{date}LATE SHIFT\n", "EURO 1.08\n{date}NIGHT SHIFT\n{titles}{rule}"),
    ("{date}LATE SHIFT\n{ruled_banner}", "{date}NIGHT SHIFT\n{ruled_banner}{titles}{rule}"),
    ("{date}RUNWAY INN\n", "{date}RUNWAY INN\n"),
  )
  expect catch_all("{first}{titles}{rule}{dinner}{second}{BodyLine.more_text.text}").rows
    == "{header},0412,LI,Dinner for two,45.00,\n"
}

test "a row that's taken for a banner is named, at the foot or the top of a page" {
  (page, place) = each(
    ("{dinner}{heading}", "page 1, line 6"),
    ("{dinner}{titles}{rule}", "page 1, line 6"),
    ("\x0c{dinner}", "page 2, line 1"),
  )
  expect catch_all("{dinner}\n{heading}{page}").messages == """
    PROBLEM page 1, line 1: an amount is in no row: 0412 LI Dinner 45.00
    NOTE    {place}: taken for a heading, not a row: 0412 LI Dinner 45.00
    0 rows, 0 totals agree, 0 differ, 1 other problem

    """
}

test "a row that's taken for titles is named, if it has an amount" {
  row = "0412  LI        Rate 45.00       none    none"
  expect catch_all("{heading}\x0c{row}\n{rule}").messages.lines()[0]
    == "NOTE    page 2, line 1: taken for a heading, not a row: 0412 LI Rate 45.00 none none"
}

test "a banner that's underlined or ruled off isn't a table" {
  name = "HARBOR HOTEL    NIGHT AUDIT    JOURNAL"
  top = "{each("{name}\n{"=".repeat(38)}", "{name}\r____________    ___________    _______")}\n"
  expect catch_all(
    "{top}{titles}{rule}{dinner}\x0c{top}{titles}{rule}{BodyLine.more_text.text}"
  ).rows == "Section,ROOM,GUEST,ITEM,DEBIT,CREDIT\n,0412,LI,Dinner for two,45.00,\n"
}

test "only the lower of two underlined lines of titles names the columns" {
  top = "ROOM  CHARGE\r____  ______\nNO    AMOUNT\r__    ______\n"
  expect catch_all("{top}0412    1.00\n\x0c{top}").rows == "Section,NO,AMOUNT\n,0412,1.00\n"
}

// Each # is the page's number.
table BannerText | text: Str {
  name           | "HARBOR HOTEL"
  three_phrases  | "HARBOR HOTEL    NIGHT AUDIT    JOURNAL"
  page_number    | "AUDIT    07JAN27    PAGE #"
  groups         | "GUEST DETAILS     CHARGE        POSTED"
  upper_titles   | "ROOM  NAME OF   CHARGE          TOTAL  AMOUNT"
}

// The same text may come twice. README.md's limits say what happens if the first reads as plain.
type TitleTrim = Trim where it is not :plain | :ruled_by_word

data BannerLine { text: BannerText, trim: TitleTrim, has_blank_below: Bool }

type Banner = List<BannerLine> where it.size <= 4

fn BannerLine.printed(self, page: Int) -> Text {
  "{@trim.print(@text.text.replace("#", "{page}"))}{if @has_blank_below { "\n" } else { "" }}"
}

test "a banner changes no row, section or verdict, however it's underlined or ruled" (
  banner: Banner,
  pages: List<List<BodyLine>>,
  has_form_feeds: Bool,
) {
  var without = "", printed = ""
  for index, lines in pages {
    top = if has_form_feeds { "\x0c" } else { "RUNWAY INN\n" }
    body = print_body(if index == 0 { [BodyLine.entry] + lines } else { lines })
    rest = "{titles}{rule}{body}"
    without.add("{top}{rest}")
    printed.add("{top}{banner.map(line => line.printed(index + 1)).join("")}{rest}")
  }

  expect outcome(printed, leave_out: "taken for a banner") == outcome(without)
}

test "wrapped text that looks like a page number or the banner's date is kept" {
  expect rows_of("{heading}{dinner}      JONES     page 2\n")
    == ["|0412|LI JONES|Dinner page 2|45.00|"]
  slashed = "                07/01/27\n"
  expect catch_all("{slashed}{heading}{dinner}                12/02/27\n{dinner}").rows.lines()[1]
    == ",0412,LI,Dinner 12/02/27,45.00,"
}

test "a row without an amount above the titles is named, and isn't learned as a banner" {
  upgrade = "0413  NG        Upgrade"
  caught = catch_all("{upgrade}\n{heading}{dinner}{upgrade}\n")
  expect caught.rows.lines()[2..] == [",0413,NG,Upgrade,,"]
  expect caught.messages.starts_with("NOTE    page 1, line 1: taken for a heading, not a row: 0413")
}

table Lookalike | text: Str {
  page          | "page 2"
  page_of       | "Page 1 of 3"
  date          | "12/02/27"
  voucher       | "88213"
  weekday       | "Friday"
}

// The banner's lines start where the descriptions do.
const dated_heading = """
  HARBOR HOTEL
                  07/01/27
                  1
  """

test "no line of an entry is lost for looking like a page number or a date" {
  text = each(Lookalike.all).text
  (line, rows) = each(
    ("                {text}", "|0412|LI|Dinner {text}|45.00|"),
    ("      JONES     {text}", "|0412|LI JONES|Dinner {text}|45.00|"),
    ("0413  NG        {text}", "|0412|LI|Dinner|45.00|\n|0413|NG|{text}||"),
  )
  top = "{dated_heading}\n{titles}{rule}"
  page = "{top}{dinner}{line}\n{dinner}{each("", "\x0c")}"
  expected = "{rows}\n|0412|LI|Dinner|45.00|"
  expect catch_all(page.repeat(2)).rows.replace(",", "|").lines()[1..].join("\n")
    == "{expected}\n{expected}"
}

test "a capture that starts late loses no later row or subtotal, though they have no cents" {
  rows = "0412  LI        Dinner              2\n                for two\n".repeat(each(1..4))
  page = "{rows}                Subtotal            9\n"
  late = catch_all("{page}\n{heading}{page}")
  whole = catch_all("{heading}{page}")
  expect late.rows == whole.rows and late.messages.count("DIFFERS") == 1
  expect late.messages.count("taken for a heading") == rows.count("0412") + 1
}
