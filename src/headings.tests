// Prints the same pages under different headings. A heading is never in the rows, so they have to
// come out the same.
import ./printing { BodyLine, Trim, Typeface, catch_all, dinner, outcome, print_body, rule, titles }

const header = "Section,ROOM,GUEST,ITEM,DEBIT,CREDIT\n"

table Paper  | page_end: Str {
  form_feeds | "\x0c"
  padded     | "\n\n"
  unbroken   | ""
}

// Each # is the page's number.
table TopLine   | text: Str {
  name          | "HARBOR HOTEL"
  three_phrases | "HARBOR HOTEL    NIGHT AUDIT    JOURNAL"
  like_titles   | "HARBOR          NIGHT AUDIT"
  with_time     | "HARBOR HOTEL    07JAN27    03:1#"
  with_year     | "HARBOR HOTEL    202#"
  page_number   | "HARBOR HOTEL    PAGE #"
}

// None has an amount, is a total or starts with a whole number.
table LowerLine | text: Str {
  printed       | "Printed 07JAN27   03:1#   by ANN"
  one_phrase    | "FRONT DESK"
  indented      | "                Run #"
  groups        | "GUEST DETAILS     CHARGE        POSTED"
  page_number   | "AUDIT    PAGE #"
  date          | "          07/0#/27"
}

data Lower { line: LowerLine, trim: Trim, has_blank_below: Bool }
type LowerLines = List<Lower> where it.size <= 3

// The top line's trim may change from page to page.
data Page { trim: Trim, lines: List<BodyLine> }

fn print_banner(top: TopLine, trim: Trim, below: [Lower]) -> Text {
  var banner = trim.print(top.text)
  for index, lower in below {
    // A line that came twice, or a second page number, would be the start of another page.
    if below[..index].any(earlier => earlier.line == lower.line) { continue }
    if top == :page_number and lower.line == :page_number { continue }
    banner.add("{lower.trim.print(lower.line.text)}{"\n".repeat(Int(lower.has_blank_below))}")
  }

  banner
}

test "a banner of up to four lines changes no row or check, whatever its trim and the paper" (
  top: TopLine,
  below: LowerLines,
  pages: List<Page>,
  paper: Paper,
  ends_without_titles: Bool,
) {
  var simple = "", printed = ""
  for index, page in pages {
    has_titles = not (ends_without_titles and 0 < index == pages.size - 1)
    lines = if index == 0 { [BodyLine.entry] + page.lines } else { page.lines }
    body = print_body(lines)
    rest = "{if has_titles { "{titles}{rule}" } else { "" }}{body}{paper.page_end}"
    simple.add("RUNWAY INN\n{rest}")
    printed.add("{print_banner(top, page.trim, below).replace("#", "{index % 9 + 1}")}{rest}")
  }

  expect outcome(printed, leave_out: "taken for a banner") == outcome(simple)
}

// Each # is the page's number.
table Foot    | text: Str {
  centered    | "\n                Page #\n"
  of_many     | "\nPage # of 9\n\n"
  with_code   | "\nNA101     Page #\n"
  underlined  | "\n   Page #\r   ______\n"
  with_footer | "\n                Page #\n                Continued on next page\n"
}

data Footed { trim: Trim, lines: List<BodyLine>, has_number: Bool }

test "no heading becomes a row, whichever pages have a number at the foot" (
  top: TopLine,
  below: LowerLines,
  foot: Foot,
  pages: List<Footed>,
  paper: Paper,
  ends_without_titles: Bool,
) {
  var simple = "", printed = ""
  for index, page in pages {
    has_titles = not (ends_without_titles and 0 < index == pages.size - 1)
    body = print_body(page.lines + [BodyLine.entry])
    rest = "{if has_titles { "{titles}{rule}" } else { "" }}{body}"
    whole = "{print_banner(top, page.trim, below)}{rest}{foot.text.repeat(Int(page.has_number))}"
    simple.add("RUNWAY INN\n{rest}{paper.page_end}")
    printed.add("{whole.replace("#", "{index % 9 + 1}")}{paper.page_end}")
  }

  expect outcome(printed, leave_out: "taken for a banner") == outcome(simple)
}

const places = "PLACE   STATE   DAYS\n------  ------  ----\n"
const lobby = "Lobby   Closed\n"
const journal = "\n{titles}{rule}{dinner}"
const journal_rows = "{header},0412,LI,Dinner,45.00,\n"

test "a tiny table of words at the top of a page is left out, with a note the first time" {
  count = each(0..=3)
  page =
    "{each("", "RUNWAY INN\n")}{places}{lobby.repeat(count)}{journal}{each(Paper.all).page_end}"
  caught = catch_all(page.repeat(3))
  expect caught.rows == "{header}{",0412,LI,Dinner,45.00,\n".repeat(3)}"
  expect caught.messages.count("PLACE STATE DAYS") == 1
  expect caught.messages.starts_with("NOTE") and caught.messages.count("Lobby Closed") == count
}

test "a table is kept if it has a fourth line, an amount, a total or a line that starts with a number" {
  last = each(
    "{lobby}{lobby}{lobby}",
    "Pool    Closed  4.00\n",
    "Pool    Closed +4.00\n",
    "TOTAL              0\n",
    "S U B T O T A L....0\n",
    "0101    Closed\n",
    "1,000   Closed\n",
  )

  // It makes no difference that a table like it was left out before.
  above = each("", "{places}{lobby}{journal}\x0c")
  rows = catch_all("{above}{places}{lobby}{last}{journal}").rows
  expect rows.contains("Section,PLACE,STATE,DAYS\n,Lobby,Closed,\n")
    and rows.ends_with(journal_rows)
}

test "titles that were once left out still start a table at the foot of a page" {
  first = "RUNWAY INN\n{places}None\n{journal}\x0c{BodyLine.subtotal.text}\n{places}"
  expect catch_all("{first}\x0c{lobby}").rows
    == "{journal_rows}\nSection,PLACE,STATE,DAYS\n,Lobby,Closed,\n"
}

const ruled_banner = "HARBOR HOTEL    NIGHT AUDIT    JOURNAL\n{"=".repeat(38)}\nRun 1   by ANN\n"

test "a ruled line that changes its words on continuous paper is known by the line below it" {
  renamed = ruled_banner.replace("JOURNAL", "LEDGERS")
  expect catch_all("{ruled_banner}{journal}{renamed}{journal}{ruled_banner}{journal}").rows
    == "{header}{",0412,LI,Dinner,45.00,\n".repeat(3)}"
}

test "a tiny table is kept if it's partway down a page, carried on, or the last on its page" {
  (above, below) = each(
    ("RUNWAY INN\n{journal}\n", ""),
    ("RUNWAY INN\n{places}{lobby}{journal}\n", ""),
    ("{ruled_banner}\n{places}Pool    Open\n{journal}\n", ""),
    ("{places}0101    Closed\n\x0c", ""),
    ("", "\x0c"),
    ("{places}{lobby}{journal}\x0c", "\x0c"),
    ("RUNWAY INN\n{journal}RUNWAY INN\n", "RUNWAY INN\n"),
    ("RUNWAY INN   PAGE 1\n", "BAR   PAGE 1\n"),
  )
  rows = catch_all("{above}{places}{lobby}{below}{journal}").rows
  expect rows.ends_with(",Lobby,Closed,\n\n{journal_rows}")
}

table Reminder | text: Str {
  previous     | "Continued from previous page"
  capitals     | "CONTINUED FROM PREVIOUS PAGE"
  starred      | "***  Continued from previous page  ***"
  bracketed    | "(continued from page 12)"
  spread_out   | "Continued from   page 1"
  dotted       | "...continued from page 1."
}

// What a page can start with.
table Heading | text: Text {
  whole       | "RUNWAY INN\n\n{titles}{rule}"
  underlined  | "RUNWAY INN\n\n{titles.trim_end()}\r{rule.replace("-", "_")}"
  just_titles | "{titles}{rule}"
  just_banner | "RUNWAY INN\n"
  ruled       | "{ruled_banner}{titles}{rule}"
  new_table   | "RUNWAY INN\n{places}"
}

data Reminded {
  heading: Heading,
  has_blank_above: Bool,
  reminder: Reminder,
  indent: u8,
  typeface: Typeface,
  lines: List<BodyLine>,
}

test "printing Continued from previous page under a heading changes no row, section or verdict" (
  pages: List<Reminded>,
  paper: Paper,
) {
  var without = "{Heading.whole.text}{dinner}", printed = "{Heading.whole.text}{dinner}"
  for page in pages {
    above = "{paper.page_end}{page.heading.text}{"\n".repeat(Int(page.has_blank_above))}"
    reminder = page.typeface.print("{" ".repeat(page.indent % 40)}{page.reminder.text}")
    body = print_body(page.lines)
    without.add("{above}{body}")
    printed.add("{above}{reminder}{body}")
  }

  expect outcome(printed) == outcome(without)
}

test "nor does it after the name of the section that's carried on" {
  (above, name) = each(
    ("BAR\n{dinner}", "BAR"),
    ("** Room Service **\n{dinner}", "ROOM SERVICE"),
    ("BAR\n{dinner}\nGRILL\rGRILL\n", "GRILL"),
  )
  reminder = each(Typeface.all).print("{name}{each(" - ", ", ", "    ")}{each(Reminder.all).text}")
  top = "{Heading.whole.text}{above}\x0c{each(Heading.whole, :just_banner).text}"
  body = "{dinner}{BodyLine.subtotal.text}"
  expect outcome("{top}{reminder}{body}") == outcome("{top}{body}")
}

test "it's text if it says more, names something else or isn't a page's first line" {
  (first, text) = each(
    ("", "Continued from previous page of folio"),
    ("", "Continued from page 1 of 2"),
    ("", "Continued from page one"),
    ("", "Continued from page"),
    ("", "Discontinued from page 1"),
    ("", "stay continued from page 1"),
    ("for two", "Continued from previous page"),
    ("for two", "BAR continued from page 1"),
  )
  top = "ROOM  {"ITEM".pad_end(40)}  PAID\n----  {"-".repeat(40)}  ----\n"
  entry = "0412  {"Dinner".pad_end(40)}  4.00\n"
  description = "Dinner {first} {text}".words().list().join(" ")
  expect catch_all("{top}BAR\n{entry}\x0c{top}      {first}\n      {text}\n").rows.lines()[1..]
    == ["BAR,0412,{description},4.00"]
}

// These lie where a description's lines do. Each # is the page's number.
table Stamp | text: Str {
  compact   | "                0#JAN27\n"
  slashed   | "                1/#/27\n"
  with_time | "                Thu #JAN 03:12\n"
}

// Each @ is a word that changes from page to page.
table DatedLine | text: Str {
  shift         | "                @ SHIFT\n"
  clerk         | "Run by  @\n"
  name          | "RUNWAY INN\n"
  page_number   | "@ AUDIT   PAGE #\n"
  ruled_off     | "JOURNAL\n-------\n"
  second_date   | "                2/#/27\n"
  exchange_rate | "EURO 1.08\n"
  blank         | "\n"
}

type DatedLines = List<DatedLine> where it.size <= 5

// What's printed of an entry at the foot of a page, below its first line.
type Wrapped = date(Stamp) | words

data DatedPage { stamp: Stamp, wrapped: List<Wrapped> }

test "a banner's date is in no row and every wrapped date is, whatever changes below the date" (
  below: DatedLines,
  pages: List<DatedPage>,
  paper: Paper,
) {
  var stream = "", expected = List<Text>()
  for index, page in pages {
    number = "{index % 9 + 1}"
    top = "{page.stamp.text}{below.map(line => line.text).join("")}"
    wrapped = page.wrapped.map(line => match line {
      :date(stamp) => stamp.text.replace("#", number)
      :words => "                for two\n"
    })

    stream.add(top.replace("#", number).replace("@", ["LATE", "NIGHT", "EARLY"][index % 3]))
    stream.add(
      "ROOM  GUEST     {"ITEM".pad_end(20)}  PAID\n----  --------  {"-".repeat(20)}  ----\n"
    )
    stream.add("0412  LI        {"Dinner".pad_end(20)}  4.00\n{wrapped.join("")}{paper.page_end}")
    expected.push(",0412,LI,{(["Dinner"] + wrapped).map(text => text.trim()).join(" ")},4.00")
  }

  expect catch_all(stream).rows.lines().map(row => "{row}").last_items(pages.size) == expected
  expect catch_all(stream).rows.lines().size <= 1 + pages.size
}

const date = "                07JAN27\n"

test "a date stays in its entry if it's at another height, or an amount or the footer is below it" {
  below = each(
    "",
    "RUNWAY INN\n",
    "\n\nRUNWAY INN\n",
    "{dinner}RUNWAY INN\n",
    "Continued on next page\nRUNWAY INN\n",
  )
  first = "{date}LATE SHIFT\nRUNWAY INN\n{titles}{rule}{dinner}"
  expect catch_all("{first}{date}{below}{titles}{rule}").rows.lines()[1]
    == ",0412,LI,Dinner 07JAN27,45.00,"
}

test "a wrapped date is kept above a banner that has a date over each of two like lines" {
  top = "{date}RUNWAY INN\n{date}{date}RUNWAY INN\n{titles}{rule}"
  expect catch_all("{top}{dinner}{date}{top}").rows == "{header},0412,LI,Dinner 07JAN27,45.00,\n"
}

test "a date starts the heading below a rate, above a ruled line, or above just the banner" {
  (first, second) = each(
    ("EURO 1.08\n{date}LATE SHIFT\n", "EURO 1.08\n{date}NIGHT SHIFT\n{titles}{rule}"),
    ("{date}LATE SHIFT\n{ruled_banner}", "{date}NIGHT SHIFT\n{ruled_banner}{titles}{rule}"),
    ("{date}RUNWAY INN\n", "{date}RUNWAY INN\n"),
  )
  expect catch_all("{first}{titles}{rule}{dinner}{second}{BodyLine.more_text.text}").rows
    == "{header},0412,LI,Dinner for two,45.00,\n"
}

// No sum comes to these figures, so each has to be reported.
table FootLine | text: Str {
  page_total   | "PAGE TOTAL                       0.01"
  numbered     | "Total for page 1.................0.01"
  carried      | "                Carried forward  0.01"
  subtotal     | "Subtotal carried forward         0.01"
  whole        | "Page total                          1"
  whole_carry  | "Carried forward                     1"
}

table TopPageLine | text: Str {
  brought         | "                Brought forward  0.01"
  total           | "Total brought forward            0.01"
  whole           | "Brought forward                     1"
}

table Footer  | text: Str {
  nothing     | ""
  next_page   | "Continued on next page\n"
  page_number | "\n                Page 1\n"
  remark      | "\nConfidential\n"
}

data Totaled {
  lines: List<BodyLine>,
  above_footer: FootLine?,
  footer: Footer,
  below_footer: FootLine?,
  brought: TopPageLine?,
  typeface: Typeface,
}

// A heading has at most 24 lines, and so a run of pages without titles has that many page lines.
type TotaledPages = List<Totaled> where it.size <= 8

fn is_about_page_line(message: Str) -> Bool {
  ["page total", "total for page", "forward"].any(words => message.lower_ascii().contains(words))
}

// The other messages, without their places or the counts that page lines change.
fn other_messages(messages: Str) -> List<Text> {
  messages.lines()
    .filter(message => message.contains(": ") and not is_about_page_line(message))
    .map(message => "{message.cut(' ').0}{message.cut(':').1 else ""}")
}

fn is_failed_check(message: Str) -> Bool {
  message.starts_with("DIFFERS")
    or message.contains("can't be checked")
    or message.contains("has no figure")
}

test "printing page lines changes no row, section or other verdict, and each wrong one fails" (
  pages: TotaledPages,
  heading: Heading,
  paper: Paper,
) {
  (first, turn) = ("{heading.text}{titles}{rule}{dinner}", "{paper.page_end}{heading.text}")
  var without = copy first, printed = copy first, count = 0, is_below_brought = false
  for page in pages {
    (above, below) = (page.above_footer?.text, page.below_footer?.text)

    // An amount that's brought into another table would be its opening balance.
    is_carried = heading != :new_table and "{above else ""}{below else ""}".contains("forward")
    brought = if is_carried { page.brought?.text } else { none }
    texts = [above, below, brought].map(text => text.map(line => page.typeface.print(line)) else "")

    // A banner alone may not show that a page has begun, and then a blank line or a rule below it
    // ends an entry. Below a page line it mustn't, which src/page_turns.tests tries.
    gaps = page.lines.find_where(line => line is not :blank | :short_rule) else page.lines.size
    body =
      print_body(page.lines[if is_below_brought and heading == :just_banner { gaps } else { 0 }..])
    footer = page.footer.text
    printed.add("{body}{texts[0]}{footer}{texts[1]}{turn}{texts[2]}")
    without.add("{body}{footer}{turn}")
    count += texts.count(text => text != "")
    is_below_brought = brought is not none
  }

  (caught, expected) = (catch_all("{printed}{dinner}"), catch_all("{without}{dinner}"))
  expect caught.rows == expected.rows
  expect other_messages(caught.messages) == other_messages(expected.messages)
  expect caught.messages.lines().count(text => is_about_page_line(text) and is_failed_check(text))
    == count
}

test "a page line doesn't show whether a ruled banner on a page without titles is a table" {
  banner = "HARBOR HOTEL         NIGHT AUDIT  JOURNAL\n{"=".repeat(41)}\n"
  brought = each("Brought forward                     45.00", "Brought forward      45.00")
  top = "{banner}{titles}{rule}{dinner}"
  carried = "Carried forward                 45.00\n"
  expect catch_all("{top}{carried}\x0c{banner}{brought}\n{each("", "\n")}{dinner}").rows
    == catch_all("{top}\x0c{banner}{dinner}").rows
}

test "a page line without cents isn't left out with a ruled banner or a date" {
  carried = "Carried forward      1\n"
  stream = each(
    "{places}Lobby   Closed     2\n{carried.replace("      ", "    ")}{journal}",
    "{date}LATE SHIFT\n{titles}{rule}{dinner}{date}Carried forward                     1\n{titles}{rule}",
  )
  expect catch_all(stream).messages.contains("DIFFERS")
}
