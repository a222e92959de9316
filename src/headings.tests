// Prints the same pages under different headings. A heading is never in the rows, so they have to
// come out the same.
import ./printing { catch_all, outcome }

const titles = "ROOM  GUEST     ITEM            DEBIT  CREDIT\n"
const rule = "----  --------  ------------  -------  ------\n"
const header = "Section,ROOM,GUEST,ITEM,DEBIT,CREDIT\n"
const dinner = "0412  LI        Dinner          45.00\n"

table BodyLine | text: Str {
  entry        | "{dinner}"
  no_amount    | "0413  NG        Upgrade\n"
  more_text    | "                for two\n"
  more_of_both | "      JONES     and child\n"
  amount       | "                                45.00\n"
  subtotal     | "                Subtotal        45.00\n"
  grand_total  | "GRAND TOTAL                     45.00\n"
  caption      | "BAR\n"
  bold_caption | "GRILL\rGRILL\n"
  blank        | "\n"
}

table Paper  | page_end: Str {
  form_feeds | "\x0c"
  padded     | "\n\n"
  unbroken   | ""
}

// Each # is the page's number.
table TopLine   | text: Str {
  name          | "HARBOR HOTEL"
  three_phrases | "HARBOR HOTEL    NIGHT AUDIT    JOURNAL"
  like_titles   | "HARBOR          NIGHT AUDIT"
  with_time     | "HARBOR HOTEL    07JAN27    03:1#"
  with_year     | "HARBOR HOTEL    202#"
  page_number   | "HARBOR HOTEL    PAGE #"
}

// None has an amount, is a total or starts with a whole number.
table LowerLine | text: Str {
  printed       | "Printed 07JAN27   03:1#   by ANN"
  one_phrase    | "FRONT DESK"
  indented      | "                Run #"
  groups        | "GUEST DETAILS     CHARGE        POSTED"
  page_number   | "AUDIT    PAGE #"
  date          | "          07/0#/27"
}

type Trim = plain | underlined | wholly_underlined | ruled | ruled_by_word | wholly_ruled

// Draws a line along each part of the text.
fn along(text: Str, gap: Str, mark: Str) -> Text {
  text.split_text(gap).map(part => mark.repeat(part.size)).join(gap)
}

fn Trim.print(self, text: Str) -> Text {
  match self {
    :plain => "{text}\n"
    :underlined => "{text}\r{along(text, "  ", "_")}\n"
    :wholly_underlined => "{text}\r{"_".repeat(text.size)}\n"
    :ruled => "{text}\n{along(text, "  ", "-")}\n"
    :ruled_by_word => "{text}\n{along(text, " ", "-")}\n"
    :wholly_ruled => "{text}\n{"=".repeat(text.size)}\n"
  }
}

data Lower { line: LowerLine, trim: Trim, has_blank_below: Bool }
type LowerLines = List<Lower> where it.size <= 3

// The top line's trim may change from page to page.
data Page { trim: Trim, lines: List<BodyLine> }

fn print_banner(top: TopLine, trim: Trim, below: [Lower]) -> Text {
  var banner = trim.print(top.text)
  for index, lower in below {
    // A line that came twice, or a second page number, would be the start of another page.
    if below[..index].any(earlier => earlier.line == lower.line) { continue }
    if top == :page_number and lower.line == :page_number { continue }
    banner.add("{lower.trim.print(lower.line.text)}{"\n".repeat(Int(lower.has_blank_below))}")
  }

  banner
}

test "a banner of up to four lines changes no row or check, whatever its trim and the paper" (
  top: TopLine,
  below: LowerLines,
  pages: List<Page>,
  paper: Paper,
  ends_without_titles: Bool,
) {
  var simple = "", printed = ""
  for index, page in pages {
    has_titles = not (ends_without_titles and 0 < index == pages.size - 1)
    lines = if index == 0 { [BodyLine.entry] + page.lines } else { page.lines }
    body = lines.map(line => line.text).join("")
    rest = "{if has_titles { "{titles}{rule}" } else { "" }}{body}{paper.page_end}"
    simple.add("RUNWAY INN\n{rest}")
    printed.add("{print_banner(top, page.trim, below).replace("#", "{index % 9 + 1}")}{rest}")
  }

  expect outcome(printed, leave_out: "taken for a banner") == outcome(simple)
}

const places = "PLACE   STATE   DAYS\n------  ------  ----\n"
const lobby = "Lobby   Closed\n"
const journal = "\n{titles}{rule}{dinner}"
const journal_rows = "{header},0412,LI,Dinner,45.00,\n"

test "a tiny table of words at the top of a page is left out, with a note the first time" {
  count = each(0..=3)
  page =
    "{each("", "RUNWAY INN\n")}{places}{lobby.repeat(count)}{journal}{each(Paper.all).page_end}"
  caught = catch_all(page.repeat(3))
  expect caught.rows == "{header}{",0412,LI,Dinner,45.00,\n".repeat(3)}"
  expect caught.messages.count("PLACE STATE DAYS") == 1
  expect caught.messages.starts_with("NOTE") and caught.messages.count("Lobby Closed") == count
}

test "a table is kept if it has a fourth line, an amount, a total or a line that starts with a number" {
  last = each(
    "{lobby}{lobby}{lobby}",
    "Pool    Closed  4.00\n",
    "Pool    Closed +4.00\n",
    "TOTAL              0\n",
    "S U B T O T A L....0\n",
    "0101    Closed\n",
    "1,000   Closed\n",
  )

  // It makes no difference that a table like it was left out before.
  above = each("", "{places}{lobby}{journal}\x0c")
  rows = catch_all("{above}{places}{lobby}{last}{journal}").rows
  expect rows.contains("Section,PLACE,STATE,DAYS\n,Lobby,Closed,\n")
    and rows.ends_with(journal_rows)
}

test "a tiny table is kept if it's partway down a page, carried on, or the last on its page" {
  (above, below) = each(
    ("RUNWAY INN\n{journal}\n", ""),
    ("RUNWAY INN\n{places}{lobby}{journal}\n", ""),
    ("{places}0101    Closed\n\x0c", ""),
    ("", "\x0c"),
    ("{places}{lobby}{journal}\x0c", "\x0c"),
    ("RUNWAY INN\n{journal}RUNWAY INN\n", "RUNWAY INN\n"),
    ("RUNWAY INN   PAGE 1\n", "BAR   PAGE 1\n"),
  )
  rows = catch_all("{above}{places}{lobby}{below}{journal}").rows
  expect rows.ends_with(",Lobby,Closed,\n\n{journal_rows}")
}
