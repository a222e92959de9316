// Prints the same pages with and without page lines, which have to change nothing else.
import ./printing {
  BodyLine, Heading, Paper, Typeface, catch_all, dinner, places, print_body, rule, titles,
}

// No sum comes to these figures, so each has to be reported.
table FootLine | text: Str {
  page_total   | "PAGE TOTAL                       0.01"
  numbered     | "Total for page 1.................0.01"
  carried      | "                Carried forward  0.01"
  subtotal     | "Subtotal carried forward         0.01"
  whole        | "Page total                          1"
  whole_carry  | "Carried forward                     1"
}

table TopPageLine | text: Str {
  brought         | "                Brought forward  0.01"
  total           | "Total brought forward            0.01"
  whole           | "Brought forward                     1"
}

table Footer  | text: Str {
  nothing     | ""
  next_page   | "Continued on next page\n"
  page_number | "\n                Page 1\n"
  remark      | "\nConfidential\n"
}

data Totaled {
  lines: List<BodyLine>,
  above_footer: FootLine?,
  footer: Footer,
  below_footer: FootLine?,
  brought: TopPageLine?,
  typeface: Typeface,
}

// A heading has at most 24 lines, and so a run of pages without titles has that many page lines.
type TotaledPages = List<Totaled> where it.size <= 8

fn is_about_page_line(message: Str) -> Bool {
  ["page total", "total for page", "forward"].any(words => message.lower_ascii().contains(words))
}

// The other messages, without their places or the counts that page lines change.
fn other_messages(messages: Str) -> List<Text> {
  messages.lines()
    .filter(message => message.contains(": ") and not is_about_page_line(message))
    .map(message => "{message.cut(' ').0}{message.cut(':').1 else ""}")
}

fn is_failed_check(message: Str) -> Bool {
  message.starts_with("DIFFERS")
    or message.contains("can't be checked")
    or message.contains("has no figure")
}

test "printing page lines changes no row, section or other verdict, and each wrong one fails" (
  pages: TotaledPages,
  heading: Heading,
  paper: Paper,
) {
  (first, turn) = ("{heading.text}{titles}{rule}{dinner}", "{paper.page_end}{heading.text}")
  var without = copy first, printed = copy first, count = 0, is_below_brought = false
  for page in pages {
    (above, below) = (page.above_footer?.text, page.below_footer?.text)

    // An amount that's brought into another table would be its opening balance.
    is_carried = heading != :new_table and "{above else ""}{below else ""}".contains("forward")
    brought = if is_carried { page.brought?.text } else { none }
    texts = [above, below, brought].map(text => text.map(line => page.typeface.print(line)) else "")

    // A banner alone may not show that a page has begun, and then a blank line or a rule below it
    // ends an entry. Below a page line it mustn't, which src/page_turns.tests tries.
    gaps = page.lines.find_where(line => line is not :blank | :short_rule) else page.lines.size
    body =
      print_body(page.lines[if is_below_brought and heading == :just_banner { gaps } else { 0 }..])
    footer = page.footer.text
    printed.add("{body}{texts[0]}{footer}{texts[1]}{turn}{texts[2]}")
    without.add("{body}{footer}{turn}")
    count += texts.count(text => text != "")
    is_below_brought = brought is not none
  }

  (caught, expected) = (catch_all("{printed}{dinner}"), catch_all("{without}{dinner}"))
  expect caught.rows == expected.rows
  expect other_messages(caught.messages) == other_messages(expected.messages)
  expect caught.messages.lines().count(text => is_about_page_line(text) and is_failed_check(text))
    == count
}

test "a page line doesn't show whether a ruled banner on a page without titles is a table" {
  banner = "HARBOR HOTEL         NIGHT AUDIT  JOURNAL\n{"=".repeat(41)}\n"
  brought = each("Brought forward                     45.00", "Brought forward      45.00")
  top = "{banner}{titles}{rule}{dinner}"
  carried = "Carried forward                 45.00\n"
  expect catch_all("{top}{carried}\x0c{banner}{brought}\n{each("", "\n")}{dinner}").rows
    == catch_all("{top}\x0c{banner}{dinner}").rows
}

test "a page line without cents isn't left out with a ruled banner or a date" {
  (date, carried) = ("                07JAN27\n", "Carried forward      1\n")
  stream = each(
    "{places}Lobby   Closed     2\n{carried.replace("      ", "    ")}\n{titles}{rule}{dinner}",
    "{date}LATE SHIFT\n{titles}{rule}{dinner}{date}Carried forward                     1\n{titles}{rule}",
  )
  expect catch_all(stream).messages.contains("DIFFERS")
}
