// Tries the footer Continued on next page, and the reminder Continued from previous page.
import ./printing {
  BodyLine, Heading, Paper, Typeface, catch_all, dinner, outcome, print_body, rows_of, rule, titles,
}

const heading = "HARBOR HOTEL\n{titles}{rule}"
const other_titles = "CARD  NAME      KIND            DEBIT  CREDIT\n"

// Everything that shows that a page has ended.
table PageBreak | text: Text {
  form_feed     | "\x0c"
  new_sheet     | "\x0c{heading}"
  ruled_foot    | "{rule}\x0c{heading}"
  continuous    | "{heading}"
  padded        | "\n\n{heading}"
  banner        | "HARBOR HOTEL\n"
  page_number   | "\n  Page 7\n{titles}{rule}"
  same_titles   | "{titles}{rule}"
  new_table     | "\n{other_titles}{rule}{dinner}\n{titles}{rule}"
}

data Page { first: BodyLine, more: List<BodyLine>, indent: u8, is_bold: Bool, end: PageBreak }

test "printing the footer changes no row, section or verdict" (pages: List<Page>) {
  var without: Text = heading, printed: Text = heading
  for index, page in pages {
    // Each page has amounts of its own. The next test has one that repeats a banner's.
    lines = print_body([page.first] + page.more)
    body = lines.replace("45.00", "{50 + index / 100}.{(index % 100).zero_pad(2)}")
    footer = "{" ".repeat(page.indent % 40)}Continued on next page\r".repeat(1 + Int(page.is_bold))
    without.add("{body}{page.end.text}")
    printed.add("{body}{footer}\n{page.end.text}")
  }

  expect outcome(printed) == outcome(without)
}

test "a row above the footer is kept, even if it looks like the start of a banner" {
  page = "{dinner}                Continued on next page\n"
  expect catch_all("{dinner}\n{heading}{page}{heading}").rows.lines()[1..]
    == [",0412,LI,Dinner,45.00,"]
}

test "only a page's last line is the footer, and only if it says no more" {
  (top, footer) = ("{heading}{dinner}", "                continued on next page\n")
  wrapped = BodyLine.more_text.text
  expect rows_of("{top}{footer}") == ["|0412|LI|Dinner|45.00|"]
  expect rows_of("{top}{each("", "\x0c{heading}")}{footer}{wrapped}{each("\n", footer)}")
    == ["|0412|LI|Dinner continued on next page for two|45.00|"]
  expect rows_of("{top}{footer}{wrapped}{BodyLine.short_rule.text}")
    == ["|0412|LI|Dinner continued on next page for two|45.00|"]
  expect rows_of("{top}{footer}{footer}") == ["|0412|LI|Dinner continued on next page|45.00|"]
  expect rows_of("{top}{footer.trim_end()}s\n")
    == ["|0412|LI|Dinner continued on next pages|45.00|"]
}

test "the footer doesn't count toward the captions that can lie between two sets of titles" {
  captions = "BAR\n".repeat(each(21..26))
  rest = "\n{other_titles}{rule}{dinner}"
  expect outcome("{heading}{captions}Continued on next page\n{rest}")
    == outcome("{heading}{captions}{rest}")
}

test "the footer doesn't count toward the most lines that a heading can have" {
  page = "\x0c{dinner.repeat(each(22..26))}"
  rest = each("HARBOR HOTEL\n                                45.00\n", "{titles}{rule}{dinner}")
  expect outcome("{heading}{page}Continued on next page\n{rest}")
    == outcome("{heading}{page}{rest}")
}

table Reminder | text: Str {
  previous     | "Continued from previous page"
  capitals     | "CONTINUED FROM PREVIOUS PAGE"
  starred      | "***  Continued from previous page  ***"
  bracketed    | "(continued from page 12)"
  spread_out   | "Continued from   page 1"
  dotted       | "...continued from page 1."
}

data Reminded {
  heading: Heading,
  has_blank_above: Bool,
  reminder: Reminder,
  indent: u8,
  typeface: Typeface,
  lines: List<BodyLine>,
}

test "printing Continued from previous page under a heading changes no row, section or verdict" (
  pages: List<Reminded>,
  paper: Paper,
) {
  var without = "{Heading.whole.text}{dinner}", printed = "{Heading.whole.text}{dinner}"
  for page in pages {
    above = "{paper.page_end}{page.heading.text}{"\n".repeat(Int(page.has_blank_above))}"
    reminder = page.typeface.print("{" ".repeat(page.indent % 40)}{page.reminder.text}")
    body = print_body(page.lines)
    without.add("{above}{body}")
    printed.add("{above}{reminder}{body}")
  }

  expect outcome(printed) == outcome(without)
}

test "Continued from previous page changes nothing after its section's name" {
  (above, name) = each(
    ("BAR\n{dinner}", "BAR"),
    ("** Room Service **\n{dinner}", "ROOM SERVICE"),
    ("BAR\n{dinner}\nGRILL\rGRILL\n", "GRILL"),
  )
  reminder = each(Typeface.all).print("{name}{each(" - ", ", ", "    ")}{each(Reminder.all).text}")
  top = "{Heading.whole.text}{above}\x0c{each(Heading.whole, :just_banner).text}"
  body = "{dinner}{BodyLine.subtotal.text}"
  expect outcome("{top}{reminder}{body}") == outcome("{top}{body}")
}

test "a reminder is text if it says more, names something else or isn't a page's first line" {
  (first, text) = each(
    ("", "Continued from previous page of folio"),
    ("", "Continued from page 1 of 2"),
    ("", "Continued from page one"),
    ("", "Continued from page"),
    ("", "Discontinued from page 1"),
    ("", "stay continued from page 1"),
    ("for two", "Continued from previous page"),
    ("for two", "BAR continued from page 1"),
  )
  top = "ROOM  {"ITEM".pad_end(40)}  PAID\n----  {"-".repeat(40)}  ----\n"
  entry = "0412  {"Dinner".pad_end(40)}  4.00\n"
  description = "Dinner {first} {text}".words().list().join(" ")
  expect catch_all("{top}BAR\n{entry}\x0c{top}      {first}\n      {text}\n").rows.lines()[1..]
    == ["BAR,0412,{description},4.00"]
}
