import ./printing { BodyLine, Trim, catch_all, outcome, print_body, rows_of, rule, titles }

const heading = "HARBOR HOTEL\n{titles}{rule}"

fn report(body: [Str]) -> Text { heading + body.map(line => "{line}\n").join("") }

test "a wrapped entry is one row, even across a page heading" {
  page_break = each("", "\x0c{heading}", "\n\n{heading}\n")
  expect rows_of(report([
    "0412  SMYTHE-   Late check-   1,045.00",
    "{page_break}      JONES     out, flight -",
    "                see 129.00",
    "0413  LI        Refund                   9.50CR",
  ]))
    == ["|0412|SMYTHE-JONES|Late check-out, flight - see 129.00|1045.00|", "|0413|LI|Refund||-9.50"]
}

test "the amount may be on an entry's last line" {
  expect rows_of(report(["0412  LI        Dinner for", "                two             45.00"]))
    == ["|0412|LI|Dinner for two|45.00|"]
}

test "a second amount is a new row, even without a room" {
  expect rows_of(report([
    "0412  LI        Dinner          45.00",
    "                Wine             9.00",
    "                Cash                    54.00",
  ])) == ["|0412|LI|Dinner|45.00|", "|||Wine|9.00|", "|||Cash||54.00"]
}

test "a figure that wraps within a description stays there" {
  expect rows_of(report(["0412  LI        Rate was        45.00", "                129.00"]))
    == ["|0412|LI|Rate was 129.00|45.00|"]
}

test "an entry without an amount is a row" {
  expect rows_of(report(["1204  LI        Upgrade", " 413  NG        Upgrade"]))
    == ["|1204|LI|Upgrade||", "|413|NG|Upgrade||"]
}

test "the first column can wrap, if it's the widest or the line is indented" {
  expect catch_all("ITEM        PAID\n----------  ----\nLate        4.00\ncheckout\n").rows
    == "Section,ITEM,PAID\n,Late checkout,4.00\n"
  expect rows_of(report(["EAST  LI        Room            45.00", " END            hire"]))
    == ["|EAST END|LI|Room hire|45.00|"]
}

test "different titles start a new table" {
  expect catch_all("A  B\n-  ----\n1  2.00\n\x0cC  D\n-  ----\n3  4.00\n").rows
    == "Section,A,B\n,1,2.00\n\nSection,C,D\n,3,4.00\n"
}

test "a table is kept if it has a row of any kind and isn't at the top, or if its page ends" {
  above = "A  B\n-  ----\n1  2.00\n\n"
  expect catch_all("{above}GUEST  NOTE\n-----  ----\nLI     VIP\n\nC  D\n-  ----\n").rows
    == "Section,A,B\n,1,2.00\n\nSection,GUEST,NOTE\n,LI,VIP\n\nSection,C,D\n"
  expect catch_all("A  B\n-  ----\nNone\n\x0cC  D\n-  ----\n").rows
    == "Section,A,B\n\nSection,C,D\n"
}

test "a cell can't run as a formula" {
  expect rows_of(report(["0412  =1+1      Bar              1.00"]))[0].contains("'=1+1")
}

test "damage, and amounts outside any table, are reported" {
  expect catch_all("BAR  1.00\nA\x08B\n").messages == """
    PROBLEM page 1, line 2: different characters were struck in one place
    PROBLEM page 1, line 1: an amount is in no row: BAR 1.00
    PROBLEM no column titles were found
    0 rows, 0 totals agree, 0 differ, 3 other problems

    """
}

const dinner = "0412  LI        Dinner          45.00"
const wrapped = "                for two"

test "a caption names the section of the rows below it" {
  name = each("ROOM SERVICE", "\n             ROOM SERVICE", "\x0c{heading}ROOM SERVICE")
  expect rows_of(report(["BAR", dinner, name, "", dinner, "", "   ***  END OF REPORT  ***"]))
    == ["BAR|0412|LI|Dinner|45.00|", "ROOM SERVICE|0412|LI|Dinner|45.00|"]
}

test "a bold caption is kept across a page break, or centered after one" {
  name = each("BAR\rBAR\n\x0c{heading}", "\x0c{heading}                  BAR\x08\x08\x08BAR")
  expect rows_of(report([dinner, name, dinner]))
    == ["|0412|LI|Dinner|45.00|", "BAR|0412|LI|Dinner|45.00|"]
}

test "a footer and a repeated caption don't break an entry" {
  footer = each(
    "",
    "\n                 Continued on next page\n",
    "Confidential\n",
    "\nPrinted 03:12 by NA      Confidential\n",
  )
  reminder = each("BAR", "BAR (continued)", "                (Cont'd)", "0412  LI  (cont.)")
  expect rows_of(report(["BAR", dinner, "{footer}\x0c{heading}{reminder}", "", wrapped, dinner]))
    == ["BAR|0412|LI|Dinner for two|45.00|", "BAR|0412|LI|Dinner|45.00|"]
}

test "a footer in bold type names no section" {
  footer = each("CONTINUED", "** END OF REPORT **")
  expect rows_of(report([dinner, "{footer}\r{footer}\x0c{heading}{dinner}"]))[1]
    == "|0412|LI|Dinner|45.00|"
  expect rows_of(report([dinner, "SECRET\rSECRET\x0c{heading}{wrapped}", dinner]))
    == ["|0412|LI|Dinner for two|45.00|", "|0412|LI|Dinner|45.00|"]
}

test "a description at the top of a page may look like a repeated caption" {
  text = each("BAR", "stay continued")
  expect rows_of(report(["BAR", dinner, "\x0c{heading}                {text}"]))
    == ["BAR|0412|LI|Dinner {text}|45.00|"]
}

test "an entry at the top of a page may end in the word continued" {
  expect rows_of(report(["0412  LI        Stay continued"])) == ["|0412|LI|Stay continued||"]
}

test "an amount in a caption is reported" {
  expect catch_all("{heading}Float is 200.00\n").messages.contains("in no row: Float is 200.00")
}

test "an amount after just two dots is reported, if its line is in no row" {
  line = "Airport shuttle..80.00"
  caught = catch_all(each("{heading}{line}\n{dinner}", "{line}\n{heading}"))
  expect caught.needs_a_look and caught.messages.contains("an amount is in no row: {line}")
}

test "an emphasized caption names its rows and starts their subtotal, past any footer" {
  subtotal = "                Subtotal        45.00"
  above = each(dinner, "{dinner}\n{subtotal}")
  caption = each("GRILL\rGRILL", "GRILL\r_____", "            GRILL\r            GRILL")
  footer = each(
    "",
    "                Continued on next page\n",
    "\nConfidential\n\n",
    "\nPrinted 03:12 by NA      Confidential\n                More follows\n",
    "\nCONTINUED\rCONTINUED\n",
    "\n                Confidential\n\n                Page 1 of 2\n",
    "\n                Page 1 of 2\n                Confidential\n",
  )
  page_break =
    each("\x0c{heading}", "\n\n{heading}", "\x0c{titles}{rule}", "\n{titles}{rule}", "\x0c")
  caught = catch_all("{heading}BAR\n{above}\n\n{caption}\n{footer}{page_break}{dinner}\n{subtotal}")
  expect caught.rows.lines()[1..] == ["BAR,0412,LI,Dinner,45.00,", "GRILL,0412,LI,Dinner,45.00,"]
  expect not caught.needs_a_look
}

const other_titles = "CARD  NAME      KIND            DEBIT  CREDIT\n"

// Everything that shows that a page has ended.
table PageBreak | text: Text {
  form_feed     | "\x0c"
  new_sheet     | "\x0c{heading}"
  ruled_foot    | "{rule}\x0c{heading}"
  continuous    | "{heading}"
  padded        | "\n\n{heading}"
  banner        | "HARBOR HOTEL\n"
  page_number   | "\n  Page 7\n{titles}{rule}"
  same_titles   | "{titles}{rule}"
  new_table     | "\n{other_titles}{rule}{dinner}\n\n{titles}{rule}"
}

data Page { first: BodyLine, more: List<BodyLine>, indent: u8, is_bold: Bool, end: PageBreak }

test "printing the footer changes no row, section or verdict" (pages: List<Page>) {
  var without: Text = heading, printed: Text = heading
  for index, page in pages {
    // Each page has amounts of its own. The next test has one that repeats a banner's.
    lines = print_body([page.first] + page.more)
    body = lines.replace("45.00", "{50 + index / 100}.{(index % 100).zero_pad(2)}")
    footer = "{" ".repeat(page.indent % 40)}Continued on next page\r".repeat(1 + Int(page.is_bold))
    without.add("{body}{page.end.text}")
    printed.add("{body}{footer}\n{page.end.text}")
  }

  expect outcome(printed) == outcome(without)
}

test "a row above the footer is kept, even if it looks like the start of a banner" {
  page = "{dinner}\n                Continued on next page\n"
  expect catch_all("{dinner}\n\n{heading}{page}{heading}").rows.lines()[1..]
    == [",0412,LI,Dinner,45.00,"]
}

test "a row that's taken for a banner is named, at the foot or the top of a page" {
  (page, place) = each(
    ("{dinner}\n{heading}", "page 1, line 6"),
    ("{dinner}\n{titles}{rule}", "page 1, line 6"),
    ("\x0c{dinner}\n", "page 2, line 1"),
  )
  expect catch_all("{dinner}\n\n{heading}{page}").messages == """
    PROBLEM page 1, line 1: an amount is in no row: 0412 LI Dinner 45.00
    NOTE    {place}: taken for a heading, not a row: 0412 LI Dinner 45.00
    0 rows, 0 totals agree, 0 differ, 1 other problem

    """
}

test "a row that's taken for titles is named, if it has an amount" {
  row = "0412  LI        Rate 45.00       none    none"
  expect catch_all("{heading}\x0c{row}\n{rule}").messages.lines()[0]
    == "NOTE    page 2, line 1: taken for a heading, not a row: 0412 LI Rate 45.00 none none"
}

test "only a page's last line is the footer, and only if it says no more" {
  footer = "                continued on next page"
  expect rows_of(report([dinner, footer])) == ["|0412|LI|Dinner|45.00|"]
  expect rows_of(report([dinner, "{each("", "\x0c{heading}")}{footer}", wrapped, each("", footer)]))
    == ["|0412|LI|Dinner continued on next page for two|45.00|"]
  expect rows_of(report([dinner, footer, wrapped, BodyLine.short_rule.text.trim_end()]))
    == ["|0412|LI|Dinner continued on next page for two|45.00|"]
  expect rows_of(report([dinner, footer, footer]))
    == ["|0412|LI|Dinner continued on next page|45.00|"]
  expect rows_of(report([dinner, "{footer}s"]))
    == ["|0412|LI|Dinner continued on next pages|45.00|"]
}

test "the footer doesn't count toward the captions that can lie between two sets of titles" {
  captions = "BAR\n".repeat(each(21..26))
  rest = "\n{other_titles}{rule}{dinner}\n"
  expect outcome("{heading}{captions}Continued on next page\n{rest}")
    == outcome("{heading}{captions}{rest}")
}

test "the footer doesn't count toward the most lines that a heading can have" {
  page = "\x0c{"{dinner}\n".repeat(each(22..26))}"
  rest = each("HARBOR HOTEL\n                                45.00\n", "{titles}{rule}{dinner}\n")
  expect outcome("{heading}{page}Continued on next page\n{rest}")
    == outcome("{heading}{page}{rest}")
}

test "a banner that's underlined or ruled off isn't a table" {
  name = "HARBOR HOTEL    NIGHT AUDIT    JOURNAL"
  top = "{each("{name}\n{"=".repeat(38)}", "{name}\r____________    ___________    _______")}\n"
  expect catch_all("{top}{titles}{rule}{dinner}\n\x0c{top}{titles}{rule}{wrapped}\n").rows
    == "Section,ROOM,GUEST,ITEM,DEBIT,CREDIT\n,0412,LI,Dinner for two,45.00,\n"
}

test "only the lower of two underlined lines of titles names the columns" {
  top = "ROOM  CHARGE\r____  ______\nNO    AMOUNT\r__    ______\n"
  expect catch_all("{top}0412    1.00\n\x0c{top}").rows == "Section,NO,AMOUNT\n,0412,1.00\n"
}

// Each # is the page's number.
table BannerText | text: Str {
  name           | "HARBOR HOTEL"
  three_phrases  | "HARBOR HOTEL    NIGHT AUDIT    JOURNAL"
  page_number    | "AUDIT    07JAN27    PAGE #"
  groups         | "GUEST DETAILS     CHARGE        POSTED"
  upper_titles   | "ROOM  NAME OF   CHARGE          TOTAL  AMOUNT"
}

// The same text may come twice. README.md's limits say what happens if the first reads as plain.
type TitleTrim = Trim where it is not :plain | :ruled_by_word

data BannerLine { text: BannerText, trim: TitleTrim, has_blank_below: Bool }
type Banner = List<BannerLine> where it.size <= 4

fn BannerLine.printed(self, page: Int) -> Text {
  "{@trim.print(@text.text.replace("#", "{page}"))}{if @has_blank_below { "\n" } else { "" }}"
}

test "a banner changes no row, section or verdict, however it's underlined or ruled" (
  banner: Banner,
  pages: List<List<BodyLine>>,
  has_form_feeds: Bool,
) {
  var without = "", printed = ""
  for index, lines in pages {
    top = if has_form_feeds { "\x0c" } else { "RUNWAY INN\n" }
    body = print_body(if index == 0 { [BodyLine.entry] + lines } else { lines })
    rest = "{titles}{rule}{body}"
    without.add("{top}{rest}")
    printed.add("{top}{banner.map(line => line.printed(index + 1)).join("")}{rest}")
  }

  expect outcome(printed, leave_out: "taken for a banner") == outcome(without)
}

test "wrapped text that looks like a page number or the banner's date is kept" {
  expect rows_of(report([dinner, "      JONES     page 2"]))
    == ["|0412|LI JONES|Dinner page 2|45.00|"]
  date = "                07/01/27\n"
  expect catch_all("{date}{heading}{dinner}\n                12/02/27\n{dinner}\n").rows.lines()[1]
    == ",0412,LI,Dinner 12/02/27,45.00,"
}

test "a row without an amount above the titles is named, and isn't learned as a banner" {
  upgrade = "0413  NG        Upgrade"
  caught = catch_all("{upgrade}\n{heading}{dinner}\n{upgrade}\n")
  expect caught.rows.lines()[2..] == [",0413,NG,Upgrade,,"]
  expect caught.messages.starts_with("NOTE    page 1, line 1: taken for a heading, not a row: 0413")
}

table Lookalike | text: Str {
  page          | "page 2"
  page_of       | "Page 1 of 3"
  date          | "12/02/27"
  voucher       | "88213"
  weekday       | "Friday"
}

// The banner's lines start where the descriptions do.
const dated_heading = """
  HARBOR HOTEL
                  07/01/27
                  1
  """

test "no line of an entry is lost for looking like a page number or a date" {
  text = each(Lookalike.all).text
  (line, rows) = each(
    ("                {text}", "|0412|LI|Dinner {text}|45.00|"),
    ("      JONES     {text}", "|0412|LI JONES|Dinner {text}|45.00|"),
    ("0413  NG        {text}", "|0412|LI|Dinner|45.00|\n|0413|NG|{text}||"),
  )
  top = "{dated_heading}\n{titles}{rule}"
  page = "{top}{dinner}\n{line}\n{dinner}\n{each("", "\x0c")}"
  expected = "{rows}\n|0412|LI|Dinner|45.00|"
  expect catch_all(page.repeat(2)).rows.replace(",", "|").lines()[1..].join("\n")
    == "{expected}\n{expected}"
}

test "a capture that starts late loses no later row or subtotal, though they have no cents" {
  rows = "0412  LI        Dinner              2\n                for two\n".repeat(each(1..4))
  page = "{rows}                Subtotal            9\n"
  late = catch_all("{page}\n{heading}{page}")
  whole = catch_all("{heading}{page}")
  expect late.rows == whole.rows and late.messages.count("DIFFERS") == 1
  expect late.messages.count("taken for a heading") == rows.count("0412") + 1
}
