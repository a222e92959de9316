import ./leaders { without_leaders }
import ./lookahead { Lookahead }
import ./printing { BodyLine, print_body, print_line, print_lines }

// The titles in brackets, the body's lines, and each stray line after a "!".
fn outline(stream: Str) -> Text {
  var pages = Lookahead(), seen = List<Text>()
  for line in print_lines(stream) {
    pages.add(line, part => match part {
      :page_break | :banner | :foot | :heading(_, _) | :short_rule(_) => {}
      :in_heading(_) | :not_a_table(_) => {}
      :titles(found) => seen.push("[{found.map(column => column.title).join(",")}]")
      :body(body, _) => seen.push(body.text)
      :stray(stray) => seen.push("!{stray.text}")
    })
  }

  seen.dedup()
  seen.join("; ")
}

const bare_titles = "ROOM  ITEM        AMOUNT"
const ruled = "{bare_titles}\n----  ----------  ------\n"
const row = "0412  Late          4.00\n"
const wrap = "      checkout\n"
const heading = "[ROOM,ITEM,AMOUNT]"

fn banner(page: Int) -> Text {
  "HARBOR HOTEL  03:{page + 10}\nNIGHT AUDIT   PAGE {page}\n\n"
}

test "a heading repeated in the middle of an entry isn't body" {
  page_break = each("\x0c", "\n\n\x0c\n", "\n\n\n", "")
  style = each(
    ruled,
    "{bare_titles}\n========================\n",
    "{bare_titles}\r____  ____        ______\n",
    "{bare_titles}\r________________________\n",
    "{bare_titles}\r____  ____        ______\n----  ----------  ------\n",
  )
  expect outline("{banner(1)}{style}{row}{page_break}{banner(2)}{style}{wrap}")
    == "{heading}; 0412 Late 4.00; {heading}; checkout"
}

test "later pages may have only the banner, only the titles, or neither" {
  page_break = each("\x0c", "")
  start = "{banner(1)}{ruled}{row}{page_break}"
  expect outline("{start}{banner(2)}{wrap}") == "{heading}; 0412 Late 4.00; checkout"
  expect outline("{start}{wrap}") == "{heading}; 0412 Late 4.00; checkout"
  expect outline("{start}{bare_titles}\n{wrap}") == "{heading}; 0412 Late 4.00; {heading}; checkout"
}

test "a banner that's new is still a heading, after a form feed or a page number" {
  top = each("\x0cAUDIT CONTINUED\n", "AUDIT   PAGE 2\nCONTINUED\n", "\n   Page 1\n\nCONTINUED\n")
  expect outline("{banner(1)}{ruled}{row}{top}{ruled}{wrap}")
    == "{heading}; 0412 Late 4.00; {heading}; checkout"
}

test "a description that looks like a banner is body" {
  text = each("page 2", "HARBOR HOTEL 03:11")
  expect outline("{banner(1)}{ruled}{row}      {text}\n") == "{heading}; 0412 Late 4.00; {text}"
}

test "a ruled-off row isn't titles" {
  last = each("0413  Late        none", "HALL  Late        none")
  rule = each("----  ----------  ------", "------------------------")
  expect outline("{ruled}{row}{last}\n{rule}\n")
    == "{heading}; 0412 Late 4.00; {last.words().list().join(" ")}"
}

test "a second table can start partway down a page" {
  expect outline("{ruled}{row}\nCARD    PAID\n------  ----\nVISA    4.00\n")
    == "{heading}; 0412 Late 4.00; [CARD,PAID]; VISA 4.00"
}

test "rows and their total at the top of a page aren't a banner for the next table" {
  expect outline("{ruled}\x0c{row}Total               4.00\n{ruled}")
    == "{heading}; 0412 Late 4.00; Total 4.00; {heading}"
}

test "a long page without titles is body" {
  rows = List.filled_by(60, room => "{room + 1000}  Late          4.00\n").join("")
  expect outline("{ruled}\x0c{rows}{ruled}").count("; 10") == 60
}

test "an amount in a banner is reported once, and is never body" {
  below = each("", "AUDIT\n\n", "     AUDIT\nFRONT DESK\n", "\nAUDIT\n")
  page = "HARBOR HOTEL   EURO 1.08\n{below}{ruled}{row}{each("\x0c", "")}"
  expect outline(page.repeat(2))
    == "!HARBOR HOTEL EURO 1.08; {heading}; 0412 Late 4.00; {heading}; 0412 Late 4.00"
}

test "a capture that starts late doesn't take its first rows for a banner" {
  expect outline("{row}{wrap}\n{banner(2)}{ruled}{row}{wrap}")
    == "!0412 Late 4.00; {heading}; 0412 Late 4.00; checkout"
}

test "new titles aren't body, however many rows lie between them and a form feed" {
  rows = row.repeat(each(0..30))
  expect outline("{ruled}\x0c{rows}\nCARD    PAID\n------  ----\nVISA    4.00\n")
    .ends_with("[CARD,PAID]; VISA 4.00")
}

test "a banner that begins with two amounts is never body on continuous paper" {
  page = "EURO 1.08\n{each("", "\n", "HOTEL\n")}STERLING 1.27\n{ruled}{row}"
  expect outline(page.repeat(2))
    == "!EURO 1.08; !STERLING 1.27; {heading}; 0412 Late 4.00; {heading}; 0412 Late 4.00"
}

test "rows that repeat a banner's amounts in another order are body, but for the page's last" {
  expect outline("EURO 1.08\nSTERLING 1.27\n{ruled}STERLING 1.27\nEURO 1.08\n{ruled}")
    == "!EURO 1.08; !STERLING 1.27; {heading}; STERLING 1.27; {heading}"
}

test "titles that have an amount are never body" {
  page = "ROOM  AT 8.25      TOTAL\n----  ----------  ------\n{row}{each("\x0c", "")}"
  expect outline(page.repeat(2))
    == "[ROOM,AT 8.25,TOTAL]; 0412 Late 4.00; [ROOM,AT 8.25,TOTAL]; 0412 Late 4.00"
}

// Each # is the page's number.
table BannerLine | text: Str {
  name           | "HARBOR HOTEL"
  bold           | "   NIGHT AUDIT\r   NIGHT AUDIT"
  underlined     | "GUEST LEDGER\r____________"
  ruled_off      | "RUNWAY INN    JOURNAL\n---------------------"
  time           | "Printed 07JAN27 03:1#"
  page_number    | "AUDIT   PAGE #"
  blank          | ""
  exchange_rate  | "EURO 1.08"
  dotted_rate    | "STERLING.....1.27"
  mentions_total | "TOTAL ROOMS 212"
  occupancy      | "TOTAL OCCUPANCY  87.50"
  like_a_row     | "4471  RUNWAY INN"
  date           | "      07/0#/27"
}

// These are above the shared sample table's columns.
table TitleStyle | text: Text {
  ruled          | "{printing.titles}{printing.rule}"
  unbroken       | "{printing.titles}{"=".repeat(45)}\n"
  underlined     | "{printing.titles.trim_end()}\r____  _____     ____            _____  ______\n"
  total          | "{printing.titles.replace("CREDIT", " TOTAL")}{printing.rule}"
  rate           | "{printing.titles.replace("ITEM   ", "AT 8.25").replace("CREDIT", " TOTAL")}{printing.rule}"
}

table PageBreak | text: Str {
  form_feed     | "\x0c"
  padded        | "\n\n"
  unbroken      | ""
}

type Banner = List<BannerLine> where it.size <= 8
data Page { lines: List<BodyLine>, end: PageBreak }

test "whatever a heading says, none of it is body when it's repeated" (
  top: Banner,
  style: TitleStyle,
  pages: List<Page>,
) {
  var stream = "", expected = List<Text>()
  for index, page in pages {
    stream.add(top.map(line => "{line.text.replace("#", "{index + 1}")}\n").join(""))
    stream.add("{style.text}{print_body(page.lines)}{page.end.text}")
    texts = page.lines.filter(line => line is not :blank | :short_rule)
    expected.append(texts.map(line => print_line(line.text).text))
  }

  var paging = Lookahead(), body = List<Text>()
  for printed in print_lines(stream) {
    line = without_leaders(printed, []) else printed
    paging.add(line, part => if part is :body(passed, _) { body.push(passed.text) })
  }

  expect body == expected
}

test "a banner isn't body on continuous paper when its date or page number changes form" {
  (first, second) = each(
    ("      Run Jan 1st", "      Run Jan 2nd"),
    ("      Wednesday 9 May", "       Friday 11 May"),
    ("      AUDIT PAGE: 9", "      AUDIT PAGE:10"),
    ("      EURO 1.08  PAGE 1", "      EURO 1.08  PAGE 2"),
  )
  expect outline("{first}\n{ruled}{row}{second}\n{ruled}{wrap}")
    .ends_with("{heading}; 0412 Late 4.00; {heading}; checkout")
}

// Each is printed on one page and then on the next.
table Stamp   | before: Str          | after: Str {
  compact     | "31DEC26"            | "01JAN27"
  slashed     | "9/30/27"            | "10/1/27"
  ordinal     | "Jan 2nd"            | "Jan 3rd"
  month_end   | "30th April"         | "1st May"
  long        | "Wednesday, June 30" | "Thursday, July 1"
  short_names | "Tues 30 Sept"       | "Wed 1 Oct"
  thursday    | "Weds"               | "Thurs"
  clock       | "11:59 PM"           | "12:00 AM"
  with_points | "11:59 p.m."         | "12:00 a.m."
  one_letter  | "11:59p"             | "12:00a"
  page        | "Page: 9"            | "Page:10"
  thousand    | "Sheet 999"          | "Sheet 1,000"
  with_rate   | "EURO 1.08   PAGE 9" | "EURO 1.08   PAGE 10"
}

type Alignment = left | center | right

fn Alignment.line_of(self, text: Str) -> Text {
  indent = match self {
    :left => 6
    :center => 30 - text.size / 2
    :right => 60 - text.size
  }

  "{" ".repeat(indent)}{text}\n"
}

test "a banner is never body, whatever its date, time and page number, however it's aligned" {
  (stamp, alignment, words) = (each(Stamp.all), each(Alignment.all), each("", "Audit   "))
  below = "{each("", "HARBOR HOTEL\n")}{ruled}"
  first = "{alignment.line_of("{words}{stamp.before}")}{below}{row}"
  second = "{alignment.line_of("{words}{stamp.after}")}{below}{wrap}"
  expect outline("{first}{second}").ends_with("{heading}; 0412 Late 4.00; {heading}; checkout")
}
