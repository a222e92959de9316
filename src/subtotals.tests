// Prints a subtotal in every form, under every order of columns. Its verdict has to depend only on
// its figure, and the rows have to be the same as they are without it.
import ./printing { catch_all, latin_1, outcome }

table Layout   | has_count: Bool {
  amount_last  | false
  amount_first | false
  count_first  | true
  two_amounts  | false
}

// `first` is a room or a count.
fn Layout.line(self, first: Str, text: Str, amount: Str) -> Text {
  (words, figure) = (text.pad_end(24), amount.pad_start(16))
  match self {
    :amount_last | :count_first => "{first.pad_start(4)}  {words}  {figure}"
    :amount_first => "{figure}  {words}"
    :two_amounts => "{figure}  {words}  {figure}"
  }
}

fn Layout.heading(self) -> Text {
  "{@line("NO", "DESCRIPTION", "AMOUNT")}\n{@line("----", "-".repeat(24), "-".repeat(16))}\n"
}

// Each # is the figure.
table Form       | text: Str  | is_readable: Bool {
  plain          | "#"        | true
  star_after     | "#*"       | true
  stars_apart    | "# **"     | true
  stars_before   | "**#"      | true
  both_sides     | "* # *"    | true
  protected      | "$***#"    | true
  starred_debit  | "# DR *"   | true
  dollar_apart   | "$   #*"   | true
  pounds         | "\u{a3}#"  | false
  starred_pounds | "\u{a3}#*" | false
  plus           | "+#"       | false
  mixed_case     | "#Dr"      | false
  code           | "USD#"     | false
  code_before    | "EUR #"    | false
  code_after     | "#  GBP"   | false
}

table Label | text: Str {
  nothing   | ""
  subtotal  | "Subtotal"
  grand     | "GRAND TOTAL"
}

type Style = bold | underlined | ruled | ruled_twice | bold_on_new_page | ruled_on_new_page

fn Style.print(self, layout: Layout, line: Str) -> Text {
  rule = layout.line("", "", "-".repeat(16))
  underline = line.char_list().map(char => if char == ' ' { " " } else { "_" }).join("")
  match self {
    :bold => "{line}\r{line}\n"
    :underlined => "{line}\r{underline}\n"
    :ruled => "{rule}\n{line}\n"
    :ruled_twice => "{rule}\n{line}\n{rule.replace("-", "=")}\n"
    :bold_on_new_page => "\x0c{layout.heading()}{line}\r{line}\n"
    :ruled_on_new_page => "\x0c{layout.heading()}{rule}\n{line}\n"
  }
}

test "a subtotal's verdict depends only on its figure, and it changes no row or section" {
  (layout, form, label) = (each(Layout.all), each(Form.all), each(Label.all))
  (style, is_wrong) = (each(Style.all), each(false, true))
  entries = "{layout.line("2", "King room", "129.00")}\n{layout.line("1", "Day room", "80.00")}\n"
  figure = form.text.replace("#", if is_wrong { "209.01" } else { "209.00" })
  line = layout.line(if layout.has_count { "3" } else { "" }, label.text, figure)
  report = latin_1("{layout.heading()}{entries}{style.print(layout, line)}{entries}")

  caught = catch_all(report)
  expect caught.rows == catch_all("{layout.heading()}{entries}{entries}").rows
  expect caught.needs_a_look == (is_wrong or not form.is_readable)
  expect caught.messages.contains(
    if not form.is_readable { "can't be read" } else if is_wrong { "0.01 too high" } else { "OK " }
  )

  expect catch_all(report, skipped: ["209", "*", "total"]) == caught
}

const counts = Layout.count_first
const king_room = "{counts.line("2", "King room", "129.00")}\n"

test "a line of figures in the first column is a row, unless it's set off below a whole entry" {
  figures = counts.line("3", "", "209.00")
  (above, line) = each(
    (king_room, "{figures}\n"),
    (king_room, "\x0c{counts.heading()}{figures}\n"),
    (king_room, "   3\r{figures}\n"),
    (king_room, Style.bold.print(counts, counts.line("1/7", "", "209.00"))),
    (king_room, Style.bold.print(counts, counts.line("3", "", "209"))),
    ("", Style.bold.print(counts, figures)),
    ("{king_room}BAR\n", Style.bold.print(counts, figures)),
    ("{counts.line("2", "King room", "")}\n", each(Style.bold, :ruled).print(counts, figures)),
    ("{counts.line("2", "", "9.00CR")}\n", each(Style.bold, :ruled).print(counts, figures)),
  )
  caught = catch_all("{counts.heading()}{above}{line}")
  expect caught.rows.lines().last() is some(row) and row.contains(",,209")
  expect not caught.needs_a_look and not caught.messages.contains("OK")
}

test "a rule sets off a first-column subtotal across a page break, unless it's a page line's" {
  (rule, heading) = (counts.line("", "", "-".repeat(16)), counts.heading())
  page_total = counts.line("", "Page total", "129.00")
  (between, is_total) = each(
    ("{rule}\nContinued on next page\x0c{heading}", true),
    ("      crew rate\n{rule}\n{heading}", true),
    ("\x0c{heading}Continued from previous page\n{rule}\n", true),
    ("{rule}\n{page_total}\n{rule}\n\x0c{heading}", false),
  )
  caught = catch_all("{heading}{king_room}{between}{counts.line("2", "", "129.01")}\n")
  expect caught.needs_a_look == is_total and caught.rows.lines().size == 3 - Int(is_total)
}

test "a figure with other letters is a problem under the amounts, and a caption elsewhere" {
  figure = each("US$129.01", "129.01T", "1Z9.01")
  above = "{counts.heading()}{king_room}"
  expect catch_all("{above}{Style.bold.print(counts, counts.line("", "", figure))}").messages
    .starts_with("PROBLEM page 1, line 4: (no label), AMOUNT: {figure} can't be read")
  expect catch_all("{above}\n{figure}\n{king_room}").rows.ends_with("{figure},2,King room,129.00\n")
}

test "descriptions that quote amounts don't make theirs a column of amounts" {
  entries = "{counts.line("1", "Rate 12.00", "12.00")}\n".repeat(2)
  expect not catch_all("{counts.heading()}{entries}\n      v2.10\n").needs_a_look
}

test "a date is no odd amount, in a heading or in an entry" {
  date = "      {each("7.1.27", "07.01.", "07.01.2027")}\n"
  expect not catch_all("{date}{counts.heading()}{king_room}\n{date}").needs_a_look
}

test "a currency beside its figure leaves any total a total, and is read as it is beside Subtotal" {
  label = each("TOTAL ROOMS", "ROOMS TOTAL", "** Total for bar **", "T O T A L   B A R")
  figure = each("@  #", "@ #", "@#", "#  @", "# @", "#@", "@          #", "(@)  $  #", "#*  @")
    .replace("@", each("USD", "EUR", "GBP"))
    .replace("#", each("129.00", "129.01"))
  above = "{counts.heading()}{king_room}"
  report = "{above}{label.pad_end(48 - figure.size)}{figure}\n"
  plain = "{above}{"Subtotal".pad_end(48 - figure.size)}{figure}\n"
  expect outcome(report) == outcome(plain)
  expect catch_all(report).rows == catch_all(above).rows
  expect catch_all(report, skipped: ["total", "t o t"]) == catch_all(report)
}
