// Prints lines in any order at all, and then accounts for every amount that was printed. It doesn't
// say what the rows should be, so it can try reports that no front desk would print.
import csv
import ./printing { catch_all }

const titles = "ROOM  ITEM                DEBIT   CREDIT"
const rule = "----  --------------  ---------  -------"

// Each #### is an amount. A line that has a CR strikes it twice.
table Kind        | text: Text {
  banner          | "HARBOR HOTEL"
  exchange_rate   | "HARBOR HOTEL   EURO ####"
  page_number     | "NIGHT AUDIT    PAGE 2"
  ruled_titles    | "{titles}\n{rule}"
  underlined      | "{titles}\r{rule.replace("-", "_")}"
  bare_titles     | "{titles}"
  other_titles    | "CARD  NAME                 PAID\n----  --------------  ---------"
  full_rule       | "{rule}"
  unbroken_rule   | "{"=".repeat(40)}"
  short_rule      | "                      ---------"
  blank           | ""
  form_feed       | "\x0c"
  footer          | "      Continued on next page"
  debit           | "0412  Dinner               ####"
  credit          | "0412  Cash                          ####"
  both            | "HALL  Hire                 ####     ####"
  no_room         | "      Wine                 ####"
  no_amount       | "0413  Upgrade"
  quotes_a_rate   | "HALL  rate ####            none     none"
  dotted_entry    | "0412  Dinner...............####"
  two_dots        | "Shuttle to the airport, 2..####"
  underlined_row  | "0412  Dinner               ####\r____  ______               ____"
  more_text       | "      for two"
  more_figures    | "      was ####"
  amount          | "                           ####"
  bold_amount     | "                           ####\r                           ####"
  subtotal        | "      Subtotal             ####"
  subtotal_both   | "SUBTOTAL                   ####     ####"
  spaced_subtotal | "S U B T O T A L............####"
  close_label     | "                     TOTAL ####     ####"
  grand_total     | "GRAND TOTAL                ####"
  page_total      | "PAGE TOTAL                 ####     ####"
  carried         | "      Carried forward      ####"
  brought         | "      Brought forward      ####"
  caption         | "BAR"
  bold_caption    | "GRILL\rGRILL"
  float           | "Float is ####"
  reminder        | "BAR #### (continued)"
  filler          | "{"0413  Upgrade\n".repeat(22)}0413  Upgrade"
}

// There are few amounts, so that lines often repeat.
table Amount | text: Str {
  first      | "1.08"
  second     | "4.25"
}

data Printed { kind: Kind, amount: Amount }

// The amounts on a line, from left to right. The second is never the same as a first.
fn Printed.amounts(self) -> List<Text> {
  both: List<Text> = [@amount.text, "7.70"]
  copy both[..@kind.text.cut('\r').0.count("####")]
}

fn Printed.text(self) -> Text {
  passes = @kind.text.split('\r').map(pass => {
    pass.replace_first("####", @amount.text).replace_first("####", "7.70")
  })

  if @kind == :form_feed { "\x0c" } else { "{passes.join("\r")}\n" }
}

// An amount that's just part of a total's name hasn't been checked.
fn accounts_for(message: Str, amount: Str) -> Bool {
  is_check = message.starts_with("OK") or message.starts_with("DIFFERS")
  message.contains(if is_check { ": {amount} is " } else { amount })
}

fn amounts_in_rows(sheet: Str) -> List<Text> {
  rows = csv.rows(sheet, ',').filter(row => row.size > 1 and row[0] != "Section")
  rows.flat_map(row => {
    row[1..].join(" ")
      .replace("..", " ")
      .words()
      .filter(word => word.contains("."))
      .map(word => "{word}")
  })
}

fn expect_no_loss(lines: [Printed], skipped: [Text] = []) {
  caught = catch_all(lines.map(line => line.text()).join(""), skipped: skipped)
  var page = 1, number = 1, has_ink = false, untold = List<Text>()
  for line in lines {
    messages = caught.messages.lines().filter(text => text.contains("page {page}, line {number}:"))
    for amount in line.amounts() {
      if not messages.any(message => accounts_for(message, amount)) { untold.push(amount) }
    }

    // A subtotal or a page line is never passed off as a row.
    if line.kind is :subtotal | :subtotal_both | :spaced_subtotal | :grand_total | :page_total
        | :carried {
      expect not messages.is_empty() and not messages.any(text => text.contains("is skipped"))
    }

    if line.kind == :form_feed {
      (page, number, has_ink) = (page + Int(has_ink), 1, false)
    } else {
      number += line.text().count("\n")
      has_ink = has_ink or line.kind != :blank
    }
  }

  expect amounts_in_rows(caught.rows).sorted() == untold.sorted()
}

test "every amount is in just one row, or is checked or reported at its line" (
  above: List<Printed>,
  below: List<Printed>,
) {
  expect_no_loss(above + [Printed { kind: :ruled_titles, amount: :first }] + below)
}

// Each is in several kinds of line.
table Skipped | text: Text {
  amount      | "1.08"
  entry       | "dinner"
  hotel       | "harbor"
  total       | "total"
  forward     | "forward"
  rule        | "---"
  letter      | "r"
}

test "every amount is in a row, checked or reported, whatever is skipped" (
  above: List<Printed>,
  below: List<Printed>,
  skipped: Skipped,
) {
  expect_no_loss(above + [Printed { kind: :ruled_titles, amount: :first }] + below, [skipped.text])
}
