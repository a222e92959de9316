import ./printing { Lettering, print_line }

table Known        | text: Str                               | kind: Kind  | level: Level {
  page_total       | "PAGE TOTAL"                            | :page_total | :page
  page_totals      | "Page totals"                           | :page_total | :page
  page_subtotal    | "Page subtotal"                         | :page_total | :page
  page_sub_total   | "PAGE SUB-TOTAL"                        | :page_total | :page
  this_page        | "total this page"                       | :page_total | :page
  for_page         | "Total for page 7"                      | :page_total | :page
  for_later_page   | "TOTAL FOR PAGE 128"                    | :page_total | :page
  carried          | "Carried forward"                       | :carried    | :grand_total
  total_carried    | "TOTAL CARRIED FORWARD TO PAGE 12"      | :carried    | :grand_total
  balance_carried  | "Balance carried forward"               | :carried    | :grand_total
  subtotal_carried | "Sub total carried forward"             | :carried    | :subtotal
  brought          | "brought forward from page 2"           | :brought    | :grand_total
  balance_brought  | "BALANCE BROUGHT FORWARD"               | :brought    | :grand_total
  subtotal_brought | "SUBTOTAL BROUGHT FORWARD FROM PAGE 10" | :brought    | :subtotal
}

test "each label is known, and ends before its figures, however it's spaced or punctuated" {
  known = each(Known.all)
  (before, after) = each(("", ""), ("      ", ":"), ("***  ", ""), ("(", ")"))
  text = each(each(Lettering.all).spell(known.text), known.text.replace(" ", each("-", ".", "_")))
  page_line = find(print_line("{before}{text}{after}   3   209.00")) else panic("it's a page line")
  (closed, label) = (page_line.line, page_line.label)
  expect page_line.kind == known.kind and label.level == known.level
  expect page_line.is_balance == known.text.lower_ascii().starts_with("balance")
  expect closed.text_of(label.end, closed.words.size) == "3 209.00"
}

test "a figure can be of any kind, or unreadable" {
  figure =
    each(" 12", " $ 1.00 CR", " (1.00)", " *******", " 2O9.00", " 209.O0", "..1.00", " USD 1,00")
  expect find(print_line("Carried forward{figure}")) is not none
}

test "a line that has anything else, or no figure, isn't a page line" {
  text = each(
    "0412  OKAFOR  Deposit carried forward  50.00",
    "0412  Carried forward  50.00",
    "Deposit carried forward  50.00",
    "Carried forward deposit  50.00",
    "Carried forward  OKAFOR  50.00",
    "Carried forward  07/01/27  50.00",
    "Carried forwards..50.00",
    "Carried  forward  50.00",
    "Carried forward to page  50.00",
    "Carried forward to page 2",
    "Carried forward",
    "B/F  12.00",
    "C/F  12.00",
    "GRAND TOTAL CARRIED FORWARD  50.00",
    "TOTAL BALANCE CARRIED FORWARD  50.00",
    "SUB CARRIED FORWARD  50.00",
    "SUBTOTAL THIS PAGE  50.00",
    "PAGE  TOTAL  50.00",
    "P A G E    T O T A L  50.00",
    "PAGE 2  50.00",
    "TOTAL FOR PAGE 50.00",
    "TOTAL FOR PAGE      3  50.00",
    "TOTAL  50.00",
  )
  expect find(print_line(text)) is none
}
