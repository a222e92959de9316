import ./printing { print_line }

fn learn(titles: Str, rule: Str) -> List<Column>? {
  above_runs(print_line(titles), try rule_runs(print_line(rule)))
}

fn titles_of(columns: List<Column>?) -> Text {
  (columns else []).map(column => column.title).join("|")
}

fn cells_of(stream: Str, columns: List<Column>?) -> Text {
  line = print_line(stream)
  var cells = List<Cell>()
  cut(line, columns else panic("these are titles"), edit cells)
  cells.map(cell => line.text_of(cell.first, cell.end)).join("|")
}

test "a rule beneath the titles gives the columns" {
  rule = each("---- ---------- ------", "==== ========== ======", "____ __________ ______")
  expect titles_of(learn("ROOM GUEST NAME AMOUNT", rule)) == "ROOM|GUEST NAME|AMOUNT"
}

test "underlined titles give the columns" {
  underline = each("____  __________  ______", "____  _____ ____  ______")
  expect titles_of(underlined(print_line("ROOM  GUEST NAME  AMOUNT\r{underline}")))
    == "ROOM|GUEST NAME|AMOUNT"
}

test "under an unbroken rule, each phrase is a column" {
  expect titles_of(by_phrases(print_line("ROOM  GUEST NAME  AMOUNT"))) == "ROOM|GUEST NAME|AMOUNT"
  expect by_phrases(print_line("HARBOR HOTEL    NIGHT AUDIT")) is none
  expect by_phrases(print_line("HARBOR HOTEL    NIGHT AUDIT    PAGE 2")) is none
}

test "other lines above a rule aren't titles" {
  expect learn("      late fee", "                ------ ------") is none
  expect learn("      late fee", "----  --------  ------") is none
  expect learn("BAR   wine       12.00", "----  --------  ------") is none
  expect learn("PAYMENTS", "--------") is none
  expect underlined(print_line("ROOM CHARGES\r____ _______")) is none
  expect rule_runs(print_line(each("", "--", "-12.00", "--- A"))) is none
}

test "lines are cut by position, even where a cell is full or empty" {
  columns = learn("ROOM GUEST      AMOUNT", "---- ---------- ------")
  expect cells_of("0412 VAN DER AA 112.00", columns) == "0412|VAN DER AA|112.00"
  expect cells_of("0412 VAN DER AA  12.00 CR", columns) == "0412|VAN DER AA|12.00 CR"
  expect cells_of("                  1.00", columns) == "||1.00"
  expect cells_of("Confidential", columns) == "Confidential||"
  expect cells_of("  12 LI", columns) == "12|LI|"
  expect cells_of("     a remark that runs on", columns) == "|a remark that runs on|"
}

test "cells may be wider than their titles" {
  columns = by_phrases(print_line("ROOM  ITEM                  TAX        AMOUNT"))
  expect cells_of("0412  Late.  Approved      1.00  1,234,567.00", columns)
    == "0412|Late. Approved|1.00|1,234,567.00"
  expect cells_of("0412  Late             1.00       2.00", columns) == "0412|Late|1.00|2.00"
}

test "columns line up across a change of pitch" {
  columns = learn("ROOM ITEM       AMOUNT", "---- ---------- ------")
  expect cells_of("0412 \x1bP\x0fAirport shuttle\x1bP\x0a  18.00", columns)
    == "0412|Airport shuttle|18.00"
}

table Piece | text: Str {
  word      | "word"
  figure    | "1.00"
  space     | " "
  gap       | "   "
}

test "cutting loses no word, and repeats none" (pieces: List<Piece>) {
  stream = pieces.map(piece => piece.text).join("")
  cells = cells_of(stream, learn("  A    B  C        D", "  --   -- ----    --"))
  expect cells.count("|") == 3
  expect cells.replace("|", " ").words().list().join(" ") == print_line(stream).text
}
