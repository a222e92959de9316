import ./printing { Lettering, print_line }

fn level_of(stream: Str, is_ruled_off: Bool = false) -> Level? {
  label_in(print_line(stream), is_ruled_off)?.level
}

test "the label gives the level" {
  expect level_of(each("SUBTOTAL  1.00", "Sub-total:  1.00", "0412  Sub Total  1.00")) == :subtotal
  expect level_of(each("100  Bar subtotals  1.00", "SUBTOTAL......1.00")) == :subtotal
  expect level_of(each("TOTAL  1.00", "Total for bar 1.00", "BAR TOTALS 1.00 CR")) == :total
  expect level_of(each("***  TOTAL BAR  ***  1.00", "BAR  TOTAL  1.00", "TOTAL  BAR  1.00"))
    == :total
  expect level_of(each("GRAND TOTAL  1.00", "** Report total **  1.00")) == :grand_total
}

test "an entry may mention a total" {
  expect level_of(
    each(
      "0412  LI  Total spa day  1.00",
      "0412  TOTAL  Dinner  1.00",
      "TOTAL WINE  Dinner  1.00",
      "TOTAL WINE  USD  Dinner  1.00",
      "TOTAL WINE  Dinner  USD  1.00",
      "Totally new  1.00",
      "the total was wrong  1.00",
    )
  ) is none
}

test "bold type or a rule settles a doubtful label" {
  expect level_of("100  TOTAL BAR  1.00") is none
  expect level_of("100  TOTAL BAR  1.00\r     TOTAL") == :total
  expect level_of("100  TOTAL BAR  1.00", is_ruled_off: true) == :total
}

test "a label is found whether or not it's spaced out" {
  label = each(Lettering.all).spell("Subtotal")
  (alone, with_figure) = (print_line(label), print_line("{label}{each("   ", "...")}9"))
  expect plain_label(alone)?.level == :subtotal
  expect lacks_figure(alone) and not may_be_total(alone)
  expect may_be_total(with_figure) and not lacks_figure(with_figure)
}

test "a clear total is closed up even if its last word isn't spaced out" {
  line = print_line("G R A N D TOTAL   9")
  expect clear_total(line) == :grand_total and plain_label(line)?.level == :total
}
