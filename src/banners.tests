import ./printing { print_line }

fn repeats(first: Str, second: Str) -> Bool {
  var banners = Banners()
  banners.learn(print_line(first))
  banners.has(print_line(second))
}

test "a banner repeats although its page number, date and time change" {
  expect repeats("HARBOR HOTEL      PAGE  9", "HARBOR HOTEL      PAGE 10")
  expect repeats("            Sheet 9", "           Sheet 10")
  expect repeats("Thu 31DEC26 11:59 PM", "Fri 01JAN27 12:00 AM")
}

test "other words, or the same words elsewhere, aren't a repeat" {
  expect not repeats("NIGHT AUDIT", "NIGHT PORTER")
  expect not repeats("NIGHT AUDIT", "        NIGHT AUDIT")
}

test "a line with an amount only repeats if the amount does" {
  expect repeats("EURO RATE 1.08", "EURO RATE 1.08")
  expect not repeats("0412  BAR  1.08", "0412  BAR  2.08")
}

test "page numbers" {
  expect has_page_number(print_line(each("PAGE 2", "Page   12", "HOTEL   Page: 2 of 9   NA")))
  expect not has_page_number(print_line(each("see page 2", "page two", "0412  PAGE  2", "PAGE")))
}
