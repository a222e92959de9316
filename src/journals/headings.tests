// Leaves out headings and footers in sample journals, through the real command.
import server/scenarios
import ../main {
  expect_journal, expect_run, journal_header, journal_sheet, journal_titles, two_rows,
}

const split_rows = ",0412,OKAFOR,\"King room, crew rate\",129.00\n,0518,LI,Day room,80.00\n"

test "a banner that's ruled off above the time of printing isn't a table" with scenarios {
  banner = "RUNWAY INN      NIGHT AUDIT JOURNAL      ACCOUNTS\n{"=".repeat(56)}"
  input = """
    {banner}
    Printed 07JAN27   03:12   by ANN

    {journal_titles}
    0412  OKAFOR      King room, crew                 129.00
    \x0c{banner}
    Printed 07JAN27   03:13   by ANN

    {journal_titles}
                      rate
    0518  LI          Day room                         80.00
                      Subtotal                        209.00

    """
  expect_run(input, 0, "{journal_header}{split_rows}", "NOTE")
}

test "an underlined banner isn't a table on continuous paper, but one room is" with scenarios {
  name = "RUNWAY INN      NIGHT AUDIT JOURNAL      ACCOUNTS"
  banner = "{name}\r______ ___      _____ _____ _______      ________"
  input = """
    {banner}
    Printed 07JAN27   03:12   by ANN

    ROOM  STATUS        REASON
    ----  ------------  ------------
    0101  Out of order  Leaking tap

    {journal_titles}
    0412  OKAFOR      King room, crew                 129.00

    {banner}
    Printed 07JAN27   03:13   by ANN

    {journal_titles}
                      rate
    0518  LI          Day room                         80.00
                      Subtotal                        209.00

    """
  rooms = "Section,ROOM,STATUS,REASON\n,0101,Out of order,Leaking tap\n"
  expect_run(input, 0, "{rooms}\n{journal_header}{split_rows}", "OK")
}

test "a ruled banner isn't a table when only some pages have a number at the foot" with scenarios {
  heading =
    "RUNWAY INN    NIGHT AUDIT    JOURNAL\n{"=".repeat(36)}\nRun 1   by ANN\n{journal_titles}"
  input = """
    {heading}
    0412  OKAFOR      King room                       129.00

                    Page 1
    {heading}
    0518  LI          Day room                         80.00
    {heading}
    0233  TANAKA      Dinner                           40.00
    Subtotal                                          249.00

    """
  expect_run(input, 0, journal_sheet(two_rows + [",0233,TANAKA,Dinner,40.00"]), "OK")
}

test "a banner's date stays out of the rows when the line below it changes" with scenarios {
  input = """
                        07JAN27
                        LATE SHIFT
                        RUNWAY INN   PAGE 1

    {journal_titles}
    0412  OKAFOR      King room, crew                 129.00
                        07JAN27
                        NIGHT SHIFT
                        RUNWAY INN   PAGE 2

    {journal_titles}
                      rate
    0518  LI          Day room of                      80.00
                        06JAN27
                      Subtotal                        209.00

    """
  expect_run(
    input,
    0,
    "{journal_header}{split_rows.replace("Day room", "Day room of 06JAN27")}",
    "OK",
  )
}

test "the footer stays out of the entry that it's printed straight under" with scenarios {
  first = """
    0412  OKAFOR      King room, crew                 129.00
                      Continued on next page
    """
  second = "                  rate\n                  Subtotal                        129.00"
  expect_journal([first, second], 0, [",0412,OKAFOR,\"King room, crew rate\",129.00"], "OK")
}

test "a line that says where a page carries on from is passed over" with scenarios {
  first = "ROOMS\n0412  OKAFOR      King room, crew                 129.00"
  second = "                  Continued from previous page\n                  rate"
  third = """
    ROOMS - CONTINUED FROM PAGE 2\rROOMS - CONTINUED FROM PAGE 2
    0518  LI          Day room                         80.00
                      Subtotal                        209.00
    """
  expected = ["ROOMS,0412,OKAFOR,\"King room, crew rate\",129.00", "ROOMS,0518,LI,Day room,80.00"]
  expect_journal([first, second, third], 0, expected, "209.00 is the sum of 2 rows")
}
