// Skips lines in sample journals, through the real command.
import server/scenarios
import ../main { expect_run, journal_header, journal_heading, journal_sheet, two_rooms, two_rows }

const late_posting = """
  ROOMS
  0412  OKAFOR      King room                       129.00
  ** late posting **
  0518  LI          Day room                         80.00
                    Subtotal                        209.00

  """

const room_rows = "ROOMS,0412,OKAFOR,King room,129.00\nROOMS,0518,LI,Day room,80.00\n"

test "a remark that's skipped names no section and starts no subtotal again" with scenarios {
  input = "{journal_heading(1)}{late_posting}"
  expect_run(input, 0, "{journal_header}{room_rows}", "OK", options: "--skip 'late posting'")
}

test "an entry wraps past footers that are skipped" with scenarios {
  footer = "\nCONFIDENTIAL\rCONFIDENTIAL\nNA101   Printed 07JAN27 03:12   by ANN\n\x0c"
  first = "ROOMS\rROOMS\n0412  OKAFOR      King room at the                129.00\n{footer}"
  second = """
                      crew rate
    0518  LI          Day room                         80.00
                      Subtotal                        209.00
    {footer.replace("03:12", "03:13")}
    """
  input = "{journal_heading(1)}{first}{journal_heading(2)}{second}"
  sheet = "{journal_header}{room_rows.replace("King room", "King room at the crew rate")}"
  expect_run(input, 0, sheet, "OK", options: "--skip confidential --skip 'NA101 printed'")
}

test "a line is skipped whatever its type, capitals and gaps" with scenarios {
  input = """
    {journal_heading(1)}0412  OKAFOR      King room at the
                      _\x08a_\x08s_\x08k the\t\tDUTY manager
                      crew rate                       129.00
    0518  LI          Day room                         80.00
                      Subtotal                        209.00

    """
  expected = [",0412,OKAFOR,King room at the crew rate,129.00", ",0518,LI,Day room,80.00"]
  expect_run(input, 0, journal_sheet(expected), "OK", options: "--skip ' Ask  THE duty '")
}

test "a wrong subtotal still differs below a line that's skipped" with scenarios {
  page = late_posting.replace("Day room     ", "Late checkout").replace("209.00", "209.01")
  sheet = "{journal_header}{room_rows.replace("Day room", "Late checkout")}"
  message = "DIFFERS page 1, line 9"
  expect_run("{journal_heading(1)}{page}", 1, sheet, message, options: "--skip '** late'")
}

test "a form feed that ends a skipped line still ends the page" with scenarios {
  input = """
    {journal_heading(1)}0412  OKAFOR      King room                       129.00
                      Subtotal                        129.00
    0518  LI          Day room                         80.00

    PAGE TOTAL                                        209.00
    Carried forward                                    80.00

                      Auditor signature\x0c{journal_heading(2)}Brought forward                                    80.00
    0233  TANAKA      Dinner                           40.00
                      Subtotal                        120.00
    PAGE TOTAL                                         40.00

    """
  expected = [
    ",0412,OKAFOR,King room,129.00",
    ",0518,LI,Day room,80.00",
    ",0233,TANAKA,Dinner,40.00",
  ]
  options = "--carry-subtotals --skip signature"
  expect_run(input, 0, journal_sheet(expected), "Brought", options)
}

test "--skip has no wildcards" with scenarios {
  input = "{journal_heading(1)}{late_posting.replace("** late posting **", "Late posting")}"
  expected = ["ROOMS,0412,OKAFOR,King room,129.00", "Late posting,0518,LI,Day room,80.00"]
  expect_run(input, 1, journal_sheet(expected), "DIFFERS", options: "--skip 'late*posting'")
}

test "skipping a wrapped total's label is a problem" with scenarios {
  input = """
    {journal_heading(1)}{two_rooms}
                      Subtotal for cashier
                      ANN                             209.01

    """
  sheet = journal_sheet(two_rows + [",,,ANN,209.01"])
  expect_run(input, 1, sheet, "PROBLEM", options: "--skip cashier")
}

test "skipping a wrapped total's figure is a problem" with scenarios {
  input = """
    {journal_heading(1)}{two_rooms}
                      Subtotal with
                      late postings                   209.01

    """
  sheet = journal_sheet([two_rows[0], ",0518,LI,Day room Subtotal with,80.00"])
  expect_run(input, 1, sheet, "PROBLEM", options: "--skip 'late posting'")
}

test "a total whose figure is stars isn't skipped" with scenarios {
  input = """
    {journal_heading(1)}{two_rooms}
                      Subtotal                       *******

    """
  expect_run(input, 1, journal_sheet(two_rows), "can't be read", options: "--skip '***'")
}

test "a skipped remark that says total is no problem above the entry's own amount" with scenarios {
  input = """
    {journal_heading(1)}0412  OKAFOR      King room                       129.00
    0518  LI          Day room for
                      Totals exclude tax
                      the late crew                    80.00
                      Subtotal                        209.00

    """
  sheet = journal_sheet([two_rows[0], ",0518,LI,Day room for the late crew,80.00"])
  expect_run(input, 0, sheet, "0 other problems", options: "--skip 'exclude tax'")
}
