// Checks page totals and amounts that are carried forward in sample journals, through the real
// command.
import server/scenarios
import ../main { expect_journal, expect_run, journal_heading, journal_sheet }

test "a page total counts a split entry's amount where it's printed" with scenarios {
  first = """
    ROOMS\rROOMS
    0412  OKAFOR      King room                       129.00
                      Subtotal                        129.00
    RESTAURANT\rRESTAURANT
    0233  TANAKA      Dinner                           40.00
    0518  LI          Dinner for the

    PAGE TOTAL                                        169.00\rPAGE TOTAL                                        169.00
    """
  second = """
                      late crew                        80.00
                      Subtotal                        120.00
    GRAND TOTAL                                       249.00
    PAGE TOTAL                                         80.00\rPAGE TOTAL                                         80.00
    """
  expected = [
    "ROOMS,0412,OKAFOR,King room,129.00",
    "RESTAURANT,0233,TANAKA,Dinner,40.00",
    "RESTAURANT,0518,LI,Dinner for the late crew,80.00",
  ]
  expect_journal([first, second], 0, expected, "OK")
}

test "a spaced-out page total that's a cent out differs" with scenarios {
  first = """
    ROOMS\rROOMS
    0412  OKAFOR      King room                       129.00
    0518  LI          Day room                         80.00
    P A G E   T O T A L                               209.01
    """
  second = """
    0233  TANAKA      Dinner                           40.00
                      Subtotal                        249.00
    P A G E   T O T A L                                40.00
    """
  expected = [
    "ROOMS,0412,OKAFOR,King room,129.00",
    "ROOMS,0518,LI,Day room,80.00",
    "ROOMS,0233,TANAKA,Dinner,40.00",
  ]
  expect_journal([first, second], 1, expected, "DIFFERS")
}

test "an entry wraps past an amount that's carried and brought forward" with scenarios {
  first = """
    ROOMS\rROOMS
    0412  OKAFOR      King room                       129.00
    0518  LI          Day room for delayed             80.00
                                                  ----------
                      Carried forward                 209.00
                      Continued on next page
    """
  second = """
                      Brought forward                 209.00

                      flight LH401
    0233  TANAKA      Dinner                           40.00
                      Subtotal                        249.00
    """
  expected = [
    "ROOMS,0412,OKAFOR,King room,129.00",
    "ROOMS,0518,LI,Day room for delayed flight LH401,80.00",
    "ROOMS,0233,TANAKA,Dinner,40.00",
  ]
  expect_journal([first, second], 0, expected, "Brought")
}

test "a missing page shows at the next amount brought forward" with scenarios {
  first = """
    0412  OKAFOR      King room                       129.00
    0518  LI          Day room                         80.00
    Carried forward to page 2                         209.00
    """
  second = """
    Brought forward from page 2                       249.00
    0301  SMITH       Parking                          15.00
    """
  expected = [
    ",0412,OKAFOR,King room,129.00",
    ",0518,LI,Day room,80.00",
    ",0301,SMITH,Parking,15.00",
  ]
  input = "{journal_heading(1)}{first}\n\x0c{journal_heading(3)}{second}\n"
  expect_run(input, 1, journal_sheet(expected), "DIFFERS")
}

test "--carry-subtotals checks a carried amount against its section" with scenarios {
  first = """
    ROOMS\rROOMS
    0412  OKAFOR      King room                       129.00
    0518  LI          Day room                         80.00
                      Subtotal                        209.00
    RESTAURANT\rRESTAURANT
    0233  TANAKA      Dinner                           40.00
                      Carried forward                  40.00
    """
  second = """
                      Brought forward                  40.00
    0301  SMITH       Lunch                            15.00
                      Subtotal                         55.00
    GRAND TOTAL                                       264.00
    """
  expected = [
    "ROOMS,0412,OKAFOR,King room,129.00",
    "ROOMS,0518,LI,Day room,80.00",
    "RESTAURANT,0233,TANAKA,Dinner,40.00",
    "RESTAURANT,0301,SMITH,Lunch,15.00",
  ]
  input = "{journal_heading(1)}{first}\n\x0c{journal_heading(2)}{second}\n"
  expect_run(input, 0, journal_sheet(expected), "Carried", options: "--carry-subtotals")
}

test "page lines come in either order on continuous paper" with scenarios {
  first = """
    ROOMS\rROOMS
    0412  OKAFOR      King room                       129.00
                      Subtotal                        129.00
    RESTAURANT\rRESTAURANT
    0233  TANAKA      Dinner                           40.00
    Total for page 1                                  169.00
    Carried forward...................................169.00
    """
  second = """
    Brought forward...................................169.00
    0301  SMITH       Lunch                            15.00
    SUBTOTAL CARRIED FORWARD                           55.00
    Total for page 2                                   15.00
    """
  third = """
    SUBTOTAL BROUGHT FORWARD                           55.00
    0518  LI          Dinner                           80.00
                      Subtotal                        135.00
    Total for page 3                                   80.00
    """
  expected = [
    "ROOMS,0412,OKAFOR,King room,129.00",
    "RESTAURANT,0233,TANAKA,Dinner,40.00",
    "RESTAURANT,0301,SMITH,Lunch,15.00",
    "RESTAURANT,0518,LI,Dinner,80.00",
  ]
  input = "{journal_heading(1)}{first}\n\n\n{journal_heading(2)}{second}\n\n\n{journal_heading(3)}{third}\n"
  expect_run(input, 0, journal_sheet(expected), "OK")
}

test "an opening balance is a row, and a closing one is checked" with scenarios {
  page = """
                      Balance brought forward         300.00
    0412  OKAFOR      King room                       129.00
                      B/F                              12.00
    0412  OKAFOR      Deposit carried forward          50.00
                      Balance carried forward         491.00
    """
  expected = [
    ",,,Balance brought forward,300.00",
    ",0412,OKAFOR,King room,129.00",
    ",,,B/F,12.00",
    ",0412,OKAFOR,Deposit carried forward,50.00",
  ]
  expect_journal([page], 0, expected, "OK")
}

test "a report that ends with an amount carried forward is incomplete" with scenarios {
  page = """
    0412  OKAFOR      King room                       129.00
    0518  LI          Day room                         80.00
                      Carried forward                 209.00
    PAGE TOTAL                                        209.00
    """
  expected = [",0412,OKAFOR,King room,129.00", ",0518,LI,Day room,80.00"]
  input = "{journal_heading(1)}{page}\n\x0c"
  expect_run(input, 1, journal_sheet(expected), "PROBLEM")
}
