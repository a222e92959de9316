// Finds and checks totals in sample journals, through the real command.
import server/scenarios
import ../main { expect_journal, expect_run, two_rooms, two_rows }

test "a spaced-out subtotal that's a cent out differs" with scenarios {
  page = """
    0412  OKAFOR      King room                       129.00
    0518  LI          Day room                         80.00
    S U B T O T A L                                   209.01
    """
  expected = [",0412,OKAFOR,King room,129.00", ",0518,LI,Day room,80.00"]
  expect_journal([page], 1, expected, "209.01 is 0.01 too high")
}

test "spaced-out totals agree, and other spaced letters stay as printed" with scenarios {
  page = """
    0412  OKAFOR      King room                       129.00
    0518  LI          Day room                         80.00
                      S u b t o t a l                 209.00
    0233  TANAKA      Salons A B C, wait...            40.00
    S U B T O T A L                                    40.00

    G R A N D   T O T A L                             249.00
    """
  expected = [
    ",0412,OKAFOR,King room,129.00",
    ",0518,LI,Day room,80.00",
    ",0233,TANAKA,\"Salons A B C, wait...\",40.00",
  ]
  expect_journal([page], 0, expected, "249.00 is the sum of 3 rows")
}

test "an indented subtotal that's joined to its figure by dots is checked" with scenarios {
  page = """
    0233  TANAKA      Dinner                           40.00
          Subtotal.....................................40.01
    """
  expect_journal([page], 1, [",0233,TANAKA,Dinner,40.00"], "40.01 is 0.01 too high")
}

test "dots may lead up to an entry's amount, or to a subtotal's from the margin" with scenarios {
  page = """
    0412  OKAFOR      King room                       129.00
    0518  LI          Day room.........................80.00
    Subtotal.........................................$209.00
    """
  expected = [",0412,OKAFOR,King room,129.00", ",0518,LI,Day room,80.00"]
  expect_journal([page], 0, expected, "$209.00 is the sum of 2 rows")
}

test "a total after other text is checked, and an entry that says total isn't" with scenarios {
  page = """
    0412  OKAFOR      King room                       129.00
    0412  OKAFOR      Day room                         80.00
          OKAFOR      Total charges                   209.01
    0233  TANAKA      Total spa day                    40.00
    0233  TANAKA      Gratuity, 18% of
                      the total bill                    7.20
                      Rooms total due                  47.20
    """
  expected = [
    ",0412,OKAFOR,King room,129.00",
    ",0412,OKAFOR,Day room,80.00",
    ",0233,TANAKA,Total spa day,40.00",
    ",0233,TANAKA,\"Gratuity, 18% of the total bill\",7.20",
  ]
  expect_journal([page], 1, expected, "DIFFERS page 1, line 7")
}

test "a total at the margin isn't a row for having a currency beside its figure" with scenarios {
  page = """
    {two_rooms}
    TOTAL ROOMS                                  USD  209.01
    """
  expect_journal([page], 1, two_rows, "PROBLEM")
}

test "a number that ends a total's label isn't checked" with scenarios {
  page = """
    Subtotal for cashier 12                             0.00
    0412  OKAFOR                                      129.00
    0412  OKAFOR                                        9.00
    Total for room number 0412                        138.00
    """
  expected = [",0412,OKAFOR,,129.00", ",0412,OKAFOR,,9.00"]
  expect_journal([page], 0, expected, "Total for room number 0412, AMOUNT: 138.00 is the sum")
}

test "a number that's set apart from the label is checked, under a blank column" with scenarios {
  input = """
    RUNWAY INN   PAGE 1

    ROOM  GUEST         NIGHTS   AMOUNT
    ----  ------------  ------  -------
    0101  LI                      10.00
          Subtotal           3    10.00

    """
  expect_run(input, 1, "Section,ROOM,GUEST,NIGHTS,AMOUNT\n,0101,LI,,10.00\n", "DIFFERS")
}

test "stars beside a total's figure are only a mark, with a label or without" with scenarios {
  figure = "                                                  209.01*"
  page = """
    {two_rooms}
                                                  ----------
    {figure}\r{figure}
    0233  TANAKA      Dinner                           40.00
                      Subtotal                         40.00 *
                      GRAND TOTAL                     249.00
    """
  expected = two_rows + [",0233,TANAKA,Dinner,40.00"]
  expect_journal([page], 1, expected, "2 totals agree, 1 differs, 0 other problems")
}

test "an unlabeled subtotal is checked in the first column" with scenarios {
  input = """
    RUNWAY INN      NIGHT AUDIT JOURNAL      07JAN27  PAGE 1

        AMOUNT  GUEST       DESCRIPTION
    ----------  ----------  -----------
        129.00  OKAFOR      King room
         80.00  LI          Day room
    ----------
        209.01\r    209.01

    """
  sheet = "Section,AMOUNT,GUEST,DESCRIPTION\n,129.00,OKAFOR,King room\n,80.00,LI,Day room\n"
  expect_run(input, 1, sheet, "0.01 too high")
}

test "subtotals, totals, a total of totals and a grand total all agree" with scenarios {
  page = """
    0412  OKAFOR      King room                       129.00
                      Subtotal                        129.00
    0518  LI          Day room                         80.00
                      Subtotal                         80.00
    TOTAL EAST WING                                   209.00
    0233  TANAKA      Dinner                           40.00
    TOTAL WEST WING                                    40.00
    TOTAL                                             249.00
    GRAND TOTAL                                       249.00
    """
  expect_journal([page], 0, two_rows + [",0233,TANAKA,Dinner,40.00"], "3 rows, 6 totals agree")
}

test "a blank line sets off an unlabeled subtotal in the first column" with scenarios {
  input = """
    RUNWAY INN      NIGHT AUDIT JOURNAL      07JAN27  PAGE 1

    QTY  DESCRIPTION      AMOUNT
    ---  -----------  ----------
      1  King room        129.00
      2  Day room          80.00

      3                   209.01

    """
  sheet = "Section,QTY,DESCRIPTION,AMOUNT\n,1,King room,129.00\n,2,Day room,80.00\n"
  expect_run(input, 1, sheet, "209.01 is 0.01 too high")
}
