// Reads entries, their signs and their captions in sample journals, through the real command.
import server/scenarios
import ../main { expect_journal, expect_run, journal_heading, journal_sheet }

test "a bold entry keeps its charge when its description wraps onto a number" with scenarios {
  (first, second, subtotal) = (
    "0518  LI          Transfer from folio",
    "                  88213                            80.00",
    "                                                  249.00",
  )
  page = """
    0412  OKAFOR      King room                       129.00
    {first}\r{first}
    {second}\r{second}
    0233  TANAKA      Dinner                           40.00
    0233  TANAKA      Free upgrade
    {subtotal}\r{subtotal}
    """
  expected = [
    ",0412,OKAFOR,King room,129.00",
    ",0518,LI,Transfer from folio 88213,80.00",
    ",0233,TANAKA,Dinner,40.00",
    ",0233,TANAKA,Free upgrade,",
  ]
  expect_journal([page], 0, expected, "249.00 is the sum of 4 rows")
}

const bare_titles = "ROOM  GUEST       DESCRIPTION                     AMOUNT"

const refund_row = `"","0412","OKAFOR","Refund","-20.00"`

test "a refund keeps a sign that's left of its underlined title" with scenarios {
  input = """
    RUNWAY INN      NIGHT AUDIT JOURNAL      07JAN27  PAGE 1

    {bare_titles}\r____  _____       ___________                     ______
    0412  OKAFOR      King room                   $   129.00
    0412  OKAFOR      Refund                      -$   20.00
                      Subtotal                    $   149.00

    """
  expected = [",0412,OKAFOR,King room,129.00", refund_row]
  expect_run(input, 1, journal_sheet(expected), "40.00 too high")
}

test "a refund keeps its sign under an unbroken rule, and a dash after a word stays"
    with scenarios {
  input = """
    RUNWAY INN      NIGHT AUDIT JOURNAL      07JAN27  PAGE 1

    {bare_titles}
    --------------------------------------------------------
    0412  OKAFOR      King room, crew -               129.00
                      two nights
                      Subtotal                        129.00
    0412  OKAFOR      Refund                      -    20.00
                      Subtotal                    (   20.00)

    """
  expected = [`"","0412","OKAFOR","King room, crew - two nights","129.00"`, refund_row]
  expect_run(input, 0, journal_sheet(expected), "2 totals agree")
}

test "a bold caption above a footer names the next page's rows" with scenarios {
  subtotal = each("                  Subtotal                        129.00\n", "")
  first = """
    ROOMS\rROOMS
    0412  OKAFOR      King room                       129.00
    {subtotal}
    RESTAURANT\rRESTAURANT

                      Continued on next page
    """
  second = """
    0233  TANAKA      Dinner                           40.00
                      Subtotal                         40.00
    """
  expected = ["ROOMS,0412,OKAFOR,King room,129.00", "RESTAURANT,0233,TANAKA,Dinner,40.00"]
  expect_journal([first, second], 0, expected, "40.00 is the sum of 1 row")
}

test "entries are read through tabs, moves, changes of pitch and second strikes" with scenarios {
  lines = [
    "\x1b@\x1bD\x06\x12\x2e\0{journal_heading(1)}",
    "0412\tOKAFOR\tKing room\t    129.00\r\x1b\\\x02\x000412\r\n",
    "0518\tLI\t\x1bP\x0fDay room for the delayed flight LH401\x1bP\x0a\x1b$\x64\x0280.00\r\n",
    "\t\tSubtotal\t    _\x082_\x080_\x089.\x08_0\x08_1\x08_\r\n\x0c",
  ]
  expected = [
    ",0412,OKAFOR,King room,129.00",
    ",0518,LI,Day room for the delayed flight LH401,80.00",
  ]
  expect_run(lines.join(""), 1, journal_sheet(expected), "209.01 is 0.01 too high")
}

test "a digit that's struck over another is a problem, and isn't guessed at" with scenarios {
  page = """
    0412  OKAFOR      King room                       12\x0879.00
    0518  LI          Day room                         80.00
                      Subtotal                        209.00
    """
  expected = [",0412,OKAFOR,King room,1?9.00", ",0518,LI,Day room,80.00"]
  expect_journal([page], 1, expected, "different characters were struck in one place")
}
