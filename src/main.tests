// These tests run the real main on a simulated machine.
import tasks
import server/scenarios { CommandResult, run_command, start_command }
import ./printing { catch_all }

const report =
  "HOTEL\x1bD\x06\0\nROOM\t\x1bP\x0cAMOUNT\r\x1b@____  _____\n0412  4\x084.00\nTOTAL 4.00\n\x0c"

const rows = "Section,ROOM,AMOUNT\n,0412,4.00\n"
const summary = """
  OK      page 1, line 4: TOTAL, AMOUNT: 4.00 is the sum of 1 row
  1 row, 1 total agrees, 0 differ, 0 other problems

  """

fn with_tool(scene: fn()) {
  scenarios.run(main, autostart: false, files: [("in", report)], scene)
}

test "the stream comes from a file or from standard input" with scenarios {
  with_tool(() => {
    expected = CommandResult { stdout: rows, stderr: summary }
    expect run_command("in") == expected
    expect run_command("", input: report) == expected
    expect run_command("-", input: report) == expected
    expect run_command("in --bom") == CommandResult { ..expected, stdout: "\u{feff}{rows}" }
  })
}

test "a total that's a cent out exits with 1" with scenarios {
  with_tool(() => {
    result = run_command("", input: report.replace("TOTAL 4.00", "TOTAL 4.01"))
    expect result.exit_code == 1 and result.stdout == rows
    expect result.stderr.starts_with("DIFFERS page 1, line 4: TOTAL, AMOUNT: 4.01 is 0.01 too high")
  })
}

test "a problem exits with 1, and the rows still come out" with scenarios {
  with_tool(() => {
    result = run_command("", input: "{report}\x1b")
    expect result.exit_code == 1 and result.stdout == rows
    expect result.stderr.contains("page 2, line 1: the stream ends inside a control code")
    expect run_command("").exit_code == 1
  })
}

test "a missing file or a wrong option exits with 2" with scenarios {
  with_tool(() => {
    expect run_command("x")
      == CommandResult { exit_code: 2, stderr: "catcher: \"x\": no such file or folder\n" }
    expect run_command("--pitch").exit_code == 2
  })
}

test "rows that can't be written exit with 3" with scenarios {
  with_tool(() => {
    process = start_command("in")
    process.close_output()
    expect process.wait_for_exit(1m) == 3
  })
}

test "damaged input doesn't crash or hang the program" (changes: List<(u16, u8)>, size: u8) {
  var input = report.repeat(3).into_bytes()
  for (position, byte) in changes { input[Int(position) % input.size] = byte }
  input.truncate(size)
  _ = tasks.isolated(
    limits: tasks.Limits { cpu: :total(1s), memory: 1 << 28 },
    () => catch_all(input).needs_a_look,
  )
}

// Single bytes seldom spell a label, a leader or a rule, so these streams are made of scraps.
table Scrap  | text: Str {
  word       | "Room"
  subtotal   | "SUBTOTAL"
  total      | "TOTAL"
  spaced     | "T O T A L"
  grand      | "G R A N D"
  page       | "PAGE 2"
  page_total | "PAGE TOTAL"
  for_page   | "T O T A L F O R P A G E"
  carried    | "Carried forward"
  brought    | "brought forward"
  to_page    | " to page "
  footer     | "Continued on next page"
  continued  | "(cont)"
  amount     | "4.00"
  largest    | "9999999999999999.99"
  whole      | "12"
  dollar     | "$"
  minus      | "-"
  bracket    | "("
  stars      | "**"
  currency   | "USD"
  credit     | "CR"
  dot        | "."
  dots       | "..."
  rule       | "----"
  underscore | "_"
  underline  | "____"
  accent     | "\u{e9}"
  space      | " "
  gap        | "   "
  back       | "\x08"
  again      | "\r"
  tab        | "\t"
  condensed  | "\x1bP\x11"
  reset      | "\x1b@"
  nudge      | "\x1b\\\x04\0"
  far_right  | "\x1b$\x10\x06"
  form_feed  | "\x0c"
  heading    | "\nROOM  ITEM      AMOUNT\n----  --------  ------\n"
}

test "no jumble of scraps crashes the program" (
  lines: List<List<Scrap>>,
  has_heading: Bool,
  skipped: List<Scrap>,
) {
  texts = lines.map(scraps => scraps.map(scrap => scrap.text).join(""))
  stream = "{if has_heading { Scrap.heading.text } else { "" }}{texts.join("\n")}"
  skipping = catch_all(stream, skipped: skipped.map(scrap => "{scrap.text}"))
  for caught in [catch_all(stream), skipping] {
    tags = caught.messages.lines().map(message => message.cut(' ').0)
    expect caught.needs_a_look == (tags.has("DIFFERS") or tags.has("PROBLEM"))
  }
}

const journal_header = "Section,ROOM,GUEST,DESCRIPTION,AMOUNT\n"
const journal_titles = """
  ROOM  GUEST       DESCRIPTION                     AMOUNT
  ----  ----------  --------------------------  ----------
  """

fn journal_heading(page: Int) -> Text {
  "RUNWAY INN      NIGHT AUDIT JOURNAL      07JAN27  PAGE {page}\n\n{journal_titles}\n"
}

// Runs the command on the bodies of a journal's pages.
fn expect_journal(pages: [Str], exit_code: Int, expected_rows: [Str], message: Str) {
  var input = ""
  for index, page in pages {
    if index > 0 { input.add("\x0c") }
    input.add("{journal_heading(index + 1)}{page}\n")
  }

  expect_run(input, exit_code, journal_sheet(expected_rows), message)
}

fn journal_sheet(expected_rows: [Str]) -> Text { "{journal_header}{expected_rows.join("\n")}\n" }

fn expect_run(input: Str, exit_code: Int, sheet: Str, message: Str, options: Str = "") {
  with_tool(() => {
    result = run_command(options, input: input)
    expect result.stdout == sheet
    expect result.exit_code == exit_code
    expect result.stderr.contains(message)
  })
}

test "a spaced-out subtotal that's a cent out differs" with scenarios {
  page = """
    0412  OKAFOR      King room                       129.00
    0518  LI          Day room                         80.00
    S U B T O T A L                                   209.01
    """
  expected = [",0412,OKAFOR,King room,129.00", ",0518,LI,Day room,80.00"]
  expect_journal([page], 1, expected, "209.01 is 0.01 too high")
}

test "spaced-out totals agree, and other spaced letters stay as printed" with scenarios {
  page = """
    0412  OKAFOR      King room                       129.00
    0518  LI          Day room                         80.00
                      S u b t o t a l                 209.00
    0233  TANAKA      Salons A B C, wait...            40.00
    S U B T O T A L                                    40.00

    G R A N D   T O T A L                             249.00
    """
  expected = [
    ",0412,OKAFOR,King room,129.00",
    ",0518,LI,Day room,80.00",
    ",0233,TANAKA,\"Salons A B C, wait...\",40.00",
  ]
  expect_journal([page], 0, expected, "249.00 is the sum of 3 rows")
}

test "an indented subtotal that's joined to its figure by dots is checked" with scenarios {
  page = """
    0233  TANAKA      Dinner                           40.00
          Subtotal.....................................40.01
    """
  expect_journal([page], 1, [",0233,TANAKA,Dinner,40.00"], "40.01 is 0.01 too high")
}

test "dots may lead up to an entry's amount, or to a subtotal's from the margin" with scenarios {
  page = """
    0412  OKAFOR      King room                       129.00
    0518  LI          Day room.........................80.00
    Subtotal.........................................$209.00
    """
  expected = [",0412,OKAFOR,King room,129.00", ",0518,LI,Day room,80.00"]
  expect_journal([page], 0, expected, "$209.00 is the sum of 2 rows")
}

test "a bold caption above a footer names the next page's rows" with scenarios {
  subtotal = each("                  Subtotal                        129.00\n", "")
  first = """
    ROOMS\rROOMS
    0412  OKAFOR      King room                       129.00
    {subtotal}
    RESTAURANT\rRESTAURANT

                      Continued on next page
    """
  second = """
    0233  TANAKA      Dinner                           40.00
                      Subtotal                         40.00
    """
  expected = ["ROOMS,0412,OKAFOR,King room,129.00", "RESTAURANT,0233,TANAKA,Dinner,40.00"]
  expect_journal([first, second], 0, expected, "40.00 is the sum of 1 row")
}

test "the footer stays out of the entry that it's printed straight under" with scenarios {
  first = """
    0412  OKAFOR      King room, crew                 129.00
                      Continued on next page
    """
  second = "                  rate\n                  Subtotal                        129.00"
  expect_journal([first, second], 0, [",0412,OKAFOR,\"King room, crew rate\",129.00"], "OK")
}

const split_rows = ",0412,OKAFOR,\"King room, crew rate\",129.00\n,0518,LI,Day room,80.00\n"

test "a banner that's ruled off above the time of printing isn't a table" with scenarios {
  banner = "RUNWAY INN      NIGHT AUDIT JOURNAL      ACCOUNTS\n{"=".repeat(56)}"
  input = """
    {banner}
    Printed 07JAN27   03:12   by ANN

    {journal_titles}
    0412  OKAFOR      King room, crew                 129.00
    \x0c{banner}
    Printed 07JAN27   03:13   by ANN

    {journal_titles}
                      rate
    0518  LI          Day room                         80.00
                      Subtotal                        209.00

    """
  expect_run(input, 0, "{journal_header}{split_rows}", "NOTE")
}

test "an underlined banner isn't a table on continuous paper, but one room is" with scenarios {
  name = "RUNWAY INN      NIGHT AUDIT JOURNAL      ACCOUNTS"
  banner = "{name}\r______ ___      _____ _____ _______      ________"
  input = """
    {banner}
    Printed 07JAN27   03:12   by ANN

    ROOM  STATUS        REASON
    ----  ------------  ------------
    0101  Out of order  Leaking tap

    {journal_titles}
    0412  OKAFOR      King room, crew                 129.00


    {banner}
    Printed 07JAN27   03:13   by ANN

    {journal_titles}
                      rate
    0518  LI          Day room                         80.00
                      Subtotal                        209.00

    """
  rooms = "Section,ROOM,STATUS,REASON\n,0101,Out of order,Leaking tap\n"
  expect_run(input, 0, "{rooms}\n{journal_header}{split_rows}", "OK")
}

test "a total after other text is checked, and an entry that says total isn't" with scenarios {
  page = """
    0412  OKAFOR      King room                       129.00
    0412  OKAFOR      Day room                         80.00
          OKAFOR      Total charges                   209.01
    0233  TANAKA      Total spa day                    40.00
    0233  TANAKA      Gratuity, 18% of
                      the total bill                    7.20
                      Rooms total due                  47.20
    """
  expected = [
    ",0412,OKAFOR,King room,129.00",
    ",0412,OKAFOR,Day room,80.00",
    ",0233,TANAKA,Total spa day,40.00",
    ",0233,TANAKA,\"Gratuity, 18% of the total bill\",7.20",
  ]
  expect_journal([page], 1, expected, "DIFFERS page 1, line 7")
}

test "a bold entry keeps its charge when its description wraps onto a number" with scenarios {
  (first, second, subtotal) = (
    "0518  LI          Transfer from folio",
    "                  88213                            80.00",
    "                                                  249.00",
  )
  page = """
    0412  OKAFOR      King room                       129.00
    {first}\r{first}
    {second}\r{second}
    0233  TANAKA      Dinner                           40.00
    0233  TANAKA      Free upgrade
    {subtotal}\r{subtotal}
    """
  expected = [
    ",0412,OKAFOR,King room,129.00",
    ",0518,LI,Transfer from folio 88213,80.00",
    ",0233,TANAKA,Dinner,40.00",
    ",0233,TANAKA,Free upgrade,",
  ]
  expect_journal([page], 0, expected, "249.00 is the sum of 4 rows")
}

test "a line that says where a page carries on from is passed over" with scenarios {
  first = "ROOMS\n0412  OKAFOR      King room, crew                 129.00"
  second = "                  Continued from previous page\n                  rate"
  third = """
    ROOMS - CONTINUED FROM PAGE 2\rROOMS - CONTINUED FROM PAGE 2
    0518  LI          Day room                         80.00
                      Subtotal                        209.00
    """
  expected = ["ROOMS,0412,OKAFOR,\"King room, crew rate\",129.00", "ROOMS,0518,LI,Day room,80.00"]
  expect_journal([first, second, third], 0, expected, "209.00 is the sum of 2 rows")
}

test "a number that ends a total's label isn't checked" with scenarios {
  page = """
    Subtotal for cashier 12                             0.00
    0412  OKAFOR                                      129.00
    0412  OKAFOR                                        9.00
    Total for room number 0412                        138.00
    """
  expected = [",0412,OKAFOR,,129.00", ",0412,OKAFOR,,9.00"]
  expect_journal([page], 0, expected, "Total for room number 0412, AMOUNT: 138.00 is the sum")
}

test "a number that's set apart from the label is checked, under a blank column" with scenarios {
  input = """
    RUNWAY INN   PAGE 1

    ROOM  GUEST         NIGHTS   AMOUNT
    ----  ------------  ------  -------
    0101  LI                      10.00
          Subtotal           3    10.00

    """
  expect_run(input, 1, "Section,ROOM,GUEST,NIGHTS,AMOUNT\n,0101,LI,,10.00\n", "DIFFERS")
}

test "a banner's date stays out of the rows when the line below it changes" with scenarios {
  input = """
                        07JAN27
                        LATE SHIFT
                        RUNWAY INN   PAGE 1

    {journal_titles}
    0412  OKAFOR      King room, crew                 129.00
                        07JAN27
                        NIGHT SHIFT
                        RUNWAY INN   PAGE 2

    {journal_titles}
                      rate
    0518  LI          Day room of                      80.00
                        06JAN27
                      Subtotal                        209.00

    """
  expect_run(
    input,
    0,
    "{journal_header}{split_rows.replace("Day room", "Day room of 06JAN27")}",
    "OK",
  )
}

test "an entry wraps past an amount that's carried and brought forward" with scenarios {
  first = """
    ROOMS\rROOMS
    0412  OKAFOR      King room                       129.00
    0518  LI          Day room for delayed             80.00
                                                  ----------
                      Carried forward                 209.00
                      Continued on next page
    """
  second = """
                      Brought forward                 209.00

                      flight LH401
    0233  TANAKA      Dinner                           40.00
                      Subtotal                        249.00
    """
  expected = [
    "ROOMS,0412,OKAFOR,King room,129.00",
    "ROOMS,0518,LI,Day room for delayed flight LH401,80.00",
    "ROOMS,0233,TANAKA,Dinner,40.00",
  ]
  expect_journal([first, second], 0, expected, "Brought")
}

test "a page total counts a split entry's amount where it's printed" with scenarios {
  first = """
    ROOMS\rROOMS
    0412  OKAFOR      King room                       129.00
                      Subtotal                        129.00
    RESTAURANT\rRESTAURANT
    0233  TANAKA      Dinner                           40.00
    0518  LI          Dinner for the

    PAGE TOTAL                                        169.00\rPAGE TOTAL                                        169.00
    """
  second = """
                      late crew                        80.00
                      Subtotal                        120.00
    GRAND TOTAL                                       249.00
    PAGE TOTAL                                         80.00\rPAGE TOTAL                                         80.00
    """
  expected = [
    "ROOMS,0412,OKAFOR,King room,129.00",
    "RESTAURANT,0233,TANAKA,Dinner,40.00",
    "RESTAURANT,0518,LI,Dinner for the late crew,80.00",
  ]
  expect_journal([first, second], 0, expected, "OK")
}

test "a missing page shows at the next amount brought forward" with scenarios {
  first = """
    0412  OKAFOR      King room                       129.00
    0518  LI          Day room                         80.00
    Carried forward to page 2                         209.00
    """
  second = """
    Brought forward from page 2                       249.00
    0301  SMITH       Parking                          15.00
    """
  expected = [
    ",0412,OKAFOR,King room,129.00",
    ",0518,LI,Day room,80.00",
    ",0301,SMITH,Parking,15.00",
  ]
  input = "{journal_heading(1)}{first}\n\x0c{journal_heading(3)}{second}\n"
  expect_run(input, 1, journal_sheet(expected), "DIFFERS")
}

test "--carry-subtotals checks a carried amount against its section" with scenarios {
  first = """
    ROOMS\rROOMS
    0412  OKAFOR      King room                       129.00
    0518  LI          Day room                         80.00
                      Subtotal                        209.00
    RESTAURANT\rRESTAURANT
    0233  TANAKA      Dinner                           40.00
                      Carried forward                  40.00
    """
  second = """
                      Brought forward                  40.00
    0301  SMITH       Lunch                            15.00
                      Subtotal                         55.00
    GRAND TOTAL                                       264.00
    """
  expected = [
    "ROOMS,0412,OKAFOR,King room,129.00",
    "ROOMS,0518,LI,Day room,80.00",
    "RESTAURANT,0233,TANAKA,Dinner,40.00",
    "RESTAURANT,0301,SMITH,Lunch,15.00",
  ]
  input = "{journal_heading(1)}{first}\n\x0c{journal_heading(2)}{second}\n"
  expect_run(input, 0, journal_sheet(expected), "Carried", options: "--carry-subtotals")
}

test "page lines come in either order on continuous paper" with scenarios {
  first = """
    ROOMS\rROOMS
    0412  OKAFOR      King room                       129.00
                      Subtotal                        129.00
    RESTAURANT\rRESTAURANT
    0233  TANAKA      Dinner                           40.00
    Total for page 1                                  169.00
    Carried forward...................................169.00
    """
  second = """
    Brought forward...................................169.00
    0301  SMITH       Lunch                            15.00
    SUBTOTAL CARRIED FORWARD                           55.00
    Total for page 2                                   15.00
    """
  third = """
    SUBTOTAL BROUGHT FORWARD                           55.00
    0518  LI          Dinner                           80.00
                      Subtotal                        135.00
    Total for page 3                                   80.00
    """
  expected = [
    "ROOMS,0412,OKAFOR,King room,129.00",
    "RESTAURANT,0233,TANAKA,Dinner,40.00",
    "RESTAURANT,0301,SMITH,Lunch,15.00",
    "RESTAURANT,0518,LI,Dinner,80.00",
  ]
  input = "{journal_heading(1)}{first}\n\n\n{journal_heading(2)}{second}\n\n\n{journal_heading(3)}{third}\n"
  expect_run(input, 0, journal_sheet(expected), "OK")
}

test "a spaced-out page total that's a cent out differs" with scenarios {
  first = """
    ROOMS\rROOMS
    0412  OKAFOR      King room                       129.00
    0518  LI          Day room                         80.00
    P A G E   T O T A L                               209.01
    """
  second = """
    0233  TANAKA      Dinner                           40.00
                      Subtotal                        249.00
    P A G E   T O T A L                                40.00
    """
  expected = [
    "ROOMS,0412,OKAFOR,King room,129.00",
    "ROOMS,0518,LI,Day room,80.00",
    "ROOMS,0233,TANAKA,Dinner,40.00",
  ]
  expect_journal([first, second], 1, expected, "DIFFERS")
}

test "an opening balance is a row, and a closing one is checked" with scenarios {
  page = """
                      Balance brought forward         300.00
    0412  OKAFOR      King room                       129.00
                      B/F                              12.00
    0412  OKAFOR      Deposit carried forward          50.00
                      Balance carried forward         491.00
    """
  expected = [
    ",,,Balance brought forward,300.00",
    ",0412,OKAFOR,King room,129.00",
    ",,,B/F,12.00",
    ",0412,OKAFOR,Deposit carried forward,50.00",
  ]
  expect_journal([page], 0, expected, "OK")
}

test "a report that ends with an amount carried forward is incomplete" with scenarios {
  page = """
    0412  OKAFOR      King room                       129.00
    0518  LI          Day room                         80.00
                      Carried forward                 209.00
    PAGE TOTAL                                        209.00
    """
  expected = [",0412,OKAFOR,King room,129.00", ",0518,LI,Day room,80.00"]
  input = "{journal_heading(1)}{page}\n\x0c"
  expect_run(input, 1, journal_sheet(expected), "PROBLEM")
}

const late_posting = """
  ROOMS
  0412  OKAFOR      King room                       129.00
  ** late posting **
  0518  LI          Day room                         80.00
                    Subtotal                        209.00

  """
const room_rows = "ROOMS,0412,OKAFOR,King room,129.00\nROOMS,0518,LI,Day room,80.00\n"

test "a remark that's skipped names no section and starts no subtotal again" with scenarios {
  input = "{journal_heading(1)}{late_posting}"
  expect_run(input, 0, "{journal_header}{room_rows}", "OK", options: "--skip 'late posting'")
}

test "an entry wraps past footers that are skipped" with scenarios {
  footer = "\nCONFIDENTIAL\rCONFIDENTIAL\nNA101   Printed 07JAN27 03:12   by ANN\n\x0c"
  first = "ROOMS\rROOMS\n0412  OKAFOR      King room at the                129.00\n{footer}"
  second = """
                      crew rate
    0518  LI          Day room                         80.00
                      Subtotal                        209.00
    {footer.replace("03:12", "03:13")}
    """
  input = "{journal_heading(1)}{first}{journal_heading(2)}{second}"
  sheet = "{journal_header}{room_rows.replace("King room", "King room at the crew rate")}"
  expect_run(input, 0, sheet, "OK", options: "--skip confidential --skip 'NA101 printed'")
}

test "a line is skipped whatever its type, capitals and gaps" with scenarios {
  input = """
    {journal_heading(1)}0412  OKAFOR      King room at the
                      _\x08a_\x08s_\x08k the\t\tDUTY manager
                      crew rate                       129.00
    0518  LI          Day room                         80.00
                      Subtotal                        209.00

    """
  expected = [",0412,OKAFOR,King room at the crew rate,129.00", ",0518,LI,Day room,80.00"]
  expect_run(input, 0, journal_sheet(expected), "OK", options: "--skip ' Ask  THE duty '")
}

test "a wrong subtotal still differs below a line that's skipped" with scenarios {
  page = late_posting.replace("Day room     ", "Late checkout").replace("209.00", "209.01")
  sheet = "{journal_header}{room_rows.replace("Day room", "Late checkout")}"
  message = "DIFFERS page 1, line 9"
  expect_run("{journal_heading(1)}{page}", 1, sheet, message, options: "--skip '** late'")
}

test "a form feed that ends a skipped line still ends the page" with scenarios {
  input = """
    {journal_heading(1)}0412  OKAFOR      King room                       129.00
                      Subtotal                        129.00
    0518  LI          Day room                         80.00

    PAGE TOTAL                                        209.00
    Carried forward                                    80.00

                      Auditor signature\x0c{journal_heading(2)}Brought forward                                    80.00
    0233  TANAKA      Dinner                           40.00
                      Subtotal                        120.00
    PAGE TOTAL                                         40.00

    """
  expected = [
    ",0412,OKAFOR,King room,129.00",
    ",0518,LI,Day room,80.00",
    ",0233,TANAKA,Dinner,40.00",
  ]
  options = "--carry-subtotals --skip signature"
  expect_run(input, 0, journal_sheet(expected), "Brought", options)
}

test "--skip has no wildcards" with scenarios {
  input = "{journal_heading(1)}{late_posting.replace("** late posting **", "Late posting")}"
  expected = ["ROOMS,0412,OKAFOR,King room,129.00", "Late posting,0518,LI,Day room,80.00"]
  expect_run(input, 1, journal_sheet(expected), "DIFFERS", options: "--skip 'late*posting'")
}

test "--skip needs some text" with scenarios {
  input = """
    {journal_heading(1)}0412  OKAFOR      King room                       129.00
                      Subtotal                        129.00

    """
  options = "{each("", "--bom ")}--skip 'late posting' --skip {each("'  '", "''", "'\t'", "")}"
  expect_run(input, 2, "", "--skip", options)
}

test "a text that's skipped may start with dashes, or match nothing" with scenarios {
  with_tool(() => {
    result = run_command("--skip '-- end --' --skip nothing", input: "{report}--- END ---\n")
    expect result == CommandResult { stdout: rows, stderr: summary }
  })
}

const bare_titles = "ROOM  GUEST       DESCRIPTION                     AMOUNT"
const refund_row = `"","0412","OKAFOR","Refund","-20.00"`

test "a refund keeps a sign that's left of its underlined title" with scenarios {
  input = """
    RUNWAY INN      NIGHT AUDIT JOURNAL      07JAN27  PAGE 1

    {bare_titles}\r____  _____       ___________                     ______
    0412  OKAFOR      King room                   $   129.00
    0412  OKAFOR      Refund                      -$   20.00
                      Subtotal                    $   149.00

    """
  expected = [",0412,OKAFOR,King room,129.00", refund_row]
  expect_run(input, 1, journal_sheet(expected), "40.00 too high")
}

test "so it does under one unbroken rule, and a dash after a word stays" with scenarios {
  input = """
    RUNWAY INN      NIGHT AUDIT JOURNAL      07JAN27  PAGE 1

    {bare_titles}
    --------------------------------------------------------
    0412  OKAFOR      King room, crew -               129.00
                      two nights
                      Subtotal                        129.00
    0412  OKAFOR      Refund                      -    20.00
                      Subtotal                    (   20.00)

    """
  expected = [`"","0412","OKAFOR","King room, crew - two nights","129.00"`, refund_row]
  expect_run(input, 0, journal_sheet(expected), "2 totals agree")
}

const two_rooms = """
  0412  OKAFOR      King room                       129.00
  0518  LI          Day room                         80.00
  """
const two_rows: List<Text> = [",0412,OKAFOR,King room,129.00", ",0518,LI,Day room,80.00"]

test "stars beside a total's figure are only a mark, with a label or without" with scenarios {
  figure = "                                                  209.01*"
  page = """
    {two_rooms}
                                                  ----------
    {figure}\r{figure}
    0233  TANAKA      Dinner                           40.00
                      Subtotal                         40.00 *
                      GRAND TOTAL                     249.00
    """
  expected = two_rows + [",0233,TANAKA,Dinner,40.00"]
  expect_journal([page], 1, expected, "2 totals agree, 1 differs, 0 other problems")
}

test "an unlabeled subtotal is checked in the first column" with scenarios {
  input = """
    RUNWAY INN      NIGHT AUDIT JOURNAL      07JAN27  PAGE 1

        AMOUNT  GUEST       DESCRIPTION
    ----------  ----------  -----------
        129.00  OKAFOR      King room
         80.00  LI          Day room
    ----------
        209.01\r    209.01

    """
  sheet = "Section,AMOUNT,GUEST,DESCRIPTION\n,129.00,OKAFOR,King room\n,80.00,LI,Day room\n"
  expect_run(input, 1, sheet, "0.01 too high")
}

test "a total at the margin isn't a row for having a currency beside its figure" with scenarios {
  page = """
    {two_rooms}
    TOTAL ROOMS                                  USD  209.01
    """
  expect_journal([page], 1, two_rows, "PROBLEM")
}

test "skipping a wrapped total's label is a problem" with scenarios {
  input = """
    {journal_heading(1)}{two_rooms}
                      Subtotal for cashier
                      ANN                             209.01

    """
  sheet = journal_sheet(two_rows + [",,,ANN,209.01"])
  expect_run(input, 1, sheet, "PROBLEM", options: "--skip cashier")
}

test "so is skipping its figure" with scenarios {
  input = """
    {journal_heading(1)}{two_rooms}
                      Subtotal with
                      late postings                   209.01

    """
  sheet = journal_sheet([two_rows[0], ",0518,LI,Day room Subtotal with,80.00"])
  expect_run(input, 1, sheet, "PROBLEM", options: "--skip 'late posting'")
}

test "a total whose figure is stars isn't skipped" with scenarios {
  input = """
    {journal_heading(1)}{two_rooms}
                      Subtotal                       *******

    """
  expect_run(input, 1, journal_sheet(two_rows), "can't be read", options: "--skip '***'")
}

test "a ruled banner isn't a table when only some pages have a number at the foot" with scenarios {
  heading =
    "RUNWAY INN    NIGHT AUDIT    JOURNAL\n{"=".repeat(36)}\nRun 1   by ANN\n{journal_titles}"
  input = """
    {heading}
    0412  OKAFOR      King room                       129.00

                    Page 1
    {heading}
    0518  LI          Day room                         80.00
    {heading}
    0233  TANAKA      Dinner                           40.00
    Subtotal                                          249.00

    """
  expect_run(input, 0, journal_sheet(two_rows + [",0233,TANAKA,Dinner,40.00"]), "OK")
}
