// These tests run the real main on a simulated machine. They try its options, its exit codes and
// damaged input.
import tasks
import server/scenarios { CommandResult, run_command, start_command }
import ./printing { catch_all }

const report =
  "HOTEL\x1bD\x06\0\nROOM\t\x1bP\x0cAMOUNT\r\x1b@____  _____\n0412  4\x084.00\nTOTAL 4.00\n\x0c"

const rows = "Section,ROOM,AMOUNT\n,0412,4.00\n"
const summary = """
  OK      page 1, line 4: TOTAL, AMOUNT: 4.00 is the sum of 1 row
  1 row, 1 total agrees, 0 differ, 0 other problems

  """

fn with_tool(scene: fn()) {
  scenarios.run(main, autostart: false, files: [("in", report)], scene)
}

test "the stream comes from a file or from standard input" with scenarios {
  with_tool(() => {
    expected = CommandResult { stdout: rows, stderr: summary }
    expect run_command("in") == expected
    expect run_command("", input: report) == expected
    expect run_command("-", input: report) == expected
    expect run_command("in --bom") == CommandResult { ..expected, stdout: "\u{feff}{rows}" }
  })
}

test "a total that's a cent out exits with 1" with scenarios {
  with_tool(() => {
    result = run_command("", input: report.replace("TOTAL 4.00", "TOTAL 4.01"))
    expect result.exit_code == 1 and result.stdout == rows
    expect result.stderr.starts_with("DIFFERS page 1, line 4: TOTAL, AMOUNT: 4.01 is 0.01 too high")
  })
}

test "a problem exits with 1, and the rows still come out" with scenarios {
  with_tool(() => {
    result = run_command("", input: "{report}\x1b")
    expect result.exit_code == 1 and result.stdout == rows
    expect result.stderr.contains("page 2, line 1: the stream ends inside a control code")
    expect run_command("").exit_code == 1
  })
}

test "a missing file or a wrong option exits with 2" with scenarios {
  with_tool(() => {
    expect run_command("x")
      == CommandResult { exit_code: 2, stderr: "catcher: \"x\": no such file or folder\n" }
    expect run_command("--pitch").exit_code == 2
  })
}

test "rows that can't be written exit with 3" with scenarios {
  with_tool(() => {
    process = start_command("in")
    process.close_output()
    expect process.wait_for_exit(1m) == 3
  })
}

test "a missing file is named, and gives no rows" with scenarios {
  expect_run("", 2, "", "missing.prn", options: "missing.prn")
}

test "a report without column titles is a problem, and gives no rows" with scenarios {
  input = "{journal_banner(1)}\n\nNo postings tonight\n\x0c"
  expect_run(input, 1, "", "no column titles were found")
}

test "--bom starts a sheet that has plain amounts and no formula" with scenarios {
  capture = """
    {journal_heading(1)}0412  SMYTHE-     Late check-                  $1,045.50
          JONES       out
    0518  =1+1        NO_SHOW fee                      80.00
    0412  OKAFOR      Refund                         20.00CR
    0412  OKAFOR      Refund                           5.00-
    0412  OKAFOR      Refund                          (0.50)
                      Subtotal                      1,100.00

    """
  sheet = journal_sheet([
    ",0412,SMYTHE-JONES,Late check-out,1045.50",
    `"","0518","'=1+1","NO_SHOW fee","80.00"`,
    `"","0412","OKAFOR","Refund","-20.00"`,
    `"","0412","OKAFOR","Refund","-5.00"`,
    `"","0412","OKAFOR","Refund","-0.50"`,
  ])
  scenarios.run(main, autostart: false, files: [("night.prn", capture)], () => {
    result = run_command("night.prn --bom")
    expect result.exit_code == 0 and result.stdout == "\u{feff}{sheet}"
    expect result.stderr.contains("1,100.00 is the sum of 5 rows")
  })
}

test "--skip needs some text" with scenarios {
  input = """
    {journal_heading(1)}0412  OKAFOR      King room                       129.00
                      Subtotal                        129.00

    """
  options = "{each("", "--bom ")}--skip 'late posting' --skip {each("'  '", "''", "'\t'", "")}"
  expect_run(input, 2, "", "--skip", options)
}

test "a text that's skipped may start with dashes, or match nothing" with scenarios {
  with_tool(() => {
    result = run_command("--skip '-- end --' --skip nothing", input: "{report}--- END ---\n")
    expect result == CommandResult { stdout: rows, stderr: summary }
  })
}

test "damaged input doesn't crash or hang the program" (changes: List<(u16, u8)>, size: u8) {
  var input = report.repeat(3).into_bytes()
  for (position, byte) in changes { input[Int(position) % input.size] = byte }
  input.truncate(size)
  _ = tasks.isolated(
    limits: tasks.Limits { cpu: :total(1s), memory: 1 << 28 },
    () => catch_all(input).needs_a_look,
  )
}

// Single bytes seldom spell a label, a leader or a rule, so these streams are made of scraps.
table Scrap  | text: Str {
  word       | "Room"
  subtotal   | "SUBTOTAL"
  total      | "TOTAL"
  spaced     | "T O T A L"
  grand      | "G R A N D"
  page       | "PAGE 2"
  page_total | "PAGE TOTAL"
  for_page   | "T O T A L F O R P A G E"
  carried    | "Carried forward"
  brought    | "brought forward"
  to_page    | " to page "
  footer     | "Continued on next page"
  continued  | "(cont)"
  amount     | "4.00"
  largest    | "9999999999999999.99"
  whole      | "12"
  dollar     | "$"
  minus      | "-"
  bracket    | "("
  stars      | "**"
  currency   | "USD"
  credit     | "CR"
  dot        | "."
  dots       | "..."
  rule       | "----"
  underscore | "_"
  underline  | "____"
  accent     | "\u{e9}"
  space      | " "
  gap        | "   "
  back       | "\x08"
  again      | "\r"
  tab        | "\t"
  condensed  | "\x1bP\x11"
  reset      | "\x1b@"
  nudge      | "\x1b\\\x04\0"
  far_right  | "\x1b$\x10\x06"
  form_feed  | "\x0c"
  heading    | "\nROOM  ITEM      AMOUNT\n----  --------  ------\n"
}

test "no jumble of scraps crashes the program" (
  lines: List<List<Scrap>>,
  has_heading: Bool,
  skipped: List<Scrap>,
) {
  texts = lines.map(scraps => scraps.map(scrap => scrap.text).join(""))
  stream = "{if has_heading { Scrap.heading.text } else { "" }}{texts.join("\n")}"
  skipping = catch_all(stream, skipped: skipped.map(scrap => "{scrap.text}"))
  for caught in [catch_all(stream), skipping] {
    tags = caught.messages.lines().map(message => message.cut(' ').0)
    expect caught.needs_a_look == (tags.has("DIFFERS") or tags.has("PROBLEM"))
  }
}

// The rest is for the tests in journals/, which run the command on sample reports.

pub const journal_header = "Section,ROOM,GUEST,DESCRIPTION,AMOUNT\n"

pub const journal_titles = """
  ROOM  GUEST       DESCRIPTION                     AMOUNT
  ----  ----------  --------------------------  ----------
  """

fn journal_banner(page: Int) -> Text {
  "RUNWAY INN      NIGHT AUDIT JOURNAL      07JAN27  PAGE {page}"
}

pub fn journal_heading(page: Int) -> Text { "{journal_banner(page)}\n\n{journal_titles}\n" }

// Runs the command on the bodies of a journal's pages.
pub fn expect_journal(pages: [Str], exit_code: Int, expected_rows: [Str], message: Str) {
  var input = ""
  for index, page in pages {
    if index > 0 { input.add("\x0c") }
    input.add("{journal_heading(index + 1)}{page}\n")
  }

  expect_run(input, exit_code, journal_sheet(expected_rows), message)
}

pub fn journal_sheet(expected_rows: [Str]) -> Text {
  "{journal_header}{expected_rows.join("\n")}\n"
}

pub fn expect_run(input: Str, exit_code: Int, sheet: Str, message: Str, options: Str = "") {
  with_tool(() => {
    result = run_command(options, input: input)
    expect result.stdout == sheet
    expect result.exit_code == exit_code
    expect result.stderr.contains(message)
  })
}

pub const two_rooms = """
  0412  OKAFOR      King room                       129.00
  0518  LI          Day room                         80.00
  """

pub const two_rows: List<Text> = [",0412,OKAFOR,King room,129.00", ",0518,LI,Day room,80.00"]
