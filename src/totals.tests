import ./printing { catch_all }

const heading = """
  ROOM  ITEM            NTS    DEBIT    CREDIT
  ----  --------------  ---  -------  --------

  """

const room = "0412  Room              2   200.10"
const cash = "0412  Cash                            50.00CR"

// The messages without their places, or the summary.
fn checks_of(body: [Str]) -> List<Text> {
  lines = catch_all(heading + body.map(line => "{line}\n").join("")).messages.lines().map(line => {
    (start, rest) = line.cut(':')
    if rest is some(message) { "{start.cut(' ').0}{message}" } else { "{line}" }
  })

  copy lines[..lines.size - 1]
}

fn tags_of(body: [Str]) -> Text { checks_of(body).map(check => check.cut(' ').0).join(" ") }

test "each figure of a subtotal is checked" {
  expect checks_of([room, room, cash, "      Subtotal          4   400.19    (49.99)"]) == [
    "OK Subtotal, NTS: 4 is the sum of 3 rows",
    "DIFFERS Subtotal, DEBIT: 400.19 is 0.01 too low, as the sum of 3 rows is 400.20",
    "DIFFERS Subtotal, CREDIT: (49.99) is 0.01 too high, as the sum of 3 rows is -50.00",
  ]
}

test "each level of total covers its own rows" {
  expect checks_of([
    room,
    "SUBTOTAL                    200.10",
    room,
    "SUBTOTAL                    200.10",
    "TOTAL EAST WING             400.20",
    room,
    "TOTAL WEST WING             200.10",
    "SPA",
    "TOTAL SPA                     0.00",
    "TOTAL                       600.30",
    room,
    "GRAND TOTAL                 800.40",
    room,
    "GRAND TOTAL                 200.10",
  ]).map(check => check.cut(' ').0) == List.filled(8, "OK")
}

test "a subtotal covers only its own section, and other rows are pointed out" {
  expect checks_of([room, "BAR", room, "SUBTOTAL                    200.10"]) == [
    "OK SUBTOTAL, DEBIT: 200.10 is the sum of 1 row",
    "NOTE    no total covers 1 row under ROOM, ITEM, NTS, DEBIT, CREDIT",
  ]
}

test "a wrong subtotal doesn't spoil the total after it" {
  expect tags_of([room, "SUBTOTAL                    200.11", "TOTAL                       200.10"])
    == "DIFFERS OK"
}

test "a subtotal is checked wherever the page breaks" {
  top = each("\x0c", "\x0c{heading}", heading)
  expect tags_of([room, "{top}{room}", "{top}SUBTOTAL                    400.21"]) == "DIFFERS"
}

test "a subtotal after an entry without an amount isn't taken for that entry's" {
  expect tags_of([room, "0413  Upgrade", "      Total rooms           200.11"]) == "DIFFERS"
}

test "an amount by itself is a subtotal, if it's set apart" {
  amount = "                            200.11"
  subtotal = each("                           -------\n{amount}", "{amount}\r{amount}")
  expect checks_of([room, subtotal])
    == ["DIFFERS (no label), DEBIT: 200.11 is 0.01 too high, as the sum of 1 row is 200.10"]
  expect tags_of([room, amount, "SUBTOTAL                    400.21"]) == "OK"
}

test "a label may come close to its figure" {
  label = each("SUBTOTAL OF EVERYTHING HERE 200.11", "                      TOTAL 200.11")
  expect tags_of([room, label]) == "DIFFERS"
}

test "a total that can't be checked is a problem" {
  expect checks_of([room, "SUBTOTAL                   {each("*******", " 2O0.10", " 200,10")}"])[0]
    .ends_with("can't be read")
  expect checks_of(["0412  Room                   N/C", "SUBTOTAL                      0.00"])
    == ["PROBLEM SUBTOTAL, DEBIT: 0.00 can't be checked, as a row can't be read"]
  expect checks_of([room, each("SUBTOTAL", "      Total 200.10", "TOTAL ROOMS")])[0]
    .starts_with("PROBLEM a total has no figure")
}

test "a figure that's left out is pointed out" {
  expect checks_of([room, cash, "SUBTOTAL                    200.10"])[1]
    == "NOTE SUBTOTAL, CREDIT: nothing is printed, and the sum of 2 rows is -50.00"
}

test "a description or a caption that says total isn't one" {
  wrap = each("total", "total due 9.00", "subtotal wrong")
  caught = catch_all("{heading}ROOM TOTALS\n{room}\n      {wrap}\n")
  expect caught.rows.lines()[1] == "ROOM TOTALS,0412,Room {wrap},2,200.10,"
  expect not caught.needs_a_look
}
