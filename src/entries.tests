import ./printing { catch_all, rows_of, rule, titles }

const heading = "HARBOR HOTEL\n{titles}{rule}"

fn report(body: [Str]) -> Text { heading + body.map(line => "{line}\n").join("") }

test "a wrapped entry is one row, even across a page heading" {
  page_break = each("", "\x0c{heading}", "\n\n{heading}\n")
  expect rows_of(report([
    "0412  SMYTHE-   Late check-   1,045.00",
    "{page_break}      JONES     out, flight -",
    "                see 129.00",
    "0413  LI        Refund                   9.50CR",
  ]))
    == ["|0412|SMYTHE-JONES|Late check-out, flight - see 129.00|1045.00|", "|0413|LI|Refund||-9.50"]
}

test "the amount may be on an entry's last line" {
  expect rows_of(report(["0412  LI        Dinner for", "                two             45.00"]))
    == ["|0412|LI|Dinner for two|45.00|"]
}

test "a second amount is a new row, even without a room" {
  expect rows_of(report([
    "0412  LI        Dinner          45.00",
    "                Wine             9.00",
    "                Cash                    54.00",
  ])) == ["|0412|LI|Dinner|45.00|", "|||Wine|9.00|", "|||Cash||54.00"]
}

test "a figure that wraps within a description stays there" {
  expect rows_of(report(["0412  LI        Rate was        45.00", "                129.00"]))
    == ["|0412|LI|Rate was 129.00|45.00|"]
}

test "an entry without an amount is a row" {
  expect rows_of(report(["1204  LI        Upgrade", " 413  NG        Upgrade"]))
    == ["|1204|LI|Upgrade||", "|413|NG|Upgrade||"]
}

test "the first column can wrap, if it's the widest or the line is indented" {
  expect catch_all("ITEM        PAID\n----------  ----\nLate        4.00\ncheckout\n").rows
    == "Section,ITEM,PAID\n,Late checkout,4.00\n"
  expect rows_of(report(["EAST  LI        Room            45.00", " END            hire"]))
    == ["|EAST END|LI|Room hire|45.00|"]
}

test "different titles start a new table" {
  expect catch_all("A  B\n-  ----\n1  2.00\n\x0cC  D\n-  ----\n3  4.00\n").rows
    == "Section,A,B\n,1,2.00\n\nSection,C,D\n,3,4.00\n"
}

test "a table is kept if it has a row of any kind and isn't at the top, or if its page ends" {
  above = "A  B\n-  ----\n1  2.00\n\n"
  expect catch_all("{above}GUEST  NOTE\n-----  ----\nLI     VIP\n\nC  D\n-  ----\n").rows
    == "Section,A,B\n,1,2.00\n\nSection,GUEST,NOTE\n,LI,VIP\n\nSection,C,D\n"
  expect catch_all("A  B\n-  ----\nNone\n\x0cC  D\n-  ----\n").rows
    == "Section,A,B\n\nSection,C,D\n"
}

test "a cell can't run as a formula" {
  expect rows_of(report(["0412  =1+1      Bar              1.00"]))[0].contains("'=1+1")
}

test "damage, and amounts outside any table, are reported" {
  expect catch_all("BAR  1.00\nA\x08B\n").messages == """
    PROBLEM page 1, line 2: different characters were struck in one place
    PROBLEM page 1, line 1: an amount is in no row: BAR 1.00
    PROBLEM no column titles were found
    0 rows, 0 totals agree, 0 differ, 3 other problems

    """
}

const dinner = "0412  LI        Dinner          45.00"
const wrapped = "                for two"

test "a caption names the section of the rows below it" {
  name = each("ROOM SERVICE", "\n             ROOM SERVICE", "\x0c{heading}ROOM SERVICE")
  expect rows_of(report(["BAR", dinner, name, "", dinner, "", "   ***  END OF REPORT  ***"]))
    == ["BAR|0412|LI|Dinner|45.00|", "ROOM SERVICE|0412|LI|Dinner|45.00|"]
}

test "a new table ends the section, but takes a caption that's just above its titles" {
  (caption, name) = each(("", ""), ("PAYMENTS\n", "PAYMENTS"))
  cards = "{caption}\nCARD    PAID\n------  ----\nVISA    4.00"
  expect rows_of(report(["BAR", dinner, cards])).last() == "{name}|VISA|4.00"
}

test "a bold caption is kept across a page break, or centered after one" {
  name = each("BAR\rBAR\n\x0c{heading}", "\x0c{heading}                  BAR\x08\x08\x08BAR")
  expect rows_of(report([dinner, name, dinner]))
    == ["|0412|LI|Dinner|45.00|", "BAR|0412|LI|Dinner|45.00|"]
}

test "a footer and a repeated caption don't break an entry" {
  footer = each(
    "",
    "\n                 Continued on next page\n",
    "Confidential\n",
    "\nPrinted 03:12 by NA      Confidential\n",
  )
  reminder = each("BAR", "BAR (continued)", "                (Cont'd)", "0412  LI  (cont.)")
  expect rows_of(report(["BAR", dinner, "{footer}\x0c{heading}{reminder}", "", wrapped, dinner]))
    == ["BAR|0412|LI|Dinner for two|45.00|", "BAR|0412|LI|Dinner|45.00|"]
}

test "a footer in bold type names no section" {
  footer = each("CONTINUED", "** END OF REPORT **")
  expect rows_of(report([dinner, "{footer}\r{footer}\x0c{heading}{dinner}"]))[1]
    == "|0412|LI|Dinner|45.00|"
  expect rows_of(report([dinner, "SECRET\rSECRET\x0c{heading}{wrapped}", dinner]))
    == ["|0412|LI|Dinner for two|45.00|", "|0412|LI|Dinner|45.00|"]
}

test "a description at the top of a page may look like a repeated caption" {
  text = each("BAR", "stay continued")
  expect rows_of(report(["BAR", dinner, "\x0c{heading}                {text}"]))
    == ["BAR|0412|LI|Dinner {text}|45.00|"]
}

test "an entry at the top of a page may end in the word continued" {
  expect rows_of(report(["0412  LI        Stay continued"])) == ["|0412|LI|Stay continued||"]
}

test "an amount in a caption is reported" {
  expect catch_all("{heading}Float is 200.00\n").messages.contains("in no row: Float is 200.00")
}

test "an amount after just two dots is reported, if its line is in no row" {
  line = "Airport shuttle..80.00"
  caught = catch_all(each("{heading}{line}\n{dinner}", "{line}\n{heading}"))
  expect caught.needs_a_look and caught.messages.contains("an amount is in no row: {line}")
}

test "an emphasized caption names its rows and starts their subtotal, past any footer" {
  subtotal = "                Subtotal        45.00"
  above = each(dinner, "{dinner}\n{subtotal}")
  caption = each("GRILL\rGRILL", "GRILL\r_____", "            GRILL\r            GRILL")
  footer = each(
    "",
    "                Continued on next page\n",
    "\nConfidential\n\n",
    "\nPrinted 03:12 by NA      Confidential\n                More follows\n",
    "\nCONTINUED\rCONTINUED\n",
    "\n                Confidential\n\n                Page 1 of 2\n",
    "\n                Page 1 of 2\n                Confidential\n",
  )
  page_break =
    each("\x0c{heading}", "\n\n{heading}", "\x0c{titles}{rule}", "\n{titles}{rule}", "\x0c")
  caught = catch_all("{heading}BAR\n{above}\n\n{caption}\n{footer}{page_break}{dinner}\n{subtotal}")
  expect caught.rows.lines()[1..] == ["BAR,0412,LI,Dinner,45.00,", "GRILL,0412,LI,Dinner,45.00,"]
  expect not caught.needs_a_look
}
