import ./printing { catch_all, print_line }

// The printer takes Latin-1.
fn is_skipped(printed: Str, text: Str) -> Bool {
  var skipping = Skips([text])
  stream = "{printed}\n".char_list().map(char => u8(Int(char)))
  skipping.filter(print_line(stream)) is none
}

test is_skipped {
  "** late posting **", "late posting"             => true
  "** late posting **", "TE POST"                  => true
  "late posting\rlate posting", "late posting"     => true
  "late posting\r____________", "late posting"     => true
  "late\t\u{a0} posting", "  late   posting "      => true
  "late\x1b\\\x05\0posting", "late\t\u{a0}posting" => true
  "     posting\rlate", "late posting"             => true
  "CAF\u{c9} FERM\u{c9}", "caf\u{e9} ferm\u{e9}"   => true
  "caf\u{e9} \u{ff}", "CAFE\u{301} \u{178}"        => true
  "NO_SHOW", "no_show"                             => true
  "caf\u{e9}", "cafe"                              => false
  "2 \u{d7} 2", "2 \u{f7} 2"                       => false
  "lateposting", "late posting"                    => false
  "L A T E", "late"                                => false
  "late posting", "late.posting"                   => false
  "NO_SHOW", "no show"                             => false
  "", "late"                                       => false
}

const heading = "ROOM  ITEM        AMOUNT\n----  ----------  ------\n"
const room = "0412  Room          4.00\n"

test "damage on a skipped line is a problem, and messages count its line and its page" {
  stream = "Draft\x0c{heading}{room}Draft\x01\nTOTAL               4.00\n"
  expect catch_all(stream, skipped: ["draft"]).messages.lines() == [
    "PROBLEM page 2, line 4: the printer has no such control code",
    "OK      page 2, line 5: TOTAL, AMOUNT: 4.00 is the sum of 1 row",
    "1 row, 1 total agrees, 0 differ, 1 other problem",
  ]
}
