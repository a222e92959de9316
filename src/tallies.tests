fn tallied(cells: [Int?]) -> Tallies {
  var tallies = Tallies()
  for cell in cells {
    tallies.add(cell)
    tallies.add_to_page(cell)
  }

  tallies
}

test "a total has to be right to the cent" {
  tally = tallied([10, 20, -5]).at(each(Level.all))
  expect tally.judge(25) == :agrees
  expect tally.judge(24) == :differs(-1) and tally.judge(26) == :differs(1)
  expect tally.judge(-25) == :differs(-50)
}

test "nothing agrees if a figure can't be read" {
  expect tallied([10, none]).at(:subtotal).judge(10) == :row_unreadable
  expect tallied([]).at(:subtotal).judge(none) == :total_unreadable
}

test "a sum too large for an Int doesn't wrap around" {
  largest = Int.max_value()
  expect tallied([largest, largest, 2]).at(:total).judge(0) == :differs(i128(largest) * -2 - 2)
}

test "a total restarts its own level and the lower ones" {
  var tallies = tallied([10])
  tallies.restart(:total)
  tallies.add(1)
  expect Level.all.map(level => tallies.at(level).sum) == [1, 1, 11, 11, 10]
}

test "a page and the other levels never restart each other" {
  (level, sums) = each((Level.page, [10, 10, 10, 10, 0]), (:grand_total, [0, 0, 0, 0, 10]))
  var tallies = tallied([10])
  tallies.restart(level)
  expect Level.all.map(other => Int(tallies.at(other).sum)) == sums
}
