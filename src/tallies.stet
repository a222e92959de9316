// Adds up one column of a table, and judges a printed total against it.

// Which rows a total covers. Up to the grand total, each level takes in the ones before it. A page
// cuts across them all.
pub type Level = subtotal | total | total_of_totals | grand_total | page

pub type Verdict = agrees | differs(excess: i128) | total_unreadable | row_unreadable

// A cell that isn't blank is a count of cents, or none if it can't be read.
pub type Tally {
  pub readonly sum: i128 = 0,
  pub readonly has_unreadable: Bool = false,
  cells: ProofOnly<List<Int?>> = proof_only([]),
}
  claim @sum == exact_sum(@cells)
  claim @has_unreadable == @cells.has(none)

spec fn exact_sum(cells: [Int?]) -> Int { cells.sum(cell => cell else 0) }

pub fn Tally.new() -> Tally { Tally {} }

pub fn Tally.add(edit self, cell: Int?) {
  claim @cells == old @cells + [cell]

  @cells = proof_only(@cells + [cell])
  if cell is some(cents) { @sum += cents } else { @has_unreadable = true }
}

pub fn Tally.judge(self, printed: Int?) -> Verdict {
  // A total agrees only if it and all its rows can be read, and it's their sum to the cent.
  claim (result is :agrees)
    == (printed is some(total) and not @cells.has(none) and total == exact_sum(@cells))

  // Any other total that can be checked differs, and by the amount that's given.
  claim if printed is some(total) and not @cells.has(none) and total != exact_sum(@cells) {
    result is :differs(excess) and excess == total - exact_sum(@cells)
  }

  cents = printed else return :total_unreadable
  if @has_unreadable {
    :row_unreadable
  } else if cents == @sum {
    :agrees
  } else {
    :differs(cents - @sum)
  }
}

// A column's tally at each level.
pub type Tallies { levels: [Tally; 4] = [Tally(); 4], page: Tally = Tally() }

pub fn Tallies.new() -> Tallies { Tallies {} }

pub fn Tallies.at(self, level: Level) -> Tally {
  if level == :page { @page } else { @levels[Int(level)] }
}

// The page is left out, since a cell may have been printed on an earlier one.
pub fn Tallies.add(edit self, cell: Int?) {
  claim every index in 0..4 { @levels[index].cells == (old @levels)[index].cells + [cell] }

  for edit tally in @levels { tally.add(cell) }
}

pub fn Tallies.add_to_page(edit self, cell: Int?) { @page.add(cell) }

// Whether a total at one level starts the other's sum again.
pub fn Level.restarts(self, other: Level) -> Bool {
  other == self or (self != :page and Int(other) < Int(self))
}

// Starts again at this level and those that it takes in.
pub fn Tallies.restart(edit self, level: Level) {
  claim every other: Level {
    @at(other).cells == if level.restarts(other) { [] } else { (old self).at(other).cells }
  }

  if level == :page { @page = Tally() } else { @levels[..Int(level) + 1].fill(Tally()) }
}
