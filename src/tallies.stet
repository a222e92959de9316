// Adds up one column of a table, and judges a printed total against it.

// Which rows a total covers. Each level takes in the ones before it.
pub type Level = subtotal | total | total_of_totals | grand_total

pub type Verdict = agrees | differs(excess: i128) | total_unreadable | row_unreadable

// A cell that isn't blank is a count of cents, or none if it can't be read.
pub type Tally { pub readonly sum: i128 = 0, pub readonly has_unreadable: Bool = false }

pub fn Tally.new() -> Tally { Tally {} }

pub fn Tally.add(edit self, cell: Int?) {
  if cell is some(cents) { @sum += cents } else { @has_unreadable = true }
}

pub fn Tally.judge(self, printed: Int?) -> Verdict {
  cents = printed else return :total_unreadable
  if @has_unreadable {
    :row_unreadable
  } else if cents == @sum {
    :agrees
  } else {
    :differs(cents - @sum)
  }
}

// A column's tally at each level.
pub type Tallies { levels: [Tally; 4] = [Tally(); 4] }

pub fn Tallies.new() -> Tallies { Tallies {} }

pub fn Tallies.at(self, level: Level) -> Tally { @levels[Int(level)] }

pub fn Tallies.add(edit self, cell: Int?) {
  for edit tally in @levels { tally.add(cell) }
}

// Starts again at this level and those below it.
pub fn Tallies.restart(edit self, level: Level) { @levels[..Int(level) + 1].fill(Tally()) }
