// Counts the rows that a total at each level would cover, and those that none has covered.
//
// A row is counted as soon as its entry starts, since a page line can come before it ends.
import ./tallies { Level }

const page = Int(Level.page)

pub type Coverage {
  rows: [Int; 5] = [0; 5],          // At each level.
  unchecked_at: [Int; 5] = [0; 5],  // Those of them that no total has covered so far.
  pub readonly unchecked: Int = 0,  // The same for the whole table.
  is_latest_covered: Bool = false,
}

pub fn Coverage.new() -> Coverage { Coverage {} }

pub fn Coverage.rows_at(self, level: Level) -> Int { @rows[Int(level)] }

pub fn Coverage.add_row(edit self) {
  for edit count in @rows { count += 1 }
  @add_unchecked()
}

// The latest row has another figure, which may be on a later page, or below a page line.
pub fn Coverage.add_figure(edit self) {
  if @is_latest_covered { @add_unchecked() }
  if @rows[page] == 0 { (@rows[page], @unchecked_at[page]) = (1, 1) }
}

fn Coverage.add_unchecked(edit self) {
  for edit count in @unchecked_at { count += 1 }
  @unchecked += 1
  @is_latest_covered = false
}

// Every level's rows run up to the latest, so of any two levels, one has all the other's rows. Only
// a subtotal or a page total can leave out rows that no total has been printed for.
pub fn Coverage.cover(edit self, level: Level) {
  covered = if level is :subtotal | :page { @unchecked_at[Int(level)] } else { @rows_at(level) }
  for edit count in @unchecked_at { count -= min(count, covered) }
  @unchecked -= min(@unchecked, covered)
  if covered > 0 { @is_latest_covered = true }
}

pub fn Coverage.restart(edit self, level: Level) {
  for other in Level.all {
    if level.restarts(other) { (@rows[Int(other)], @unchecked_at[Int(other)]) = (0, 0) }
  }
}
