// A leader is a run of dots that leads up to an amount. It counts as blank space.
import ./amounts
import ./columns { Column }
import ./line { DotRun, Line, is_sound, undotted }

// Returns the line without its leaders, if it has any. With no columns, it finds just those that
// come before an amount with cents.
pub inline fn without_leaders(line: Line, layout: [Column]) -> Line? {
  claim if is_sound(line) and result is some(blanked) {
    is_sound(blanked)
      and undotted(blanked.text) == undotted(line.text)
      and blanked.place == line.place
  }

  if not line.dot_runs.any(run => is_leader(line, run, layout)) { return none }

  var blanked = copy line
  for index, run in reverse line.dot_runs {
    if is_leader(line, run, layout) { blanked.blank_out(index) }
  }

  blanked
}

fn is_leader(line: Line, run: DotRun, layout: [Column]) -> Bool {
  after = line.text[run.to..].cut_text("...").0

  // Within a column, as in "gate...12", only its cents show that a number is an amount.
  is_new_column = enters_column(line, run, layout)

  // An amount can be several words, and its sign can be far from its digits.
  first = line.word_with(run)
  is_signed = after.bytes is ['$' | '(', ..] | ['-', '$', ..]
  for index, word in line.words[first..] {
    if index > 0 and word.starts_phrase and not (is_new_column or is_signed) { break }
    text = amounts.without_stars(after.first_bytes(word.to - run.to))
    if amounts.is_amount(text) or (is_new_column and amounts.is_number(text)) { return true }
  }

  false
}

// Whether the dots run into a later column, and what they touch ends in its right half, as a figure
// would. A caption such as FLOOR...2 only spills over.
fn enters_column(line: Line, run: DotRun, layout: [Column]) -> Bool {
  word = line.words[line.word_with(run)]
  next_run = line.dot_runs.first_where(next => run.to <= next.from < word.to)
  right = next_run?.span.left else word.span.right
  column = layout.last_where(column => column.span.left < right) else return false
  run.span.left < column.span.left and right - column.span.left > column.span.right - right
}
