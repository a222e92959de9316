// Follows a total that wraps, with its label on one line and its figure on a later one. It can't be
// checked, so a line that may be its figure is a PROBLEM. That's so in four cases:
//
// 1. A label was joined to an entry as wrapped text, and the line has the next amount and no first
//    column. Unless the label is a clear one, the line has to start a row.
// 2. A label was skipped, and the next line of the body starts a row, with an amount and no first
//    column.
// 3. A clear label was skipped, and the line is just amounts, straight below it.
// 4. The line is the first with an amount to be skipped below a label, and either case 1 fits it,
//    or it would start a row with no first column as the next line after that label.
import ./columns
import ./grid { Grid }
import ./labels { Label }
import ./line { Line, Place }
import ./line_amounts { has_amount, has_amount_or_cents, is_just_amounts }
import ./output { Output, keeps_alarm }
import ./roles { Role }

// A label says TOTAL and has no figure, and a figure is any line with an amount.
pub type Kind = label | figure | rule

pub data Skipped { kind: Kind, line: Line, follows_gap: Bool }

data LabelLine { place: Place, is_skipped: Bool, is_clear: Bool = false }

pub type WrappedTotals {
  // Only the entries can tell whether a line would start a row, and they lag behind the printer. So
  // skipped lines wait here until the entries have come as far.
  waiting: Deque<Skipped> = Deque(),
  is_watching: Bool = false,     // Some lines are to be skipped.
  follows_gap: Bool = false,     // The last line that wasn't skipped is a blank line or a rule.
  is_below_label: Bool = false,  // One has been printed since an amount was last skipped.

  latest: LabelLine? = none,  // No line of the body has come below it.
  joined: Label? = none,  // It was taken for the open entry's text, and no amount has come since.
}

pub fn WrappedTotals.new() -> WrappedTotals { WrappedTotals {} }

// Takes each line as it's printed, if any lines are to be skipped.
pub fn WrappedTotals.watch(edit self, line: Line, is_skipped: Bool) {
  is_label = labels.lacks_figure(line)
  (@is_watching, @is_below_label) = (true, @is_below_label or is_label)
  if not is_skipped {
    @follows_gap = columns.is_gap(line)
    return
  }

  kind: Kind = if is_label {
    :label
  } else if columns.is_gap(line) {
    :rule
  } else if has_amount_or_cents(line) and replace(edit @is_below_label, false) {
    :figure
  } else {
    return
  }

  @waiting.push_back(Skipped { kind, line, follows_gap: @follows_gap })
}

// What's skipped in a heading is no more part of a total than the rest of that heading.
pub fn WrappedTotals.pass_heading(edit self, top: Place, titles: Place) {
  @waiting.retain(skipped => skipped.kind == :figure or not (top <= skipped.line.place < titles))
}

// Returns the next line that was skipped above a place, or anywhere if there's no place.
pub inline fn WrappedTotals.next_skipped(edit self, end: Place?) -> Skipped? {
  first = try @waiting.first()
  if end is some(place) and place < first.line.place { none } else { @waiting.pop_front() }
}

pub fn WrappedTotals.add_skipped_label(edit self, line: Line) {
  is_clear = labels.plain_label(line)?.is_clear() == true
  @latest = LabelLine { place: line.place, is_skipped: true, is_clear }
}

// This is case 4. `role` is what the line would be if it weren't skipped.
pub fn WrappedTotals.add_skipped_figure(
  edit self,
  line: Line,
  grid: Grid,
  role: Role,
  edit out: Output,
) {
  claim keeps_alarm(old out, out)

  if grid.uses_first_column() { return }
  is_next_row = role is :starts_row and @latest.take() is not none
  if is_next_row or (grid.has_amount_cell(line) and @may_follow_joined(role)) {
    report(line, "skipped", edit out)
  }
}

// Takes a line of the body, for cases 1 to 3.
pub fn WrappedTotals.add_line(edit self, line: Line, grid: Grid, role: Role, edit out: Output) {
  claim keeps_alarm(old out, out)

  above = @replace_latest(line)
  is_lone_figure = above is some(label) and label.is_clear_above(line) and is_just_amounts(line)
  if is_lone_figure { report(line, "skipped", edit out) }

  @follow_joined(line, grid, role, edit out)

  is_next_row = above?.is_skipped == true and role is :starts_row and not grid.uses_first_column()
  if is_next_row and not is_lone_figure and has_amount_or_cents(line) {
    report(line, "skipped", edit out)
  }
}

// A footer is held back, so it can come after lines that were skipped below it.
pub fn WrappedTotals.has_label_below(self, line: Line) -> Bool {
  @latest is some(label) and line.place < label.place
}

// Returns the label that the line is the next one below.
fn WrappedTotals.replace_latest(edit self, line: Line) -> LabelLine? {
  if @has_label_below(line) { return none }
  above = @latest.take()

  // One that's printed matters only if its figure may be skipped.
  if @is_watching and labels.lacks_figure(line) {
    @latest = LabelLine { place: line.place, is_skipped: false }
  }

  above
}

fn LabelLine.is_clear_above(self, line: Line) -> Bool {
  @is_clear and line.place == Place { ..@place, line: @place.line + 1 }
}

fn WrappedTotals.follow_joined(edit self, line: Line, grid: Grid, role: Role, edit out: Output) {
  claim keeps_alarm(old out, out)

  has_figure = @joined is not none
    and role is :wraps | :starts_row
    and (has_amount(line) or grid.has_amount_cell(line))
  if has_figure and not grid.uses_first_column() and @may_follow_joined(role) {
    report(line, "named above it", edit out)
  }

  if has_figure or role is :total(_) | :starts_row {
    @joined = none
  } else if role is :wraps and labels.plain_label(line) is some(label) and not has_amount(line) {
    @joined = label
  }
}

fn WrappedTotals.may_follow_joined(self, role: Role) -> Bool {
  @joined is some(label) and (label.is_clear() or role is not :wraps)
}

pub fn WrappedTotals.end_table(edit self) { (@latest, @joined) = (none, none) }

fn report(figure: Line, which_total: Str, edit out: Output) {
  claim keeps_alarm(old out, out)

  message = "this may be the figure of a total that's {which_total}: {figure.text}"
  out.add(:problem, figure.place, message)
}
