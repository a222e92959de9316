// Follows the skipped lines that may be part of a total which takes more than one line.
//
// Only the entries can tell whether a line would start a row, and they lag behind the printer. So
// these lines wait here until the entries have come as far.
import ./labels
import ./line { Line, Place }
import ./line_amounts { is_just_amounts }
import ./output { Output, keeps_alarm }

// A label says TOTAL and has no figure, and a figure is any line with an amount.
pub type Kind = label | figure | rule

pub data Skipped { kind: Kind, line: Line, follows_gap: Bool }

data LabelLine { place: Place, is_skipped: Bool, is_clear: Bool = false }

pub type SplitTotals {
  waiting: Deque<Skipped> = Deque(),

  // No line of the body has come below these.
  label: LabelLine? = none,
  pub readonly has_rule: Bool = false,
}

pub fn SplitTotals.new() -> SplitTotals { SplitTotals {} }

pub fn SplitTotals.add_skipped(edit self, take skipped: Skipped) { @waiting.push_back(skipped) }

// Takes in what was skipped above a place, or all of it, as far as the next figure.
pub fn SplitTotals.next_figure(edit self, end: Place?) -> Skipped? {
  while @waiting.first() is some(first) and not (end is some(place) and place < first.line.place) {
    skipped = try @waiting.pop_front()
    match skipped.kind {
      :figure => return skipped
      :rule => @has_rule = true
      :label => {
        is_clear = labels.plain_label(skipped.line)?.is_clear() == true
        @label = LabelLine { place: skipped.line.place, is_skipped: true, is_clear }
      }
    }
  }

  none
}

// What's skipped in a heading is no more part of a total than the rest of that heading.
pub fn SplitTotals.pass_heading(edit self, top: Place, titles: Place) {
  @waiting.retain(skipped => skipped.kind == :figure or not (top <= skipped.line.place < titles))
}

// Returns true if there was one.
pub fn SplitTotals.forget_label(edit self) -> Bool { @label.take() is not none }

// Takes a line of the body. Returns true if it's below a skipped label, and hasn't been reported.
pub fn SplitTotals.add_text(edit self, line: Line, edit out: Output) -> Bool {
  claim keeps_alarm(old out, out)

  if @label is some(later) and line.place < later.place { return false }  // A footer comes late.
  above = @label.take()
  @has_rule = false
  if labels.lacks_figure(line) { @label = LabelLine { place: line.place, is_skipped: false } }

  label = above else return false
  is_straight_below = line.place == Place { ..label.place, line: label.place.line + 1 }
  if label.is_clear and is_straight_below and is_just_amounts(line) {
    report(line, edit out)
    return false
  }

  label.is_skipped
}

pub fn report(figure: Line, edit out: Output) {
  claim keeps_alarm(old out, out)

  out.add(:problem, figure.place, "this may be the figure of a total that's skipped: {figure.text}")
}
