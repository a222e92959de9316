// Follows what has come since the body's last line, to tell whether the next one is ruled off. A
// gap is a blank line or a rule.
import ./line { Line, Place }
import ./roles { Ruling, Setting }

// Whether page lines have come since this page's last other line, and any gap above one of them.
type Above = other | page_line | gap_and_page_line

pub type Gaps {
  pub readonly is_new_page: Bool = true,  // Nothing but headings has come since the page break.
  above: Above = :other,
  short_rule: Place? = none,  // The latest that leaves out a column.
  has_skipped_rule: Bool = false,
}

pub fn Gaps.new() -> Gaps { Gaps {} }

pub fn Gaps.is_below_page_line(self) -> Bool { @above != :other }

pub fn Gaps.turn_page(edit self) { (@is_new_page, @above) = (true, :other) }

pub fn Gaps.add_banner(edit self) { @above = :other }

pub fn Gaps.add_page_line(edit self, follows_gap: Bool) {
  has_gap = follows_gap or @above == :gap_and_page_line
  @above = if has_gap { :gap_and_page_line } else { :page_line }
  @short_rule = none
}

pub fn Gaps.add_short_rule(edit self, place: Place) {
  if @above == :other { @short_rule = place }
}

pub fn Gaps.add_skipped_rule(edit self) { @has_skipped_rule = true }

// Call this once a line has been dealt with. It's late if it was held while a label was skipped.
pub fn Gaps.pass(edit self, line: Line, is_late: Bool) {
  (@is_new_page, @above) = (false, :other)
  if @has_short_rule_above(line) { @short_rule = none }
  if not is_late { @has_skipped_rule = false }
}

fn Gaps.has_short_rule_above(self, line: Line) -> Bool {
  @short_rule is some(place) and place < line.place
}

// `follows_gap` says that a gap was printed straight above the line, and wasn't skipped.
pub inline fn Gaps.ruling(self, line: Line, follows_gap: Bool, setting: Setting) -> Ruling {
  // A rule that's skipped still sets off an unlabeled subtotal.
  has_gap = follows_gap or (@has_skipped_rule and setting.is_just_figures(line))
  is_set_off = match @above {
    :other => has_gap
    :page_line => has_gap and is_plainly_apart(line, setting)
    :gap_and_page_line => is_plainly_apart(line, setting)
  }

  if is_set_off and not @is_new_page and not setting.sections.has_new_caption() {
    :ruled_off
  } else if @has_short_rule_above(line) {
    :short_rule
  } else {
    :unruled
  }
}

// The gaps around a page line are its own, so they set off only what's plainly no part of an entry,
// such as END OF REPORT or an unlabeled subtotal.
fn is_plainly_apart(line: Line, setting: Setting) -> Bool {
  if setting.is_just_figures(line) { return not setting.is_wrapped(line) }
  setting.grid.caption_in(line) is some(caption)
    and (caption.reads_as_footer() or not setting.grid.starts_a_column(line))
}
