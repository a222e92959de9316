// Follows a table from page to page, for the sake of its page lines.
import ./line { Line }
import ./line_amounts { has_amount }
import ./page_lines { PageLine }

// Whether an amount has been carried forward since the latest row, and a page has begun since that.
type Carry = nothing | leaving | arrived

pub type PageTurns {
  // A page number in a footer looks like the start of a page, though a page total may be below it.
  // So a break doesn't start the page's sums again until titles, a row or a form feed bears it out.
  is_past_break: Bool = false,
  sheet: Int = 1,  // Of the latest row or page line, counted by form feeds.

  carry: Carry = :nothing,
  pub readonly unanswered: Line? = none,  // It carried an amount forward, to nothing so far.
}

pub fn PageTurns.new() -> PageTurns { PageTurns {} }

// If not, a line that says BROUGHT FORWARD is an opening balance.
pub fn PageTurns.can_bring_forward(self) -> Bool { @carry == :arrived }

pub fn PageTurns.add_break(edit self) {
  @is_past_break = true
  if @carry == :leaving { @carry = :arrived }
}

pub fn PageTurns.add_total(edit self) { @unanswered = none }

// The rest return true if a new page's sums start here.

// Titles that repeat between two sections may be partway down a page.
pub fn PageTurns.add_titles(edit self, is_within_section: Bool) -> Bool {
  if @carry == :leaving { @carry = :arrived }
  replace(edit @is_past_break, false) or is_within_section or @carry == :arrived
}

pub fn PageTurns.add_row(edit self, line: Line) -> Bool {
  (@carry, @unanswered, @sheet) = (:nothing, none, line.place.page)
  replace(edit @is_past_break, false)
}

// Words below an amount that's carried forward may only be a footer.
pub fn PageTurns.add_wrapped(edit self, line: Line) -> Bool {
  if @unanswered is not none and (@carry == :arrived or has_amount(line)) { @unanswered = none }
  @sheet = line.place.page
  replace(edit @is_past_break, false)
}

pub fn PageTurns.add_page_line(edit self, found: PageLine) -> Bool {
  match found.kind {
    :page_total => {}
    :brought => @unanswered = none
    :carried => {
      if @carry == :nothing { @carry = :leaving }
      if not found.is_balance { @unanswered = found.line }
    }
  }

  replace(edit @sheet, found.line.place.page) != found.line.place.page
}
