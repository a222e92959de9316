// Follows a table from page to page, for the sake of its page lines.
import ./line { Place }

pub type PageTurns {
  // A page number in a footer looks like the start of a page, though a page total may be below it.
  // So a break doesn't start the page's sums again until titles, a row or a form feed bears it out.
  is_past_break: Bool = false,
  sheet: Int = 1,  // Of the latest row or page total, counted by form feeds.
}

pub fn PageTurns.new() -> PageTurns { PageTurns {} }

pub fn PageTurns.add_break(edit self) { @is_past_break = true }

// These three return true if a new page's sums start here.
//
// Titles that repeat between two sections may be partway down a page.
pub fn PageTurns.add_titles(edit self, is_within_section: Bool) -> Bool {
  replace(edit @is_past_break, false) or is_within_section
}

pub fn PageTurns.add_entry_line(edit self, place: Place) -> Bool {
  @sheet = place.page
  replace(edit @is_past_break, false)
}

pub fn PageTurns.add_page_total(edit self, place: Place) -> Bool {
  replace(edit @sheet, place.page) != place.page
}
