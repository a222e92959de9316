// The top of the current page, where its lines may still turn out to be a heading.
import ./banners { Banners, has_page_number }
import ./line { Line, Place }

// The most lines with text that are taken for one heading.
pub const max_heading_lines = 24

pub type PageTop {
  pub readonly is_open: Bool = true,  // Neither titles nor any sure sign of the body has come.
  pub readonly lines: List<Line> = [],  // The latest there without an amount.
  pub readonly has_form_feed: Bool = true,  // The page began with one, and not just with a banner.
  first_lines: Banners = Banners(),  // These have a page number, and have begun a page.
}

pub fn PageTop.new() -> PageTop { PageTop {} }

pub fn PageTop.open(edit self, has_form_feed: Bool) {
  (@is_open, @has_form_feed) = (true, has_form_feed)
  @lines.clear()
}

pub fn PageTop.close(edit self) { @is_open = false }

pub fn PageTop.add(edit self, line: Line) {
  if @lines.is_empty() and @has_form_feed and has_page_number(line) { @first_lines.learn(line) }
  if @lines.size == max_heading_lines { _ = @lines.remove(0) }
  @lines.push(line)
}

// On continuous paper, a first line that has a page number may be the last page's footer.
fn PageTop.possible_footer(self) -> read Line? {
  first = try @lines.first()
  if not @has_form_feed and has_page_number(first) { first } else { none }
}

// No page is known to have begun with a line like it.
pub fn PageTop.starts_with_unknown_number(self) -> Bool {
  @possible_footer() is some(first) and not @first_lines.has(first)
}

// A banner usually has more than its page number.
pub fn PageTop.starts_with_lone_number(self) -> Bool {
  @possible_footer() is some(first) and first.phrase_count() == 1
}

// A heading has each of its lines once, and one page number, so a second is the next page's.
pub fn PageTop.is_repeated_by(self, line: Line) -> Bool {
  @is_open and @lines[Int(@starts_with_unknown_number())..].any(above => {
    banners.is_repeat(above, line) or (has_page_number(above) and has_page_number(line))
  })
}

// Where the heading that ends with some titles began.
pub fn PageTop.start_above(self, titles: Line) -> Place {
  if not @is_open { return titles.place }
  if @has_form_feed {
    Place { page: titles.place.page }
  } else {
    @lines.first()?.place else titles.place
  }
}
