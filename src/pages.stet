// Finds each page's heading, and passes on the rest of the page as its body.
//
// Nothing shows that a line is part of a heading until the column titles arrive beneath it. So the
// lines at the top of a page are held back, and count as body only if no titles come.
import ./amounts
import ./banners { has_page_number, is_just_a_date }
import ./columns { Column }
import ./dates { Date }
import ./labels
import ./leaders { without_leaders }
import ./line { Line, Place, Span }
import ./line_amounts { has_amount, has_amount_or_cents }
import ./page_lines
import ./page_top { PageTop, max_heading_lines }
import ./past_headings { PastHeadings }
import ./sections { continued_name }
import ./titles { Position, Titles }

pub type Part =
  | page_break
  | banner  // One came among lines that were held, with no other sign of a break.
  | foot  // The lines from here to the next break may be the rest of a footer.
  | heading(top: Place, titles: Place)  // Where the next titles are, and where their page began.
  | titles(List<Column>)
  | short_rule(Place)              // It leaves out a column, so it's no heading's or footer's.
  | body(Line, follows_gap: Bool)  // A gap is a blank line or a rule.
  | stray(Line)                    // It has an amount, but it's above the titles.
  | in_heading(Line)               // It could be a row, but it's taken for part of a heading.
  | not_a_table(List<Line>)        // They could be a tiny table, but they're taken for a banner.

type Held {
  line: Line,
  follows_gap: Bool,
  is_set_apart: Bool,
  is_doubtful: Bool,
  is_page_line: Bool,  // It mustn't change what the other lines are taken for.
  precedes_banner: Bool = false,
}

fn Held.has_own_amount(self) -> Bool { has_amount(@line) and not @is_page_line }

pub type Pages {
  pub readonly past: PastHeadings = PastHeadings(),
  pub readonly titles: Titles = Titles(),
  pub readonly top: PageTop = PageTop(),

  // Further down a page, the latest line is held, in case a rule comes to show that it's titles.
  // So is the start of a banner, while it could still be part of an entry.
  held: List<Held> = [],
  follows_gap: Bool = false,
  is_set_apart: Bool = false,      // There's a gap above, though a page's foot may lie in between.
  is_under_heading: Bool = false,  // This page has had no text but its heading.
}
  // No line with an amount is dropped while it's held.
  claim every method {
    every held in old @held {
      if must_be_kept(held.line) { is_kept(self, held.line) }
    }
  }

spec fn must_be_kept(line: Line) -> Bool { has_amount(line) and not says_next_page(line) }

spec fn is_held(pages: Pages, line: Line) -> Bool {
  any held in pages.held { held.line == line }
}

spec fn is_handed_on(line: Line) -> Bool {
  any hand_on(part, _) returned _ { carries(part, line) }
}

spec fn carries(part: Part, line: Line) -> Bool {
  match part {
    :body(carried, _) | :stray(carried) | :in_heading(carried) => carried == line
    :page_break | :banner | :foot | :heading(_, _) | :titles(_) | :short_rule(_) => false
    :not_a_table(_) => false
  }
}

spec fn is_kept(pages: Pages, line: Line) -> Bool { is_held(pages, line) or is_handed_on(line) }

// Every part that has a line goes through here, since a claim can't name a closure's calls.
inline fn hand_on(part: Part, on_part: fn(Part)) { on_part(part) }

// This is a footer wherever it's a page's last line of text, even straight under an entry.
pub fn says_next_page(line: Line) -> Bool {
  line.text.equals_no_case_ascii("continued on next page")
}

// Under a heading, this is passed over as if it hadn't been printed. If it has a section's name
// before it, only the entries can tell whether it's the current one.
pub fn says_previous_page(line: Line) -> Bool { continued_name(line) == "" }

pub fn Pages.new() -> Pages { Pages {} }

pub fn Pages.add(edit self, line: Line, on_part: fn(Part)) {
  // A line with an amount is handed on, by the end of its page at the latest.
  claim if must_be_kept(line) and columns.rule_runs(line) is none { is_kept(self, line) }
  claim if line.ends_page { @held.is_empty() }

  if @is_under_heading and not @titles.columns.is_empty() and says_previous_page(line) {
    @is_under_heading = false
    if line.ends_page { @feed_form(on_part) }
    return
  }

  runs = columns.rule_runs(line)
  if runs is some(rule) {
    if @titles.are_just_above {
      if columns.above_runs(@titles.line, rule) is some(found) { @set_columns(found, on_part) }
    } else if @held.last() is some(above) and above.line.height_above(line) == 1 {
      @add_rule(rule, on_part)
    }

    if @titles.columns.any(column => rule.all(run => run.overlap(column.span) <= 0)) {
      on_part(:short_rule(line.place))
    }
  }

  is_gap = line.words.is_empty() or runs is not none
  if is_gap { @titles.are_just_above = false } else { @add_text(line, on_part) }
  @follows_gap = is_gap
  @is_set_apart = is_gap or (@is_set_apart and (says_next_page(line) or page_lines.is_foot(line)))
  if line.ends_page { @feed_form(on_part) }
}

// Takes lines of text that have turned out to be a banner, though the first could be titles or an
// entry's date.
pub fn Pages.add_banner(edit self, lines: [Line], on_part: fn(Part)) {
  if not @top.is_open or @top.is_repeated_by(lines[0]) {
    @drop_doubtful_banner(on_part)
    @start_page(on_part)
  } else {
    @stay_at_top()
  }

  for line in lines { @top.add(line) }
  (@follows_gap, @is_set_apart, @titles.are_just_above) = (false, false, false)
  @is_under_heading = true
  if lines[lines.size - 1].ends_page { @feed_form(on_part) }
}

// Whether a line partway down a page is a date that lies where a heading's did.
pub fn Pages.may_be_banner_date(self, line: Line) -> Bool {
  not @top.is_open and not line.words.is_empty() and @past.dates.has(line)
}

// The headings' dates that such a line could be.
pub fn Pages.dates_like(self, line: Line) -> List<Date> {
  @past.dates.like(line).filter(date => not date.may_be_wrapped or @holds_doubtful_banner())
}

// A page number in a footer looks like the start of a page, until a form feed comes below it.
fn Pages.feed_form(edit self, on_part: fn(Part)) {
  is_foot = @top.is_open and not @top.has_form_feed and not @held.any(held => held.has_own_amount())
  if is_foot { on_part(:foot) }
  @start_page(on_part, has_form_feed: true)
}

spec fn repeats_heading(pages: Pages, line: Line) -> Bool {
  is_doubtful = has_amount(line) or (not pages.top.is_open and is_just_a_date(line))
  line.text == pages.titles.line.text or (pages.past.banners.has(line) and not is_doubtful)
}

fn Pages.add_text(edit self, line: Line, on_part: fn(Part)) {
  claim if must_be_kept(line) { is_kept(self, line) }

  // A line that repeats the heading isn't passed on as body, or held to be passed on later.
  claim if repeats_heading(old self, line) {
    (every held in @held { is_held(old self, held.line) }) and every hand_on(part, _) returned _ {
      if part is :body(body, _) { is_held(old self, body) }
    }
  }

  shows_amount = has_amount(line)
  position = Position { is_at_top: @top.is_open, is_set_apart: @is_set_apart }
  may_be_titles = not shows_amount or @titles.are_repeated_by(line)
  titles = if may_be_titles { @titles.find_unruled(line, position) } else { none }
  (@titles.are_just_above, @is_under_heading) = (titles is not none, false)
  is_known = @past.banners.has(line)
  is_doubtful = not @top.is_open
    and if is_known { shows_amount or is_just_a_date(line) } else { @past.row_like.has(line.text) }
  prove if repeats_heading(old self, line) { titles is not none or (is_known and not is_doubtful) }

  if titles is some(found) {
    @drop_doubtful_banner(on_part)
    @take_heading(line, found, on_part)
  } else if (is_known and not is_doubtful) or (not shows_amount and @is_page_number(line)) {
    @take_banner_line(on_part)
    if shows_amount { hand_on(:in_heading(line), on_part) }
    @past.learn(line)
    @is_under_heading = true
  } else if @top.is_open {
    @hold_at_top(line, shows_amount, on_part)
  } else {
    if not @continues_doubtful_banner(line, is_doubtful) { @release(on_part) }
    if shows_amount and not is_known {
      hand_on(:body(line, @follows_gap), on_part)
      @titles.add_amount()
    } else {
      // The lookahead has found that a date here doesn't start a heading.
      @hold(line, is_doubtful and (shows_amount or not is_known))
    }
  }

  if @top.is_open and not shows_amount and not @titles.is_page_line(line) { @top.add(line) }
}

// Continuous paper has no form feeds, so the banner may be the only sign of a new page.
fn Pages.take_banner_line(edit self, on_part: fn(Part)) {
  claim every held in @held { is_held(old self, held.line) }
  claim every hand_on(part, _) returned _ {
    if part is :body(body, _) { is_held(old self, body) }
  }

  @drop_doubtful_banner(on_part)
  has_rows = not @titles.columns.is_empty() and @held.any(held => held.has_own_amount())
  if not @top.is_open or (has_rows and @is_set_apart) {
    @start_page(on_part)
  } else {
    @stay_at_top()
  }
}

// A description can wrap so that a line of it is just "page 2", and a row can have such a cell.
fn Pages.is_page_number(self, line: Line) -> Bool {
  if not has_page_number(line)
      or @titles.is_clear_total(line)
      or is_like_a_row(line, @titles.columns) {
    return false
  }

  if continued_name(line) is not none { return false }
  is_indented =
    @titles.columns.first() is some(first) and line.words[0].span.left > first.span.right
  is_like_text =
    line.phrase_count() == 1 or (is_indented and columns.keeps_to(line, @titles.columns))
  @top.is_open or @is_set_apart or not is_like_text
}

// It starts with a number, such as a room's, and keeps to the columns.
fn is_like_a_row(line: Line, layout: [Column]) -> Bool {
  amounts.is_number(line.word(0)) and columns.keeps_to(line, layout)
}

// No heading has such a line, so the lines above it on its page are body too.
fn Pages.may_be_part_of_total(self, line: Line, shows_amount: Bool) -> Bool {
  (has_amount_or_cents(line) and labels.mentions_total(line))
    or @titles.is_clear_total(line)
    or (not shows_amount and @may_end_total(line))
}

// The last line of a total that wraps may have only an odd amount, such as 4.00*, and no label.
fn Pages.may_end_total(self, line: Line) -> Bool {
  first = @titles.columns.first() else return false
  last = line.words.find_last_where(word => word.starts_phrase) else return false
  figure = line.text_of(last, line.words.size)
  line.words[0].span.left > first.span.right and amounts.has_cents(figure, amid: :symbols)
}

// Partway down a page, a banner's line could still be an entry's if it has an amount or looks like
// a row. So it isn't dropped until more of the heading follows.
fn Pages.holds_doubtful_banner(self) -> Bool {
  not @top.is_open and @held.first() is some(held) and held.is_doubtful
}

fn Pages.continues_doubtful_banner(self, line: Line, is_doubtful: Bool) -> Bool {
  if not @holds_doubtful_banner() or @held.size >= max_heading_lines { return false }
  if has_amount(line) and @held.last_where(held => has_amount(held.line)) is some(above) {
    return @past.has_in_order(above.line, line)
  }

  is_doubtful or @past.below_amounts.has(line)
}

fn Pages.drop_doubtful_banner(edit self, on_part: fn(Part)) {
  claim @held == old @held or @held.is_empty()
  claim every hand_on(part, _) returned _ { part is :in_heading(_) }

  if not @holds_doubtful_banner() { return }
  for held in @held {
    may_be_row = has_amount(held.line) or @past.row_like.has(held.line.text)
    if may_be_row { hand_on(:in_heading(held.line), on_part) }
  }

  @held.clear()
}

fn Pages.drop_footer(edit self) {
  claim every held in @held { is_held(old self, held.line) }
  claim every held in old @held { says_next_page(held.line) or @held.has(held) }

  last = @held.find_last_where(held => not held.is_page_line) else return
  if says_next_page(@held[last].line) { _ = @held.remove(last) }
}

// A banner's line has come. Those that are held may be more of it, or a page that had no titles.
fn Pages.stay_at_top(edit self) {
  claim every held in @held { is_held(old self, held.line) }

  @drop_footer()
  if edit @held.last() is some(held) { held.precedes_banner = true }
}

fn Pages.hold(edit self, line: Line, is_doubtful: Bool = false) {
  is_page_line = @top.is_open and @titles.is_page_line(line)
  @held.push(Held {
    line,
    follows_gap: @follows_gap,
    is_set_apart: @is_set_apart,
    is_doubtful,
    is_page_line,
  })
}

fn Pages.hold_at_top(edit self, line: Line, shows_amount: Bool, on_part: fn(Part)) {
  @hold(line)
  has_footer = @held.any(held => says_next_page(held.line))
  page_line_count = @held.count(held => held.is_page_line)
  is_too_deep =
    max(@held.size - Int(has_footer) - page_line_count, page_line_count) > max_heading_lines
  if @titles.columns.is_empty() {
    // A capture can start anywhere, so keep looking for the first heading.
    if is_too_deep {
      oldest = @held.remove(0)
      hand_on(:body(oldest.line, oldest.follows_gap), on_part)
    }
  } else if is_too_deep
      or (not @held[@held.size - 1].is_page_line and @may_be_part_of_total(line, shows_amount)) {
    latest = if shows_amount { none } else { @held.pop() }  // A rule may yet show that it's titles.
    @release(on_part)
    if latest is some(held) { @held.push(held) }
    @top.close()
  }
}

// The held lines turned out to be body.
fn Pages.release(edit self, on_part: fn(Part)) {
  for held in @held { held.release(on_part) }
  @held.clear()
}

inline fn Held.release(self, on_part: fn(Part)) {
  hand_on(:body(@line, @follows_gap), on_part)
  if @precedes_banner { on_part(:banner) }
}

// Titles have come, but the lines that are held may begin with the last page's. That shows if a
// page total or an amount carried forward has rows or a footer above it, or a banner below it.
fn Pages.release_last_page(edit self, on_part: fn(Part)) {
  claim every hand_on(part, _) returned _ {
    if part is :body(body, _) { is_held(old self, body) }
  }

  foot =
    @held.find_last_where(held => held.is_page_line and page_lines.is_foot(held.line)) else return
  has_rows =
    @held[..foot].any(held => held.has_own_amount() or is_like_a_row(held.line, @titles.columns))
  if not (has_rows
      or @top.starts_with_lone_number()
      or @held[foot..].any(held => held.precedes_banner)) {
    return
  }

  var rest = List<Held>()
  for index, held in @held {
    if index <= foot and (has_rows or held.is_page_line) {
      held.release(on_part)
    } else {
      rest.push(held)
    }
  }

  @held = rest
  on_part(:banner)
}

fn Pages.start_page(edit self, on_part: fn(Part), has_form_feed: Bool = false) {
  @release(on_part)
  on_part(:page_break)
  @top.open(has_form_feed)
  @is_under_heading = true
}

fn Pages.add_rule(edit self, runs: [Span], on_part: fn(Part)) {
  above = @held.last() else return
  position = Position { is_at_top: @top.is_open, is_set_apart: above.is_set_apart }
  found = @titles.find_ruled(above.line, runs, position) else return
  @take_heading(@held.remove(@held.size - 1).line, found, on_part)
}

fn Pages.take_heading(edit self, titles: Line, take found: List<Column>, on_part: fn(Part)) {
  claim if has_amount(titles) { is_handed_on(titles) }
  claim every hand_on(part, _) returned _ {
    if part is :body(body, _) { is_held(old self, body) }
  }

  claim @held.is_empty()

  start = @top.start_above(titles)
  if @top.is_open {
    @release_last_page(on_part)
    @take_banner(found, on_part)
    @past.learn_dates(@top.lines, titles)
  } else {
    @release(on_part)
  }

  if has_amount(titles) { hand_on(:in_heading(titles), on_part) }
  @top.close()
  @is_under_heading = true
  @titles.set_line(titles)
  on_part(:heading(start, titles.place))
  @set_columns(found, on_part)
}

fn Pages.take_banner(edit self, found: [Column], on_part: fn(Part)) {
  claim @held.is_empty()

  @drop_footer()

  @past.learn_order(@held.filter(held => has_amount(held.line)).map(held => held.line.text))

  // A line may be a row whose own titles weren't captured, and so may the text below it.
  layout = if @titles.columns.is_empty() { found } else { @titles.columns[..] }
  var may_be_wrapped = false
  for index, held in @held {
    invariant every done in @held[..index] {
      if has_amount(done.line) { is_handed_on(done.line) }
    }

    shows_amount = has_amount(held.line)
    blanked = without_leaders(held.line, layout) else held.line
    may_be_row = shows_amount or is_like_body(blanked, layout)
    if may_be_row {
      hand_on(if shows_amount { :stray(held.line) } else { :in_heading(blanked) }, on_part)
    }

    if may_be_row and not shows_amount and @titles.columns.is_empty() {
      @past.learn_row_like(held.line)
    }

    may_be_wrapped = may_be_row or (may_be_wrapped and not held.follows_gap)
    @past.learn(held.line, may_be_wrapped: may_be_wrapped and not shows_amount)
  }

  @held.clear()
}

fn is_like_body(line: Line, layout: [Column]) -> Bool {
  is_like_a_row(line, layout) or labels.clear_total(line) == :subtotal or page_lines.is_foot(line)
}

fn Pages.set_columns(edit self, take found: List<Column>, on_part: fn(Part)) {
  @titles.set_columns(found)
  on_part(:titles(@titles.columns))
}
