// Reads ahead of the pages, where only the lines below can show whether a heading has begun.
//
// A banner that's underlined or ruled off looks just like a table's titles. It shows itself when
// other titles follow within a few lines. And on continuous paper, a banner's date looks just like
// the end of a description, until the rest of the heading follows.
import ./amounts
import ./banners { Banners, is_just_a_date }
import ./characters { has_digit }
import ./columns { Column, keeps_to, phrases_in_line }
import ./labels
import ./line { Line }
import ./line_amounts { has_amount, has_amount_or_cents }
import ./page_lines
import ./page_top { max_heading_lines }
import ./pages { Pages, Part, says_next_page, says_previous_page }
import ./spacing
import ./titles

// The most lines of text between a banner's ruled line and the titles.
const max_lines_between = 3

pub type Lookahead {
  pages: Pages = Pages(),
  waiting: List<Line> = [],  // A line that's in doubt, and those that have come since.

  // These were left out as a banner. They could be a table's, so they're judged again each time.
  ruled: Banners = Banners(),
  below_ruled: Banners = Banners(),
}

// A line of text among those that are waiting.
data Below { index: Size, line: read Line, is_set_apart: Bool }

pub fn Lookahead.new() -> Lookahead { Lookahead {} }

spec fn must_pass(line: Line) -> Bool {
  has_amount(line) and not says_next_page(line) and not columns.is_gap(line)
}

spec fn may_drop(lines: [Line]) -> Bool {
  every line in lines { not must_pass(line) }
}

// Each of the lines that has an amount is still waiting, or has been passed on to the pages.
spec fn keeps_amounts(lines: [Line], waiting: [Line]) -> Bool {
  every line in lines {
    if must_pass(line) { waiting.has(line) or Pages.add(_, line) called }
  }
}

pub fn Lookahead.add(edit self, line: Line, on_part: fn(Part)) {
  // No amount is left out with a banner, and no line waits past the end of its page.
  claim keeps_amounts(old @waiting + [line], @waiting)
  claim if line.ends_page { @waiting.is_empty() }

  if @waiting.is_empty() and not @is_in_doubt(line) {
    @pages.add(line, on_part)
    return
  }

  // A second blank line or rule changes nothing, and there could be any number of them.
  follows_gap = @waiting.last() is some(last) and columns.is_gap(last)
  if follows_gap and columns.is_gap(line) and not line.ends_page { return }

  @waiting.push(line)
  while @waiting.first() is some(first) and (@has_read_enough() or not @is_in_doubt(first)) {
    @pass_on(on_part)
  }
}

// Passes on the first line that's waiting, and any more that make a banner with it.
fn Lookahead.pass_on(edit self, on_part: fn(Part)) {
  claim keeps_amounts(old @waiting, @waiting)
  claim @waiting.is_empty() or @waiting.last() == (old @waiting).last()

  if @is_banner_date() {
    @pages.add_banner([@waiting.remove(0)], on_part)
    return
  }

  size = @banner_size()
  if size > 0 { @leave_out_banner(size, on_part) } else { @pages.add(@waiting.remove(0), on_part) }
}

fn Lookahead.is_in_doubt(self, line: Line) -> Bool {
  @may_be_ruled(line) or @pages.may_be_banner_date(line)
}

fn Lookahead.may_be_ruled(self, line: Line) -> Bool {
  is_likely_place = @pages.top.is_open
    or not line.underlines.is_empty()
    or (not @ruled.is_empty() and (line.phrase_count() >= 2 or @ruled.has(line)))
  is_likely_place
    and not (has_amount(line) or columns.is_gap(line) or banners.has_page_number(line))
    and line.text != @pages.titles.last_table
}

// Titles can have an amount in them, so this waits to see whether a rule follows one.
fn Lookahead.has_read_enough(self) -> Bool {
  @waiting[@waiting.size - 1].ends_page
    or (@waiting is [.., before, _]
      and @has_own_amount(before)
      and not @pages.titles.is_page_line(before))
    or @waiting.size > 2 * max_heading_lines
}

fn Lookahead.has_own_amount(self, line: Line) -> Bool {
  has_amount(line) and not @pages.past.banners.has(line)
}

// Whether the first line that's waiting is a date that lies as far above the titles as a heading's
// did. A page may have no titles, so it's enough if it lies above the same line as that did.
fn Lookahead.is_banner_date(self) -> Bool {
  claim if result { not has_amount(@waiting[0]) }

  first = @waiting[0]
  if not @pages.may_be_banner_date(first) { return false }

  known = @pages.dates_like(first)
  var lines_of_text: Size = 0
  for index in 1..@waiting.size {
    line = @waiting[index]
    if columns.is_gap(line) { continue }
    below = Below { index, line, is_set_apart: columns.is_gap(@waiting[index - 1]) }
    is_at_height = known.any(date => date.height == first.height_above(line))
    if is_at_height and @are_titles(below, @pages.titles.columns) { return true }
    if @has_own_amount(line) or says_next_page(line) or page_lines.is_foot(line) { return false }

    lines_of_text += Int(not has_amount(line))
    if known.any(date => date.is_above(line, lines_of_text)) { return true }
  }

  false
}

// How many of the waiting lines are a banner's ruled line and the rest of that banner.
fn Lookahead.banner_size(self) -> Size {
  claim result <= @waiting.size and may_drop(@waiting[..result])

  first = @waiting[0]
  if not @may_be_ruled(first) { return 0 }

  // A banner that's known needn't be ruled on every page.
  layout = @pages.titles.find_at_top(first, @waiting.get(1)) else []
  if layout.is_empty() and not @ruled.has(first) { return 0 }
  if columns.have_same_titles(layout, @pages.titles.columns) { return 0 }

  lines = @lines_below()
  count = lines.find_where(below => @are_titles(below, layout)) else {
    return if @knows(first) and @is_near_top([]) { @size_without_titles(lines, layout) } else { 0 }
  }

  between = lines[..count]
  is_banner = count <= max_lines_between and between.all(below => may_be_banner(below))
  if is_banner and @is_near_top(between) and @has_room(count) { lines[count].index } else { 0 }
}

// On continuous paper, a page begins as the last one did. If that was with a ruled line, its words
// may have changed, and then the lines below it have to be the same. A footer that came above it
// needn't come again.
fn Lookahead.is_near_top(self, between: [Below]) -> Bool {
  if @pages.top.is_open { return true }
  is_below_footer = @pages.top.starts_with_unknown_number()
  start = @pages.top.lines.first_where(above => is_below_footer and @ruled.has(above))
    else @pages.top.lines.first_where(above => @knows(above) and not is_just_a_date(above))
    else return false

  repeats_below =
    between.any(below => @pages.top.lines.any(above => banners.is_repeat(above, below.line)))
  banners.is_repeat(start, @waiting[0]) or (@ruled.has(start) and repeats_below)
}

spec fn skips_no_amount(lines: [Below], waiting: [Line]) -> Bool {
  every count, below in lines {
    0 < below.index < waiting.size
      and below.line == waiting[below.index]
      and if lines[..count].all(above => not has_amount(above.line)) {
        may_drop(waiting[1..below.index])
      }
  }
}

// The lines of text below the first, as far as the end of its page.
fn Lookahead.lines_below(self) -> List<Below> {
  claim skips_no_amount(result, @waiting)

  first = @waiting[0]
  is_same_page = not @pages.top.is_repeated_by(first)
  var lines = List<Below>(), is_set_apart = false
  for index in 1..@waiting.size {
    invariant if lines.all(below => not has_amount(below.line)) { may_drop(@waiting[1..index]) }

    line = @waiting[index]
    if columns.is_gap(line) {
      is_set_apart = true
    } else if banners.is_repeat(first, line) or (is_same_page and @pages.top.is_repeated_by(line)) {
      break
    } else if not says_page_turns(line) {
      lines.push(Below { index, line, is_set_apart })
      is_set_apart = false
    }
  }

  lines
}

// Printing one of these mustn't change what the other lines are taken for.
fn says_page_turns(line: Line) -> Bool { says_next_page(line) or says_previous_page(line) }

// A table's first rows can be ruled off or underlined too, so titles have to stand out from them.
fn Lookahead.are_titles(self, below: Below, layout: [Column]) -> Bool {
  found = @pages.titles.find_at_top(below.line, @waiting.get(below.index + 1)) else return false
  @pages.titles.are_repeated_by(below.line)
    or found.size > layout.size
    or (not has_amount(below.line) and titles.stands_out(found, layout, below.is_set_apart))
}

// One banner can have several ruled lines, but only so many lines are near the top of a page.
fn Lookahead.has_room(self, lines_between: Size) -> Bool {
  so_far = @pages.top.lines.count(line => @ruled.has(line) or @below_ruled.has(line))
  not @pages.top.is_open or so_far + 1 + lines_between < max_heading_lines
}

fn may_be_banner(below: Below) -> Bool {
  not (has_amount_or_cents(below.line)
    or is_total_of_table(below)
    or page_lines.is_foot(below.line)
    or amounts.is_whole_number(below.line.word(0)))
}

// A banner may name a report of totals, but it has no figure for them.
fn is_total_of_table(below: Below) -> Bool {
  closed = spacing.close_up(below.line)
  label = labels.label_in(closed, is_ruled_off: below.is_set_apart) else return false
  label.is_clear() or amounts.has_trace_of_number(closed.text) or closed.phrase_count() > 1
}

// A page may repeat the banner and not the titles. But what was taken for a banner may have been a
// table, so it's a table now if the lines below suit its columns better than the current ones.
fn Lookahead.size_without_titles(self, lines: [Below], layout: [Column]) -> Size {
  claim if skips_no_amount(lines, @waiting) and not @waiting.is_empty() {
    result <= @waiting.size and (result == 0 or may_drop(@waiting[1..result]))
  }

  count =
    lines.find_where(below => not (may_be_banner(below) and @knows(below.line))) else lines.size
  if count > max_lines_between { return 0 }

  size = (lines[..count].last()?.index else 0) + 1
  repeats = lines[..count].filter(below => below.line.phrase_count() >= 2)
  if not repeats.all(below => keeps_to(below.line, layout)) { return size }

  has_row_of_words = repeats.any(below => not has_digit(below.line.text))
  row = lines[count..].first_where(below => may_be_row(below.line, layout)) else {
    return if has_row_of_words { 0 } else { size }
  }

  // Two tables can have their columns in the same places, but a banner is unlikely to.
  lead = phrases_in_line(row.line, layout) - phrases_in_line(row.line, @pages.titles.columns)
  is_like_a_table = has_row_of_words or keeps_to(@waiting[0], @pages.titles.columns)
  if lead > 0 or (lead == 0 and is_like_a_table) { 0 } else { size }
}

fn may_be_row(line: Line, layout: [Column]) -> Bool {
  (keeps_to(line, layout) or (line.phrase_count() >= 2 and has_digit(line.text)))
    and page_lines.find(line) is none
}

fn Lookahead.knows(self, line: Line) -> Bool {
  @ruled.has(line) or @below_ruled.has(line) or @pages.past.banners.has(line)
}

fn Lookahead.leave_out_banner(edit self, size: Size, on_part: fn(Part)) {
  lines = @waiting[..size].filter(line => not columns.is_gap(line) and not says_page_turns(line))
  @waiting.remove_range(0, size)
  @pages.add_banner(lines, on_part)

  if not lines.all(line => @knows(line)) { on_part(:not_a_table(lines)) }
  @ruled.learn(lines[0])
  for line in lines[1..] { @below_ruled.learn(line) }
}
