// Turns the body's lines into rows and checks. An entry is a line and the lines that it wraps onto.
// src/roles.stet decides what each line is, and this module acts on that.
import ./characters { has_digit }
import ./columns { Column }
import ./gaps { Gaps }
import ./grid { Grid }
import ./labels { Label }
import ./leaders { without_leaders }
import ./line { Line, Place }
import ./line_amounts { has_amount }
import ./open_entry { OpenEntry }
import ./output { Output, keeps_alarm }
import ./page_lines
import ./page_turns { PageTurns }
import ./pages { Part, says_next_page, says_previous_page }
import ./roles { Ruling, Setting }
import ./sections { Caption, Sections }
import ./spacing
import ./totals { Totals }
import ./wrapped_totals { Skipped, WrappedTotals }

// It's held until the next part shows whether it ended its page.
type Footer { line: Line, follows_gap: Bool }

pub type Entries {
  carries_subtotals: Bool,  // An amount that's carried or brought forward is only its section's.
  grid: Grid = Grid(),
  entry: OpenEntry = OpenEntry(),
  sections: Sections = Sections(),
  gaps: Gaps = Gaps(),
  footer: Footer? = none,
  totals: Totals = Totals([]),
  turns: PageTurns = PageTurns(),
  pub wrapped: WrappedTotals = WrappedTotals(),  // The stage that skips lines shows it each one.
}

pub fn Entries.new(carries_subtotals: Bool) -> Entries { Entries { carries_subtotals } }

pub fn Entries.add(edit self, part: Part, edit out: Output) {
  claim keeps_alarm(old out, out)

  // An amount or a row that's left out of the body is reported at its line.
  claim if part is :stray(line) and has_amount(line) { Output.add(_, :problem, line.place) called }
  claim if part is :in_heading(line) { Output.add(_, :note, line.place) called }
  claim if part is :body(line, _) and not says_next_page(line) {
    Entries.add_line(_, line) called or Totals.check_page_line called
  }

  if part is :body(line, _) { @catch_up(line.place, edit out) }

  // A footer may be above a page line, and is still the page's last line of text.
  if part is :body(line, follows_gap) and @check_page_line(line, edit out) {
    @gaps.add_page_line(follows_gap)
    return
  }

  if part is not :banner | :short_rule(_) and @footer.take() is some(held) and part is :body(_, _) {
    @add_line(held.line, held.follows_gap, edit out)
  }

  match part {
    :page_break => @turn_page()
    :banner => {
      @turns.add_break()
      @gaps.add_banner()
    }
    :foot => if @sections.has_new_caption() { @entry.stop_wrapping() }
    :short_rule(place) => @gaps.add_short_rule(place)
    :heading(top, titles) => {
      @wrapped.pass_heading(top, titles)
      @catch_up(titles, edit out)
    }
    :titles(found) => @set_columns(found, edit out)
    :body(line, follows_gap) if says_next_page(line) => @footer = Footer { line, follows_gap }
    :body(line, follows_gap) => @add_line(line, follows_gap, edit out)
    :stray(line) => leave_out(line, edit out)
    :in_heading(line) => out.add(:note, line.place, "taken for a heading, not a row: {line.text}")
    :not_a_table(lines) => {
      text = lines.map(line => line.text).join(" / ")
      out.add(:note, lines[0].place, "taken for a banner, not a table: {text}")
    }
  }
}

// Takes in the lines that were skipped above a place, and that may be part of a total.
fn Entries.catch_up(edit self, end: Place?, edit out: Output) {
  claim keeps_alarm(old out, out)

  while @wrapped.next_skipped(end) is some(Skipped { kind, line, follows_gap }) {
    match kind {
      :rule => @gaps.add_skipped_rule()
      :label => @wrapped.add_skipped_label(line)
      :figure => if not @grid.columns.is_empty() {
        @grid.cut(line)
        is_wrapped = not follows_gap and @setting().is_wrapped(line)
        role = @setting().role_unless_total(line, is_wrapped)
        @wrapped.add_skipped_figure(line, @grid, role, edit out)
      }
    }
  }
}

pub fn Entries.finish(edit self, edit out: Output) {
  @catch_up(none, edit out)
  @end_table(edit out)
}

fn Entries.end_table(edit self, edit out: Output) {
  @entry.close(edit @totals, edit out)
  @wrapped.end_table()
  if @turns.unanswered is some(line) {
    out.add(:problem, line.place, "the rest of the report is missing after this: {line.text}")
  }

  if @totals.unchecked() > 0 {
    rows = @totals.unchecked().with_noun("row", "rows")
    titles = @grid.columns.map(column => column.title).join(", ")
    out.add(:note, none, "no total covers {rows} under {titles}")
  }
}

// Titles that repeat carry on the same table, even if they've moved.
fn Entries.set_columns(edit self, found: [Column], edit out: Output) {
  if not columns.have_same_titles(found, @grid.columns) {
    @end_table(edit out)
    titles = found.map(column => column.title)
    @entry.start_table(found.size)
    @sections.end_table()
    (@totals, @turns) = (Totals(titles), PageTurns())
    out.start_table(["Section"] + titles)
  } else {
    if @turns.add_titles(is_within_section: @entry.is_open and not @sections.has_new_caption()) {
      @start_page()
    }

    @sections.repeat_titles()
  }

  @grid.set_columns(found)
  @gaps.turn_page()
  @entry.resume_wrapping()
}

fn Entries.turn_page(edit self) {
  @sections.turn_page()
  @turns.add_break()
  @gaps.turn_page()
  @entry.resume_wrapping()
}

fn Entries.start_page(edit self) { @totals.start_page(@entry.cells()) }

// Returns false if it isn't a page line.
fn Entries.check_page_line(edit self, printed: Line, edit out: Output) -> Bool {
  claim keeps_alarm(old out, out)
  claim result == Totals.check_page_line called

  // It writes no row, and leaves the open entry, its wrapping and the section as they were.
  claim Output.add_row never called
  claim identical(self, Entries { ..old self, grid: @grid, totals: @totals, turns: @turns })
  claim identical(@grid.columns, old @grid.columns)

  if @grid.columns.is_empty() { return false }
  found = page_lines.find(printed, @grid.columns) else return false
  if found.kind == :brought and not @turns.can_bring_forward() { return false }
  @grid.cut(found.line)
  if not @grid.has_figure_for(found.line, found.label) { return false }

  var label = copy found.label
  if @carries_subtotals and found.kind != :page_total { label.level = :subtotal }
  if @turns.add_page_line(found) { @start_page() }
  @totals.check_page_line(found.line, @grid.cells, label, @entry.cells(), edit out)
  true
}

fn leave_out(line: Line, edit out: Output) {
  if has_amount(line) {
    out.add(:problem, line.place, "an amount is in no row: {line.text}")
  }
}

fn Entries.add_line(edit self, line: Line, follows_gap: Bool, edit out: Output) {
  claim keeps_alarm(old out, out)

  // Once its leaders are gone, a line with an amount joins a row, is checked or is reported.
  claim if has_amount(line) and without_leaders(line, old @grid.columns) is none {
    OpenEntry.extend(_, line) called
      or Totals.check called
      or Output.add(_, :problem, line.place) called
  }

  // If it starts with SUBTOTAL and has a digit, it's checked and joins no row, wherever it is.
  claim if labels.starts_with_subtotal(line)
      and has_amount(line)
      and has_digit(line.text)
      and not (old @grid.columns).is_empty()
      and without_leaders(line, old @grid.columns) is none {
    Totals.check called and OpenEntry.extend never called
  }

  if @grid.columns.is_empty() {
    leave_out(line, edit out)
    return
  }

  if without_leaders(line, @grid.columns) is some(blanked) {
    @add_line(blanked, follows_gap, edit out)
    return
  }

  @grid.cut(line)
  if @is_reminder(line) { return }

  ruling = @gaps.ruling(line, follows_gap, @setting())
  if not (labels.may_be_spaced_out(line) and @check_spaced_total(line, ruling, edit out)) {
    role = @setting().role_of(line, ruling)
    @wrapped.add_line(line, @grid, role, edit out)
    match role {
      :total(label) => @check_total(line, label, edit out)
      :wraps => @wrap(line)
      :caption(caption) => @add_caption(line, caption, edit out)
      :starts_row => @start_row(line, edit out)
    }
  }

  @gaps.pass(line, is_late: @wrapped.has_label_below(line))
}

// Whether it's the first line under a heading, and only says what's carried on from the last page.
fn Entries.is_reminder(self, line: Line) -> Bool {
  if not @gaps.is_new_page or has_amount(line) { return false }
  @sections.is_reminder(line, @grid.cells)
    or (@gaps.is_below_page_line() and says_previous_page(line))
}

inline fn Entries.setting(self) -> Setting {
  Setting {
    grid: @grid,
    entry: @entry,
    sections: @sections,
    totals: @totals,
    is_new_page: @gaps.is_new_page,
  }
}

fn Entries.start_row(edit self, line: Line, edit out: Output) {
  @entry.close(edit @totals, edit out)
  if @sections.add_row() { @totals.restart(:subtotal) }
  if @turns.add_row(line) { @start_page() }
  @totals.start_row()
  @entry.open(@sections.name(), line, @grid)
}

fn Entries.wrap(edit self, line: Line) {
  if @turns.add_wrapped(line) { @start_page() }
  @entry.extend(line, @grid)
  if @entry.has_new_figure(@grid) { @totals.add_late_figure() }
  @sections.drop_captions()
}

fn Entries.add_caption(edit self, line: Line, caption: Caption, edit out: Output) {
  leave_out(line, edit out)
  @sections.add_caption(caption)
  @entry.stop_wrapping()
}

fn Entries.check_total(edit self, line: Line, label: Label, edit out: Output) {
  @entry.close(edit @totals, edit out)
  @totals.check(line, @grid.cells, label, is_after_caption: @sections.has_new_caption(), edit out)
  @turns.add_total()
  @sections = Sections()
}

// Returns false if the line isn't a total when it's closed up, and so has to be read as printed.
// Closing it up never makes an unlabeled subtotal of what's in the first column.
fn Entries.check_spaced_total(edit self, line: Line, ruling: Ruling, edit out: Output) -> Bool {
  closed = spacing.close_up(line)
  @grid.cut(closed)
  if @setting().role_of(closed, ruling) is :total(label)
      and not (label.is_implied() and @grid.uses_first_column()) {
    @wrapped.add_line(line, @grid, :total(label), edit out)
    @check_total(closed, label, edit out)
    return true
  }

  @grid.cut(line)
  false
}
