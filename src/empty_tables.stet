// Holds back a new table's titles until something is printed under them. The table is dropped if
// other titles follow on the same page, with nothing but captions in between.
import ./columns { Column }
import ./labels
import ./line { Line }
import ./line_amounts { has_amount }
import ./page_lines
import ./page_top { max_heading_lines }
import ./pages { Part, says_next_page }
import ./sections

pub type EmptyTables {
  current: List<Column> = [],  // The latest titles that were released.
  next: List<Column> = [],     // The latest that are held.
  held: List<Part> = [],
  pub readonly ready: List<Part> = [],
}

pub fn EmptyTables.new() -> EmptyTables { EmptyTables {} }

pub fn EmptyTables.add(edit self, take part: Part) {
  // A line with an amount is never held back, or dropped with a banner.
  claim if must_pass(old part) { @ready.last() == old part }
  claim @ready.starts_with(old @ready)

  match part {
    :titles(found) => @add_titles(found)
    _ if @held.is_empty() => @ready.push(part)
    :heading(_, _) | :stray(_) | :in_heading(_) | :not_a_table(_) => @ready.push(part)
    :page_break | :foot => @hold(part)
    :banner | :short_rule(_) => {}  // Only page lines and rows need these, and this table has none.
    :body(line, _) if says_next_page(line) => {}  // It mustn't count toward the most that's held.
    :body(line, _) if @is_caption(line) => @hold(part)
    :body(_, _) => {
      @release()
      @ready.push(part)
    }
  }
}

spec fn must_pass(part: Part) -> Bool {
  match part {
    :body(line, _) => has_amount(line) and not says_next_page(line)
    :stray(_) | :in_heading(_) | :not_a_table(_) => true
    :page_break | :banner | :foot | :heading(_, _) | :titles(_) | :short_rule(_) => false
  }
}

fn EmptyTables.add_titles(edit self, found: [Column]) {
  if not columns.have_same_titles(found, @next) { @held.retain(held => held is :page_break) }
  @next = copy found
  @hold(:titles(copy found))
  if columns.have_same_titles(found, @current) { @release() }
}

fn EmptyTables.is_caption(self, line: Line) -> Bool {
  not has_amount(line)
    and not labels.mentions_total(line)
    and sections.is_caption(line, @next)
    and not page_lines.is_foot(line)
}

fn EmptyTables.hold(edit self, take part: Part) {
  @held.push(part)
  if @held.size > max_heading_lines { @release() }
}

// Call this at each form feed, since a heading doesn't run past one.
pub fn EmptyTables.release(edit self) {
  @ready.append(replace(edit @held, []))
  @current = @next
}

pub fn EmptyTables.clear_ready(edit self) { @ready.clear() }
