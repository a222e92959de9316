// Holds back a new table's titles until something is printed under them.
//
// A banner that's underlined or ruled off looks just like titles. It shows itself when other titles
// follow on the same page, with nothing but captions in between.
import ./banners { has_money }
import ./columns { Column }
import ./labels
import ./line { Line }
import ./pages { Part, max_heading_lines, says_next_page }
import ./sections

type Held = page_break | foot | titles(List<Column>) | caption(Line, follows_gap: Bool)

pub type Openings {
  current: List<Column> = [],  // The latest titles that were passed on.
  next: List<Column> = [],     // The latest that are held.
  held: List<Held> = [],
}

pub fn Openings.new() -> Openings { Openings {} }

pub fn Openings.add(edit self, part: Part, on_part: fn(Part)) {
  match part {
    :titles(found) => @add_titles(found, on_part)
    _ if @held.is_empty() => on_part(part)
    :page_break => @held.push(:page_break)
    :foot => @held.push(:foot)
    :body(line, _) if says_next_page(line) => {}  // It mustn't count toward the most that's held.
    :body(line, follows_gap) if @is_caption(line) => @held.push(:caption(line, follows_gap))
    :body(_, _) => {
      @release(on_part)
      on_part(part)
    }
    :stray(_) | :in_heading(_) => on_part(part)
  }

  if @held.size > max_heading_lines { @release(on_part) }
}

fn Openings.add_titles(edit self, found: [Column], on_part: fn(Part)) {
  if not columns.have_same_titles(found, @next) { @held.retain(held => held is :page_break) }
  @next = copy found
  @held.push(:titles(copy found))
  if columns.have_same_titles(found, @current) { @release(on_part) }
}

fn Openings.is_caption(self, line: Line) -> Bool {
  not has_money(line) and not labels.mentions_total(line) and sections.is_caption(line, @next)
}

// Call this at each form feed, since a heading doesn't run past one.
pub fn Openings.release(edit self, on_part: fn(Part)) {
  for held in @held {
    match held {
      :page_break => on_part(:page_break)
      :foot => on_part(:foot)
      :titles(found) => on_part(:titles(found))
      :caption(line, follows_gap) => on_part(:body(line, follows_gap))
    }
  }

  @held.clear()
  @current = @next
}
