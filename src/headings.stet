// Separates each page's heading from its body, in three steps.
//
// 1. The lookahead takes out the lines of a banner that only the lines below can show to be one.
// 2. The pages, which the lookahead feeds, find the titles and the rest of each heading.
// 3. Tables that turn out to be empty are dropped.
//
// A ruled banner looks like a table's titles, and so steps 1 and 3 can each remove one. Step 1 goes
// by its place: near the top of a page, at most three lines above other titles. It allows any words
// between, so it gives a NOTE. Step 3 allows only captions between, so it loses no row, and works
// anywhere on a page.
import ./empty_tables { EmptyTables }
import ./leaders { without_leaders }
import ./line { Line }
import ./lookahead { Lookahead }
import ./pages { Part }

pub type Headings { lookahead: Lookahead = Lookahead(), empty_tables: EmptyTables = EmptyTables() }

pub fn Headings.new() -> Headings { Headings {} }

pub fn Headings.add(edit self, line: Line, on_part: fn(Part)) {
  // Amounts help to tell rows from headings, so they have to show before the columns are known.
  @lookahead.add(without_leaders(line, []) else line, part => @empty_tables.add(part))
  if line.ends_page { @empty_tables.release() }

  for part in @empty_tables.ready { on_part(part) }

  @empty_tables.clear_ready()
}
