// Decides what a line of the body is. It changes nothing, so it can be asked of a skipped line too.
import ./amounts
import ./characters { has_digit }
import ./grid { Grid }
import ./labels { Label }
import ./line { Line, Word }
import ./line_amounts { has_amount, has_amount_or_cents, is_just_amounts }
import ./open_entry { OpenEntry }
import ./sections { Caption, Sections }
import ./totals { Totals }

pub type Role = total(Label) | wraps | caption(Caption) | starts_row

// What parts a line from the rows above it.
pub type Ruling =
  | unruled
  | short_rule  // One lies beside a page break, where it can only set off a first-column subtotal.
  | ruled_off   // A rule or a blank line has ended the entry's wrapping.

// What the lines above have left. The grid has already cut the line that's asked about.
pub data Setting {
  grid: read Grid,
  entry: read OpenEntry,
  sections: read Sections,
  totals: read Totals,
  is_new_page: Bool,
}

pub fn Setting.role_of(self, line: Line, ruling: Ruling) -> Role {
  claim if labels.starts_with_subtotal(line) and has_amount(line) and has_digit(line.text) {
    result is :total(_)
  }

  is_wrapped = ruling != :ruled_off and @is_wrapped(line)
  named = labels.label_in(line, is_ruled_off: ruling == :ruled_off)
  if named is some(label) and @is_labeled_total(line, label, is_wrapped) { return :total(label) }
  if @is_unlabeled_total(line, ruling, is_wrapped, has_label: named is not none) {
    return :total(labels.implied_label(follows_rows: @entry.is_open))
  }

  // A line that would start a row with an amount and no first column may say TOTAL anywhere.
  role = @role_unless_total(line, is_wrapped)
  is_suspect = role is :starts_row and named is none and not @grid.uses_first_column()
  if is_suspect and labels.label_anywhere(line) is some(label) and has_amount_or_cents(line) {
    return :total(label)
  }

  role
}

pub inline fn Setting.role_unless_total(self, line: Line, is_wrapped: Bool) -> Role {
  if is_wrapped { return :wraps }
  if @grid.caption_in(line) is some(caption) { :caption(caption) } else { :starts_row }
}

pub inline fn Setting.is_wrapped(self, line: Line) -> Bool {
  @entry.wraps_onto(line, @grid, @totals) and not @is_centered_caption(line)
}

// Blank lines mean nothing at the top of a page, so only its type and position set a caption apart.
fn Setting.is_centered_caption(self, line: Line) -> Bool {
  @is_new_page
    and line.words[0].is_emphasized
    and not has_amount(line)
    and not @grid.starts_a_column(line)
}

// A description or a caption can say TOTAL too.
fn Setting.is_labeled_total(self, line: Line, label: Label, is_wrapped: Bool) -> Bool {
  if is_wrapped { return @grid.has_figure_for(line, label) }
  @entry.is_open or has_digit(line.text) or line.phrase_count() > 1
}

// A line of just figures is a total too, if it's set apart by a rule, its type or a page break. It
// can have a label only if it's one word, such as BAR-TOTAL-4.00.
fn Setting.is_unlabeled_total(
  self,
  line: Line,
  ruling: Ruling,
  is_wrapped: Bool,
  has_label: Bool,
) -> Bool {
  may_be_apart = ruling != :unruled or @is_new_page or line.words.any(word => word.is_emphasized)
  if not may_be_apart or not @is_just_figures(line) { return false }
  if @grid.uses_first_column() { return @is_apart_in_first_column(line, ruling) }
  not has_label and @is_apart_in_later_column(line, ruling, is_wrapped)
}

// Under a column of amounts, one word with cents is a figure whatever its letters, as US$4.00 is.
pub fn Setting.is_just_figures(self, line: Line) -> Bool {
  if is_just_amounts(line) { return true }
  if line.words.size > 1 or not amounts.has_cents(line.text, amid: :words) { return false }
  column = @grid.cells.find_where(cell => cell.end > 0) else panic("each word is in a cell")
  @totals.has_amounts_in(column) or amounts.has_cents(@entry.text_in(column), amid: :symbols)
}

fn Setting.is_apart_in_later_column(self, line: Line, ruling: Ruling, is_wrapped: Bool) -> Bool {
  if not is_wrapped and (ruling == :ruled_off or @is_new_page) { return true }
  is_emphasized =
    line.words[0].is_emphasized or words_with_digits(line).first()?.is_emphasized == true
  if not is_wrapped { return is_emphasized }

  // An entry's own amount may be on a line by itself, in the same type as the others.
  is_emphasized and @entry.is_amount_plain and not @entry.is_completed_by(line, @grid, @totals)
}

// Something in the first column normally starts an entry. So this has to be bold or ruled off, and
// straight below an entry that has words and its amount.
fn Setting.is_apart_in_first_column(self, line: Line, ruling: Ruling) -> Bool {
  // A date isn't a figure, and a report may put all its rooms or all its amounts in bold.
  figures = words_with_digits(line)
  last = figures.last() else return false
  is_bold = last.is_emphasized and (figures[0].is_emphasized or @entry.is_amount_plain)
  (ruling != :unruled or is_bold)
    and figures.all(word => amounts.is_number_amid(line.text[word.from..word.to], :words))
    and not @sections.has_new_caption()
    and @entry.cells().any(text => not text.words().all(word => amounts.is_wordless(word)))
    and @entry.cells().any(text => amounts.is_amount_amid(text, :words))
}

fn words_with_digits(line: Line) -> List<Word> {
  line.words.filter(word => has_digit(line.text[word.from..word.to]))
}
