// Collects what's been found: rows for the spreadsheet, and messages for the auditor.
import csv
import ./line { Place }

pub table Finding | tag: Str  | needs_a_look: Bool {
  agrees          | "OK     " | false
  note            | "NOTE   " | false
  differs         | "DIFFERS" | true
  problem         | "PROBLEM" | true
}

pub type Output {
  sheet: csv.Writer = csv.Writer.for_people(',', line_ending: :lf),
  messages: Text = "",
  table_count: Int = 0,
  row_count: Int = 0,
  counts: [Int; 4] = [0; 4],  // Of each kind of finding.
  pub readonly needs_a_look: Bool = false,
}

pub fn Output.new() -> Output { Output {} }

pub fn Output.start_table(edit self, titles: [Text]) {
  if @table_count > 0 { @sheet.write_row([]) }
  @sheet.write_row(titles)
  @table_count += 1
}

pub fn Output.add_row(edit self, cells: [Text]) {
  @sheet.write_row(cells)
  @row_count += 1
}

pub fn Output.add(edit self, finding: Finding, place: Place?, message: Str) {
  location = if place is some(known) { "{known}: " } else { "" }
  @messages.add("{finding.tag} {location}{message}\n")
  @counts[Int(finding)] += 1
  @needs_a_look = @needs_a_look or finding.needs_a_look
}

fn Output.count(self, finding: Finding) -> Int { @counts[Int(finding)] }

pub fn Output.finish(edit self) {
  if @table_count == 0 { @add(:problem, none, "no column titles were found") }
  summary = [
    @row_count.with_noun("row", "rows"),
    @count(:agrees).with_noun("total agrees", "totals agree"),
    @count(:differs).with_noun("differs", "differ"),
    @count(:problem).with_noun("other problem", "other problems"),
  ]
  @messages.add("{summary.join(", ")}\n")
}

// These return what's been added since they were last called.
pub fn Output.take_rows(edit self) -> Text { @sheet.take_text() }
pub fn Output.take_messages(edit self) -> Text { replace(edit @messages, "") }
