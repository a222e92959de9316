// Collects what's been found: rows for the spreadsheet, and messages for the auditor.
import csv
import ./line { Place }

pub table Finding | tag: Str  | needs_a_look: Bool {
  agrees          | "OK     " | false
  note            | "NOTE   " | false
  differs         | "DIFFERS" | true
  problem         | "PROBLEM" | true
}

// It can't be copied, so no message can be added to a copy and lost.
pub unique type Output {
  sheet: csv.Writer = csv.Writer.for_people(',', line_ending: :lf),
  pub readonly messages: Text = "",
  table_count: Int = 0,
  row_count: Int = 0,
  counts: [Int; 4] = [0; 4],  // Of each kind of finding.
  pub readonly needs_a_look: Bool = false,
}
  // The summary counts a difference or a problem exactly when the command will fail.
  claim @needs_a_look == (@counts[Int(Finding.differs)] + @counts[Int(Finding.problem)] > 0)
  claim every count in @counts { count >= 0 }

  // Nothing that's been found is taken back.
  claim every method {
    if old @needs_a_look { @needs_a_look }
  }
  claim every method except [take_messages] { @messages.starts_with(old @messages) }

// Whether all that needed a look, before a call or during it, still does.
pub spec fn keeps_alarm(before: Output, after: Output) -> Bool {
  is_raised = before.needs_a_look
    or Output.add(finding: :differs) called
    or Output.add(finding: :problem) called
  after.needs_a_look == is_raised
}

pub fn Output.new() -> Output { Output {} }

pub fn Output.start_table(edit self, titles: [Text]) {
  if @table_count > 0 { @sheet.write_row([]) }
  @sheet.write_row(titles)
  @table_count += 1
}

pub fn Output.add_row(edit self, cells: [Text]) {
  @sheet.write_row(cells)
  @row_count += 1
}

pub fn Output.add(edit self, finding: Finding, place: Place?, message: Str) {
  claim @needs_a_look == (old @needs_a_look or finding is :differs | :problem)
  claim @messages.ends_with("{message}\n")
  claim if finding is :differs and place is some(at) {
    @messages == "{old @messages}DIFFERS page {at.page}, line {at.line}: {message}\n"
  }

  location = if place is some(known) { "{known}: " } else { "" }
  @messages.add("{finding.tag} {location}{message}\n")
  @counts[Int(finding)] += 1
  @needs_a_look = @needs_a_look or finding.needs_a_look
}

fn Output.count(self, finding: Finding) -> Int { @counts[Int(finding)] }

pub fn Output.finish(edit self) {
  if @table_count == 0 { @add(:problem, none, "no column titles were found") }
  summary = [
    @row_count.with_noun("row", "rows"),
    @count(:agrees).with_noun("total agrees", "totals agree"),
    @count(:differs).with_noun("differs", "differ"),
    @count(:problem).with_noun("other problem", "other problems"),
  ]
  @messages.add("{summary.join(", ")}\n")
}

// These return what's been added since they were last called.
pub fn Output.take_rows(edit self) -> Text { @sheet.take_text() }

pub fn Output.take_messages(edit self) -> Text {
  claim result == old @messages and @messages == ""

  replace(edit @messages, "")
}
