// Collects what's been found: rows for the spreadsheet, and messages for the auditor.
import csv
import ./line { Place }

pub type Output {
  sheet: csv.Writer = csv.Writer.for_people(',', line_ending: :lf),
  messages: Text = "",
  table_count: Int = 0,
  row_count: Int = 0,
  pub readonly problem_count: Int = 0,
}

pub fn Output.new() -> Output { Output {} }

pub fn Output.start_table(edit self, titles: [Text]) {
  if @table_count > 0 { @sheet.write_row([]) }
  @sheet.write_row(titles)
  @table_count += 1
}

pub fn Output.add_row(edit self, cells: [Text]) {
  @sheet.write_row(cells)
  @row_count += 1
}

pub fn Output.add_problem(edit self, place: Place, message: Str) {
  @messages.add("PROBLEM  {place}: {message}\n")
  @problem_count += 1
}

pub fn Output.finish(edit self) {
  if @table_count == 0 {
    @messages.add("PROBLEM  no column titles were found\n")
    @problem_count += 1
  }

  @messages.add("{@row_count.with_noun("row", "rows")}, ")
  @messages.add("{@problem_count.with_noun("problem", "problems")}\n")
}

// These return what's been added since they were last called.
pub fn Output.take_rows(edit self) -> Text { @sheet.take_text() }
pub fn Output.take_messages(edit self) -> Text { replace(edit @messages, "") }
