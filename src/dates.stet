// Remembers where a heading has a line of just a date. A description can wrap onto such a line too,
// and on continuous paper only what lies below it tells the two apart.
import ./amounts
import ./banners { is_just_a_date }
import ./line { Line }

pub type Date {
  line: Line,
  pub readonly height: Int,           // How many lines it lies above the titles.
  pub readonly may_be_wrapped: Bool,  // It's below an amount, so it may have been a row's.
  next: Line?,                        // The first line below it that says more than a date.
  lines_to_next: Size,                // This counts lines of text without an amount.
}

pub fn Date.is_above(self, line: Line, lines_of_text: Size) -> Bool {
  lines_of_text == @lines_to_next and @next is some(next) and banners.is_repeat(next, line)
}

// Those of the first heading that had any, and those of the latest, which may be another report's.
pub type Dates { first: List<Date> = [], latest: List<Date> = [] }

pub fn Dates.new() -> Dates { Dates {} }

// `lines` are the heading's lines of text without an amount.
pub fn Dates.learn(edit self, lines: [Line], titles: Line, may_be_wrapped: fn(Line) -> Bool) {
  var found = List<Date>()
  for index, line in lines {
    if not is_just_a_date(line) { continue }
    below = lines[index + 1..]

    // A line that's also above the date doesn't show where in the heading it is.
    next = below.find_where(other => {
      not is_just_a_date(other)
        and other.place != titles.place
        and not lines[..index].any(above => banners.is_repeat(above, other))
    })

    found.push(Date {
      line,
      height: line.height_above(titles),
      may_be_wrapped: may_be_wrapped(line),
      next: next.map(at => copy below[at]),
      lines_to_next: (next else 0) + 1,
    })
  }

  if @first.is_empty() { @first = found } else if not found.is_empty() { @latest = found }
}

// Whether the line is a date that lies where a heading's did.
pub fn Dates.has(self, line: Line) -> Bool {
  (@first.any(date => date.lies_like(line)) or @latest.any(date => date.lies_like(line)))
    and is_just_a_date(line)
}

// Its form may differ, but a bare number, such as a voucher's, only stands in for another.
pub fn Dates.like(self, line: Line) -> List<Date> {
  (@first + @latest).filter(date => {
    date.lies_like(line) and amounts.is_number(line.text) == amounts.is_number(date.line.text)
  })
}

fn Date.lies_like(self, line: Line) -> Bool { banners.lies_like(@line, line) }
