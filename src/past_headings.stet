// What's been learned from the banners so far, so that later ones can be told from rows.
import ./banners { Banners }
import ./dates { Dates }
import ./line { Line }

pub type PastHeadings {
  pub readonly banners: Banners = Banners(),
  pub readonly dates: Dates = Dates(),

  // A capture can start among the rows, so these may have been no banner's.
  pub readonly below_amounts: Banners = Banners(),  // They could be a row's wrapped text.
  pub readonly row_like: Set<Text> = Set(),         // They're above the first titles.
  amount_pairs: Set<(Text, Text)> = Set(),          // Each line with an amount, and the next such.
}

pub fn PastHeadings.new() -> PastHeadings { PastHeadings {} }

pub fn PastHeadings.learn(edit self, line: Line, may_be_wrapped: Bool = false) {
  if may_be_wrapped { @below_amounts.learn(line) } else { @banners.learn(line) }
}

pub fn PastHeadings.learn_row_like(edit self, line: Line) { _ = @row_like.add(line.text) }

// Takes the text of each of a banner's lines that has an amount.
pub fn PastHeadings.learn_order(edit self, texts: [Text]) {
  for index in 1..texts.size { @amount_pairs.add((texts[index - 1], texts[index])) }
}

pub fn PastHeadings.has_in_order(self, above: Line, below: Line) -> Bool {
  @amount_pairs.has((above.text, below.text))
}

// `lines` are a heading's lines of text without an amount.
pub fn PastHeadings.learn_dates(edit self, lines: [Line], titles: Line) {
  @dates.learn(lines, titles, line => @below_amounts.has(line) and not @banners.has(line))
}
