// A printed line as a reader sees it: words at positions, and the underlines beneath them.
part proofs/line

import ./buffer { Buffer, Mark, reach }

// A stretch of a line, in dots. `right` is just past its end.
pub data Span { left: Int, right: Int }

// The number of dots that two spans share. If they're apart, it's minus the gap between them.
pub fn Span.overlap(self, other: Span) -> Int { min(@right, other.right) - max(@left, other.left) }

pub fn is_aligned(first: Int, second: Int) -> Bool { (first - second).abs() <= reach }

// A phrase is a run of words that are single spaces apart.
pub data Word {
  span: Span,
  from: Size,  // The word is `text[from..to]` of its line.
  to: Size,
  starts_phrase: Bool,
  is_emphasized: Bool,  // It's bold or underlined.
}

// Three or more dots that touch the character after them.
pub data DotRun {
  span: Span,
  from: Size,  // The dots are `text[from..to]` of their line.
  to: Size,
  precedes_emphasis: Bool,
}

pub data Place { page: Int = 1, line: Int = 1 }

Place is Ordered

Place is Shown {
  fn text(self) -> Text { "page {@page}, line {@line}" }
}

pub table Damage | message: Str {
  overstruck     | "different characters were struck in one place"
  crowded        | "characters overlap"
  off_carriage   | "the head ran off the carriage"
  unknown_code   | "the printer has no such control code"
  cut_short      | "the stream ends inside a control code"
}

pub data Line {
  place: Place = Place {},
  text: Text = "",  // The words, with one space between each and the next.
  words: List<Word> = [],
  underlines: List<Span> = [],
  dot_runs: List<DotRun> = [],
  damage: Damage? = none,  // The first thing that went wrong on this line.
  ends_page: Bool = false,
  skipped_above: Int = 0,  // The lines above it on its page that were skipped.
}

// How many lines it lies above another on its page. Only messages count those that were skipped.
pub fn Line.height_above(self, lower: Line) -> Int {
  (lower.place.line - lower.skipped_above) - (@place.line - @skipped_above)
}

// The words take in the whole text, in order, and the runs of dots are where they say.
pub spec fn is_sound(line: Line) -> Bool {
  covers(line.words, line.text) and are_dots(line.dot_runs, line.text)
}

spec fn covers(words: [Word], text: [u8]) -> Bool {
  are_chained(words, text) and text.size == (words.last()?.to else 0)
}

spec fn are_chained(words: [Word], text: [u8]) -> Bool {
  (every word in words { word.from <= word.to <= text.size })
    and (words.is_empty() or words[0].from == 0)
    and every index in 1..words.size {
      words[index].from == words[index - 1].to + 1 and text.get(words[index - 1].to) == ' '
    }
}

spec fn are_dots(runs: [DotRun], text: [u8]) -> Bool {
  (every run in runs { is_dot_run(text, run.from, run.to) }) and every later in 0..runs.size {
    every earlier in 0..later { runs[earlier].to < runs[later].from }
  }
}

spec fn is_dot_run(text: [u8], from: Int, to: Int) -> Bool {
  0 <= from
    and from + 3 <= to < text.size
    and text[to] != '.'
    and every at in from..to { text[at] == '.' }
}

// Spaces and underscores stand for gaps, and all else was struck.
pub spec fn ink(text: [u8]) -> [u8] { text.filter(byte => byte != ' ' and byte != '_') }

spec fn characters(marks: [Mark]) -> [u8] { marks.flat_map(mark => character(mark.byte)) }

spec fn character(byte: u8) -> [u8] {
  if byte == 0 { [] } else { "{Char(byte)}".bytes }
}

// The text of the words from `first` up to `end`.
pub fn Line.text_of(self, first: Size, end: Size) -> Str {
  claim result == text_between(self, first, end)

  if first == end { "" } else { @text[@words[first].from..@words[end - 1].to] }
}

// The same for claims, where it's empty if there are no such words.
pub spec fn text_between(line: Line, first: Int, end: Int) -> [u8] {
  if first == end { return [] }
  (some(left), some(right)) = (line.words.get(first), line.words.get(end - 1)) else return []
  if left.from <= right.to <= line.text.size { line.text.bytes[left.from..right.to] } else { [] }
}

pub fn Line.word(self, index: Size) -> Str { @text_of(index, index + 1) }

// The width in dots of each of a word's characters.
pub fn Line.character_width(self, index: Size) -> Int {
  span = @words[index].span
  (span.right - span.left) / @word(index).char_count()
}

pub fn Line.span_of(self, first: Size, end: Size) -> Span {
  Span { left: @words[first].span.left, right: @words[end - 1].span.right }
}

// Each phrase's first word, and the word after its last.
pub fn Line.phrases(self) -> List<(Size, Size)> {
  claim if not @words.is_empty() { result.size > 0 and result[0].0 == 0 and result[0].1 > 0 }

  var phrases = List<(Size, Size)>()
  for index, word in @words {
    if word.starts_phrase { phrases.push((index, index)) }
    phrases[phrases.size - 1].1 = index + 1
  }

  phrases
}

pub fn Line.phrase_count(self) -> Int { @words.count(word => word.starts_phrase) }

pub fn Line.note(edit self, damage: Damage) {
  if @damage is none { @damage = damage }
}

// Replaces the words and underlines with the buffer's, and reuses their memory.
pub fn Line.read(edit self, struck: Buffer) {
  // Each character in the buffer is read once, in its order, and is in one word.
  claim ink(@text) == ink(characters(struck.text.marks()))
  claim is_sound(self)
  claim if old @damage is not none { @damage == old @damage }

  @read_underlines(struck.underscores.marks())
  @text.clear()
  @words.clear()
  @dot_runs.clear()

  var previous = Mark {}, dots_left = 0
  marks = struck.text.marks()
  for index, mark in marks {
    // The text so far is the marks so far. Its last word isn't ended until a gap follows.
    invariant ink(@text) == ink(characters(marks[..index]))
    invariant are_chained(@words, @text) and are_dots(@dot_runs, @text)
    invariant (previous.byte == 0) == @words.is_empty()
    invariant if previous.byte == 0 { @text == "" }

    if mark.byte == 0 { continue }
    gap = Int(mark.left) - previous.right()
    if previous.byte == 0 {
      @start_word(mark, starts_phrase: true)
    } else if gap > reach {
      @cross_gap(previous, mark)
    } else if gap < -reach {
      @note(:crowded)
    }

    spec (text, runs) = (@text.bytes, @dot_runs)
    if previous.byte == '.' {
      if not @text.ends_with("..") { dots_left = previous.left }
      if mark.byte != '.' and @text.ends_with("...") { @add_dot_run(dots_left, mark) }
    }

    // Latin-1 has the same numbers as Unicode.
    if mark.byte < 0x80 { @text.push(mark.byte) } else { @text.push_char(Char(mark.byte)) }
    prove @text == text + character(mark.byte)
    proof if @dot_runs.size > runs.size {
      finds_dots(runs, text, character(mark.byte), @dot_runs[runs.size])
    }

    previous = mark
  }

  if previous.byte != 0 { @end_word(previous) }
}

fn Line.read_underlines(edit self, underscores: [Mark]) {
  @underlines.clear()
  for mark in underscores {
    if mark.byte == 0 { continue }
    if edit @underlines.last() is some(run) and mark.left <= run.right + reach {
      run.right = max(run.right, mark.right())
    } else {
      @underlines.push(Span { left: mark.left, right: mark.right() })
    }
  }
}

// Underscores that just fill the gap between two characters are part of a word, as in NO_SHOW. Any
// other gap ends the word.
fn Line.cross_gap(edit self, before: Mark, after: Mark) {
  claim @text.starts_with(old @text) and ink(@text) == ink(old @text)

  gap = Int(after.left) - before.right()
  filler = @underlines.find_where(run => {
    is_aligned(run.left, before.right()) and is_aligned(run.right, after.left)
  })

  if filler is some(index) {
    _ = @underlines.remove(index)
    @text.add("_".repeat((gap - reach).ceil_div(before.width)))
    return
  }

  @end_word(before)
  @text.push(' ')
  @start_word(after, starts_phrase: gap > Int(max(before.width, after.width)) + reach)
}

fn Line.start_word(edit self, first: Mark, starts_phrase: Bool) {
  span = Span { left: first.left, right: first.right() }
  is_emphasized = @is_emphasized(first)
  @words.push(Word { span, from: @text.size, to: @text.size, starts_phrase, is_emphasized })
}

fn Line.end_word(edit self, last: Mark) {
  edit word = @words[@words.size - 1]
  word.span.right = last.right()
  word.to = @text.size
}

fn Line.is_emphasized(self, mark: Mark) -> Bool {
  span = Span { left: mark.left, right: mark.right() }
  mark.is_bold or @underlines.any(run => run.overlap(span) > reach)
}

fn Line.add_dot_run(edit self, left: Int, after: Mark) {
  @dot_runs.push(DotRun {
    span: Span { left, right: after.left },
    from: @text.trim_end_chars(".").size,
    to: @text.size,
    precedes_emphasis: @is_emphasized(after),
  })
}

// The word that a run of dots is part of.
pub fn Line.word_with(self, run: DotRun) -> Size {
  @words.partition_point(word => word.to <= run.from)
}

// The text with a run of dots taken out, or with one space in its place.
spec fn is_blanked(before: [u8], run: DotRun, after: [u8]) -> Bool {
  is_dot_run(before, run.from, run.to)
    and (after == before[..run.from] + before[run.to..]
      or after == before[..run.from] + [' '] + before[run.to..])
}

pub spec fn undotted(text: [u8]) -> [u8] { text.filter(byte => byte != ' ' and byte != '.') }

// Leaves the line as if one of its runs of dots had been spaces.
pub fn Line.blank_out(edit self, run_index: Size) {
  require run_index < @dot_runs.size

  // Just that run goes, so no digit does, and nor does a point that stands alone.
  claim if is_sound(old self) { is_blanked(old @text, (old @dot_runs)[run_index], @text) }
  claim if is_sound(old self) { undotted(@text) == undotted(old @text) }
  claim if is_sound(old self) { is_sound(self) }
  claim @place == old @place

  run = @dot_runs.remove(run_index)
  var index = @word_with(run), gap = ""
  spec home = index
  if @words[index].from < run.from {
    var before = @words[index]
    (before.span.right, before.to) = (run.span.left, run.from)
    @words.insert(index, before)
    (index, gap) = (index + 1, " ")
  }

  edit after = @words[index]
  (after.span.left, after.from) = (run.span.right, run.to)
  (after.starts_phrase, after.is_emphasized) = (true, run.precedes_emphasis)

  @text = "{@text[..run.from]}{gap}{@text[run.to..]}"
  shift = run.to - run.from - gap.size
  for edit word in @words[index..] { (word.from, word.to) = (word.from - shift, word.to - shift) }
  for edit dots in @dot_runs[run_index..] {
    (dots.from, dots.to) = (dots.from - shift, dots.to - shift)
  }

  proof if is_sound(old self) {
    blanking_keeps_ink(old @text, run, @text)
    words_follow(old @words, old @text, run, home, gap, @words)
    runs_follow(old @dot_runs, old @text, run_index, gap, @dot_runs)
  }
}
