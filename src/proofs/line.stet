part of line

proof fn reads_one_more(marks: [Mark], index: Int) {
  require 0 <= index < marks.size
  claim ink(characters(marks[..index + 1]))
    == ink(characters(marks[..index])) + ink(character(marks[index].byte))

  prove characters(marks[..index + 1]) == characters(marks[..index]) + character(marks[index].byte)
}

proof fn dots_stay(runs: [DotRun], text: [u8], more: [u8]) {
  require are_dots(runs, text)
  claim are_dots(runs, text + more)
}

proof fn finds_dots(runs: [DotRun], text: [u8], more: [u8], run: DotRun) {
  require are_dots(runs, text), text.ends_with("..."), more.size > 0, more[0] != '.'
  require run.from == text.trim_end_chars(".").size, run.to == text.size
  claim are_dots(runs + [run], text + more)

  dots_stay(runs, text, more)
  prove every at in run.from..text.size { text[at] == '.' }
  prove text[text.size - 3] == '.' and text[text.size - 2] == '.' and text[text.size - 1] == '.'
  prove is_dot_run(text + more, run.from, run.to)
  prove every earlier in runs { earlier.to < run.from }
}

proof fn words_rise(words: [Word], text: [u8], earlier: Int, later: Int) {
  require are_chained(words, text), 0 <= earlier < later < words.size
  decreases later
  claim words[earlier].to < words[later].from

  if earlier + 1 < later { words_rise(words, text, earlier, later - 1) }
}

// A run of dots has no space in it, so it lies within one word.
proof fn holds_run(words: [Word], text: [u8], run: DotRun, home: Int) {
  require covers(words, text), is_dot_run(text, run.from, run.to), 0 <= home <= words.size
  require home == 0 or words[home - 1].to <= run.from
  require home == words.size or run.from < words[home].to
  claim home < words.size and words[home].from <= run.from and run.to <= words[home].to

  prove home < words.size
  prove home + 1 == words.size
    or words[home + 1].from == words[home].to + 1 and text[words[home].to] == ' '
}

proof fn blanking_keeps_ink(before: [u8], run: DotRun, after: [u8]) {
  require is_blanked(before, run, after)
  claim undotted(after) == undotted(before)

  prove before == before[..run.from] + before[run.from..run.to] + before[run.to..]
  prove undotted(before[run.from..run.to]) == []
}

proof fn words_follow(words: [Word], text: [u8], run: DotRun, home: Int, gap: [u8], moved: [Word]) {
  spec shift = run.to - run.from - gap.size

  require covers(words, text), is_dot_run(text, run.from, run.to), 0 <= home < words.size
  require words[home].from <= run.from, run.to <= words[home].to
  require if words[home].from < run.from { gap == [' '] } else { gap == [] }
  require moved.size == words.size + gap.size
  require every index in 0..home { moved[index] == words[index] }
  require moved[home].from == words[home].from, gap.size == 0 or moved[home].to == run.from
  require moved[home + gap.size].from == run.to - shift,
    moved[home + gap.size].to == words[home].to - shift
  require every index in home + gap.size + 1..moved.size {
    moved[index].from == words[index - gap.size].from - shift
      and moved[index].to == words[index - gap.size].to - shift
  }

  claim covers(moved, text[..run.from] + gap + text[run.to..])

  spec blanked = text[..run.from] + gap + text[run.to..]
  prove every index in 0..home { words[index].to < words[home].from } by {
    words_rise(words, text, index, home)
  }

  prove every index in home + 1..words.size { words[home].to < words[index].from } by {
    words_rise(words, text, home, index)
  }

  prove every index in 0..moved.size { moved[index].from <= moved[index].to <= blanked.size }
  prove every index in 1..moved.size { moved[index].from == moved[index - 1].to + 1 }
  prove every index in 1..moved.size { blanked.get(moved[index - 1].to) == ' ' } by {
    cases index <= home, index <= home + gap.size
  }
}

proof fn runs_follow(runs: [DotRun], text: [u8], gone: Int, gap: [u8], moved: [DotRun]) {
  require are_dots(runs, text), 0 <= gone < runs.size, gap.size <= 1, moved.size == runs.size - 1

  spec shift = runs[gone].to - runs[gone].from - gap.size

  require every index in 0..gone { moved[index] == runs[index] }
  require every index in gone..moved.size {
    moved[index].from == runs[index + 1].from - shift
      and moved[index].to == runs[index + 1].to - shift
  }

  claim are_dots(moved, text[..runs[gone].from] + gap + text[runs[gone].to..])

  spec blanked = text[..runs[gone].from] + gap + text[runs[gone].to..]
  prove every index in 0..gone { is_dot_run(blanked, moved[index].from, moved[index].to) }
  prove every index in gone..moved.size {
    is_dot_run(blanked, moved[index].from, moved[index].to)
  } by {
    prove runs[gone].to < runs[index + 1].from
      and is_dot_run(text, runs[index + 1].from, runs[index + 1].to)
    prove every at in moved[index].from..=moved[index].to { blanked[at] == text[at + shift] }
  }
}

pub proof fn takes_one_more(line: Line, index: Int) {
  require is_sound(line), 0 <= index < line.words.size
  claim ink(text_between(line, 0, index + 1))
    == ink(text_between(line, 0, index)) + ink(text_between(line, index, index + 1))

  prove if index > 0 {
    text_between(line, 0, index + 1)
      == text_between(line, 0, index) + [' '] + text_between(line, index, index + 1)
  }
}
