part of line

proof fn finds_dots(runs: [DotRun], text: [u8], more: [u8], run: DotRun) {
  require are_dots(runs, text), text.ends_with("..."), more.size > 0, more[0] != '.'
  require run.from == text.trim_end_chars(".").size, run.to == text.size
  claim are_dots(runs + [run], text + more)
}

proof fn words_rise(words: [Word], text: [u8], earlier: Int, later: Int) {
  require are_chained(words, text), 0 <= earlier < later < words.size
  decreases later
  claim words[earlier].to < words[later].from

  if earlier + 1 < later { words_rise(words, text, earlier, later - 1) }
}

proof fn blanking_keeps_ink(before: [u8], run: DotRun, after: [u8]) {
  require is_blanked(before, run, after)
  claim undotted(after) == undotted(before)

  prove undotted(before[run.from..run.to]) == []
}

proof fn words_follow(words: [Word], text: [u8], run: DotRun, home: Int, gap: [u8], moved: [Word]) {
  spec shift = run.to - run.from - gap.size

  require covers(words, text), is_dot_run(text, run.from, run.to), 0 <= home < words.size
  require words[home].from <= run.from, run.to <= words[home].to
  require if words[home].from < run.from { gap == [' '] } else { gap == [] }
  require moved.size == words.size + gap.size
  require every index in 0..home { moved[index] == words[index] }
  require moved[home].from == words[home].from, gap.size == 0 or moved[home].to == run.from
  require moved[home + gap.size].from == run.to - shift,
    moved[home + gap.size].to == words[home].to - shift
  require every index in home + gap.size + 1..moved.size {
    moved[index].from == words[index - gap.size].from - shift
      and moved[index].to == words[index - gap.size].to - shift
  }

  claim covers(moved, text[..run.from] + gap + text[run.to..])

  prove every index in 0..home { words[index].to < words[home].from } by {
    words_rise(words, text, index, home)
  }
}

proof fn runs_follow(runs: [DotRun], text: [u8], gone: Int, gap: [u8], moved: [DotRun]) {
  require are_dots(runs, text), 0 <= gone < runs.size, gap.size <= 1, moved.size == runs.size - 1

  spec shift = runs[gone].to - runs[gone].from - gap.size

  require every index in 0..gone { moved[index] == runs[index] }
  require every index in gone..moved.size {
    moved[index].from == runs[index + 1].from - shift
      and moved[index].to == runs[index + 1].to - shift
  }

  claim are_dots(moved, text[..runs[gone].from] + gap + text[runs[gone].to..])
}

pub proof fn takes_one_more(line: Line, index: Int) {
  require is_sound(line), 0 <= index < line.words.size
  claim ink(text_between(line, 0, index + 1))
    == ink(text_between(line, 0, index)) + ink(text_between(line, index, index + 1))
}
