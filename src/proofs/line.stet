part of line

proof fn reads_one_more(marks: [Mark], index: Int) {
  require 0 <= index < marks.size
  claim ink(characters(marks[..index + 1]))
    == ink(characters(marks[..index])) + ink(character(marks[index].byte))

  prove characters(marks[..index + 1]) == characters(marks[..index]) + character(marks[index].byte)
}

proof fn dots_stay(runs: [DotRun], text: [u8], more: [u8]) {
  require are_dots(runs, text)
  claim are_dots(runs, text + more)
}

proof fn finds_dots(runs: [DotRun], text: [u8], more: [u8], run: DotRun) {
  require are_dots(runs, text), text.ends_with("..."), more.size > 0, more[0] != '.'
  require run.from == text.trim_end_chars(".").size, run.to == text.size
  claim are_dots(runs + [run], text + more)

  dots_stay(runs, text, more)
  prove every at in run.from..text.size { text[at] == '.' }
  prove text[text.size - 3] == '.' and text[text.size - 2] == '.' and text[text.size - 1] == '.'
  prove is_dot_run(text + more, run.from, run.to)
  prove every earlier in runs { earlier.to < run.from }
}
