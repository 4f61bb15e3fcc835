// Reads one line of a script, a word at a time.

pub data ScriptError { line: Int?, message: Text }

pub type Words { line: Int, rest: Deque<Text> }

// Splits a script into lines, and leaves out comments and blank lines.
pub fn split_lines(text: Str) -> List<Words> {
  var lines = List<Words>()
  for index, line in text.lines() {
    var rest = Deque<Text>()
    for word in line.cut('#').0.words() { rest.push_back(word) }
    if rest.size > 0 { lines.push(Words { line: index + 1, rest }) }
  }

  lines
}

pub fn Words.peek(self) -> Text? { @rest.first() }

pub fn Words.error(self, message: Str) -> ScriptError { ScriptError { line: @line, message } }

// Says that the next word should have been something else.
pub fn Words.expected(self, what: Str) -> ScriptError {
  found = if @peek() is some(word) { "\"{word}\"" } else { "the end of the line" }
  @error("expected {what}, but found {found}")
}

pub fn Words.skip(edit self) { _ = @rest.pop_front() }

// Moves past the next word, if it's this one.
pub fn Words.accept(edit self, word: Str) -> Bool {
  if not (@peek() is some(next) and next == word) { return false }
  @skip()
  true
}

pub fn Words.keyword(edit self, word: Str) {
  if not @accept(word) { fail @expected("\"{word}\"") }
}

pub fn Words.number(edit self, what: Str, low: Int, high: Int) -> Int {
  claim if succeeds { low <= result <= high }

  if @peek() is some(word) and word.to_int() is some(number) and low <= number <= high {
    @skip()
    return number
  }

  fail @expected("{what} from {low} to {high}")
}

// Reads `3..5`, which includes both ends, or `3` alone.
pub fn Words.range(edit self, what: Str, low: Int, high: Int) -> (Int, Int) {
  claim if succeeds { low <= result.0 <= result.1 <= high }

  if @peek() is some(word) {
    (start, end) = word.cut_text("..")
    if start.to_int() is some(first)
        and (end else start).to_int() is some(last)
        and low <= first <= last <= high {
      @skip()
      return (first, last)
    }
  }

  fail @expected("{what} from {low} to {high}, or a rising range of them")
}

pub fn Words.finish(self) {
  if @peek() is not none { fail @expected("the end of the line") }
}
