// One line of a world file, which is read a word at a time.
import ./grid { Count, Positive, Tile }

// `line` is none if the mistake is that something is missing from the file.
pub data Mistake { line: Int?, message: Text }

pub type Line { pub readonly keyword: Text, number: Int, words: List<Text>, next: Size = 0 }

// Leaves out comments and blank lines.
pub fn split_lines(text: Str) -> List<Line> {
  var lines = List<Line>()
  for index, line in text.trim_prefix("\u{feff}").lines() {
    (content, _) = line.cut_text("//")
    words: List<Text> = content.words().map(word => copy word)
    keyword = words.first() else continue
    lines.push(Line { keyword, number: index + 1, words: copy words[1..] })
  }

  lines
}

pub fn Line.mistake(self, message: Str) -> Mistake { Mistake { line: @number, message } }

fn Line.expected(self, wanted: Str) -> Mistake {
  found = if @words.get(@next) is some(word) { "\"{word}\"" } else { "the end of the line" }
  @mistake("expected {wanted}, but found {found}")
}

// Reads the next word by `parse`, which returns none if it isn't what's wanted.
pub fn Line.read<T: Owned>(edit self, wanted: Str, parse: fn(Str) -> T?) -> T {
  word = @words.get(@next) else fail @expected(wanted)
  value = parse(word) else fail @expected(wanted)
  @next += 1
  value
}

pub fn Line.is_finished(self) -> Bool { @next >= @words.size }

pub fn Line.finish(self) {
  if not @is_finished() { fail @expected("the end of the line") }
}

// Skips the next word if it's this one, and returns whether it was.
pub fn Line.accept(edit self, word: Str) -> Bool {
  if @is_finished() or @words[@next] != word { return false }
  @next += 1
  true
}

pub fn Line.skip(edit self, word: Str) {
  if not @accept(word) { fail @expected("\"{word}\"") }
}

fn parse_count(word: Str) -> Count? { Count.of(try word.parse_digits(10)) }

pub fn Line.count(edit self) -> Count { @read("a number from 0 to a billion", parse_count) }

pub fn Line.positive(edit self) -> Positive {
  @read("a number from 1 to a billion", word => Positive.of(try parse_count(word)))
}

pub fn Line.tile(edit self) -> Tile {
  @read("a tile such as 3,4", word => {
    (x, y) = word.cut(',')
    Tile { x: try parse_count(x), y: try parse_count(try y) }
  })
}

// The map shows a character by its initial, and the log lists names between commas.
fn is_name(word: Str) -> Bool {
  word.get(0) is some(initial)
    and initial.is_letter()
    and word.bytes.all(byte => byte.is_letter() or byte.is_digit() or byte is '_' | '-')
}

pub fn Line.name(edit self) -> Text {
  @read<Text>("a name", word => if is_name(word) { copy word } else { none })
}
