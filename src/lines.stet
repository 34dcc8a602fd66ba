// What the text formats have in common: assembly, defect lists and lots.

pub data BadLine { number: Size, message: Text }

pub BadLine is Shown {
  fn text(self) -> Text { "line {@number}: {@message}" }
}

// What's wrong with some text, from code that doesn't know which line it's on.
pub data Mistake { message: Text }

// The text has no comment or spaces around it, and the first line is number 1.
pub data Line { number: Size, text: Str }

pub fn Line.refusal(self, take message: Text) -> BadLine { BadLine { number: @number, message } }

// Reads the text with `parse`, and gives any mistake this line's number.
pub fn Line.read<T>(self, parse: fn(Str) -> T fails Mistake) -> T fails BadLine {
  parse(@text) catch mistake { fail @refusal(mistake.message) }
}

pub type Lines { rest: Str, number: Size = 0 }

// Goes through the lines that have more than a comment. LF, CR LF and a lone CR each end one line,
// and a byte order mark at the start is dropped.
pub fn split(text: Str) -> Lines { Lines { rest: text.trim_prefix("\u{feff}") } }

const line_endings = ascii_set("\r\n")

pub Lines is Iterator {
  fn next(edit self) -> Line? {
    while not @rest.is_empty() {
      end = @rest.bytes.find_in(line_endings) else @rest.size
      text = @rest[..end].cut('#').0.trim()
      @rest = @rest[end..].trim_prefix("\r").trim_prefix("\n")
      @number += 1
      if not text.is_empty() { return Line { number: @number, text } }
    }

    none
  }
}

// Reads a name such as r7, if its number is below `count`.
pub fn register_named(word: Str, count: u8) -> u8? {
  claim if result is some(number) { number < count }

  digits = try word.strip_prefix("r")
  number = try digits.parse_digits(10)
  if number < count { u8(number) } else { none }
}
