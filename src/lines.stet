// What the text formats have in common: assembly, defect lists and lots.

pub data BadLine { number: Size, message: Text }

pub BadLine is Shown {
  fn text(self) -> Text { "line {@number}: {@message}" }
}

// LF, CR LF and a lone CR each end one line.
pub fn split(text: Str) -> List<Str> {
  var lines = List<Str>()
  for stretch in text.lines() {
    for line in stretch.split('\r') { lines.push(line) }
  }

  lines
}

pub fn without_comment(line: Str) -> Str { line.cut('#').0.trim() }

// Reads a name such as r7, if its number is below `count`.
pub fn register_named(word: Str, count: u8) -> u8? {
  claim if result is some(number) { number < count }

  digits = try word.strip_prefix("r")
  number = try digits.parse_digits(10)
  if number < count { u8(number) } else { none }
}
