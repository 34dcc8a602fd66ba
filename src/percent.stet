// A score or a pass mark.

// This counts tenths of a percent, as `run` prints them, so 975 is 97.5%.
pub type Percent = distinct Int where 0 <= it <= 1000

pub Percent is Shown {
  fn text(self) -> Text { "{Int(self) / 10}.{Int(self) % 10}" }
}

pub Percent is FromText {
  misfit = "has to be from 0 to 100, with at most one decimal place"

  fn read(text: Str) -> Percent? {
    (whole, fraction) = text.cut('.')
    tenth = fraction else "0"
    if whole.is_empty() or tenth.size != 1 { return none }
    Percent.of(try "{whole}{tenth}".parse_digits(10))
  }
}
