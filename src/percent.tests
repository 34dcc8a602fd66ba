test "every percentage reads back from its own text" {
  for tenths in 0..=1000 { expect Percent.read("{Percent(tenths)}") == Percent(tenths) }
}

expect "{Percent(0)} {Percent(76)} {Percent(1000)}" == "0.0 7.6 100.0"
expect Percent.read("0") == Percent(0) and Percent.read("100") == Percent(1000)

test "anything but 0 to 100, with at most one decimal place, is refused" {
  out_of_range = ["100.1", "101", "-1", "-0.1", "99999999999999999999"]
  misspelled = ["", ".", "9.", ".5", "90.55", "90.50", "9.x", "1.2.3", "+9", " 9", "9%", "1e2"]
  for text in out_of_range { expect Percent.read(text) is none }
  for text in misspelled { expect Percent.read(text) is none }
}
