fn outcome(text: Str) -> Text {
  chips = parse(text) catch e { return "{e}" }
  chips.map(each => "{each.name} = {each.cores.map(core => "{core}").join(", ")}").join("; ")
}

test outcome {
  "chip A\ncore 0: mul\ncore 1: r3\nchip a\ncore 0: healthy" => "A = mul, r3; a = healthy"
  "# 9\r\n\r\n chip\tchip # b\r\n\r\ncore 0: shl # c\r\n" => "chip = shl"
  "# nothing\n\n"                                         => "line 1: no chips are listed"
  "\ncore 0: mul\nchip A\ncore 0: mul"                    => "line 2: expected 'chip NAME' first"
  "chipA\ncore 0: mul"                                    => "line 1: expected 'chip NAME' first"
  "chip A\n\nchip B\ncore 0: mul"                         => "line 1: chip A has no cores"
  "chip A\ncore 0: mul\nchip B\n# the end"                => "line 3: chip B has no cores"
  "chip A\nchip !"                                        => "line 1: chip A has no cores"
}

test "a name can't be used twice, however far apart" {
  expect outcome("chip A\ncore 0: mul\nchip B\ncore 0: mul\nchip A\ncore 0: shl")
    == "line 5: there's already a chip A"
}

test "each chip's cores start from 0, and a bad one is refused with its line in the lot" {
  first = "# Wafer 9\nchip A\ncore 0: mul\n\nchip B\n"
  expect outcome(first + "core 1: mul") == "line 6: expected the line to begin with 'core 0:'"
  expect outcome(first + "core 0:") == "line 6: expected 'healthy' or a list of dead parts"
}

test "a name is 1 to 32 ASCII letters, digits, hyphens, underscores or points" {
  for name in ["-", "azAZ09-_.", "x".repeat(32)] {
    expect outcome("chip {name}\ncore 0: mul") == "{name} = mul"
  }

  for name in ["", "# A", "x".repeat(33), "a b", "A:", "a,b", "a/b", "@", "[", "é", "a\u{0}"] {
    expect outcome("\nchip {name}\ncore 0: mul")
      == "line 2: a chip's name has to be 1 to 32 ASCII letters, digits, '-', '_' or '.'"
  }
}

test "any lot reads back from its own text" (first: Chip, others: List<Chip>) {
  all = [first] + others
  chips = List.filled_by(all.size, at => NamedChip { name: "W{at}", cores: all[at] })
  var text = ""
  for each in chips {
    text.add("chip {each.name}\n")
    for number, core in each.cores { text.add("core {number}: {core}\n") }
  }

  expect parse(text) == chips
}
