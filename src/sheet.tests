import ./grading { Grade, Mending, Name, Verdict }

fn grade(verdict: Verdict, take worst_order: List<Name> = []) -> Grade {
  Grade { verdict, worst: 500, best: 1000, worst_order }
}

fn slow_row(take order: List<Name>) -> Row {
  Row { name: "A", finding: Finding { grade: grade(:slow, order), mendings: [] } }
}

test "counts have commas" {
  mendings = Defect.all.map(defect => Mending {
    defect,
    grade: grade(if defect == :shifters { :pass } else { :slow }),
  })

  good = Row { name: "A", finding: Finding { grade: grade(:pass), mendings: [] } }
  bad = Row { name: "B", finding: Finding { grade: grade(:lost), mendings } }
  expect for_people(List.filled(1000, good) + List.filled(1234, bad), 5).ends_with("""
    passed: 1,000 of 2,234 at 0.5%
    with multipliers mended: 0 more
    with shifters mended: 1,234 more
    with registers mended: 0 more

    """)
}

test "the table replaces a name's control characters and bytes that aren't UTF-8" {
  text = for_people([slow_row([['a', '\n', 'b'], [0xe9]])], 900)
  expect text.contains("unclear       -  a\u{fffd}b \u{fffd}\n")
}

// What follows the other fields in the CSV, for a worst order of one program.
fn last_field(name: [u8]) -> List<u8>? {
  start = "chip,worst,best,verdict,cause,mended,worst order\nA,50.0,100.0,slow,unclear,-,"
  output = as_csv([slow_row([name])])
  copy (try output.strip_prefix(start))
}

test "a field is quoted if it has a comma, a double quote or a line break" {
  expect last_field("a b") == "a b\n".bytes
  expect last_field("a,b") == "\"a,b\"\n".bytes
  expect last_field("\"a\"b") == "\"\"\"a\"\"b\"\n".bytes
  expect last_field("a\nb") == "\"a\nb\"\n".bytes
  expect last_field("a\rb") == "\"a\rb\"\n".bytes
}

test "the CSV keeps every byte of a name" {
  expect last_field(['=', '\t', 0xe9]) == ['=', '\t', 0xe9, '\n']
}
