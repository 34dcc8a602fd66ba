// A lot of chips, each with a name and then its list of dead parts:
//
//   chip W1.a
//   core 0: healthy
//   core 1: mul r3   # a comment
import ./chip { Chip, Core }
import ./lines { BadLine }

const max_name_size = 32

const bad_name: Text =
  "a chip's name has to be 1 to {max_name_size} ASCII letters, digits, '-', '_' or '.'"

pub data NamedChip { name: Text, cores: Chip }

// A chip whose cores are still being read.
data Draft { name: Text, line_number: Size, cores: List<Core> = [] }

pub fn parse(text: Str) -> List<NamedChip> fails BadLine {
  var chips = List<NamedChip>(), names = Set<Text>(), current: Draft? = none
  for index, line in lines.split(text) {
    number = index + 1
    entry = lines.without_comment(line)
    if entry.is_empty() { continue }

    if entry.words().first() == "chip" {
      if current.take() is some(draft) { chips.push(draft.finish()) }
      name = entry.trim_prefix("chip").trim()
      if not is_name(name) { fail BadLine { number, message: bad_name } }
      if names.has(name) {
        fail BadLine { number, message: "there's already a chip {name}" }
      }

      names.add(name)
      current = Draft { name, line_number: number }
    } else {
      edit draft = current else fail BadLine { number, message: "expected 'chip NAME' first" }
      draft.cores.push(chip.parse_core_on_line(entry, draft.cores.size, number))
    }
  }

  last = current else fail BadLine { number: 1, message: "no chips are listed" }
  chips.push(last.finish())
  chips
}

fn is_name(word: Str) -> Bool {
  1 <= word.size <= max_name_size
    and word.bytes.all(byte => byte.is_letter() or byte.is_digit() or byte is '-' | '_' | '.')
}

fn Draft.finish(self) -> NamedChip fails BadLine {
  cores = Chip.of(@cores)
    else fail BadLine { number: @line_number, message: "chip {@name} has no cores" }

  NamedChip { name: @name, cores }
}
