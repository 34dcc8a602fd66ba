// A lot of chips, each with a name and then its list of dead parts:
//
//   chip W1.a
//   core 0: healthy
//   core 1: mul r3   # a comment
import ./chip { Chip, Core }
import ./lines { BadLine, Line }

const max_name_size = 32

const bad_name: Text =
  "a chip's name has to be 1 to {max_name_size} ASCII letters, digits, '-', '_' or '.'"

pub data NamedChip { name: Text, cores: Chip }

// A chip whose cores are still being read.
data PartialChip { name: Text, heading: Line, cores: List<Core> = [] }

pub fn parse(text: Str) -> List<NamedChip> fails BadLine {
  var chips = List<NamedChip>(), names = Set<Text>(), current: PartialChip? = none
  for line in lines.split(text) {
    if line.text.words().first() == "chip" {
      if current.take() is some(partial) { chips.push(partial.finish()) }
      name = line.text.trim_prefix("chip").trim()
      if not is_name(name) { fail line.refusal(bad_name) }
      if names.has(name) { fail line.refusal("there's already a chip {name}") }

      names.add(name)
      current = PartialChip { name, heading: line }
    } else {
      edit partial = current else fail line.refusal("expected 'chip NAME' first")
      partial.cores.push(line.read(entry => chip.parse_core(entry, partial.cores.size)))
    }
  }

  last = current else fail BadLine { number: 1, message: "no chips are listed" }
  chips.push(last.finish())
  chips
}

fn is_name(word: Str) -> Bool {
  1 <= word.size <= max_name_size
    and word.bytes.all(byte => byte.is_letter() or byte.is_digit() or byte is '-' | '_' | '.')
}

fn PartialChip.finish(self) -> NamedChip fails BadLine {
  cores = Chip.of(@cores) else fail @heading.refusal("chip {@name} has no cores")
  NamedChip { name: @name, cores }
}
