// Turns assembly text into instructions, so that nobody has to write program bytes by hand.
import ./isa { Instruction, Op, Operand, Register }
import ./lines { BadLine, Line, Mistake }

pub fn assemble(source: Str) -> List<Instruction> fails BadLine {
  claim if succeeds { result.size <= isa.max_instructions }

  var statements = List<Line>(), labels = Map<Text, Size>()
  for line in lines.split(source) {
    var text = line.text
    if text.cut(':') is (before, some(rest)) {
      label = before.trim()
      if label.words().count() != 1 { fail line.refusal("a label has to be one word") }
      if labels.put(label, statements.size) is not none {
        fail line.refusal("the label {label} is defined twice")
      }

      text = rest.trim()
    }

    if text.is_empty() { continue }
    if statements.size == isa.max_instructions { fail line.refusal(isa.too_long) }
    statements.push(Line { ..line, text })
  }

  statements.map(line => line.read(text => parse_instruction(text, labels, statements.size)))
}

fn parse_instruction(text: Str, labels: Map<Text, Size>, program_size: Size) -> Instruction {
  name = text.words().first() else panic("blank lines were left out")
  op = Op.all.first_where(op => op.is_for_programs() and op.mnemonic == name)
    else fail Mistake { message: "there's no instruction called {name}" }

  rest = text.trim_prefix(name).trim()
  operands = if rest.is_empty() { List<Str>() } else { rest.split(',').map(part => part.trim()) }
  match (op.form, operands[..]) {
    (:bare, []) => Instruction { op }
    (:jump, [label]) => Instruction { op, target: parse_target(label, labels, program_size) }
    (:d_b, [d, b]) => Instruction { op, d: parse_register(d), b: parse_operand(b) }
    (:a_b, [a, b]) => Instruction { op, a: parse_register(a), b: parse_operand(b) }
    (:d_a_b, [d, a, b]) => Instruction {
      op,
      d: parse_register(d),
      a: parse_register(a),
      b: parse_operand(b),
    }
    else => fail Mistake { message: "{name} has the wrong number of operands" }
  }
}

fn parse_target(label: Str, labels: Map<Text, Size>, program_size: Size) -> u16 {
  index = labels.get(label) else fail Mistake { message: "there's no label called {label}" }
  if index == program_size {
    fail Mistake { message: "no instruction follows the label {label}" }
  }

  u16(index)
}

fn parse_register(word: Str) -> Register {
  lines.register_named(word, isa.job_register_count)
    else fail Mistake { message: "expected a register from r0 to r15, but found '{word}'" }
}

fn parse_operand(word: Str) -> Operand {
  if word.starts_with("r") { return :register(parse_register(word)) }
  :constant(parse_constant(word)
    else fail Mistake { message: "expected a number from -32768 to 65535, but found '{word}'" })
}

// A negative number stands for its two's complement.
fn parse_constant(word: Str) -> u16? {
  if word.strip_prefix("0x") is some(digits) { return u16.of(try digits.parse_digits(16)) }
  number = try word.to_int()
  if -32768 <= number <= 65535 { u16.wrap(number) } else { none }
}
