// What's broken on each core, and the text that lists it:
//
//   core 0: healthy
//   core 1: mul shifters r3 r16-r19   # a comment
import ./isa { Instruction, Op, Register, Unit }
import ./lines { BadLine, Mistake }

// Every core is built with r0 to r15, and the four spares r16 to r19.
pub const core_register_count = 20

// A core has four units and its registers.
pub const core_part_count = 4 + core_register_count

const multipliers = [Unit.mul, :mulh]
const shifters = [Unit.shl, :shr]

pub data Core {
  dead_units: [Bool; 4] = [false; 4],
  dead_registers: [Bool; core_register_count] = [false; core_register_count],
}

pub type Chip = List<Core> where it.size > 0

pub fn Core.is_healthy(self) -> Bool {
  // Other claims speak of healthy cores, so this says what that means.
  claim result == (not @dead_units.has(true) and not @dead_registers.has(true))

  self == Core {}
}

pub fn is_healthy(cores: [Core]) -> Bool { cores.all(core => core.is_healthy()) }

pub fn Core.has_unit_for(self, op: Op) -> Bool {
  not (op.unit is some(unit) and @dead_units[Int(unit)])
}

pub fn Core.has_register(self, register: Register) -> Bool {
  register < core_register_count and not @dead_registers[register]
}

pub fn Core.working_register_count(self) -> Int { @dead_registers.count(is_dead => not is_dead) }

pub fn Core.dead_part_count(self) -> Int {
  @dead_units.count(is_dead => is_dead) + @dead_registers.count(is_dead => is_dead)
}

// Whether the instruction, just as it's written, avoids everything that's dead.
pub fn Core.can_execute(self, instruction: Instruction) -> Bool {
  form = instruction.op.form
  @has_unit_for(instruction.op)
    and (not form.writes_d or @has_register(instruction.d))
    and (not form.reads_a or @has_register(instruction.a))
    and not (form.reads_b and instruction.b is :register(b) and not @has_register(b))
}

// The kinds of defect. The spares count as registers.
pub type Defect = multipliers | shifters | registers

pub fn Core.with_mended(self, defect: Defect) -> Core {
  var core = self
  match defect {
    :multipliers => for unit in multipliers { core.dead_units[Int(unit)] = false }
    :shifters => for unit in shifters { core.dead_units[Int(unit)] = false }
    :registers => core.dead_registers.fill(false)
  }

  core
}

// Lists the dead parts in the words that `parse` reads.
pub Core is Shown {
  fn text(self) -> Text {
    var parts = Unit.all.filter(unit => @dead_units[Int(unit)]).map(unit => "{unit.name}")
    var first = 0
    for run in @dead_registers.chunks_by(is_dead => is_dead) {
      last = first + run.size - 1
      if run[0] {
        parts.push(if first == last { "r{first}" } else { "r{first}-r{last}" })
      }

      first = last + 1
    }

    if parts.is_empty() { "healthy" } else { parts.join(" ") }
  }
}

pub fn parse(text: Str) -> Chip fails BadLine {
  var cores = List<Core>()
  for line in lines.split(text) {
    cores.push(line.read(entry => parse_core(entry, cores.size)))
  }

  Chip.of(cores) else fail BadLine { number: 1, message: "no cores are listed" }
}

// A line that's missing or empty is refused, so that no core is taken for healthy by accident.
pub fn parse_core(entry: Str, number: Size) -> Core fails Mistake {
  (heading, rest) = entry.cut(':')
  if heading.words().list().join(" ") != "core {number}" {
    fail Mistake { message: "expected the line to begin with 'core {number}:'" }
  }

  words = (rest else "").replace(",", " ").words().map(word => "{word}")
  if words.is_empty() {
    fail Mistake { message: "expected 'healthy' or a list of dead parts" }
  }

  var core = Core {}
  if words == ["healthy"] { return core }
  for word in words { core.mark_dead(word) }
  core
}

fn Core.mark_dead(edit self, word: Str) {
  if units_named(word) is some(units) {
    for unit in units { @dead_units[Int(unit)] = true }
  } else if registers_named(word) is some((first, last)) {
    for register in first..=last { @dead_registers[register] = true }
  } else {
    fail Mistake {
      message: "'{word}' isn't mul, mulh, multipliers, shl, shr, shifters or within r0-r19",
    }
  }
}

fn units_named(word: Str) -> List<Unit>? {
  match word {
    "multipliers" => copy multipliers[..]
    "shifters" => copy shifters[..]
    else => [try Unit.from_name(word)]
  }
}

// Reads r3 or r3-r7, as its first and last register.
fn registers_named(word: Str) -> (u8, u8)? {
  (from, to) = word.cut('-')
  first = try lines.register_named(from, core_register_count)
  last = try lines.register_named(to else from, core_register_count)
  if first <= last { (first, last) } else { none }
}
