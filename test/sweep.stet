// Tries every recipe for an operation on all 65,536 values of operand a.
import ../src/chip { Core }
import ../src/isa { Instruction, Op, Operand }
import ../src/processor { Context, Flags, Processor, Step, Trace }
import ../src/recipes

// Returns the right result and carry, by plain arithmetic.
inline fn expected(op: Op, a: Int, b: Int) -> (Int, Bool) {
  count = b % 16
  last_out_right = count > 0 and ((a >> (count - 1)) & 1) == 1
  match op {
    :mul => (a * b % 65536, a * b > 65535)
    :mulh => (a * b / 65536, false)
    :shl => ((a << count) % 65536, ((a << count) & 65536) != 0)
    :shr => (a >> count, last_out_right)
    :sar => (((if a < 32768 { a } else { a - 65536 }) >> count) & 65535, last_out_right)
    else => panic("{op} has no recipes")
  }
}

// Describes the first wrong answer, with b in a register or as a constant. The result overwrites a,
// and each run begins with the flags and scratch values that the last one left.
pub fn find_mistake(op: Op, b: u16) -> Text? {
  for operand in [Operand.register(2), :constant(b)] {
    original = Instruction { op, d: 1, a: 1, b: operand }
    for number, recipe in recipes.recipes_for(original, 16) {
      var code = recipe.map(instruction => Step { instruction, begins: none })
      code.push(Step { instruction: Instruction { op: :trap }, begins: 1 })
      var processor = Processor(Core {}), job = Context {}, trace = Trace {}
      if not code.all(step => processor.hardware.core.can_execute(step.instruction)) {
        return "recipe {number} for {original} has more scratch values than a core has spares"
      }

      processor.hardware.write(2, b)
      for a in 0..65536 {
        processor.hardware.write(1, u16(a))
        _ = processor.execute(code, 0, edit job, edit trace, 0, 0)
        (word, carry) = expected(op, a, b)
        flags = Flags { zero: word == 0, negative: word >= 32768, carry, overflow: false }
        if processor.hardware.read(1) != word
            or processor.hardware.read(2) != b
            or job.flags != flags {
          return "recipe {number} for {original} is wrong when a is {a} and b is {b}"
        }
      }
    }
  }

  none
}

// Returns the exit code.
pub fn check(ops: [Op], values_of_b: [u16]) -> u8 {
  for op in ops {
    var mistakes: List<Text?> = List.filled(values_of_b.size, none)
    mistakes.parallel_chunks(1, (at, edit part) => part[0] = find_mistake(op, values_of_b[at]))
    if mistakes.first_where(mistake => mistake is not none) is some(some(mistake)) {
      Console.print(mistake)
      return 1
    }

    Console.print("{op}: exact for every a, and {values_of_b.size} values of b")
  }

  0
}
