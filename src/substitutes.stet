// Chooses, for one core, the cheapest way to perform an instruction with what still works there.
part proofs/substitutes

import ./chip { Core }
import ./isa { Instruction, Register }
import ./meaning { State }
import ./recipes
import ./sequences { agree, is_plain, run, stands_in_for }
import ./splice

// Returns the instruction itself if the core can take it directly, or else its cheapest substitute,
// or none if the core can't perform it. Scratch values are in the registers from r16 up.
pub fn perform_on(core: Core, instruction: Instruction) -> List<Instruction>? {
  claim if result is some(code) {
    every step in code { core.has_unit_for(step.op) }
  }

  // A substitute gives exactly the original's result and flags, and changes nothing else of the
  // job's, however deeply its recipes are nested.
  claim if result is some(code) { is_performed_by(instruction, code, isa.job_register_count) }

  expand(core, instruction, isa.job_register_count)
}

pub spec fn is_performed_by(step: Instruction, code: [Instruction], first_scratch: Int) -> Bool {
  code == [step] or (step.op.unit is not none and stands_in_for(code, step, first_scratch))
}

pub fn can_perform(core: Core, instruction: Instruction) -> Bool {
  // Whichever units are dead, two registers are enough for anything, and one for any shift and
  // for any operation with a constant.
  claim if is_direct(core, instruction) { result }
  claim if core.working_register_count() >= registers_enough(instruction) { result }

  perform_on(core, instruction) is not none
}

pub spec fn registers_enough(instruction: Instruction) -> Int {
  if instruction.op is :shl | :shr | :sar or instruction.b is :constant(_) { 1 } else { 2 }
}

// Values can wait in memory, so it doesn't matter which registers work, only how many.
pub fn is_direct(core: Core, instruction: Instruction) -> Bool {
  core.has_unit_for(instruction.op)
    and registers_needed(instruction) <= core.working_register_count()
}

// The result can go to the register that an operand came in.
pub fn registers_needed(instruction: Instruction) -> Int {
  form = instruction.op.form
  if form.reads_a and form.reads_b and instruction.b is :register(b) and b != instruction.a {
    2
  } else {
    Int(form.writes_d or form.reads_a or form.reads_b)
  }
}

// A substitute may use any instruction that the core takes directly, but may use the substitute of
// another only if that has a lower level. This is what rules out a circle, such as multiplying by
// shifts that are themselves done by multiplying.
fn level(instruction: Instruction) -> Size {
  by_op = match instruction.op {
    :shl => 1
    :shr => 2
    :sar => 3
    :mul => 4
    :mulh => 5
    else => 0
  }

  if instruction.b is :register(_) { by_op + 5 } else { by_op }
}

fn expand(core: Core, instruction: Instruction, first_scratch: Register) -> List<Instruction>? {
  claim if result is some(code) {
    every step in code { core.has_unit_for(step.op) }
  }

  claim if result is some(code) { is_performed_by(instruction, code, first_scratch) }
  claim if is_direct(core, instruction) { result is not none }
  claim if core.working_register_count() >= registers_enough(instruction) { result is not none }

  // Each substitute inside another is of a lower level, so following them always comes to an end.
  claim before expand(_, inner, _) { level(inner) < level(instruction) }
  claim terminates
  decreases level(instruction)

  if is_direct(core, instruction) { return [instruction] }

  var best: List<Instruction>? = none
  for tried, recipe in recipes.recipes_for(instruction, first_scratch) {
    spec has_enough = core.working_register_count() >= registers_enough(instruction)

    invariant if has_enough and tried > 0 { best is not none }

    // Whichever is the cheapest so far is exact.
    invariant if best is some(code) { is_performed_by(instruction, code, first_scratch) }

    next_scratch = first_free(recipe, first_scratch)
    var parts = List<List<Instruction>>()
    for done, step in recipe {
      invariant parts.size == done
      invariant every index, part in parts { is_performed_by(recipe[index], part, next_scratch) }
      invariant every part in parts {
        every inner in part { core.has_unit_for(inner.op) }
      }

      if is_direct(core, step) {
        parts.push([step])
      } else if level(step) < level(instruction)
          and expand(core, step, next_scratch) is some(part) {
        parts.push(part)
      } else {
        break
      }
    }

    if parts.size < recipe.size { continue }
    prove splice.are_forward(recipe, parts)
    code = splice.join(recipe, parts)
    prove every start: State {
      agree(run(code, 0, start), start.after(instruction), first_scratch)
    } by {
      parts_follow_recipe(recipe, parts, next_scratch, 0, start, start)
    }

    if best is some(earlier) and splice.cycles(earlier) <= splice.cycles(code) { continue }
    best = code
  }

  best
}

fn first_free(recipe: [Instruction], first_scratch: Register) -> Register {
  claim result >= first_scratch and every step in recipe { step.names_only_below(result) }

  var free = first_scratch
  for step in recipe {
    if step.op.form.writes_d { free = max(free, step.d + 1) }
    if step.op.form.reads_a { free = max(free, step.a + 1) }
    if step.op.form.reads_b and step.b is :register(b) { free = max(free, b + 1) }
  }

  free
}
