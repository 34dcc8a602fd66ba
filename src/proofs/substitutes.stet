// Why a recipe is still exact when some of its steps are replaced with their own substitutes.
part of substitutes

proof fn parts_follow_recipe(
  recipe: [Instruction],
  parts: [List<Instruction>],
  next_scratch: Register,
  at: Int,
  x: State,
  y: State,
) {
  require parts.size == recipe.size,
    is_plain(recipe),
    agree(x, y, next_scratch),
    0 <= at <= recipe.size
  require every index, step in recipe {
    step.names_only_below(next_scratch) and is_performed_by(step, parts[index], next_scratch)
  }

  claim agree(splice.run_parts(recipe, parts, at, x), run(recipe, at, y), next_scratch)
  decreases recipe.size - at

  if at < recipe.size {
    step = recipe[at]
    if step.op.form == :jump {
      next: Int = if meaning.is_taken(step.op, x.flags) { step.target } else { at + 1 }
      parts_follow_recipe(recipe, parts, next_scratch, next, x, y)
    } else {
      prove agree(run(parts[at], 0, x), x.after(step), next_scratch)
      parts_follow_recipe(recipe, parts, next_scratch, at + 1, run(parts[at], 0, x), y.after(step))
    }
  }
}
