// Cores, chips and programs that many tests are built from.
import ./chip { Chip, Core }

// `dead` is as in a list of dead parts, such as "mul r3" or "healthy".
pub fn core_of(dead: Str) -> Core { chip.parse("core 0: {dead}")[0] }

pub fn chip_of(defects: [Str]) -> Chip { defects.map(core_of) }

// The source of a program that takes one operation this many times, and halts.
pub fn repeating(op: Str, times: Int) -> Text { "{op} r0, r0, r0\n".repeat(times) + "halt" }
