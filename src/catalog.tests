import ./assembler
import ./samples { chip_of }

const cores = chip_of(["mul", "shl", "mul", "mul r19"])
const programs: List<List<Instruction>> = [assembler.assemble("mul r0, r1, r2\nhalt")]

test "cores are of one kind just if they have the same dead parts" {
  catalog = Catalog(cores, programs)
  expect List.filled_by(4, core => catalog.kind_of(core)) == [0, 1, 0, 3]
}

test "kinds are timed alike if the program needs the same substitutes on them" {
  var catalog = Catalog(cores, programs)
  for core in reverse 0..4 { _ = catalog.translation_for(0, core) }
  expect List.filled_by(4, core => catalog.first_kind_timed_like(0, core)) == [3, 1, 3, 3]
}

test "a program's translations are kept until it's forgotten" {
  var catalog = Catalog(cores, programs)
  _ = catalog.translation_for(0, 1)
  expect catalog.keeps(0)
  catalog.forget(0)
  expect not catalog.keeps(0)
}
