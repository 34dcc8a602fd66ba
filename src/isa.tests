test "the format, worked by hand" {
  bytes: List<u8> = [0x8c, 0x12, 0x34, 0x12, 0x04, 0xf0, 3, 0, 0x13, 0, 1, 0, 0, 0, 0, 0]
  program = decode(bytes)
  expect program.map(instruction => "{instruction}")
    == ["mul r1, r2, 0x1234", "add r15, r0, r3", "jnz 1", "halt"]
  expect encode(program) == bytes
}

test "whatever decodes encodes to the same bytes" {
  var accepted = 0
  for first in 0..256 {
    for registers in [u8(0), 0x01, 0x10, 0xff] {
      for last in [u16(0), 15, 16, 0xffff] {
        instruction = decode_one(u8(first), registers, last) catch _ { continue }
        [low, high] = last.le_bytes()
        expect instruction.encode() == [u8(first), registers, low, high]
        accepted += 1
      }
    }
  }

  // There's one halt, 9 jumps, 4 operations with two operands and 12 with three.
  expect accepted == 1 + 9 * 4 + 4 * 2 * 6 + 12 * 4 * 6
}

test "a damaged program is refused, with where and why" {
  expect decode([0, 0, 0, 0, 0]) fails BadProgram { index: 1, damage: :incomplete }
  expect decode([0x7f, 0, 0, 0]) fails BadProgram { index: 0, damage: :bad_opcode }
  expect decode([u8(Int(Op.fill)), 0, 0, 0]) fails BadProgram { index: 0, damage: :bad_opcode }
  expect decode([4, 0, 16, 0]) fails BadProgram { index: 0, damage: :bad_register }
  expect decode([1, 0x01, 0, 0]) fails BadProgram { index: 0, damage: :stray_bits }
  expect decode([0x11, 0, 1, 0]) fails BadProgram { index: 0, damage: :bad_target }
}

test "each operation takes the cycles that README.md and NOTES.md give" {
  op = each(Op.all)
  expect op.cycles == match op {
    :mul | :mulh => 3
    :load | :store | :fill | :spill => 2
    :trap => 0
    else => 1
  }
}
