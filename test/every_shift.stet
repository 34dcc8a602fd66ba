// Checks the shifts' recipes on every word and every count, with and without high bits in the
// count.
import ./sweep

fn main() -> u8 {
  counts = List.filled_by(32, i => u16(if i < 16 { i } else { 0xffe0 + i }))
  sweep.check([:shl, :shr, :sar], counts)
}
