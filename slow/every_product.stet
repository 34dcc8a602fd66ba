// Checks the multiplications' recipes on all 2^32 pairs of operands. Build it with optimization,
// and allow about 100 minutes of processor time.
import ../test/sweep

fn main() -> u8 {
  sweep.check([:mul, :mulh], List.filled_by(65536, b => u16(b)))
}
