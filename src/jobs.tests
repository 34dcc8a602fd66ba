import ./memory { Memory }

fn hash_of(words: [u16], first: u16 = 0) -> u64 {
  var memory = Memory()
  for at, word in words { memory.store(first + u16(at), word) }
  Job { id: 0, program: 0, context: Context { memory } }.outcome(:finished, 0).state.memory_hash
}

test "the hash of memory depends on each word and its address, and not on trailing zeros" {
  expect hash_of([0, 7]) == hash_of([0, 7, 0])
  expect hash_of([0, 7]) != hash_of([7, 0]) and hash_of([0, 7]) != hash_of([0, 8])
  expect hash_of([0, 7]) == hash_of([0, 7] + List.filled(3000, u16(0)))
  expect hash_of([7], first: 1 << each(0..16)) != hash_of([7])
}
