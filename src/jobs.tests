fn hash_of(memory: List<u16>) -> u64 {
  Job { id: 0, program: 0, context: Context { memory } }.outcome(:finished, 0).state.memory_hash
}

test "the hash of memory depends on each word and its address, and not on trailing zeros" {
  expect hash_of([0, 7]) == hash_of([0, 7, 0])
  expect hash_of([0, 7]) != hash_of([7, 0]) and hash_of([0, 7]) != hash_of([0, 8])
}
