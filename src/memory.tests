fn memory_with(words: [u16], first: u16 = 0) -> Memory {
  var memory = Memory()
  for at, word in words { memory.store(first + u16(at), word) }
  memory
}

test "the hash depends on each word and its address" {
  hash = memory_with([0, 7]).hash()
  expect hash != memory_with([7, 0]).hash() and hash != memory_with([0, 8]).hash()
  expect memory_with([7], first: 1 << each(0..16)).hash() != memory_with([7]).hash()
}

test "the hash is the same whether or not a zero was written, even on a page of its own" {
  zeros = List.filled(each(1, 3000), u16(0))
  expect memory_with([0, 7]).hash() == memory_with([0, 7] + zeros).hash()
}
