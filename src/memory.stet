// A job's 65,536 words, as 32 blocks of 32 pages of 64 words. Only the blocks and pages that it has
// written take any room, so what a job costs doesn't depend on where it keeps its words.
import ./meaning

const page_words = 64
const block_pages = 32
const block_words = block_pages * page_words
const block_count = 65_536 / block_words

type Page = [u16; page_words]
type Block = [Box<Page>?; block_pages]

pub type Memory { blocks: Box<[Box<Block>?; block_count]>? }

pub fn Memory.new() -> Memory {
  claim result.contents() == meaning.blank_memory()

  Memory { blocks: none }
}

pub spec fn Memory.contents(self) -> [u16] {
  opaque

  claim result.size == 65_536 and every address: u16 { result[address] == @load(address) }

  range_list(0, 65_536).map(address => @load(u16.wrap(address)))
}

pub inline fn Memory.load(self, address: u16) -> u16 {
  blocks = @blocks else return 0
  block = blocks.value[address / block_words] else return 0
  page = block.value[address / page_words % block_pages] else return 0
  page.value[address % page_words]
}

pub inline fn Memory.store(edit self, address: u16, word: u16) {
  claim @contents() == (old self).contents().with_item_at(address, word)

  if @blocks is none { @blocks = Box.of([none; block_count]) }
  edit blocks = @blocks else panic("it was just made")

  edit block_slot = blocks.value[address / block_words]
  if block_slot is none { block_slot = Box.of([none; block_pages]) }
  edit block = block_slot else panic("it was just made")

  edit page_slot = block.value[address / page_words % block_pages]
  if page_slot is none { page_slot = Box.of([0; page_words]) }
  edit page = page_slot else panic("it was just made")

  page.value[address % page_words] = word
}

// A word of zero counts the same whether or not it was ever written.
pub fn Memory.hash(self) -> u64 {
  var hash: u64 = 0xcbf29ce484222325
  blocks = @blocks else return hash
  for block_number, block_slot in blocks.value {
    block = block_slot else continue
    for page_number, page_slot in block.value {
      page = page_slot else continue
      for offset, word in page.value {
        address = block_number * block_words + page_number * page_words + offset
        if word != 0 { hash = (hash ^ u64((address << 16) | word)) *% 0x100000001b3 }
      }
    }
  }

  hash
}
