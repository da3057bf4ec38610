// Sets of records, with a bit for each record.

import masks
import parallel

// A record's row in its columns.
pub type Record = u32

// Bit k of word w stands for the number 64 * w + k.
pub type Mask { pub readonly words: List<u64>, pub readonly count: Int }

// Vector loops take a mask's words a block at a time.
pub const block_words = 64
pub const block_size = 64 * block_words

// Returns a flag for each block.
internal fn Mask.every_block(self, flag: Bool) -> List<Bool> {
  List.filled(@words.size.ceil_div(block_words), flag)
}

// A shard is a run of whole blocks that one core works on, and keeps in its cache between calls.
// A u16 can number its words.
pub const max_shard_words = 1 << 16

// Returns the word at which each shard starts, and then the number of words. Shards come in fours,
// which keeps two or four cores evenly busy.
internal fn Mask.shard_bounds(self) -> List<Int> {
  count = max(@words.size.ceil_div(max_shard_words), 1).round_up(4)
  size = max(@words.size.ceil_div(count), 1).round_up(block_words)
  List.filled_by(@words.size.ceil_div(size) + 1, shard => min(shard * size, @words.size))
}

// Edits the shards in parallel. `change` gets a shard's number, the index of its first word and its
// words, and returns how many more bits they now have, with a result of its own.
internal inline fn Mask.edit_shards<R: Owned>(
  edit self,
  change: pure fn(Int, Int, edit [u64]) -> (Int, R),
) -> List<R> {
  bounds = @shard_bounds()
  outcomes = parallel.map_parts(edit @words, bounds, (shard, edit words) => {
    change(shard, bounds[shard], edit words)
  })

  var results = List<R>()
  for (gain, outcome) in take outcomes {
    @count += gain
    results.push(outcome)
  }

  results
}

// Returns an empty mask with room for the numbers below `size`.
internal fn Mask.new(size: Size) -> Mask {
  Mask { words: List.filled(size.ceil_div(64), 0), count: 0 }
}

pub inline fn Mask.has(self, record: Record) -> Bool {
  @words.get(record / 64) is some(word) and word & bit_of(record) != 0
}

inline fn bit_of(record: Record) -> u64 { u64(1) << (record % 64) }

// Returns how many records are in both masks.
internal fn Mask.overlap(self, other: Mask) -> Int { overlap_of(@words, other.words) }

pub simd fn overlap_of(a: [u64], b: [u64]) -> Int {
  require a.size == b.size

  var count = 0
  for index, word in a { count += (word & b[index]).count_ones() }
  count
}

// Returns the records in ascending order.
pub fn Mask.list(self) -> List<Record> { @list_shared(self) }

// One core takes this many words or records at a time.
const part_size = 64 * block_words

// Returns the records that are in both masks, in ascending order.
internal fn Mask.list_shared(self, other: Mask) -> List<Record> {
  require @words.size == other.words.size

  bounds = starts_of(parallel.filled_by(@words.size.ceil_div(part_size), part => {
    overlap_of(@words.chunk_up_to(part, part_size), other.words.chunk_up_to(part, part_size))
  }))

  var records = List.filled(bounds[bounds.size - 1], Record(0))
  parallel.parts(edit records, bounds, (part, edit out) => {
    list_part(@words, other.words, part * part_size / block_words, edit out)
  })

  records
}

// Fills `out` with the records that two masks' words share, from a block on.
simd fn list_part(a: [u64], b: [u64], first_block: Int, edit out: [Record]) {
  var buffer = block_buffer(), number = first_block, filled = 0
  while filled < out.size {
    var block = block_at(a, number)
    other = block_at(b, number)
    for k in 0..block_words { block[k] &= other[k] }
    count = list_block(block, number, max_burst, edit buffer)
    out[filled..filled + count].copy_from(buffer[..count])
    filled += count
    number += 1
  }
}

// Returns those of the records that are in the mask, in the same order.
internal fn Mask.filter(self, records: [Record]) -> List<Record> {
  bounds = starts_of(parallel.filled_by(records.size.ceil_div(part_size), part => {
    records.chunk_up_to(part, part_size).sum(record => Int(@has(record)))
  }))

  var kept = List.filled(bounds[bounds.size - 1], Record(0))
  parallel.parts(edit kept, bounds, (part, edit out) => {
    var filled = 0
    for record in records.chunk_up_to(part, part_size) {
      if filled == out.size { break }
      out[filled] = record
      filled += Int(@has(record))
    }
  })

  kept
}

// Returns where each part would start if they were joined, and then where the last would end.
fn starts_of(sizes: [Int]) -> List<Int> {
  var starts = List.filled(sizes.size + 1, 0)
  for part, size in sizes { starts[part + 1] = starts[part] + size }
  starts
}

// Returns the first of the records that isn't below `count`.
pub simd fn first_beyond(records: [Record], count: Size) -> Record? {
  var greatest: Record = 0
  for record in records { greatest = max(greatest, record) }
  if greatest < count { none } else { records.first_where(record => record >= count) }
}

pub type Block = [u64; block_words]

// Returns one block of some words, padded with zeros if it's the last.
pub inline fn block_at(words: [u64], number: Int) -> Block {
  var block: Block = [0; block_words]
  part = words.chunk_up_to(number, block_words)
  if part.size == block_words {
    for k in 0..block_words { block[k] = part[k] }
  } else {
    block[..part.size].copy_from(part)
  }

  block
}

pub inline fn store_block(block: Block, edit words: [u64], number: Int) {
  edit part = words.chunk_up_to(number, block_words)
  if part.size == block_words {
    for k in 0..block_words { part[k] = block[k] }
  } else {
    part.copy_from(block[..part.size])
  }
}

const max_burst = 8

pub type BlockBuffer = [Record; block_size + max_burst]

pub inline fn block_buffer() -> BlockBuffer { [0; block_size + max_burst] }

// Writes the records of a mask's block at the start of the buffer, and returns their number. It
// writes `burst` of them at a time, even if a word has fewer, as that's quicker than a branch that
// can't be predicted.
pub inline fn list_block(block: Block, number: Int, burst: Int, edit buffer: BlockBuffer) -> Int {
  require 0 < burst <= max_burst

  var count = 0
  each_bit(masks.bitmask_x64(k => block[k] != 0), k => {
    first = Record(block_size * number + 64 * k)
    var rest = block[k], at = count
    count += rest.count_ones()
    while rest != 0 {
      edit slots = buffer[at..at + burst]
      for slot in 0..burst {
        slots[slot] = first | u32(masks.first_set_bit(rest))
        rest = masks.clear_first_set_bit(rest)
      }

      at += burst
    }
  })

  count
}

pub inline fn each_bit(word: u64, visit: fn(Int)) {
  var rest = word
  while rest != 0 {
    decreases rest

    visit(masks.first_set_bit(rest))
    rest = masks.clear_first_set_bit(rest)
  }
}
