// Sets of records, with a bit for each record.

part proofs/mask

import masks
import parallel

// A record's row in its columns.
pub type Record = u32

// Bit k of word w stands for the number 64 * w + k.
pub type Mask { pub readonly words: List<u64>, pub readonly count: Int }

pub spec fn has_record(words: [u64], record: Int) -> Bool {
  0 <= record < 64 * words.size and has_bit(words[record / 64], record % 64)
}

pub spec fn count_in(words: [u64]) -> Int { words.sum(word => word.count_ones()) }

// This is up to each caller of `edit_shards`, so it's claimed by the types that hold a mask.
pub spec fn Mask.is_counted(self) -> Bool { @count == count_in(@words) }

// The words of the records that are in both `a` and `b`.
pub spec fn shared(a: [u64], b: [u64]) -> [u64] {
  opaque

  claim result.size == a.size
  claim every at in 0..a.size { result[at] == a[at] & word_at(b, at) }

  range_list(0, a.size).map(at => a[at] & word_at(b, at))
}

// The words of the records that are in `a` and not in `b`.
pub spec fn only_in(a: [u64], b: [u64]) -> [u64] {
  opaque

  claim result.size == a.size
  claim every at in 0..a.size { result[at] == a[at] & ~word_at(b, at) }

  range_list(0, a.size).map(at => a[at] & ~word_at(b, at))
}

// Where both have a word, `words` has no bit that `whole` doesn't.
pub spec fn is_within(words: [u64], whole: [u64]) -> Bool {
  every at in 0..min(words.size, whole.size) { words[at] & ~whole[at] == 0 }
}

pub spec fn is_below(words: [u64], count: Int) -> Bool {
  every record in 0..64 * words.size {
    if has_record(words, record) { record < count }
  }
}

pub spec fn word_at(words: [u64], at: Int) -> u64 {
  if 0 <= at < words.size { words[at] } else { 0 }
}

// The records are those of the words, each once and in ascending order.
pub spec fn is_list_of(records: [Record], words: [u64]) -> Bool {
  (every record: Record { records.has(record) == has_record(words, record) })
    and is_ascending(records)
}

pub spec fn is_ascending(numbers: [Int]) -> Bool {
  every at in 1..numbers.size { numbers[at - 1] < numbers[at] }
}

pub spec fn those_in(words: [u64], records: [Record]) -> [Record] {
  records.filter(record => has_record(words, record))
}

// Vector loops take a mask's words a block at a time.
pub const block_words = 64
pub const block_size = 64 * block_words

pub spec fn is_marked(flags: [Bool], block: Int) -> Bool {
  0 <= block < flags.size and flags[block]
}

// Each block in which the words differ is marked.
pub spec fn marks_changes(flags: [Bool], before: [u64], after: [u64]) -> Bool {
  after.size == before.size and every at in 0..after.size {
    after[at] == before[at] or is_marked(flags, at / block_words)
  }
}

// Returns a flag for each block.
internal fn Mask.every_block(self, flag: Bool) -> List<Bool> {
  List.filled(@words.size.ceil_div(block_words), flag)
}

// A shard is a run of whole blocks that one core works on, and keeps in its cache between calls.
// A u16 can number its words.
pub const max_shard_words = 1 << 16

pub spec fn are_shard_bounds(bounds: [Int], size: Int) -> Bool {
  bounds.size > 0
    and bounds[0] == 0
    and bounds[bounds.size - 1] == size
    and (every shard in 0..bounds.size { 0 <= bounds[shard] <= size })
    and every shard in 0..bounds.size - 1 {
      bounds[shard] % block_words == 0 and 0 < bounds[shard + 1] - bounds[shard] <= max_shard_words
    }
}

// Returns the word at which each shard starts, and then the number of words.
internal fn Mask.shard_bounds(self) -> List<Int> {
  claim are_shard_bounds(result, @words.size)
  claim every shard, bound in result { bound == shard_start(@words.size, shard) }

  size = shard_size(@words.size)
  List.filled_by(@words.size.ceil_div(size) + 1, shard => min(shard * size, @words.size))
}

// Shards come in fours, which keeps two or four cores evenly busy.
fn shard_size(word_count: Size) -> Int {
  claim 0 < result <= max_shard_words and result % block_words == 0

  count = max(word_count.ceil_div(max_shard_words), 1).round_up(4)
  max(word_count.ceil_div(count), 1).round_up(block_words)
}

pub spec fn shard_start(word_count: Size, shard: Int) -> Int {
  opaque

  min(shard * shard_size(word_count), word_count)
}

pub spec fn is_shard_of(part: [u64], words: [u64], shard: Int) -> Bool {
  (from, to) = (shard_start(words.size, shard), shard_start(words.size, shard + 1))
  0 <= from <= to <= words.size and part == words[from..to]
}

// Edits the shards in parallel. `change` gets a shard's number, the index of its first word and its
// words. Given what that returns, `gain_of` says how many more bits they now have.
internal inline fn Mask.edit_shards<R: Owned>(
  edit self,
  gain_of: fn(R) -> Int,
  change: pure fn(Int, Int, edit [u64]) -> R,
) -> List<R> {
  bounds = @shard_bounds()
  results = parallel.map_parts(edit @words, bounds, (shard, edit words) => {
    change(shard, bounds[shard], edit words)
  })

  @count += results.sum(gain_of)
  results
}

// Returns an empty mask with room for the numbers below `size`.
internal fn Mask.new(size: Size) -> Mask {
  claim result.words.size == (size + 63) / 64 and result.is_counted()
  claim every word in result.words { word == 0 }

  Mask { words: List.filled(size.ceil_div(64), 0), count: 0 }
}

internal simd fn Mask.of(take words: List<u64>) -> Mask {
  claim result.words == old words and result.is_counted()

  count = words.sum(word => word.count_ones())
  Mask { words, count }
}

pub inline fn Mask.has(self, record: Record) -> Bool {
  claim result == has_record(@words, record)

  @words.get(record / 64) is some(word) and word & bit_of(record) != 0
}

inline fn bit_of(record: Record) -> u64 { u64(1) << (record % 64) }

// Returns the records that aren't in the other mask.
internal fn Mask.without(self, other: Mask) -> Mask {
  require @words.size == other.words.size
  claim result.words == only_in(@words, other.words) and result.is_counted()

  Mask.of(List.filled_by(@words.size, at => @words[at] & ~other.words[at]))
}

// Returns how many records are in both masks.
internal fn Mask.overlap(self, other: Mask) -> Int { overlap_of(@words, other.words) }

pub simd fn overlap_of(a: [u64], b: [u64]) -> Int {
  require a.size == b.size
  claim result == count_in(shared(a, b))

  var count = 0
  for index, word in a {
    invariant count == count_in(shared(a, b)[..index])

    count += (word & b[index]).count_ones()
  }

  count
}

// Returns the records in ascending order.
pub fn Mask.list(self) -> List<Record> {
  claim is_list_of(result, @words) and result.size == count_in(@words)

  prove shared(@words, @words) == @words
  @list_shared(self)
}

// One core takes this many words or records at a time.
const part_size = 64 * block_words

// Returns the records that are in both masks, in ascending order.
internal fn Mask.list_shared(self, other: Mask) -> List<Record> {
  require @words.size == other.words.size
  spec both = shared(@words, other.words)
  claim is_list_of(result, both) and result.size == count_in(both)

  sizes = parallel.filled_by(@words.size.ceil_div(part_size), part => {
    overlap_of(@words.chunk_up_to(part, part_size), other.words.chunk_up_to(part, part_size))
  })

  prove every part in 0..sizes.size {
    sizes[part]
      == count_in(before_block(both, 64 * part + 64)) - count_in(before_block(both, 64 * part))
  } by {
    shared_part(@words, other.words, part)
  }

  bounds = starts_of(sizes)

  var records = List.filled(bounds[bounds.size - 1], Record(0))
  parallel.parts(edit records, bounds, (part, edit out) => {
    invariant records[..bounds[part]] == listed(before_block(both, 64 * part), 0)

    list_part(@words, other.words, part * part_size / block_words, edit out)
  })

  proof listed_is_list(records, both)
  records
}

// Fills `out` with the records that two masks' words share, from a block on.
simd fn list_part(a: [u64], b: [u64], first_block: Int, edit out: [Record]) {
  spec both = shared(a, b)
  spec earlier = listed(before_block(both, first_block), 0)
  spec goal = listed(before_block(both, first_block + 64), 0)
  claim if first_block >= 0 and a.size == b.size and earlier.size + out.size == goal.size {
    earlier + out == goal
  }

  var buffer = block_buffer(), number = first_block, filled = 0
  while filled < out.size {
    invariant if first_block >= 0 {
      earlier + out[..filled] == listed(before_block(both, number), 0)
    }

    var block = block_at(a, number)
    other = block_at(b, number)
    for k in 0..block_words { block[k] &= other[k] }
    proof if number >= 0 { one_more_block(block, both, 0, number) }
    count = list_block(block, number, max_burst, edit buffer)
    out[filled..filled + count].copy_from(buffer[..count])
    filled += count
    number += 1
  }

  proof listed_grows(both, number, first_block + 64)
  proof listed_grows(both, first_block + 64, number)
}

// Returns those of the records that are in the mask, in the same order.
internal fn Mask.filter(self, records: [Record]) -> List<Record> {
  claim result == those_in(@words, records)

  bounds = starts_of(parallel.filled_by(records.size.ceil_div(part_size), part => {
    @count_of(records.chunk_up_to(part, part_size))
  }))

  var kept = List.filled(bounds[bounds.size - 1], Record(0))
  parallel.parts(edit kept, bounds, (part, edit out) => {
    invariant kept[..bounds[part]]
      == those_in(@words, records[..min(part * part_size, records.size)])

    @filter_part(records.chunk_up_to(part, part_size), edit out)
  })

  kept
}

inline fn Mask.count_of(self, records: [Record]) -> Int {
  claim result == those_in(@words, records).size

  records.sum(record => Int(@has(record)))
}

inline fn Mask.filter_part(self, records: [Record], edit out: [Record]) {
  claim if out.size == those_in(@words, records).size { out == those_in(@words, records) }

  var filled = 0
  for at, record in records {
    invariant 0 <= filled <= out.size and out[..filled] == those_in(@words, records[..at])

    if filled == out.size { break }
    out[filled] = record
    filled += Int(@has(record))
  }
}

// Returns where each part would start if they were joined, and then where the last would end.
fn starts_of(sizes: [Int]) -> List<Int> {
  claim result.size == sizes.size + 1 and result[0] == 0
  claim every part in 0..sizes.size { result[part + 1] == result[part] + sizes[part] }

  var starts = List.filled(sizes.size + 1, 0)
  for part, size in sizes { starts[part + 1] = starts[part] + size }
  starts
}

// Returns the first of the records that isn't below `count`.
pub simd fn first_beyond(records: [Record], count: Size) -> Record? {
  claim (result is none) == records.all(record => record < count)

  var greatest: Record = 0
  for record in records { greatest = max(greatest, record) }
  if greatest < count { none } else { records.first_where(record => record >= count) }
}

pub type Block = [u64; block_words]

// Returns one block of some words, padded with zeros if it's the last.
pub inline fn block_at(words: [u64], number: Int) -> Block {
  claim is_block_of(result, words, number)

  var block: Block = [0; block_words]
  part = words.chunk_up_to(number, block_words)
  if part.size == block_words {
    for k in 0..block_words { block[k] = part[k] }
  } else {
    block[..part.size].copy_from(part)
  }

  block
}

pub inline fn store_block(block: Block, edit words: [u64], number: Int) {
  claim every at in 0..words.size {
    words[at] == if at / block_words == number { block[at % block_words] } else { (old words)[at] }
  }

  edit part = words.chunk_up_to(number, block_words)
  if part.size == block_words {
    for k in 0..block_words { part[k] = block[k] }
  } else {
    part.copy_from(block[..part.size])
  }
}

const max_burst = 8

pub type BlockBuffer = [Record; block_size + max_burst]

pub inline fn block_buffer() -> BlockBuffer { [0; block_size + max_burst] }

// Writes the records of a mask's block at the start of the buffer, and returns their number. It
// writes `burst` of them at a time, even if a word has fewer, as that's quicker than a branch that
// can't be predicted.
pub inline fn list_block(block: Block, number: Int, burst: Int, edit buffer: BlockBuffer) -> Int {
  require 0 < burst <= max_burst
  claim 0 <= result <= buffer.size and buffer[..result] == listed(block, block_words * number)

  var count = 0
  spec var done = 0
  each_bit(masks.bitmask_x64(k => block[k] != 0), k => {
    invariant 0 <= done <= k and every skipped in done..k { block[skipped] == 0 }
    invariant buffer[..count] == listed(block[..done], block_words * number)

    proof zeros_add_nothing(block[..k], block_words * number, done)
    list_word(block[k], Record(block_size * number + 64 * k), burst, edit buffer, count)
    count += block[k].count_ones()
    spec done = k + 1
  })

  count
}

// Writes a word's records from `start` on, and perhaps some more that mean nothing.
inline fn list_word(word: u64, first: Record, burst: Int, edit buffer: BlockBuffer, start: Int) {
  require burst > 0 and first % 64 == 0 and 0 <= start <= buffer.size
  spec end = start + word.count_ones()
  spec goal = (old buffer)[..start] + bits_of(word, first)
  claim end <= buffer.size and buffer[..end] == goal

  var rest = word, at = start
  while rest != 0 {
    invariant buffer[..min(at, end)] + bits_of(rest, first) == goal

    edit slots = buffer[at..at + burst]
    for slot in 0..burst {
      invariant buffer[..min(at + slot, end)] + bits_of(rest, first) == goal

      slots[slot] = first | u32(masks.first_set_bit(rest))
      prove if rest != 0 { slots[slot] == first + masks.first_set_bit(rest) }
      rest = masks.clear_first_set_bit(rest)
    }

    at += burst
  }
}

// A word without its bits below `first`.
pub spec fn bits_from(word: u64, first: Int) -> u64 {
  if 0 <= first < 64 { word & (u64.max_value() <<% first) } else { 0 }
}

pub inline fn each_bit(word: u64, visit: fn(Int)) {
  var rest = word
  while rest != 0 {
    decreases rest
    invariant rest == bits_from(word, masks.first_set_bit(rest))
    invariant every k in 0..64 {
      has_bit(rest, k) == (has_bit(word, k) and k >= masks.first_set_bit(rest))
    }

    proof one_bit_fewer(word, rest)
    visit(masks.first_set_bit(rest))
    rest = masks.clear_first_set_bit(rest)
  }
}
