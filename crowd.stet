// Keeps records that share one very common point, such as an hour of the day, as a mask.
//
// That's smaller than listing them in tiles, and a shape catches all of them or none.

import masks
import ./edge { Edge, finite }
import ./mask { count_in }
import ./scale { Row, View }
import ./shape { Point }

// `values` are those of the columns, and `words` is a shard of a mask.
pub data Crowd { values: Point, words: List<u64> }

// A mask takes a bit for every record, and tiles take 40 for each of their own.
const max_crowds = 40

// Returns an empty crowd for each point that's common in a sample of a shard of `word_count` words.
pub fn common_in(sample: [Point], sample_size: Size, word_count: Size) -> List<Crowd> {
  var crowds = List<Crowd>()
  for same in sample.sorted_by(point => (point.x, point.y)).chunks_by(point => point) {
    if same.size >= 4 and same.size * max_crowds >= sample_size {
      crowds.push(Crowd { values: same[0], words: List.filled(word_count, 0) })
    }
  }

  crowds
}

// Gives each crowd those of a word's records that are at its point, and returns the rest.
pub inline fn share_out(edit crowds: [Crowd], index: Int, records: u64, xs: Row, ys: Row) -> u64 {
  claim result & ~records == 0
  claim every at, crowd in crowds { crowd.has_taken((old crowds)[at], index, records) }

  var left = records
  for edit crowd in crowds { left = crowd.take_from(index, left, xs, ys) }

  left
}

// Only the word at `index` is new, and it has none but these records.
pub spec fn Crowd.has_taken(self, before: Crowd, index: Int, records: u64) -> Bool {
  @words.size == before.words.size and every at, word in @words {
    if at == index { word & ~records == 0 } else { word == before.words[at] }
  }
}

inline fn Crowd.take_from(edit self, index: Int, records: u64, xs: Row, ys: Row) -> u64 {
  Point { x, y } = @values
  taken = records & masks.bitmask_x64(k => (xs[k] == x) & (ys[k] == y))
  @words[index] = taken
  records & ~taken
}

// Whether an odd number of the edges catch the crowd.
pub fn Crowd.is_caught(self, edges: [Edge], view: View) -> Bool {
  x = finite(view.x.position(@values.x) else panic("a crowd is shown"))
  y = finite(view.y.position(@values.y) else panic("a crowd is shown"))
  edges.count(each_edge => each_edge.catches(x, y)) % 2 == 1
}

// Flips the crowd's bits in its shard of a mask, and returns how many more bits that now has.
pub simd fn Crowd.flip(self, edit words: [u64]) -> Int {
  require words.size == @words.size
  claim every at in 0..words.size { words[at] == (old words)[at] ^ @words[at] }
  claim result == count_in(words) - count_in(old words)

  var gain = 0
  for index, edit word in words {
    gain += (word ^ @words[index]).count_ones() - word.count_ones()
    word ^= @words[index]
  }

  gain
}
