// Brings the highlight up to date with the selections, and finds what entered and left it.

import ./mask { Block, Mask, Record, block_at, block_words }

// Whether a record is highlighted when all of the selections hold it, or when any does. With no
// selections, nothing is highlighted.
pub type Combine = intersection | union

// The records that a call added to the highlight and removed from it, each in ascending order.
pub data Change { entered: List<Record> = [], left: List<Record> = [] }

inline fn Combine.apply(self, a: u64, b: u64) -> u64 {
  match self {
    :intersection => a & b
    :union => a | b
  }
}

// Combines one more selection's words into a total.
internal simd fn Combine.add_to(self, edit total: [u64], words: [u64]) {
  require total.size == words.size

  for index, edit word in total { word = @apply(word, words[index]) }
}

// The words of two masks, which together say what should be highlighted.
pub data Goal { combine: Combine, first: [u64], second: [u64] }

// Makes the highlight match the goal. It already does in each block that isn't marked as stale.
pub fn refresh(edit highlighted: Mask, goal: Goal, is_stale: [Bool]) -> Change {
  if not is_stale.has(true) { return Change {} }
  changes = highlighted.edit_shards((_, first_word, edit words) => {
    change = refresh_shard(edit words, first_word / block_words, goal, is_stale)
    (change.entered.size - change.left.size, change)
  })

  var total = Change {}
  total.entered.reserve_exact(changes.sum(change => change.entered.size))
  total.left.reserve_exact(changes.sum(change => change.left.size))
  for change in changes {
    total.entered.extend(change.entered)
    total.left.extend(change.left)
  }

  total
}

simd fn refresh_shard(edit words: [u64], first_block: Int, goal: Goal, is_stale: [Bool]) -> Change {
  var change = Change {}, buffer = mask.block_buffer()
  var entered: Block = [0; block_words], left: Block = [0; block_words]
  for at in 0..words.size.ceil_div(block_words) {
    number = first_block + at
    if not is_stale[number] { continue }

    var block = block_at(words, at)
    first = block_at(goal.first, number)
    second = block_at(goal.second, number)
    var changed: u64 = 0
    for k in 0..block_words {
      (before, after) = (block[k], goal.combine.apply(first[k], second[k]))
      (block[k], entered[k], left[k]) = (after, after & ~before, before & ~after)
      changed |= before ^ after
    }

    if changed == 0 { continue }
    mask.store_block(block, edit words, at)
    change.entered.extend(buffer[..mask.list_block(entered, number, 2, edit buffer)])
    change.left.extend(buffer[..mask.list_block(left, number, 2, edit buffer)])
  }

  change
}
