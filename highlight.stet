// Brings the highlight up to date with the selections, and finds what entered and left it.

part proofs/highlight

import ./mask {
  Block, Mask, Record, before_block, block_at, block_words, count_in, has_record, is_list_of,
  is_marked, listed, only_in, word_at,
}

// Whether a record is highlighted when all of the selections hold it, or when any does. With no
// selections, nothing is highlighted.
pub type Combine = intersection | union

// The records that a call added to the highlight and removed from it, each in ascending order.
pub data Change { entered: List<Record> = [], left: List<Record> = [] }

internal inline fn Change.is_empty(self) -> Bool { @entered.is_empty() and @left.is_empty() }

internal inline fn Change.gain(self) -> Int { @entered.size - @left.size }

pub spec fn Change.is_below(self, count: Int) -> Bool {
  (every record in @entered { record < count }) and every record in @left { record < count }
}

// The change lists just the records that one mask's words gained and lost to become another's.
pub spec fn Change.leads(self, from: [u64], to: [u64]) -> Bool {
  is_list_of(@entered, only_in(to, from)) and is_list_of(@left, only_in(from, to))
}

pub spec fn Combine.holds(self, a: Bool, b: Bool) -> Bool {
  if self == :union { a or b } else { a and b }
}

internal inline fn Combine.apply(self, a: u64, b: u64) -> u64 {
  claim every k in 0..64 { has_bit(result, k) == @holds(has_bit(a, k), has_bit(b, k)) }

  match self {
    :intersection => a & b
    :union => a | b
  }
}

// Combines one more selection's words into a total.
internal simd fn Combine.add_to(self, edit total: [u64], words: [u64]) {
  require total.size == words.size
  claim every at in 0..total.size { total[at] == @apply((old total)[at], words[at]) }
  claim every record in 0..64 * total.size {
    has_record(total, record) == @holds(has_record(old total, record), has_record(words, record))
  }

  for index, edit word in total { word = @apply(word, words[index]) }
}

// The words of two masks, which together say what should be highlighted.
pub data Goal { combine: Combine, first: [u64], second: [u64] }

pub spec fn Goal.word(self, at: Int) -> u64 {
  @combine.apply(word_at(@first, at), word_at(@second, at))
}

// Makes the highlight match the goal. It already does in each block that isn't marked as stale.
pub fn refresh(edit highlighted: Mask, goal: Goal, is_stale: [Bool]) -> Change {
  require goal.first.size == highlighted.words.size and goal.second.size == highlighted.words.size
  spec before = old highlighted.words
  spec after = refreshed(before, 0, goal, is_stale)
  claim highlighted.words.size == before.size
  claim every at, word in highlighted.words {
    word == if is_marked(is_stale, at / block_words) { goal.word(at) } else { before[at] }
  }

  claim result.leads(before, highlighted.words)
  claim highlighted.count - old highlighted.count == count_in(highlighted.words) - count_in(before)

  if not is_stale.has(true) { return Change {} }

  spec bounds = highlighted.shard_bounds()
  spec var seen: List<Change> = []
  changes = highlighted.edit_shards(
    change => change.gain(),
    (shard, first_word, edit words) => {
      invariant count_in(highlighted.words) == count_in(before) + seen.sum(change => change.gain())
      invariant every at, word in highlighted.words {
        word == if at < bounds[shard] { after[at] } else { before[at] }
      }

      invariant seen.flat_map(change => change.entered)
        == listed(only_in(after, before)[..bounds[shard]], 0)
      invariant seen.flat_map(change => change.left)
        == listed(only_in(before, after)[..bounds[shard]], 0)

      prove words == before[first_word..bounds[shard + 1]]
      spec earlier = highlighted.words
      change = refresh_shard(edit words, first_word / block_words, goal, is_stale)
      prove words == after[first_word..bounds[shard + 1]]
      proof one_more_shard(after, before, first_word, bounds[shard + 1])
      proof one_more_shard(before, after, first_word, bounds[shard + 1])
      proof net_gain(before[first_word..bounds[shard + 1]], words)
      proof mask.count_with_part(earlier, first_word, words)
      spec seen = seen + [change]
      change
    },
  )

  prove highlighted.words == after and changes == seen
  var total = Change {}
  total.entered.reserve_exact(changes.sum(change => change.entered.size))
  total.left.reserve_exact(changes.sum(change => change.left.size))
  for at, change in changes {
    invariant total.entered == changes[..at].flat_map(each_change => each_change.entered)
    invariant total.left == changes[..at].flat_map(each_change => each_change.left)

    total.entered.extend(change.entered)
    total.left.extend(change.left)
  }

  // Both lists are those of a difference of masks, so they're in order and have no repeats.
  proof {
    mask.listed_is_list(total.entered, only_in(after, before))
    mask.listed_is_list(total.left, only_in(before, after))
  }

  total
}

simd fn refresh_shard(edit words: [u64], first_block: Int, goal: Goal, is_stale: [Bool]) -> Change {
  spec first_word = block_words * first_block
  spec target = refreshed(old words, first_word, goal, is_stale)
  spec gained = only_in(target, old words)
  spec lost = only_in(old words, target)
  proved require first_block >= 0 and goal.first.size == goal.second.size
  proved require words.size % block_words == 0 or first_word + words.size == goal.first.size
  claim words == target
  claim result.entered == listed(gained, first_word) and result.left == listed(lost, first_word)

  var change = Change {}, buffer = mask.block_buffer()
  var entered: Block = [0; block_words], left: Block = [0; block_words]
  for at in 0..words.size.ceil_div(block_words) {
    invariant every k, word in words {
      word == if k < block_words * at { target[k] } else { (old words)[k] }
    }

    invariant change.entered == listed(before_block(gained, at), first_word)
    invariant change.left == listed(before_block(lost, at), first_word)

    proof empty_block(gained, first_word, at)
    proof empty_block(lost, first_word, at)
    number = first_block + at
    if not is_stale[number] { continue }

    var block = block_at(words, at)
    first = block_at(goal.first, number)
    second = block_at(goal.second, number)
    is_changed = goal.combine.refresh_block(edit block, first, second, edit entered, edit left)
    prove mask.is_block_of(block, target, at)
    if not is_changed { continue }
    proof mask.one_more_block(entered, gained, first_word, at)
    proof mask.one_more_block(left, lost, first_word, at)
    mask.store_block(block, edit words, at)
    change.entered.extend(buffer[..mask.list_block(entered, number, 2, edit buffer)])
    change.left.extend(buffer[..mask.list_block(left, number, 2, edit buffer)])
  }

  change
}

// Sets a block to two others combined, notes the bits that it gained and lost, and returns whether
// there are any.
inline fn Combine.refresh_block(
  self,
  edit block: Block,
  first: Block,
  second: Block,
  edit entered: Block,
  edit left: Block,
) -> Bool {
  claim every k in 0..block_words { block[k] == @apply(first[k], second[k]) }
  claim every k in 0..block_words { entered[k] == block[k] & ~(old block)[k] }
  claim every k in 0..block_words { left[k] == (old block)[k] & ~block[k] }
  claim result or every k in 0..block_words { block[k] == (old block)[k] }

  var changed: u64 = 0
  for k in 0..block_words {
    (before, after) = (block[k], @apply(first[k], second[k]))
    (block[k], entered[k], left[k]) = (after, after & ~before, before & ~after)
    prove (changed | (before ^ after) == 0) == (changed == 0 and before == after)
    changed |= before ^ after
  }

  changed != 0
}
