// Stores a column that has few different values, such as hours or cents, as two bytes for each.

import parallel

// The value of record n is `values[codes[n]]`, to the bit.
pub data Coded { values: List<F64>, codes: List<u16> }

const max_parts = 8

// Returns none if there are too many different values for codes to save memory.
pub fn encode(values: [F64]) -> Coded? {
  capacity = min(values.size / 4, Int(u16.max_value()))
  part_size = max(values.size.ceil_div(max_parts), 1)
  part_count = values.size.ceil_div(part_size)
  var codes = List.filled(values.size, u16(0)), parts = List<Dictionary?>.filled(part_count, none)
  parallel.each_index(part_count, part => {
    parts[part] = encode_part(
      values.chunk_up_to(part, part_size),
      capacity,
      edit codes.chunk_up_to(part, part_size),
    )
  })

  // Each part numbered the values in the order that it met them.
  var whole = Dictionary.new(capacity), renumbered = List<List<u16>>()
  for part in parts {
    var numbers = List<u16>()
    for bits in (try part).entries { numbers.push(try whole.code_of(bits)) }
    renumbered.push(numbers)
  }

  parallel.each_index(part_count, part => {
    numbers = renumbered[part]
    for edit code in codes.chunk_up_to(part, part_size) { code = numbers[code] }
  })

  Coded { values: whole.entries.map(bits => F64.from_bits(bits)), codes }
}

fn encode_part(values: [F64], capacity: Size, edit codes: [u16]) -> Dictionary? {
  require codes.size == values.size

  var dictionary = Dictionary.new(capacity)
  for at, value in values { codes[at] = try dictionary.code_of(value.bits()) }
  dictionary
}

// A hash table. Each slot is 0, or one more than the position of an entry.
type Dictionary { capacity: Size, entries: List<u64> = [], slots: List<u16> }

fn Dictionary.new(capacity: Size) -> Dictionary {
  Dictionary { capacity, slots: List.filled(4 * capacity + max_probes, 0) }
}

// Giving up after this many keeps values that were chosen to collide from taking long.
const max_probes = 64

// Returns a value's code, giving it the next one if it's new, or none if there's no room.
inline fn Dictionary.code_of(edit self, bits: u64) -> u16? {
  hash = (bits ^ (bits >> 32)) *% 0x9e37_79b9_7f4a_7c15
  home = Int(hash.mul_high(u64(@slots.size - max_probes)))
  for edit slot in @slots[home..home + max_probes] {
    if slot == 0 {
      if @entries.size == @capacity { return none }
      @entries.push(bits)
      slot = u16(@entries.size)
    }

    if @entries[slot - 1] == bits { return slot - 1 }
  }

  none
}
