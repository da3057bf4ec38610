// Stores a column that has few different values, such as hours or cents, as two bytes for each.

import parallel

// The value of record n is `values[codes[n]]`, to the bit.
pub data Coded { values: List<F64>, codes: List<u16> }

pub spec fn Coded.value(self, record: Int) -> F64 {
  if 0 <= record < @codes.size and @codes[record] < @values.size {
    @values[@codes[record]]
  } else {
    0.0
  }
}

// Each code is the position of its value's bits among the entries.
spec fn are_codes(codes: [u16], values: [F64], entries: [u64]) -> Bool {
  codes.size == values.size
    and every at, code in codes { is_code(code, values[at].bits(), entries) }
}

spec fn is_code(code: Int, bits: u64, entries: [u64]) -> Bool {
  0 <= code < entries.size and entries[code] == bits
}

const max_parts = 8

// Returns none if there are too many different values for codes to save memory.
pub fn encode(values: [F64]) -> Coded? {
  claim if result is some(coded) {
    coded.codes.size == values.size and every at, value in values {
      coded.codes[at] < coded.values.size and identical(coded.value(at), value)
    }
  }

  capacity = min(values.size / 4, Int(u16.max_value()))
  part_size = max(values.size.ceil_div(max_parts), 1)
  part_count = values.size.ceil_div(part_size)
  var codes = List.filled(values.size, u16(0)), parts = List<Dictionary?>.filled(part_count, none)
  parallel.each_index(part_count, part => {
    invariant every done in 0..part {
      if parts[done] is some(own) {
        are_codes(part_of(codes, done, part_size), part_of(values, done, part_size), own.entries)
      }
    }

    parts[part] = encode_part(
      values.chunk_up_to(part, part_size),
      capacity,
      edit codes.chunk_up_to(part, part_size),
    )
  })

  // Each part numbered the values in the order that it met them.
  var whole = Dictionary.new(capacity), renumbered = List<List<u16>>()
  for number, part in parts {
    invariant renumbered.size == number
    invariant every done, numbers in renumbered {
      parts[done] is some(own) and renumbers(numbers, own.entries, whole.entries)
    }

    renumbered.push(try whole.codes_of((try part).entries))
  }

  spec own_codes = codes
  parallel.each_index(part_count, part => {
    spec done = min(part * part_size, values.size)

    invariant are_codes(codes[..done], values[..done], whole.entries)
    invariant every at in done..codes.size { codes[at] == own_codes[at] }

    renumber(edit codes.chunk_up_to(part, part_size), renumbered[part])
  })

  Coded { values: whole.entries.map(bits => F64.from_bits(bits)), codes }
}

spec fn part_of<T: Exact>(items: [T], number: Int, size: Int) -> [T] {
  start = min(max(number * size, 0), items.size)
  items[start..min(start + max(size, 0), items.size)]
}

spec fn renumbers(numbers: [u16], own: [u64], entries: [u64]) -> Bool {
  numbers.size == own.size and every at, number in numbers { is_code(number, own[at], entries) }
}

inline fn renumber(edit codes: [u16], numbers: [u16]) {
  claim every at, code in old codes { code < numbers.size and codes[at] == numbers[code] }

  for edit code in codes { code = numbers[code] }
}

fn Dictionary.codes_of(edit self, all_bits: [u64]) -> List<u16>? {
  claim (old @entries).is_prefix_of(@entries)
  claim if result is some(numbers) { renumbers(numbers, all_bits, @entries) }

  var numbers = List<u16>()
  for bits in all_bits { numbers.push(try @code_of(bits)) }

  numbers
}

fn encode_part(values: [F64], capacity: Size, edit codes: [u16]) -> Dictionary? {
  require codes.size == values.size
  claim if result is some(dictionary) { are_codes(codes, values, dictionary.entries) }

  var dictionary = Dictionary.new(capacity)
  for at, value in values { codes[at] = try dictionary.code_of(value.bits()) }

  dictionary
}

// A hash table. Each slot is 0, or one more than the position of an entry. `overflow` has the
// positions of the entries that found no slot.
type Dictionary {
  capacity: Size,
  entries: List<u64> = [],
  slots: List<u16>,
  overflow: Map<u64, u16> = Map(),
}
  claim every bits, code in @overflow { is_code(code, bits, @entries) }

fn Dictionary.new(capacity: Size) -> Dictionary {
  Dictionary { capacity, slots: List.filled(4 * capacity + max_probes, 0) }
}

// The slots' hash is quick, but some values crowd together under it. After this many slots, those
// go to a Map, whose hash is slower and can't be predicted.
const max_probes = 8

// Returns a value's code, giving it the next one if it's new, or none if there's no room.
inline fn Dictionary.code_of(edit self, bits: u64) -> u16? {
  claim (old @entries).is_prefix_of(@entries)
  claim if result is some(code) { is_code(code, bits, @entries) }
  claim if result is none { @entries.size >= @capacity }

  hash = (bits ^ (bits >> 32)) *% 0x9e37_79b9_7f4a_7c15
  home = Int(hash.mul_high(u64(@slots.size - max_probes)))
  for edit slot in @slots[home..home + max_probes] {
    if slot == 0 { slot = 1 + try add_entry(edit @entries, @capacity, bits) }
    if @entries[slot - 1] == bits { return slot - 1 }
  }

  @overflow_code_of(bits)
}

fn Dictionary.overflow_code_of(edit self, bits: u64) -> u16? {
  if @overflow.get(bits) is some(code) { return code }
  code = try add_entry(edit @entries, @capacity, bits)
  @overflow[bits] = code
  code
}

// Returns the next code, which is now the value's, or none if there's no room.
inline fn add_entry(edit entries: List<u64>, capacity: Size, bits: u64) -> u16? {
  if entries.size == capacity { return none }
  entries.push(bits)
  u16(entries.size - 1)
}
