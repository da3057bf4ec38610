// Rules about several calls, which are proved for every dashboard.

import ./linked { Dashboard, Record }

// Inverting a selection twice gives back just the records that it held.
pub fn inverting_twice_restores(take board: Dashboard, name: Str, record: Record) -> Bool {
  claim succeeds and result

  was_held = board.selection(name)?.has(record) else return true
  was_inverted = board.is_inverted(name)
  board.invert(name)
  board.invert(name)
  board.selection(name)?.has(record) == was_held and board.is_inverted(name) == was_inverted
}
