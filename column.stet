// Reads a column's values the way that a kind of scale sees them.

import ./mask { Record }
import ./scale { Kind }

// A column, and the kind of scale that it's drawn with.
pub data Source { values: [F64], kind: Kind }

pub inline fn Source.value(self, record: Int) -> F64 { @values[record] }

// Finds the coordinates of some records, which the kind of scale must be able to show.
pub fn Source.read_coordinates(self, records: [Record], edit coordinates: [F64]) {
  require coordinates.size == records.size

  for at, record in records {
    if records.get(at + 32) is some(later) { @values.prefetch(later) }
    coordinates[at] = @values[record]
  }

  scale.transform_all(@kind, edit coordinates)
}
