// A histogram's counts.

import ./groups as grouping { Groups }

// How many records a group has.
pub data Tally { total: Int = 0 }

// There's a tally for each bin, then one for outside, and then one for unshown.
pub type Tallies { all: List<Tally> }

// In order of rising value, with x running fastest.
pub fn Tallies.bins(self) -> [Tally] { @all[..@all.size - 2] }

// The records that the chart can show, and that no bin holds.
pub fn Tallies.outside(self) -> Tally { @all[@all.size - 2] }

// The records that the chart can't show.
pub fn Tallies.unshown(self) -> Tally { @all[@all.size - 1] }

internal fn Tallies.new(groups: Groups, bin_count: Int, size: Size) -> Tallies {
  var all = List.filled(bin_count + 2, Tally {})
  for record in 0..size { all[groups.of(record)].total += 1 }
  Tallies { all }
}
