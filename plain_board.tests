// The plain version of a whole dashboard, which sessions.tests compares with the real one. Like
// plain.tests, it shares only types with the package, and has to stay that way.

import ./linked { Combine, Positions, Record, Shape, Tally }
import ./plain

pub fn plain_positions(model: plain.Chart, records: [Record]) -> Positions {
  var positions = Positions { records: [], xs: [], ys: [] }
  for record in records {
    point = model.position(record) else continue
    positions.records.push(record)
    positions.xs.push(point.x)
    positions.ys.push(point.y)
  }

  positions
}

// The plain dashboard decides what a shape catches when it's drawn, and never looks at it again.
pub data PlainSelection { chart: Text, shape: Shape, caught: List<Bool>, is_inverted: Bool = false }

pub fn PlainSelection.invert(edit self, on: plain.Chart) {
  for record, edit is_caught in @caught {
    is_caught = not is_caught and on.position(record) is not none
  }

  @is_inverted = not @is_inverted
}

// `painted` is what a caller last drew, and `changed` is the bins that it then had to repaint.
pub data PlainHistogram { bins: plain.Histogram, painted: List<Tally>, changed: List<Int> = [] }

pub data PlainBoard {
  size: Size,
  combine: Combine,
  charts: Map<Text, plain.Chart> = Map(),
  selections: Map<Text, PlainSelection> = Map(),
  histograms: Map<Text, PlainHistogram> = Map(),
}

pub fn PlainBoard.highlighted(self) -> List<Record> {
  plain.records_where(@size, record => {
    votes = @selections.count((_, selected) => selected.caught[record])
    votes > 0 and (@combine == :union or votes == @selections.size)
  })
}

// Returns a tally for each bin, and then those of outside and unshown.
pub fn PlainBoard.recount(self, bins: plain.Histogram) -> List<Tally> {
  lit = Set.of(@highlighted())
  voters = @selections.count((_, one) => one.chart != bins.chart)
  var all = List.filled(bins.bin_count() + 2, Tally {})
  for record in 0..@size {
    at = match bins.group(@charts[bins.chart], record) {
      :bin(bin) => bin
      :outside => all.size - 2
      :unshown => all.size - 1
    }

    all[at].total += 1
    all[at].highlighted += Int(lit.has(Record(record)))
    votes = @selections.count((_, one) => one.chart != bins.chart and one.caught[record])
    all[at].filtered += Int(votes == voters or (@combine == :union and votes > 0))
  }

  all
}

// Follows each call that draws, picks, inverts or clears a selection, or removes a chart.
pub fn PlainBoard.repaint(edit self) {
  for name in @histograms.keys() {
    now = @recount(@histograms[name].bins)
    edit shown = @histograms[name]
    shown.changed =
      List.filled_by(now.size - 2, bin => bin).filter(bin => now[bin] != shown.painted[bin])
    shown.painted = now
  }
}
