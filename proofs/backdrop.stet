// The lemmas for proving that a drag leaves most of a combined mask as it was.

part of backdrop

// Changing the dragged selection doesn't affect what the others light up.
proof fn stays_current(
  backdrop: Backdrop,
  name: Text,
  combine: Combine,
  before: Selections,
  after: Selections,
  off_chart: Text?,
  size: Int,
) {
  require backdrop.dragged == name and backdrop.is_current(combine, before, off_chart)
  require have_size(before, size) and have_size(after, size) and differ_only_in(name, before, after)
  claim backdrop.is_current(combine, after, off_chart)

  prove every record in 0..64 * size {
    is_lit(combine, before, name, off_chart, record)
      == is_lit(combine, after, name, off_chart, record)
  }
}

// Nor does it affect a record whose word it leaves alone.
proof fn unmarked_stay_lit(
  name: Text,
  marks: [Bool],
  combine: Combine,
  before: Selections,
  after: Selections,
  off_chart: Text?,
) {
  require before.has(name) and after.has(name) and before[name].chart == after[name].chart
  require mask.marks_changes(marks, before[name].caught.words, after[name].caught.words)
  require differ_only_in(name, before, after)
  claim every record in 0..64 * after[name].caught.words.size {
    is_marked(marks, record / 64 / block_words)
      or is_lit(combine, after, none, off_chart, record)
        == is_lit(combine, before, none, off_chart, record)
  }

  prove every other, one in after { other == name or identical(before.get(other), one) }
}

// Nor does it affect any record, if its chart is left out.
proof fn off_chart_stays_lit(
  name: Text,
  chart: Text,
  combine: Combine,
  before: Selections,
  after: Selections,
) {
  require before.get(name)?.chart == chart and after.get(name)?.chart == chart
  require differ_only_in(name, before, after)
  claim has_others(after, none, chart) == has_others(before, none, chart)
  claim every record: Int {
    is_lit(combine, after, none, chart, record) == is_lit(combine, before, none, chart, record)
  }
}
