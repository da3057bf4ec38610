// The lemmas for proving a dashboard's claims.

part of linked

proof fn highlight_is_below(
  words: [u64],
  combine: Combine,
  all: Map<Text, Selection>,
  all_charts: Map<Text, Chart>,
  count: Int,
) {
  require are_lit(words, combine, all, none, none)
  require every _, one in all {
    all_charts.get(one.chart) is some(chart) and one.fits(chart) and chart.size == count
  }

  claim mask.is_below(words, count)

  prove every _, one in all { mask.is_below(one.caught.words, count) } by {
    caught_is_shown(one, all_charts[one.chart])
  }
}

proof fn caught_is_shown(one: Selection, chart: Chart) {
  require one.fits(chart)
  claim every record: Int {
    if mask.has_record(one.caught.words, record) { record < chart.size and chart.shows(record) }
  }
}
