// The terms and lemmas for proving a dashboard's claims.

part of linked

// What a call has to check before it applies an action.
spec fn Dashboard.allows(self, action: Action) -> Bool {
  match action {
    :draw(_, chart, shape) => @charts.has(chart) and shape.is_in_range()
    :pick(_, one) =>
      one.region is :picked(_) and @charts.get(one.chart) is some(chart) and one.fits(chart)
    :invert(name) | :clear(name) => @selections.has(name)
    :remove_chart(chart) => @charts.has(chart)
  }
}

// What an action does to the selections. Each call's own claims follow from this and the next two.
spec fn Action.leads(
  self,
  before: Selections,
  after: Selections,
  all_charts: Map<Text, Chart>,
) -> Bool {
  match self {
    :draw(name, chart, shape) => differ_only_in(name, before, after)
      and all_charts.get(chart) is some(target)
      and is_redrawn(after.get(name), before.get(name), chart, target.view, shape)
    :pick(name, one) =>
      differ_only_in(name, before, after) and after.get(name) is some(now) and identical(now, one)
    :invert(name) => differ_only_in(name, before, after)
      and before.get(name) is some(was)
      and after.get(name) is some(now)
      and all_charts.get(now.chart) is some(chart)
      and now.is_inverse_of(was, chart)
    :clear(name) => differ_only_in(name, before, after) and not after.has(name)
    :remove_chart(chart) => every name: Text {
      if before.get(name)?.chart == chart {
        not after.has(name)
      } else {
        identical(after.get(name), before.get(name))
      }
    }
  }
}

spec fn Action.keeps_charts(self, before: Map<Text, Chart>, after: Map<Text, Chart>) -> Bool {
  every name: Text {
    if before.get(name) is some(was) and not @removes(name) {
      after.get(name) is some(now) and now.looks_like(was)
    } else {
      not after.has(name)
    }
  }
}

spec fn Action.keeps_histograms(
  self,
  before: Map<Text, Histogram>,
  after: Map<Text, Histogram>,
) -> Bool {
  every name: Text {
    if before.get(name) is some(was) and not @removes(was.chart) {
      after.get(name) is some(now) and now.follows(was)
    } else {
      not after.has(name)
    }
  }
}

spec fn Action.removes(self, chart: Text) -> Bool { self is :remove_chart(own) and own == chart }

// The selection has this shape, and is inverted just if the last one was, on the same chart.
spec fn is_redrawn(
  now: Selection?,
  before: Selection?,
  chart: Text,
  view: View,
  shape: Shape,
) -> Bool {
  now is some(drawn)
    and drawn.chart == chart
    and drawn.region is :drawn(kept, own_view)
    and identical(kept, shape)
    and own_view == view
    and drawn.is_inverted == (before is some(was) and was.chart == chart and was.is_inverted)
}

// No scale holds a NaN.
proof fn view_equals_itself(view: View) { claim view == view }

proof fn highlight_is_below(
  words: [u64],
  combine: Combine,
  all: Map<Text, Selection>,
  all_charts: Map<Text, Chart>,
  count: Int,
) {
  require are_lit(words, combine, all, none, none)
  require every _, one in all {
    all_charts.get(one.chart) is some(chart) and one.fits(chart) and chart.size == count
  }

  claim mask.is_below(words, count)

  prove every _, one in all { mask.is_below(one.caught.words, count) } by {
    caught_is_shown(one, all_charts[one.chart])
  }
}

proof fn caught_is_shown(one: Selection, chart: Chart) {
  require one.fits(chart)
  claim every record: Int {
    if mask.has_record(one.caught.words, record) { record < chart.size and chart.shows(record) }
  }
}
