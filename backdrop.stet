// Combines the selections into the highlight.

import ./highlight { Change, Combine, Goal }
import ./mask { Mask, block_words, has_record, is_marked }
import ./selection { Selection }

pub type Selections = Map<Text, Selection>

// A selection takes part unless it has the name `except`, or is on the chart `off_chart`.
spec fn takes_part(name: Text, one: Selection, except: Text?, off_chart: Text?) -> Bool {
  except != name and off_chart != one.chart
}

// Whether the selections that take part light a record up.
pub spec fn is_lit(
  combine: Combine,
  selections: Selections,
  except: Text?,
  off_chart: Text?,
  record: Int,
) -> Bool {
  match combine {
    :union => any name, one in selections {
      takes_part(name, one, except, off_chart) and has_record(one.caught.words, record)
    }
    :intersection => has_others(selections, except, off_chart) and every name, one in selections {
      not takes_part(name, one, except, off_chart) or has_record(one.caught.words, record)
    }
  }
}

pub spec fn has_others(selections: Selections, except: Text?, off_chart: Text?) -> Bool {
  any name, one in selections { takes_part(name, one, except, off_chart) }
}

pub spec fn have_size(selections: Selections, size: Int) -> Bool {
  every _, one in selections { one.caught.words.size == size }
}

// The words hold just the records that the selections light up.
pub spec fn are_lit(
  words: [u64],
  combine: Combine,
  selections: Selections,
  except: Text?,
  off_chart: Text?,
) -> Bool {
  have_size(selections, words.size) and every record in 0..64 * words.size {
    has_record(words, record) == is_lit(combine, selections, except, off_chart, record)
  }
}

// The other selections, combined, while one is dragged. A move then reads two masks, however many
// selections there are. `words` is none if there are no others. A histogram leaves out the
// selections on its own chart, which is `off_chart`.
pub data Backdrop { dragged: Text, off_chart: Text?, words: List<u64>? }

pub spec fn Backdrop.is_current(self, combine: Combine, selections: Selections) -> Bool {
  if @words is some(words) {
    has_others(selections, @dragged, @off_chart)
      and are_lit(words, combine, selections, @dragged, @off_chart)
  } else {
    not has_others(selections, @dragged, @off_chart)
  }
}

// Changing the dragged selection doesn't affect what the others light up.
pub proof fn stays_current(
  backdrop: Backdrop,
  combine: Combine,
  before: Selections,
  after: Selections,
  size: Int,
) {
  require backdrop.is_current(combine, before)
    and have_size(before, size)
    and have_size(after, size)
  require every name: Text {
    name == backdrop.dragged or identical(after.get(name), before.get(name))
  }

  claim backdrop.is_current(combine, after)

  prove every record in 0..64 * size {
    is_lit(combine, before, backdrop.dragged, backdrop.off_chart, record)
      == is_lit(combine, after, backdrop.dragged, backdrop.off_chart, record)
  }
}

// Nor does it affect a record whose word it leaves alone.
pub proof fn unmarked_stay_lit(
  name: Text,
  marks: [Bool],
  combine: Combine,
  before: Selections,
  after: Selections,
  off_chart: Text?,
) {
  require before.has(name) and after.has(name) and before[name].chart == after[name].chart
  require mask.marks_changes(marks, before[name].caught.words, after[name].caught.words)
  require every other: Text {
    other == name or identical(after.get(other), before.get(other))
  }

  claim every record in 0..64 * after[name].caught.words.size {
    is_marked(marks, record / 64 / block_words)
      or is_lit(combine, after, none, off_chart, record)
        == is_lit(combine, before, none, off_chart, record)
  }

  prove every other, one in after { other == name or identical(before.get(other), one) }
}

// Nor does it affect any record, if its chart is left out.
pub proof fn off_chart_stays_lit(
  name: Text,
  chart: Text,
  combine: Combine,
  before: Selections,
  after: Selections,
) {
  require before.get(name)?.chart == chart and after.get(name)?.chart == chart
  require every other: Text {
    other == name or identical(after.get(other), before.get(other))
  }

  claim has_others(after, none, chart) == has_others(before, none, chart)
  claim every record: Int {
    is_lit(combine, after, none, chart, record) == is_lit(combine, before, none, chart, record)
  }
}

internal fn Backdrop.new(
  dragged: Str,
  combine: Combine,
  selections: Selections,
  off_chart: Str?,
) -> Backdrop {
  proved require every _, one in selections { have_size(selections, one.caught.words.size) }
  claim result.dragged == dragged
    and result.off_chart == off_chart
    and result.is_current(combine, selections)

  Backdrop {
    dragged,
    off_chart,
    words: combined(combine, selections, except: dragged, off_chart: off_chart),
  }
}

// Brings the highlight up to date after the dragged selection has changed in some blocks.
internal fn Backdrop.refresh(
  self,
  edit highlighted: Mask,
  combine: Combine,
  selections: Selections,
  is_stale: [Bool],
) -> Change {
  proved require @is_current(combine, selections) and have_size(selections, highlighted.words.size)
  proved require selections.get(@dragged) is some(one) and @off_chart != one.chart
  proved require every record in 0..64 * highlighted.words.size {
    is_marked(is_stale, record / 64 / block_words)
      or has_record(highlighted.words, record)
        == is_lit(combine, selections, none, @off_chart, record)
  }

  claim are_lit(highlighted.words, combine, selections, none, @off_chart)
  claim highlighted.words.size == (old highlighted).words.size
  claim result.leads((old highlighted).words, highlighted.words)
  claim if (old highlighted).is_counted() { highlighted.is_counted() }

  first = (selections.get(@dragged) else panic("it was just drawn")).caught.words[..]
  second = if @words is some(words) { words[..] } else { first }

  // Combining these two is the same as combining all of the selections.
  prove every record in 0..64 * first.size {
    is_lit(combine, selections, none, @off_chart, record)
      == combine.holds(has_record(first, record), has_record(second, record))
  }

  highlight.refresh(edit highlighted, Goal { combine, first, second }, is_stale)
}

// Works out the whole highlight again, since removing a selection can affect any record.
internal fn refresh_all(
  edit highlighted: Mask,
  combine: Combine,
  selections: Selections,
  off_chart: Str?,
) -> Change {
  proved require have_size(selections, highlighted.words.size)
  claim are_lit(highlighted.words, combine, selections, none, off_chart)
  claim highlighted.words.size == (old highlighted).words.size
  claim result.leads((old highlighted).words, highlighted.words)
  claim if (old highlighted).is_counted() { highlighted.is_counted() }

  words = combined(combine, selections, except: none, off_chart: off_chart)
    else List.filled(highlighted.words.size, u64(0))
  is_stale = highlighted.every_block(true)
  change =
    highlight.refresh(edit highlighted, Goal { combine, first: words, second: words }, is_stale)
  change
}

// Returns the words of the selections combined, or none if there are no selections to combine.
fn combined(combine: Combine, selections: Selections, except: Str?, off_chart: Str?) -> List<u64>? {
  claim (result is not none) == has_others(selections, except, off_chart)
  claim if result is some(words) {
    any _, one in selections { one.caught.words.size == words.size }
  }

  claim if result is some(words) {
    every record in 0..64 * words.size {
      has_record(words, record) == is_lit(combine, selections, except, off_chart, record)
    }
  }

  var total: List<u64>? = none
  for name, each_selection in selections {
    invariant (total is not none) == any other, one in selections {
      takes_part(other, one, except, off_chart) and not _rest.has(other)
    }

    invariant if total is some(words) and combine == :union {
      every record in 0..64 * words.size {
        has_record(words, record) == any other, one in selections {
          takes_part(other, one, except, off_chart)
            and not _rest.has(other)
            and has_record(one.caught.words, record)
        }
      }
    }

    invariant if total is some(words) and combine == :intersection {
      every record in 0..64 * words.size {
        has_record(words, record) == every other, one in selections {
          not takes_part(other, one, except, off_chart)
            or _rest.has(other)
            or has_record(one.caught.words, record)
        }
      }
    }

    if except == name or off_chart == each_selection.chart { continue }
    if edit total is some(words) {
      combine.add_to(edit words, each_selection.caught.words)
    } else {
      total = each_selection.caught.words
    }
  }

  total
}
