// Keeps a mask equal to some selections, combined, as they change.
//
// A dashboard's highlight is such a mask, of all of the selections. So is each histogram's filter,
// which leaves out those on its own chart, `off_chart`. Each has a Backdrop beside it, and
// `Backdrop.refresh` is the one way to bring either up to date.

part proofs/backdrop

import ./highlight { Change, Combine, Goal }
import ./mask { Mask, block_words, has_record, is_marked }
import ./selection { Selection }

pub type Selections = Map<Text, Selection>

// A selection takes part unless it has the name `except`, or is on the chart `off_chart`.
spec fn takes_part(name: Text, one: Selection, except: Text?, off_chart: Text?) -> Bool {
  except != name and off_chart != one.chart
}

// Whether the selections that take part light a record up.
pub spec fn is_lit(
  combine: Combine,
  selections: Selections,
  except: Text?,
  off_chart: Text?,
  record: Int,
) -> Bool {
  match combine {
    :union => any name, one in selections {
      takes_part(name, one, except, off_chart) and has_record(one.caught.words, record)
    }
    :intersection => has_others(selections, except, off_chart) and every name, one in selections {
      not takes_part(name, one, except, off_chart) or has_record(one.caught.words, record)
    }
  }
}

pub spec fn has_others(selections: Selections, except: Text?, off_chart: Text?) -> Bool {
  any name, one in selections { takes_part(name, one, except, off_chart) }
}

pub spec fn have_size(selections: Selections, size: Int) -> Bool {
  every _, one in selections { one.caught.words.size == size }
}

// The words hold just the records that the selections light up.
pub spec fn are_lit(
  words: [u64],
  combine: Combine,
  selections: Selections,
  except: Text?,
  off_chart: Text?,
) -> Bool {
  have_size(selections, words.size) and every record in 0..64 * words.size {
    has_record(words, record) == is_lit(combine, selections, except, off_chart, record)
  }
}

// What a call did to the selections. A `drag` changed one in just the marked blocks, and left it on
// its chart. A `fresh_shape` started or replaced one, which is likely to be dragged next. Anything
// else, such as a pick, an inversion or a removal, is `other`.
pub type Cause = drag(Str, List<Bool>) | fresh_shape(Str) | other

pub spec fn Cause.leads(self, before: Selections, after: Selections) -> Bool {
  match self {
    :drag(name, is_stale) => before.get(name) is some(was)
      and after.get(name) is some(now)
      and now.chart == was.chart
      and mask.marks_changes(is_stale, was.caught.words, now.caught.words)
      and differ_only_in(name, before, after)
    :fresh_shape(name) => after.has(name) and differ_only_in(name, before, after)
    :other => true
  }
}

pub spec fn differ_only_in(name: Text, before: Selections, after: Selections) -> Bool {
  every other: Text {
    other == name or identical(after.get(other), before.get(other))
  }
}

// The other selections, combined, while one is dragged. A move then reads two masks, however many
// selections there are. `words` is none if there are no others, or if none is being dragged.
pub type Backdrop { dragged: Text? = none, words: List<u64>? = none }

pub fn Backdrop.new() -> Backdrop { Backdrop {} }

pub spec fn Backdrop.is_current(
  self,
  combine: Combine,
  selections: Selections,
  off_chart: Text?,
) -> Bool {
  if @words is some(words) {
    has_others(selections, @dragged, off_chart)
      and are_lit(words, combine, selections, @dragged, off_chart)
  } else {
    @dragged is none or not has_others(selections, @dragged, off_chart)
  }
}

// Brings a mask up to date after a call, and returns how it changed. The backdrop is only kept
// while the same selection is being drawn, since a change to any other would put it out of date.
internal fn Backdrop.refresh(
  edit self,
  edit lit: Mask,
  combine: Combine,
  selections: Selections,
  off_chart: Str?,
  cause: Cause,
  before: ProofOnly<Selections>,
) -> Change {
  proved require have_size(selections, lit.words.size) and cause.leads(before, selections)
  proved require if cause is not :other {
    have_size(before, lit.words.size) and @is_current(combine, before, off_chart)
  }

  proved require if cause is :drag(_, _) { are_lit(lit.words, combine, before, none, off_chart) }

  claim are_lit(lit.words, combine, selections, none, off_chart)
  claim @is_current(combine, selections, off_chart)
  claim lit.words.size == (old lit).words.size and result.leads((old lit).words, lit.words)
  claim if (old lit).is_counted() { lit.is_counted() }

  match cause {
    :drag(name, _) if off_chart == selections[name].chart => {
      proof off_chart_stays_lit(name, selections[name].chart, combine, before, selections)
      proof highlight.nothing_changed(lit.words)
      self = Backdrop {}
      Change {}
    }
    :drag(name, is_stale) => {
      proof unmarked_stay_lit(name, is_stale, combine, before, selections, off_chart)
      @prepare_for(name, combine, selections, off_chart, before)
      @refresh_blocks(edit lit, name, combine, selections, off_chart, is_stale)
    }

    // There may be many filters, so theirs take no memory until the shape moves.
    :fresh_shape(name) if off_chart is none => {
      is_stale = lit.every_block(true)
      @prepare_for(name, combine, selections, off_chart, before)
      @refresh_blocks(edit lit, name, combine, selections, off_chart, is_stale)
    }
    :fresh_shape(_) | :other => {
      self = Backdrop {}
      refresh_all(edit lit, combine, selections, off_chart)
    }
  }
}

// Makes this the backdrop of the one selection that has changed, unless it is already.
fn Backdrop.prepare_for(
  edit self,
  name: Str,
  combine: Combine,
  selections: Selections,
  off_chart: Str?,
  before: ProofOnly<Selections>,
) {
  spec size = selections[name].caught.words.size
  proved require selections.has(name) and have_size(selections, size) and have_size(before, size)
  proved require @is_current(combine, before, off_chart)
    and differ_only_in(name, before, selections)
  claim @dragged == name and @is_current(combine, selections, off_chart)

  // A backdrop leaves its own selection out, so that one's change doesn't put it out of date.
  proof if @dragged == name {
    stays_current(self, name, combine, before, selections, off_chart, size)
  }

  if @dragged != name {
    self = Backdrop {
      dragged: name,
      words: combined(combine, selections, except: name, off_chart: off_chart),
    }
  }
}

// Works out the marked blocks of a mask again, from the dragged selection and its backdrop.
fn Backdrop.refresh_blocks(
  self,
  edit lit: Mask,
  name: Str,
  combine: Combine,
  selections: Selections,
  _off_chart: Str?,
  is_stale: [Bool],
) -> Change {
  proved require @dragged == name and @is_current(combine, selections, _off_chart)
  proved require have_size(selections, lit.words.size)
  proved require selections.get(name) is some(one) and _off_chart != one.chart
  proved require every record in 0..64 * lit.words.size {
    is_marked(is_stale, record / 64 / block_words)
      or has_record(lit.words, record) == is_lit(combine, selections, none, _off_chart, record)
  }

  claim are_lit(lit.words, combine, selections, none, _off_chart)
  claim lit.words.size == (old lit).words.size and result.leads((old lit).words, lit.words)
  claim if (old lit).is_counted() { lit.is_counted() }

  first = (selections.get(name) else panic("it was just drawn")).caught.words[..]
  second = if @words is some(words) { words[..] } else { first }

  // Combining these two is the same as combining all of the selections.
  prove every record in 0..64 * first.size {
    is_lit(combine, selections, none, _off_chart, record)
      == combine.holds(has_record(first, record), has_record(second, record))
  }

  highlight.refresh(edit lit, Goal { combine, first, second }, is_stale)
}

// Works out the whole of a mask again from the selections, for a change that may affect any record.
fn refresh_all(
  edit lit: Mask,
  combine: Combine,
  selections: Selections,
  off_chart: Str?,
) -> Change {
  proved require have_size(selections, lit.words.size)
  claim are_lit(lit.words, combine, selections, none, off_chart)
  claim lit.words.size == (old lit).words.size
  claim result.leads((old lit).words, lit.words)
  claim if (old lit).is_counted() { lit.is_counted() }

  words = combined(combine, selections, except: none, off_chart: off_chart)
    else List.filled(lit.words.size, u64(0))
  is_stale = lit.every_block(true)
  change = highlight.refresh(edit lit, Goal { combine, first: words, second: words }, is_stale)
  change
}

// Returns the words of the selections combined, or none if there are no selections to combine.
fn combined(combine: Combine, selections: Selections, except: Str?, off_chart: Str?) -> List<u64>? {
  claim (result is not none) == has_others(selections, except, off_chart)
  claim if result is some(words) {
    any _, one in selections { one.caught.words.size == words.size }
  }

  claim if result is some(words) {
    every record in 0..64 * words.size {
      has_record(words, record) == is_lit(combine, selections, except, off_chart, record)
    }
  }

  var total: List<u64>? = none
  for name, each_selection in selections {
    invariant (total is not none) == any other, one in selections {
      takes_part(other, one, except, off_chart) and not _rest.has(other)
    }

    invariant if total is some(words) and combine == :union {
      every record in 0..64 * words.size {
        has_record(words, record) == any other, one in selections {
          takes_part(other, one, except, off_chart)
            and not _rest.has(other)
            and has_record(one.caught.words, record)
        }
      }
    }

    invariant if total is some(words) and combine == :intersection {
      every record in 0..64 * words.size {
        has_record(words, record) == every other, one in selections {
          not takes_part(other, one, except, off_chart)
            or _rest.has(other)
            or has_record(one.caught.words, record)
        }
      }
    }

    if except == name or off_chart == each_selection.chart { continue }
    if edit total is some(words) {
      combine.add_to(edit words, each_selection.caught.words)
    } else {
      total = each_selection.caught.words
    }
  }

  total
}
