# Notes

## Open questions
- **Is a record that's zoomed out of view one that "a scale can't show"?** Here it isn't, since
  zooming would then change a selection. It keeps its position, outside the chart's pixels, and a
  shape that reaches there catches it. A scale can't show a NaN or an infinity, zero or less on a
  logarithmic scale, or a number that isn't a date on a time scale.
- **How do several selections combine?** The spec doesn't say. By default a record lights up when
  every selection holds it, as in cross-filtering. A dashboard can be made to use their union.
- **What's inside a lasso that crosses itself?** Here it's the even-odd rule, as in most charting
  tools, so an area that's circled twice is outside.
- **May a chart switch between linear and logarithmic?** Not in place, because a selection could
  then hold records that its chart can't show. Add another chart.
- **May the data change?** The spec only has shapes and scales change, so a dashboard's records are
  fixed. Columns can be added, but not edited.

## Rules that must always hold
1. After any series of drags, the selected records are exactly those that a plain full
   recalculation finds.
2. Zooming or resizing a chart never changes an existing selection.
3. A record that a chart can't show is counted separately, and no shape on that chart catches it.
4. The same records light up on every chart that can show them, each where that chart draws it.
5. If I apply what entered and left to what I had, I get what's highlighted now. Nothing is
   reported that didn't change.
6. A call that's refused changes nothing.

## Other rules
- Drawing a selection on another chart moves it there, and its old shape is forgotten.
- A shape that catches nothing, such as a lasso of under three points, is still a selection. It
  empties an intersection until it's cleared.
- Clearing a selection that doesn't exist does nothing.
- A scale with no width, as a hidden chart might have, is refused. Keep the chart's last scales.
- A record that's more than 1e154 pixels from its chart, where no shape reaches, may be given an
  infinite position.
- A lasso that's smaller than about 1e-150 pixels may miss what it goes around, as its test
  underflows.
