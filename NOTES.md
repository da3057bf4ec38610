# Notes

## Open questions
- **Is a record that's zoomed out of view one that "a scale can't show"?** Here it isn't, since
  zooming would then change a selection. It keeps its position, outside the chart's pixels, and a
  shape that reaches there catches it. A scale can't show a NaN or an infinity, zero or less on a
  logarithmic scale, or a number that isn't a date on a time scale.
- **How do several selections combine?** The spec doesn't say. By default a record lights up when
  every selection holds it, as in cross-filtering. A dashboard can be made to use their union.
- **What's inside a lasso that crosses itself?** Here it's the even-odd rule, as in most charting
  tools, so an area that's circled twice is outside.
- **May a chart switch between linear and logarithmic?** Not in place, because a selection could
  then hold records that its chart can't show. Add another chart.
- **May the data change?** The spec only has shapes and scales change, so a dashboard's records are
  fixed. Columns can be added, but not edited.
- **Must drawing an outline again give exactly the same records?** Here a drawn shape always catches
  what's inside it now, so it may not. A lasso can gain or lose a record that's on a side, and
  reversing an axis swaps the borders that it includes. A box or a range can gain a record that the
  zoom has put on its border. The alternative is for `draw` to keep the old records when it's given
  the outline unchanged, which bends rule 1 and doesn't help once the shape is dragged.
- **Do pixels far beyond any screen have to be exact?** Here they're as floats give them. A record
  within about 1e-16 of a lasso side's length from that side may fall either way, which is a pixel
  for a side of 1e16. A record that's more than 1e154 pixels from its chart may be given an infinite
  position. The alternatives are exact arithmetic, which is slower, or refusing such shapes and
  scales.

## Rules that must always hold
1. After any series of drags, the selected records are exactly those that a plain full
   recalculation finds.
2. Zooming or resizing a chart never changes an existing selection.
3. A record that a chart can't show is counted separately, and no shape on that chart catches it.
4. The same records light up on every chart that can show them, each where that chart draws it.
5. If I apply what entered and left to what I had, I get what's highlighted now. Nothing is
   reported that didn't change.
6. A call that's refused changes nothing.

## Other rules
- Drawing a selection on another chart moves it there, and its old shape is forgotten.
- A shape that catches nothing, such as a lasso of under three points, is still a selection. It
  empties an intersection until it's cleared.
- Clearing a selection that doesn't exist does nothing.
- A scale with no width, as a hidden chart might have, is refused. Keep the chart's last scales.
- So is a scale whose domain's width times its pixels' is beyond about 1e308, or under 1e-308.
- The outline of a box or a range stops at 1e150 pixels. A lasso's doesn't, so after a zoom that
  takes it past that, `draw` refuses it and the selection stays.
