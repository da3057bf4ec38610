# Notes

## Open questions
None.

## Rules that must always hold
1. After any series of drags, the selected records are exactly those that a plain full
   recalculation finds.
2. Zooming or resizing a chart never changes an existing selection.
3. A record that a chart can't show, on either axis, is counted separately, and no shape on that
   chart catches it. It's in neither a selection nor its inverse.
4. The same records light up on every chart that can show them, each where that chart draws it.
5. If I apply what entered and left to what I had, I get what's highlighted now. Nothing is
   reported that didn't change.
6. A call that's refused changes nothing.
7. After any calls, each of a histogram's counts is what a plain recount finds, with every record in
   exactly one of a bin, outside and unshown.
8. If I repaint just the listed bins whenever selections change, every bar is right, and none was
   repainted needlessly.
9. Picking bins selects exactly the records that their totals count.
10. Inverting a selection twice gives me back just the records that it held.
11. After any drag, an inverted selection holds just what I'd get by drawing its last shape afresh
    and inverting that.
12. Grabbing a selection without moving it never changes its records, whatever zooms came before.
13. A column takes the memory that README.md gives.
14. A drag's cost follows what it changed, whichever point I move and however far the values are
    from zero.

## Other rules
- A record that's zoomed out of view isn't one that "a scale can't show". It keeps its position,
  outside the chart's pixels, and a shape that reaches there catches it. A scale can't show a NaN or
  an infinity, zero or less on a logarithmic scale, or a number that isn't a date on a time scale.
- By default a record lights up when every selection holds it. A dashboard can use their union.
- A lasso follows the even-odd rule, so an area that's circled twice is outside.
- A chart can't switch between kinds of scale, such as linear and logarithmic. Add another chart.
- A dashboard's records are fixed. Columns can be added, but not edited.
- A grab isn't a drag or a new shape, so rules 1 and 11 still go by the earlier shape and its
  scales, or by the pick. The two zeros are equal numbers there.
- Any other draw catches what's inside its shape now, even an outline that's drawn under another
  name, or that's moved away and back. Reversing an axis swaps the borders that a lasso includes.
- Pixels far beyond any screen are as floats give them. A record within about 1e-16 of a lasso
  side's length from that side may fall either way, which is a pixel for a side of 1e16. A record
  that's more than 1e154 pixels from its chart may be given an infinite position.
- Drawing a selection on another chart moves it there, and its old shape is forgotten. So does
  picking it from another chart's histogram.
- A shape that catches nothing, such as a lasso of under three points, is still a selection, and so
  is a pick of empty bins. It empties an intersection, and its inverse holds all that its chart can
  show.
- Only moving a drawn shape, inverted or not, is a drag, whose cost has to follow what it changed. A
  series of picks isn't one, and nor is inverting.
- A selection stays inverted when it's drawn again on its chart, even if it had been picked. Picking
  it, drawing it on another chart, or using its name after it's gone starts it afresh, not inverted.
- Clearing a selection that doesn't exist only empties the lists of changed bins.
- A scale with no width, as a hidden chart might have, is refused. Keep the chart's last scales.
- So is a scale whose domain's width times its pixels' is beyond about 1e308, or under 1e-308.
- The outline of a box, a range or picked bins stops at 1e150 pixels. For bins, that applies after
  stopping short of an edge. A lasso's doesn't stop, so after a zoom that takes it past that, `draw`
  refuses it and the selection stays.
- The outline of picked bins gives the pixels of their lowest edges first, whichever way the scales
  run and whichever bin was named first.
- A histogram's new edges replace all of the old ones, so bars can become a heat map, or the
  reverse. An empty list of edges is refused as too few, and doesn't stand for an axis without any.
