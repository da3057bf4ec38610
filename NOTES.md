# Notes

## Open questions
None.

## Rules that must always hold
1. After any series of drags, the selected records are exactly those that a plain full
   recalculation finds. For an inverted selection, that's what I'd get by drawing its last shape
   afresh and inverting that. A grab isn't a drag or a new shape, so this still goes by the earlier
   shape and its scales, or by the pick.
2. Zooming or resizing a chart never changes an existing selection. Nor does grabbing it without
   moving it, whatever zooms came before.
3. A record that a chart can't show, on either axis, is counted separately, and no shape on that
   chart catches it. It's in neither a selection nor its inverse.
4. The same records light up on every chart that can show them, each where that chart draws it.
5. If I apply what entered and left to what I had, I get what's highlighted now. Nothing is
   reported that didn't change.
6. A call that's refused changes nothing.
7. After any calls, each of a histogram's counts is what a plain recount finds, with every record in
   exactly one of a bin, outside and unshown.
8. If I repaint just the listed bins whenever selections change, every bar is right, and none was
   repainted needlessly.
9. Picking bins selects exactly the records that their totals count.
10. Inverting a selection twice gives me back just the records that it held.
11. A column takes the memory that README.md gives.
12. A drag's cost follows what it changed, whichever point I move and however far the values are
    from zero. Only moving a drawn shape, inverted or not, is a drag. A series of picks isn't one,
    and nor is inverting.

## Other rules
- A dashboard's records are fixed. Columns can be added, but not edited.
- A scale is refused if its domain's width times its pixels' is beyond about 1e308, or under 1e-308.
- Pixels far beyond any screen are as floats give them. A record within about 1e-16 of a lasso
  side's length from that side may fall either way, which is a pixel for a side of 1e16. A record
  that's more than 1e154 pixels from its chart may be given an infinite position.
- In a grab, 0 and -0 are equal numbers.
- Any draw but a grab catches what's inside its shape now, even an outline that's drawn under
  another name, or that's moved away and back. Reversing an axis swaps the borders that a lasso
  includes.
- Drawing a selection on another chart moves it there, and its old shape is forgotten. So does
  picking it from another chart's histogram.
- A shape that catches nothing, such as a lasso of under three points, is still a selection, and so
  is a pick of empty bins. It empties an intersection, and its inverse holds all that its chart can
  show.
- Clearing a selection that doesn't exist only empties the lists of changed bins.
- An empty list of edges is refused as too few, and doesn't stand for an axis without any.
