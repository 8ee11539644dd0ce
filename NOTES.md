# Notes

## Open questions
- **What is the finished piece's volume when the neutral axis isn't at mid-thickness?** It's taken
  as the cross section's area, as forged before bending, integrated along the neutral axis. So a bar
  with no taper needs a blank exactly as long as its neutral axis. The other reading, in which the
  bar keeps its full thickness round a bend, would make the smith's setting change nothing.
- **Which line of a shape do its dimensions describe?** The inside face, which lies on the jig or on
  the bundle. If they described the neutral axis, it couldn't follow the thickness through a taper.

## Rules that must always hold
1. My blank is never short: it holds all the metal of the finished piece, and my waste allowance.
2. My blank is no longer than that, apart from rounding up to the next mark on my rule.
3. A tapered end takes less stock than its finished length.
4. My piece is measured along its neutral axis, which is at mid-thickness unless I say otherwise,
   and follows the thickness through a taper.
5. I'm never given a length for a shape that can't be made. I'm told why it can't.
6. Nothing that I wrote is ignored: every piece is on the cut list once, under its own bar, and the
   totals add up.
