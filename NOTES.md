# Notes

## Open questions
None.

## Rules that must always hold
1. My blank is never short: it holds all the metal of the finished piece, and my waste allowance.
2. My blank is no longer than that, apart from rounding up to the next mark on my rule.
3. A tapered end takes less stock than its finished length.
4. My piece is measured along its neutral axis, which is at mid-thickness unless I say otherwise,
   and follows the thickness through a taper.
5. I'm never given a length for a shape that can't be made. I'm told why it can't.
6. Nothing that I wrote is ignored: every piece is on the cut list once, under its own bar, and the
   totals add up.
7. A fitted scroll is never longer or higher than the opening that I gave.
8. If I write its printed spirals and straight into the job in place of fitting, I get the same cut,
   finished length and overall size.
9. `--show` never changes a piece's shape, or whether it can be made.
10. Without `--show`, or with the job's own unit, nothing in my list is converted or rounded anew.
11. When I comment out a piece's first line, its other lines never change another piece.
12. My job means the same whether its lines end in LF, CR LF or CR.

## Other rules
- A piece's volume is that of the straight bar before bending, whose cross sections keep their spacing
  at the neutral axis. So a bar with no taper needs a blank exactly as long as its neutral axis,
  wherever that is.
- A taper's length is measured along the bar, so a point takes a third of its length and a wedge a
  half. `Finished` follows the axis's slant, and so counts a taper as a little longer than it's written.
- If any piece is refused, every refused piece gets a reason, and no cut list is printed.
- A mistake in the job stops it at the first one found. An unknown or repeated line is a mistake, and
  so is a setting that no piece uses, or a job with no pieces. But a setting above the first piece
  is a default, which every piece may replace with its own.
- A piece is commented out only if the `#` is at the margin. Any `#`s and spaces may come before its
  kind. A line that's left under it is reported before any other mistake in the job.
- Whether a name ends with a good line depends on the kind of piece, and not on its bar or its other
  lines. So `scroll Hook taper 80 to 0` is a mistake even on flat bar, where a tip needs two sizes.
- A taper is straight-sided, and keeps the bar's outline. It may run on past a spiral or round a corner.
- A piece is refused if its tapers together are longer than it is.
- A taper that runs on into a scroll's straight leaves its own end's inside face flat, even on an S.
- Any overlap is a collision, down to about 1/100,000 of the scroll's radius. So Archimedean coils need
  a pitch a little more than the bar's thickness.
- Every scroll, C and S has its overall length and height as its last note, rounded up to a mark of
  0.1 mm or 1/32 in. The length runs along the straight, or for an S between the spirals' centres.
  Sizes are as fine as collisions are.
- `fit length` gives the straight, and `fit height` the first spiral's outer radius, in whole marks:
  the scroll fits, and with one mark more it wouldn't. The other radii keep their proportions, to the
  nearest mark. With both, each radius is judged with its own fitted straight.
- Only the fitted shape is judged, except that a pattern has to open. Spirals that fill the height are
  never shrunk to make the length fit.
- An opening is compared with the scroll's own size, and not with its `overall` note.
- A fitted scroll that can't be made and is too long as well gets both reasons, the usual one first.
  But if no radius is low enough, it's only called too high.
- If a scroll's two ends meet, the advice is "try a longer straight", or with `fit length`, "try a longer
  opening or smaller spirals".
- If several radii meet the rule for `fit height`, any one of them may be fitted.
- `fit` on a collar or at the margin is a mistake, and so are a size of 0, the same `fit` twice, and
  `fit length` with `straight`.
- A gap that's as wide as its bundle is refused.
- No bend is too tight, since the bar is hot. A collar's corners are sharp inside unless it says otherwise.
- A percentage of waste is of the finished piece's metal, and not of the fixed allowance. The length to
  draw out for a taper includes no waste.
- A flat bar is listed as the same stock whether it's bent on the flat or on edge.
- Finished lengths and lengths to draw out are shown to the nearest 0.1 mm or 1/32 in.
- With `--show`, a cut, a finished length, a length to draw out and an overall size are each rounded
  once, from the length itself, as for a job in that unit. A total adds up the cuts as shown.
- In the other unit, a taper's length and tip go to the nearest mark, and halves go up. So a tip under
  half a mark shows as 0.
- The comment on a fitted `spiral` or `straight` note has decimals with no trailing zeros, and never a
  fraction.
- A bar's name, mistakes, refusals and the marks that a scroll is fitted to stay in the job's unit.
- `--show` takes just `in` or `mm`. Anything else is a mistake, which is reported before the job is read.
  If the option is given twice, only the last one counts.
- Lengths are read to the nearest nanometre, and other numbers to the nearest millionth.
- To keep the arithmetic exact and memory bounded, a length or a piece's untapered part is at most a
  kilometre, a spiral has at most 1,000 turns, a count is at most 1,000,000, and waste at most 100%.
  So a scroll is refused if a radius or its straight would have to reach a kilometre to fill its opening.
