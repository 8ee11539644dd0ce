# Notes

## Open questions
None.

## Rules that must always hold
1. My blank holds all the metal of the finished piece and my waste allowance. It's never short of
   that, and it's no longer, apart from rounding up to the next 0.5 mm or 1/32 in.
2. A tapered end takes less stock than its finished length.
3. My piece is measured along its neutral axis, which is at mid-thickness unless I say otherwise,
   and follows the thickness through a taper.
4. I'm never given a length for a shape that can't be made. I'm told why it can't.
5. Nothing that I wrote is ignored: every piece is on the cut list once, under its own bar, and the
   totals add up.
6. A fitted scroll is never longer or higher than the opening that I gave.
7. If I write a fitted scroll's printed spirals and straight into the job in place of fitting, I get
   the same cut, finished length and overall size.
8. `--show` never changes a piece's shape, or whether it can be made. With the job's own unit, it
   changes nothing in my list.
9. When I comment out a piece's first line with a `#` at the margin, its other lines never change
   another piece. Any more `#`s and spaces may come before its kind.
10. My job means the same whether its lines end in LF, CR LF or CR.

## Other rules

### Mistakes
- A mistake stops the job at the first one found. A line that's left under a commented-out piece is
  reported before any other mistake in the job.
- A line that is unknown, repeated or not for its kind of piece is a mistake, and so is a setting that
  no piece uses, or a job with no pieces. But a setting above the first piece is a default, which every
  piece may replace with its own.
- `fit` at the margin is a mistake, and so are a size of 0 and `fit length` together with `straight`.
- Whether a name ends with a good line doesn't depend on the piece's bar or its other lines. So
  `scroll Hook taper 80 to 0` is a mistake even on flat bar, where a tip needs two sizes.
- `--show` with anything but `in` or `mm` is a mistake, which is reported before the job is read. If
  the option is given twice, only the last one counts.

### Measuring
- A piece's volume is that of the straight bar before bending, whose cross sections keep their spacing
  at the neutral axis. So a bar with no taper needs a blank exactly as long as its neutral axis,
  wherever that is.
- A taper is straight-sided and keeps the bar's outline, and its length is measured along the bar. So a
  point takes a third of its length and a wedge a half. `Finished` follows the axis's slant, and so
  counts a taper as a little longer than it's written.
- A taper may run on past a spiral or round a corner. One that runs on into a scroll's straight leaves
  its own end's inside face flat, even on an S.
- A collar's corners are sharp inside unless it says otherwise.
- A percentage of waste is of the finished piece's metal, and not of the fixed allowance. The length to
  draw out for a taper includes no waste.
- Lengths are read to the nearest nanometre, and other numbers to the nearest millionth.
- To keep the arithmetic exact and memory bounded, a length or a piece's untapered part is at most a
  kilometre, a spiral has at most 1,000 turns, a count is at most 1,000,000, and waste at most 100%.
  So a scroll is refused if a radius or its straight would have to reach a kilometre to fill its opening.

### Refusals
- If any piece is refused, every refused piece gets a reason.
- A piece is refused if its tapers together are longer than it is. No bend is too tight, since the bar
  is hot.
- Any overlap is a collision, down to about 1/100,000 of the scroll's radius, and its overall size is
  just as fine. So Archimedean coils need a pitch a little more than the bar's thickness.
- If a scroll's two ends meet, the advice is "try a longer straight", or with `fit length`, "try a longer
  opening or smaller spirals".

### Fitting
- A pattern has to open, with its outer radius larger than its radius at the tip.
- If several radii meet the rule for `fit height`, any one of them may be fitted.
- A fitted scroll that can't be made and is too long as well gets both reasons, the usual one first.
  But if no radius is low enough, it's only called too high.

### The list
- A flat bar is listed as the same bar whether it's bent on the flat or on edge.
- A taper's length and tip aren't rounded in the job's own unit. In the other unit, a tip under half a
  mark shows as 0.
