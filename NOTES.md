# Notes

## Open questions
- **What is the finished piece's volume when the neutral axis isn't at mid-thickness?** It's taken
  as the volume of the straight bar before bending, whose cross sections keep their spacing at the
  neutral axis. So a bar with no taper needs a blank exactly as long as its neutral axis. The other
  reading, in which the bar keeps its full thickness round a bend, would make the smith's setting
  change nothing.
- **Is a taper's length measured along the bar, or along the neutral axis, which slants in it?** Along
  the bar, as with a rule at the anvil, so a point takes a third of its length and a wedge a half.
  `Finished` follows the slant, and so counts a taper as a little longer than it's written.
- **Which line of a shape do its dimensions describe?** The inside face, which lies on the jig or on
  the bundle. If they described the neutral axis, it couldn't follow the thickness through a taper.
- **Should a fishtail be judged as a whole, or at its fattest?** As a whole, with straight sides. So
  `taper 50 to 75x0` on 20x6 is accepted, though part way along it has over a quarter more section than
  the bar. `taper 50 to 30x2` on 10 square is refused, though it could be forged with hollow sides.
- **Should a very blunt taper be refused?** It is, as `taper 5 to 0` is on a 10 mm bar, though it
  could be measured. The limit moves with `neutral`.
- **May a gap reach into a bundle's rounded corners?** It's refused. So `around 20x20 corner 10` can
  have no gap, though `around round 20` can.

## Rules that must always hold
1. My blank is never short: it holds all the metal of the finished piece, and my waste allowance.
2. My blank is no longer than that, apart from rounding up to the next mark on my rule.
3. A tapered end takes less stock than its finished length.
4. My piece is measured along its neutral axis, which is at mid-thickness unless I say otherwise,
   and follows the thickness through a taper.
5. I'm never given a length for a shape that can't be made. I'm told why it can't.
6. Nothing that I wrote is ignored: every piece is on the cut list once, under its own bar, and the
   totals add up.

## Other rules
- If any piece is refused, every refused piece gets a reason, and no cut list is printed.
- A mistake in the job stops it at the first one found. An unknown or repeated line is a mistake, and
  so is a setting that no piece uses, or a job with no pieces. But a setting above the first piece
  is a default, which every piece may replace with its own.
- A taper is straight-sided, and keeps the bar's outline: on round bar its tip is round or oval. It
  may run on past a spiral or round a corner.
- A taper may spread wider than the bar, if on the whole the metal lengthens. Upsetting isn't supported.
- A taper is refused if it's no longer than the distance that the neutral axis moves across the bar in
  it, or if the tapers together are longer than the piece.
- A taper that runs on into a scroll's straight leaves its own end's inside face flat, even on an S.
- Any overlap is a collision, down to about 1/100,000 of the scroll's radius. So Archimedean coils need
  a pitch a little more than the bar's thickness.
- No bend is too tight, since the bar is hot. A collar's corners are sharp inside unless it says otherwise.
- A percentage of waste is of the finished piece's metal, and not of the fixed allowance. A piece's own
  `waste` replaces the job's. The length to draw out for a taper includes no waste.
- A flat bar is listed as the same stock whether it's bent on the flat or on edge.
- Finished lengths and lengths to draw out are shown to the nearest 0.1 mm or 1/32 in.
- Lengths are read to the nearest nanometre, and other numbers to the nearest millionth.
- To keep the arithmetic exact and memory bounded, a length or a piece's untapered part is at most a
  kilometre, a spiral has at most 1,000 turns, a count is at most 1,000,000, and waste at most 100%.
