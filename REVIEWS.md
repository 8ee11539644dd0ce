# Reviews

## 2027-01-06, at 37cb26f: no bug found

**What was tried,** all on the built program:
- 2,000 random single, C and S scrolls, of up to 6 turns, a radius of 430 mm and a thickness of 25 mm,
  against a new model that sums many small steps. Cuts, finished lengths, overall sizes and which
  scrolls are refused all agreed, though two sizes needed finer steps in the model. So did 120 more
  scrolls, each tried 0.05 mm to either side of a collision.
- 3,000 random fitted scrolls, written and shown in both units. The 1,303 that could be made fitted
  their openings, and gave the same list when their notes were pasted back. `--show` changed no refusal.
- 6,000 jobs with sizes from a nanometre to a kilometre. None crashed.
- Odd numbers, names, line endings and options, collars at the limits of gap and taper, the same job
  twice, one job after another in a different unit, a link, a full disk, and the list piped back in.
- Large jobs: 100,000 different bars took 0.4 s, 1,000 fitted S scrolls 9 s, and a fitted S of
  1,000 turns 7 s. Each of 50,000 refused pieces got its reason.

**For the owner to decide.** README.md or NOTES.md allows each of these, but each could spoil a piece.
1. **A scroll that's made to the `--show` comments can miss its opening.** README.md's Infill is fitted
   to 300x90. With `--show in` its comments say `from 13/32 to 1-31/32 in` and `7-23/32 in`. A scroll
   of just those sizes is 300.4x90.5, and needs a blank of 663.5 mm, where the fitted one needs 657.
   NOTES.md's open question mentions the size, but not that the listed blank is then about 6 mm short.
2. **Moving the neutral axis shortens the blank, though the bar is taken to keep its thickness.** On
   `bar square 10`, a collar `around round 20` is cut at 94.5, and with `neutral 0.33` at 84. A ring
   that's still 10x10 in section holds 94.2 of bar. So 84 is right only if the section shrinks in the bend.
3. **A fishtail that needs upsetting is given a length.** On `bar flat 20x6`, `taper 50 to 75x0` says
   `draw 47.9 out to 50`. A third of the way along, it has 28% more section than the bar.
4. **A piece's own `waste` drops the saw's allowance.** Under `waste 3`, a 20x6 collar `around 20x12`
   with `waste 5%` is cut at 87. With both allowances it would be 90.
5. **A thin tip shows as a point.** With `--show in`, `taper 60 to 0.3` says `ending at 0x0`.

**What's called proved.** In a scratch copy, three slips together left `stet prove` passing: fitting in
the shown unit's marks, writing the list in the job's unit despite `--show`, and giving an opening to
a piece with no `fit` line. The program has none of them, but README.md read as if the proofs ruled
them out.

## 2027-01-06, at 326a0ea: no bug found

This review looked where the one above didn't. README.md's account of what's proved wasn't checked again.

**What was tried,** on the built program:
- 6,000 random collars and scrolls against a new model that sums many small steps. They were in both
  units, with `neutral` from 0.1 to 0.9, waste, oval tips, tapers over up to 95% of the piece, and
  radii of up to 3 m. The 4,955 that could be made agreed in cut and finished length, shown in each
  unit, and so did every refusal for too much tapering. This model doesn't judge collisions.
- The same 6,000 on a build from before `--show` (dfd4c02). The output and exit code were the same,
  both without the option and with the job's own unit.
- Fits with a known answer: 6,649 scrolls that can be made, each given its own `overall` as its opening.
  None was refused with `fit length` or `fit height` alone. With both, 188 were called too long, as
  README.md allows: the spirals grew to fill the height, and then were too long or ran into each other.
- About 500 S scrolls that only just fit or only just don't, with every radius tried in a scratch copy.
  That found gap 1 below.
- Unicode spaces as indents, control characters in names, commented-out lines, a file name that isn't
  UTF-8, closed input and output, and input that pauses for 35 s.
- An S of 1,000 turns, fitted with hardly any straight, took 19 s.

**For the owner to decide.** README.md or NOTES.md allows each of these.
1. **An S can be refused as too long, though a radius that meets the rule fits.** On `bar flat 20x6`,
   an `s-scroll` with `spiral log from 4 to 60 turns 0.75`, `fit length 240` and `fit height 100` is
   "too long for its opening, even with no straight". Yet an outer radius of 92.2 gives 240x99.9, and
   92.3 gives 240x100.1, so 92.2 meets the rule. `fit height 99.9` finds it. NOTES.md lets any such
   radius be fitted, even one that's then refused. It's rare, and was only seen with under one turn.
2. **Commenting out just a piece's first line gives its other lines to the piece above.** On
   `bar flat 20x6`, a `c-scroll` with `spiral log from 8 to 40 turns 1.5` and `straight 110` is one blank
   of 547. Follow it with `# scroll Hook`, and under that `count 6` and `spiral log from 6 to 25 turns 1`.
   The C is now six blanks of 433.5, with no warning. It's only caught if a line doesn't suit the piece
   above, or is one too many for it.
3. **A flat tip on round bar is taken to be oval, which takes less metal.** On `bar round 12`,
   `taper 100 to 12x0` says `draw 50 out to 100`. If the section changes evenly from round to
   square-cornered, as a chisel end's may, it needs about 54.5. Only NOTES.md says that the tip is
   oval, and the note in the list, `ending at 12x0`, reads the same as on a flat bar.
4. **A line's words on the piece's first line become its name.** `collar Band count 12` is one collar,
   named "Band count 12".
