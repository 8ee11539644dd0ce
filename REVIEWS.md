# Reviews

## 2027-01-06, at 37cb26f: no bug found

**What was tried,** all on the built program:
- 2,000 random single, C and S scrolls, of up to 6 turns, a radius of 430 mm and a thickness of 25 mm,
  against a new model that sums many small steps. Cuts, finished lengths, overall sizes and which
  scrolls are refused all agreed, though two sizes needed finer steps in the model. So did 120 more
  scrolls, each tried 0.05 mm to either side of a collision.
- 3,000 random fitted scrolls, written and shown in both units. The 1,303 that could be made fitted
  their openings, and gave the same list when their notes were pasted back. `--show` changed no refusal.
- 6,000 jobs with sizes from a nanometre to a kilometre. None crashed.
- Odd numbers, names, line endings and options, collars at the limits of gap and taper, the same job
  twice, one job after another in a different unit, a link, a full disk, and the list piped back in.
- Large jobs: 100,000 different bars took 0.4 s, 1,000 fitted S scrolls 9 s, and a fitted S of
  1,000 turns 7 s. Each of 50,000 refused pieces got its reason.

**For the owner to decide.** README.md or NOTES.md allows each of these, but each could spoil a piece.
1. **A scroll that's made to the `--show` comments can miss its opening.** README.md's Infill is fitted
   to 300x90. With `--show in` its comments say `from 13/32 to 1-31/32 in` and `7-23/32 in`. A scroll
   of just those sizes is 300.4x90.5, and needs a blank of 663.5 mm, where the fitted one needs 657.
   NOTES.md's open question mentions the size, but not that the listed blank is then about 6 mm short.
2. **Moving the neutral axis shortens the blank, though the bar is taken to keep its thickness.** On
   `bar square 10`, a collar `around round 20` is cut at 94.5, and with `neutral 0.33` at 84. A ring
   that's still 10x10 in section holds 94.2 of bar. So 84 is right only if the section shrinks in the bend.
3. **A fishtail that needs upsetting is given a length.** On `bar flat 20x6`, `taper 50 to 75x0` says
   `draw 47.9 out to 50`. A third of the way along, it has 28% more section than the bar.
4. **A piece's own `waste` drops the saw's allowance.** Under `waste 3`, a 20x6 collar `around 20x12`
   with `waste 5%` is cut at 87. With both allowances it would be 90.
5. **A thin tip shows as a point.** With `--show in`, `taper 60 to 0.3` says `ending at 0x0`.

**What's called proved.** In a scratch copy, three slips together left `stet prove` passing: fitting in
the shown unit's marks, writing the list in the job's unit despite `--show`, and giving an opening to
a piece with no `fit` line. The program has none of them, but README.md read as if the proofs ruled
them out.
