# scrollstock

Tells a blacksmith how much bar to cut for tapered scrolls and collars. It measures each piece along
its neutral axis, and finds the blank that holds the same volume of metal, plus your waste allowance.

Build it with `stet build`, which writes tmp/main. Give it a job file, or a job on standard input:

    tmp/main examples/gate.job

This job:

    bar flat 20x6
    waste 3

    scroll Finial
      count 2
      spiral log from 6 to 45 turns 1.75
      straight 120
      taper 80 to 30x1.5   # a fishtail

prints this cut list:

    Flat 20 x 6 mm: 2 blanks, 689 mm total
    Qty    Cut  Finished  Piece
      2  344.5     361.1  scroll Finial
                            first end: draw 60 out to 80, ending at 30x1.5
                            overall 167.4x81.2

So cut each blank 344.5 long, mark 60 from one end, and forge that out to 80. `Cut` includes the
waste, and is rounded up to 0.5 mm or 1/32 in. `Finished` is the length of the neutral axis.

`overall` is the length and height of the smallest rectangle that holds a scroll, seen from the side,
rounded up to a mark of 0.1 mm or 1/32 in. Its length runs along the straight, or for an S, along the
line between the spirals' centres.

It exits with 1 if a piece can't be made, 2 if the job or an option can't be read, and 3 if the list
can't be written.

## Writing a job

A line at the margin starts a piece, or is a setting for all the pieces below it. An indented line
belongs to the piece above it. Numbers look like `12`, `0.75`, `3/8` or `1-1/2`, and `# ` starts a comment.
Lines may end in LF, CR LF or CR.

To leave a piece out, comment out all of its lines. A comment at the margin whose first word is a kind
of piece, such as `# scroll Hook`, ends the piece above it, so an indented line under it is a mistake,
unless that's a comment too. Other comments end nothing.

| Setting | Meaning |
|-|-|
| `units mm`, `units in` | The unit of the whole job. It comes first, and is mm if you leave it out. |
| `bar square 10`, `bar round 10`, `bar flat 20x6` | The stock. A flat is width x thickness, so `6x20` is bent on edge. |
| `neutral 0.4` | Where the neutral axis is, as a share of the thickness from the inside of the bend. It's 0.5 if you leave it out. |
| `waste 3`, `waste 5%`, `waste 5% + 3` | What to add to each blank, for the saw, scale and trimming. |

A piece starts with `scroll`, `c-scroll`, `s-scroll` or `collar`, and a name if you like. It may have its own
`bar`, `neutral` and `waste`. **Its dimensions are those of its inside face,** which lies on the jig or the bundle.

A name can't end with words that would be a good line for that kind of piece. So `collar Band count 12`
is a mistake, since `count 12` needs its own line, but `collar top bar 2` is just a name.

| Line | For | Meaning |
|-|-|-|
| `count 4` | any piece | How many to make. |
| `taper 80 to 20x1.5` | any piece | The taper's length once it's drawn out, and its tip's width x thickness. On square or round bar one size will do, as in `taper 80 to 0`. |
| `spiral log from 6 to 45 turns 1.75` | scrolls | The radius from the spiral's centre at the tip and at the outer end. A `log` spiral opens as it goes, and an `archimedean` one has evenly spaced coils. |
| `straight 120` | scrolls | The tail, or the straight between two spirals. |
| `fit length 300` | scrolls | The length of the opening, in place of `straight`. |
| `fit height 90` | scrolls | The height of the opening. The spirals are then a pattern, to enlarge or shrink. |
| `around 20x12`, `around 20x10 corner 5`, `around round 20` | collars | The bundle, and the radius of its corners. The joint is in the middle of the first side. |
| `gap 0.5` | collars | The space between the ends, which otherwise butt together. |

One `taper` is for a plain scroll's tip, and for both ends of any other piece. Give a second one for
the other end, and write `taper none` for an end that has none. In the same way, a second `spiral`
gives a C or an S ends that differ.

## Fitting a scroll to its opening

A scroll may have `fit length`, `fit height` or both. This job:

    bar flat 20x6
    c-scroll Infill
      count 8
      spiral log from 8 to 40 turns 1.5
      taper 70 to 20x1
      fit length 300
      fit height 90

prints what was worked out as lines that you can paste into a job, in place of the `fit` lines:

    Flat 20 x 6 mm: 8 blanks, 5256 mm total
    Qty  Cut  Finished  Piece
      8  657     715.1  c-scroll Infill
                          each end: draw 40.8 out to 70, ending at 20x1
                          spiral log from 10 to 49.9 turns 1.5
                          straight 195.9
                          overall 300x90

The straight and the first spiral's outer radius are whole marks, and with one mark more the scroll
wouldn't fit. The other radii keep their proportions, to the nearest mark. Turns, bar and tapers stay
as you wrote them. It's the fitted shape that has to be possible, and a scroll that's too long with no
straight is refused, since its spirals are never shrunk to fit the length.

It's the scroll's own size that has to fit. `overall` is rounded up, so it can pass an opening that
lies between two marks: a scroll that's 300.03 long fits `fit length 300.05`, and its note says 300.1.

## Showing the list in another unit

If your rule isn't in the drawing's unit, add `--show in` or `--show mm`. The job is still read in its
own `units`. With the first job above saved as finial.job,

    tmp/main --show in finial.job

prints:

    Flat 20 x 6 mm: 2 blanks, 27-1/8 in total
    Qty      Cut  Finished  Piece
      2  13-9/16   14-7/32  scroll Finial
                              first end: draw 2-3/8 out to 3-5/32, ending at 1-3/16x1/16
                              overall 6-19/32x3-7/32

`Cut`, `Finished`, the length to draw out and `overall` are rounded as they are for a job in that
unit, and the total adds up the cuts as shown. A taper's length and tip go to the nearest 0.1 mm or
1/32 in, and halves go up. The bar's name, mistakes and refusals stay in the job's unit.

A scroll is still fitted in the marks of the job's unit. Its `spiral` and `straight` notes stay in
that unit too, so that you can paste them into the job, and a comment gives their lengths to the
nearest 0.001 in or 0.01 mm, where halves go up:

    spiral log from 10 to 49.9 turns 1.5  # from 0.394 to 1.965 in
    straight 195.9  # 7.713 in

Rounding these to your rule's marks can change the blank by several millimetres.

An opening is seldom a whole number of the other unit's marks, so `overall` can pass it: the Infill's
300x90 shows as 11-13/16x3-9/16.

## Limits

- A fishtail is judged as a whole, with straight sides: it may spread wider than the bar, if on the
  whole the metal lengthens. So `taper 50 to 75x0` on 20x6 is accepted, though part way along it has
  more section than the bar, and `taper 50 to 30x2` on 10 square is refused. Upsetting isn't supported.
- A very blunt taper is refused, as `taper 5 to 0` is on a 10 mm bar. It has to be longer than the
  distance that the neutral axis moves across the bar in it, so the limit moves with `neutral`.
- A collar's gap can't reach into its bundle's rounded corners. So `around 20x20 corner 10` can have
  no gap, though `around round 20` can.
- A tip on round bar is round or oval, so a flat-faced chisel end takes more bar than is listed.
- A piece's own `waste` replaces all of the job's.
- Moving the neutral axis inward assumes that the bar thins in the bend.
- Rarely, an S is called too long though a slightly lower `fit height` fits.

## What's proved, and what's tested

The proofs below are about one step at a time. That each step is handed the right piece, opening and
unit is only tested. Apart from working out the blank, the proofs don't rule out a crash.

**Reading the job.** Proved:
- Each piece is in the job once. It has its own count, and its own bar, neutral axis and waste, or
  else the last ones above it, read in the job's unit. An indented line goes to the piece above it.
- A piece's opening has the size that each of its `fit` lines gives.
- A length that's accepted is within half a nanometre of the number that you wrote.

Only tested: splitting the file into lines and words, what the words of a line mean, a piece's name,
shape and tapers, that it's fitted only where it has a `fit` line, and that good jobs are accepted and
mistakes reported. Every kind of line is tried on every kind of piece, to see that it's used or
refused, both by itself and at the end of a name. Generated jobs try runs of settings between pieces,
that a commented-out piece's lines reach no other piece, and that line endings make no difference.

**Measuring a piece.** Proved:
- It's measured with its own shape, thickness, neutral axis and tapers, and the result is rounded up
  to a nanometre.
- A taper that's too blunt (see Limits) is refused, and no other taper is called too short.
- A collar's corners have to fit the bundle, and its gap has to be narrower than the bundle and fit the
  flat of the joint's side. No other corner or gap is refused.
- A collar's inside face bends only one way, and goes round at most once. On a round bundle that's
  checked on every call.
- A scroll gets no blank unless the search for collisions has passed it.

Only tested: that the measured lengths and overall size are right, that the search finds every
collision, the other refusals, and that a collar can't run into itself. Textbook formulas check some
cases. A separate slow model checks generated single, C and S scrolls and both kinds of collar, with a
taper at either end or both, to 0.01 mm in length and stock, and 0.05 mm in clearance and overall size.
That includes scrolls that only just collide, and tapers that run round corners. The model goes up to
about 3.5 turns, a radius of 180 mm and a thickness of 12 mm. Larger pieces have only a few worked
cases, a test that thinning an end never lengthens the blank, and one that they don't crash.

**Fitting a scroll.** Proved, given the sizes that were measured:
- A fitted scroll is no longer or higher than its opening.
- Its fitted straight is a whole number of marks, and one mark more would make it too long.
- Its fitted outer radius is a whole number of marks, and one mark more would make it too high, with
  its own fitted straight if it has one.
- Its cut, finished length and overall size are those that the piece gets if it has the fitted shape
  and no `fit`. A piece with no opening keeps the shape that you wrote.

Only tested: that the other radii keep their proportions and nothing else changes, that a scroll is
refused only when it should be, and that the printed notes read back as the fitted shape. A slow model
fits generated scrolls of up to 2 turns in both units, shows them in both, and pastes their notes back
into the job.

**Working out the blank.** Proved, given the length that was measured for the untapered part:
- The blank holds all of the piece's metal and its waste allowance. A blank one rounding step and
  five nanometres shorter wouldn't.
- A taper counts as thinning the bar if its tip is no thicker and the metal lengthens, and not
  otherwise. It then takes less stock than its finished length, and at least a third of it.
- The length to draw out at each end holds that end's taper, to the nanometre. Its note rounds that
  to the nearest mark, which may be down.

**Printing the list.** Proved:
- Rounding a blank for the other unit never changes whether its piece can be made, or the piece's shape,
  metal, finished length or overall size. All of the above holds for a blank in either unit.
- If any piece is refused, nothing goes to standard output. Otherwise a list is made.
- Each piece has one row, in the one table for its bar, with its own count and name.
- The number in `Cut` is exactly the length of that piece's blank, and `Finished` is within 0.05 mm
  or 1/64 in of its measured length. Each taper has a note, made from its own end's stock.
- A scroll's last note is made from its own overall size.
- A table's totals are the sums of its rows, and together they cover the whole job.
- When a job is run and the exit code is 0, what was printed is the list for the text that was read.

Only tested: that all of those rows and tables reach the printed text, lining up the columns, and the
wording of a bar's name, a note and a reason, including the units and rounding of their numbers. Whole
lists for generated jobs of collars are compared with ones worked out by formula, shown in each unit.

`--show` never changes a piece's shape, or whether it can be made. The proved part of that rule is the
rounding, above. It's only tested that a scroll is still fitted in the job's own marks, and that the
list comes out in the unit that you asked for.

The rounding for a `--show` comment is proved to give the nearest 0.001 in or 0.01 mm, where halves go
up. It's only tested that each comment has its own line's lengths, as decimals with no trailing zeros.
