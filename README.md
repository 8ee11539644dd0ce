# scrollstock

This program tells a blacksmith how much bar to cut for scrolls, which are decorative spirals, and for
collars, which are bands wrapped around other bars. You describe the finished pieces in a job file,
and it prints the length of each *blank*, the straight piece of bar that you cut before forging.

It allows for bending by measuring each piece along its *neutral axis*, the line within the bar that
neither stretches nor shrinks as it's bent. It also allows for tapers. To make one you *draw out* the
end of the bar, which means hammering it thinner, so that it grows longer. The blank holds the same
volume of metal as the finished piece, plus your allowance for waste.

## Running it

The file examples/finial.job asks for two scrolls from flat bar, each with one end tapered:

    bar flat 20x6
    waste 3

    scroll Finial
      count 2
      spiral log from 6 to 45 turns 1.75
      straight 120
      taper 80 to 30x1.5   # a fishtail

From the top folder of the project, build the program with `stet build`, which writes tmp/main. Then
give it the job:

    tmp/main examples/finial.job

It prints this cut list:

    Flat 20 x 6 mm: 2 blanks, 689 mm total
    Qty    Cut  Finished  Piece
      2  344.5     361.1  scroll Finial
                            first end: draw 60 out to 80, ending at 30x1.5
                            overall 167.4x81.2

So cut each blank 344.5 mm long, and forge the last 60 mm of one end out to 80 mm.

- `Cut` is the length of the blank. It includes the waste, and is rounded up to 0.5 mm or 1/32 in.
- `Finished` is the length of the neutral axis. It and the length to draw out go to the nearest *mark*
  on your rule, which is 0.1 mm or 1/32 in.
- `overall` is every scroll's last note. It gives the length and height of the smallest rectangle that
  holds the scroll, seen from the side, rounded up to a mark. Its length runs along the straight, or
  for an S, along the line between the spirals' centres.

There's a larger job, with every kind of piece, in examples/gate.job, and its list is in
examples/gate.txt. If you name no file, the program reads the job from standard input.

If a piece can't be made, the program says why, prints no list and exits with 1. It exits with 2 if
the job or an option can't be read, and with 3 if the list can't be written.

## Writing a job

A line at the margin starts a piece, or is a setting for all the pieces below it. An indented line
belongs to the piece above it. Numbers look like `12`, `0.75`, `3/8` or `1-1/2`, and `# ` starts a comment.
Lines may end in LF, CR LF or CR.

To leave a piece out, comment out all of its lines. A comment at the margin whose first word is a kind
of piece, such as `# scroll Hook`, ends the piece above it, so an indented line under it is a mistake,
unless that's a comment too. Other comments end nothing.

| Setting | Meaning |
|-|-|
| `units mm`, `units in` | The unit of the whole job. It comes first, and is mm if you leave it out. |
| `bar square 10`, `bar round 10`, `bar flat 20x6` | The bar to cut from. A flat is width x thickness, so `6x20` is bent on edge. |
| `neutral 0.4` | Where the neutral axis is, as a share of the thickness from the inside of the bend. It's 0.5 if you leave it out. |
| `waste 3`, `waste 5%`, `waste 5% + 3` | What to add to each blank, for the saw, scale and trimming. |

A piece starts with `scroll`, `c-scroll`, `s-scroll` or `collar`, and a name if you like. It may have its own
`bar`, `neutral` and `waste`. **Its dimensions are those of its inside face,** which lies on the jig or the bundle.

A name can't end with words that would be a good line for that kind of piece. So `collar Band count 12`
is a mistake, since `count 12` needs its own line, but `collar top bar 2` is just a name.

| Line | For | Meaning |
|-|-|-|
| `count 4` | any piece | How many to make. |
| `taper 80 to 20x1.5` | any piece | The taper's length once it's drawn out, and its tip's width x thickness. On square or round bar one size will do, as in `taper 80 to 0`. |
| `spiral log from 6 to 45 turns 1.75` | scrolls | The radius from the spiral's centre at the tip and at the outer end. A `log` spiral opens as it goes, and an `archimedean` one has evenly spaced coils. |
| `straight 120` | scrolls | The tail, or the straight between two spirals. |
| `fit length 300` | scrolls | The length of the opening, in place of `straight`. |
| `fit height 90` | scrolls | The height of the opening. The spirals are then a pattern, to enlarge or shrink. |
| `around 20x12`, `around 20x10 corner 5`, `around round 20` | collars | The bundle, and the radius of its corners. The joint is in the middle of the first side. |
| `gap 0.5` | collars | The space between the ends, which otherwise butt together. It has to be narrower than the bundle. |

One `taper` is for a plain scroll's tip, and for both ends of any other piece. Give a second one for
the other end, and write `taper none` for an end that has none. In the same way, a second `spiral`
gives a C or an S ends that differ.

## Fitting a scroll to its opening

A scroll may have `fit length`, `fit height` or both, as it does in examples/infill.job:

    bar flat 20x6
    c-scroll Infill
      count 8
      spiral log from 8 to 40 turns 1.5
      taper 70 to 20x1
      fit length 300
      fit height 90

Run that job:

    tmp/main examples/infill.job

The list gives what was worked out as lines that you can paste into the job, in place of its `spiral`
and `fit` lines:

    Flat 20 x 6 mm: 8 blanks, 5256 mm total
    Qty  Cut  Finished  Piece
      8  657     715.1  c-scroll Infill
                          each end: draw 40.8 out to 70, ending at 20x1
                          spiral log from 10 to 49.9 turns 1.5
                          straight 195.9
                          overall 300x90

The straight and the first spiral's outer radius are whole marks, and with one mark more the scroll
wouldn't fit. If you fit both sides, each radius is judged with its own fitted straight. The other
radii keep their proportions, to the nearest mark. Turns, bar and tapers stay as you wrote them. Only
the fitted shape has to be possible. A scroll that's too long with no straight is refused, since its
spirals are never shrunk to fit the length.

It's the scroll's own size that has to fit. `overall` is rounded up, so it can pass an opening that
lies between two marks: a scroll that's 300.03 long fits `fit length 300.05`, and its note says 300.1.

## Showing the list in another unit

If your rule isn't in the drawing's unit, add `--show in` or `--show mm`. The job is still read in its
own `units`. This shows the first job in inches:

    tmp/main --show in examples/finial.job

It prints:

    Flat 20 x 6 mm: 2 blanks, 27-1/8 in total
    Qty      Cut  Finished  Piece
      2  13-9/16   14-7/32  scroll Finial
                              first end: draw 2-3/8 out to 3-5/32, ending at 1-3/16x1/16
                              overall 6-19/32x3-7/32

`Cut`, `Finished`, the length to draw out and `overall` are each rounded once, as they are for a job
in that unit, and the total adds up the cuts as shown. A taper's length and tip go to the nearest
mark, and halves go up. The bar's name, mistakes and refusals stay in the job's unit.

A scroll is still fitted in the marks of the job's unit. Its `spiral` and `straight` notes stay in
that unit too, so that you can paste them into the job. A comment gives their lengths to the nearest
0.001 in or 0.01 mm, where halves go up, as decimals with no trailing zeros. So this command:

    tmp/main --show in examples/infill.job

prints:

    Flat 20 x 6 mm: 8 blanks, 207 in total
    Qty     Cut  Finished  Piece
      8  25-7/8   28-5/32  c-scroll Infill
                             each end: draw 1-19/32 out to 2-3/4, ending at 25/32x1/32
                             spiral log from 10 to 49.9 turns 1.5  # from 0.394 to 1.965 in
                             straight 195.9  # 7.713 in
                             overall 11-13/16x3-9/16

Rounding the lengths in those comments to your rule's marks can change the blank by several millimetres.

An opening is seldom a whole number of the other unit's marks, so `overall` can pass it. Here
11-13/16x3-9/16 is a little more than 300x90 mm.

## Limits

- A fishtail is judged as a whole, with straight sides: it may spread wider than the bar, if on the
  whole the metal lengthens. So `taper 50 to 75x0` on 20x6 is accepted, though part way along it has
  more section than the bar, and `taper 50 to 30x2` on 10 square is refused. Upsetting isn't supported.
- A very blunt taper is refused, as `taper 5 to 0` is on a 10 mm bar. It has to be longer than the
  distance that the neutral axis moves across the bar in it, so the limit moves with `neutral`.
- A collar's gap can't reach into its bundle's rounded corners. So `around 20x20 corner 10` can have
  no gap, though `around round 20` can.
- A tip on round bar is round or oval, so a flat-faced chisel end takes more bar than is listed.
- A piece's own `waste` replaces all of the job's.
- Moving the neutral axis inward assumes that the bar thins in the bend.
- Rarely, an S is called too long though a slightly lower `fit height` fits.

## What's proved, and what's tested

You can trust the step from a measured piece to the number in `Cut`. It's proved that this length
holds all of the piece's metal and your waste, and is no longer than that apart from rounding up. The
measuring itself is only tested, as is the search for coils that run into each other. Those tests are
thorough up to about 3.5 turns, a radius of 180 mm and a thickness of 12 mm, and thin beyond that, so
forge one before you cut a batch of anything larger.

A proof covers every input, while a test covers those that were tried. Each proof is about one step,
and it's only tested that each step is handed the right piece, opening and unit. Apart from working
out the blank, the proofs don't rule out a crash.

**Reading the job.** It's proved that each piece is in the job once, with its own count and the sizes
that its `fit` lines give. It has its own bar, neutral axis and waste, or else the last ones above it.
A length that's accepted is read to the nearest nanometre. It's only tested that the text is split
correctly into lines, words and comments, that the words mean what this page says, that a piece gets
its name, shape and tapers, that it's fitted only if it has a `fit` line, and that good jobs are
accepted and mistakes reported.

**Measuring a piece.** It's proved that a piece is measured with its own shape, thickness, neutral axis
and tapers, and that no scroll gets a blank until the search for collisions has passed it. The rules
for refusing a blunt taper, and a collar's corners or gap, are proved too. The lengths, the overall
size, the collisions and the other refusals are only tested, against textbook formulas and a separate
slow model. The model agrees to 0.01 mm in length, and to 0.05 mm in clearance and size.

**Fitting a scroll.** Given the sizes that were measured, it's proved that a fitted scroll is no longer
or higher than its opening, and that one mark more of fitted straight or radius wouldn't fit. It gets
the same cut and sizes as if you had written its fitted shape. It's only tested, on scrolls of up to
2 turns, that the other radii keep their proportions, that nothing else changes, that a scroll is
refused only when it should be, and that its notes can be pasted back.

**Working out the blank.** Given the length that was measured, it's proved that the blank is enough,
and that one a rounding step and five nanometres shorter wouldn't be. A taper takes less bar than its
finished length, and the length to draw out holds that taper, before its note rounds it up or down.

**Printing the list.** It's proved that nothing goes to standard output if any piece is refused.
Otherwise each piece has one row, in the table for its bar, and the totals add up. `Cut` is exactly the
blank's length, `Finished` is within half a mark, and each taper has a note. Rounding a blank for
`--show` never changes its piece, or whether it can be made. It's only tested that all of the rows reach
the printed text, that names, notes and reasons have the right words, numbers and units, and that with
`--show` a scroll is still fitted in the job's marks and listed in the unit that you asked for.

To check all of this yourself, run `stet prove` and `stet test --scripts`.
