# scrollstock

Tells a blacksmith how much bar to cut for tapered scrolls and collars. It measures each piece along
its neutral axis, and finds the blank that holds the same volume of metal, plus your waste allowance.

Build it with `stet build`, which writes tmp/main. Give it a job file, or a job on standard input:

    tmp/main examples/gate.job

This job:

    bar flat 20x6
    waste 3

    scroll Finial
      count 2
      spiral log from 6 to 45 turns 1.75
      straight 120
      taper 80 to 30x1.5   # a fishtail

prints this cut list:

    Flat 20 x 6 mm: 2 blanks, 689 mm total
    Qty    Cut  Finished  Piece
      2  344.5     361.1  scroll Finial
                            first end: draw 60 out to 80, ending at 30x1.5

So cut each blank 344.5 long, mark 60 from one end, and forge that out to 80. `Cut` includes the
waste, and is rounded up to 0.5 mm or 1/32 in. `Finished` is the length of the neutral axis.

It exits with 1 if a piece can't be made, 2 if the job can't be read, and 3 if the list can't be written.

## Writing a job

A line at the margin starts a piece, or is a setting for all the pieces below it. An indented line
belongs to the piece above it. Numbers look like `12`, `0.75`, `3/8` or `1-1/2`, and `# ` starts a comment.

| Setting | Meaning |
|-|-|
| `units mm`, `units in` | The unit of the whole job. It comes first, and is mm if you leave it out. |
| `bar square 10`, `bar round 10`, `bar flat 20x6` | The stock. A flat is width x thickness, so `6x20` is bent on edge. |
| `neutral 0.4` | Where the neutral axis is, as a share of the thickness from the inside of the bend. It's 0.5 if you leave it out. |
| `waste 3`, `waste 5%`, `waste 5% + 3` | What to add to each blank, for the saw, scale and trimming. |

A piece starts with `scroll`, `c-scroll`, `s-scroll` or `collar`, and any name. It may have its own
`bar`, `neutral` and `waste`. **Its dimensions are those of its inside face,** which lies on the jig or the bundle.

| Line | For | Meaning |
|-|-|-|
| `count 4` | any piece | How many to make. |
| `taper 80 to 20x1.5` | any piece | The taper's finished length, and its tip's width x thickness. On square or round bar one size will do, as in `taper 80 to 0`. |
| `spiral log from 6 to 45 turns 1.75` | scrolls | The radius from the spiral's centre at the tip and at the outer end. A `log` spiral opens as it goes, and an `archimedean` one has evenly spaced coils. |
| `straight 120` | scrolls | The tail, or the straight between two spirals. |
| `around 20x12`, `around 20x10 corner 5`, `around round 20` | collars | The bundle, and the radius of its corners. The joint is in the middle of the first side. |
| `gap 0.5` | collars | The space between the ends, which otherwise butt together. |

One `taper` is for a plain scroll's tip, and for both ends of any other piece. Give a second one for
the other end, and write `taper none` for an end that has none. In the same way, a second `spiral`
gives a C or an S ends that differ.

## What's proved, and what's tested

Proved, for every bar, taper and waste allowance:
- Given the length that was measured for a piece's untapered part, its blank holds all of its metal
  and the waste allowance. A blank one rounding step and five nanometres shorter wouldn't.
- A taper is accepted just if its tip is no thicker than the bar and the metal lengthens. It then takes
  less stock than its finished length, and at least a third of it.
- A collar's shape is accepted just if its corners fit the bundle, and its gap fits the joint's side
  or is narrower than a round bundle.

Only tested:
- Measuring along the neutral axis, which uses floats. It's compared with textbook formulas, and for
  generated single scrolls with a separate slow model, to 0.01 mm.
- Finding coils that collide, which is compared with that model to 0.05 mm, and the other refusals.
- Reading the job, and grouping, adding up and printing the list.
