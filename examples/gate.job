# A garden gate.
bar flat 20x6
waste 3

scroll Finial
  count 2
  spiral log from 6 to 45 turns 1.75
  straight 120
  taper 80 to 30x1.5   # a fishtail

c-scroll Infill
  count 8
  spiral log from 8 to 40 turns 1.5
  straight 110
  taper 70 to 20x1

s-scroll Brace
  bar round 10
  spiral archimedean from 12 to 60 turns 2
  spiral archimedean from 10 to 35 turns 1.25
  straight 90
  taper 100 to 2
  taper 60 to 2

collar Band
  count 12
  bar flat 12x4
  around 20x12
  gap 0.5
  neutral 0.4
  waste 0
