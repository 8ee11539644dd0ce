bar flat 20x6
waste 3

scroll Finial
  count 2
  spiral log from 6 to 45 turns 1.75
  straight 120
  taper 80 to 30x1.5   # a fishtail
