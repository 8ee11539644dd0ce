bar flat 20x6
c-scroll Infill
  count 8
  spiral log from 8 to 40 turns 1.5
  taper 70 to 20x1
  fit length 300
  fit height 90
