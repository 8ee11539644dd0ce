Flat 20 x 6 mm: 10 blanks, 4509 mm total
Qty    Cut  Finished  Piece
  2  344.5     361.1  scroll Finial
                        first end: draw 60 out to 80, ending at 30x1.5
                        overall 167.4x81.2
  8  477.5     532.7  c-scroll Infill
                        each end: draw 40.8 out to 70, ending at 20x1
                        overall 195.8x74.5

Round 10 mm: 1 blank, 720 mm total
Qty  Cut  Finished  Piece
  1  720     810.7  s-scroll Brace
                      first end: draw 41.3 out to 100, ending at 2x2
                      second end: draw 24.8 out to 60, ending at 2x2
                      overall 240.8x121.6

Flat 12 x 4 mm: 12 blanks, 888 mm total
Qty  Cut  Finished  Piece
 12   74      73.6  collar Band
