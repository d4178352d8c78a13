5 x 4 cells of 20 m, tramline from (100, 200) to (140, 230) running left to right, bottom left corner at (102, 164)

urea, at most 180 kg/ha
.1122
11122
11111
.....
  . = 0 kg/ha on 6 cells
  1 = 120 kg/ha on 10 cells
  2 = 180 kg/ha on 4 cells

potash, at most 100 kg/ha
.1111
11111
11111
.....
  . = 0 kg/ha on 6 cells
  1 = 60 kg/ha on 14 cells

Order
  urea: 4 bags of 25 kg (100 kg)
  potash: 34 kg
