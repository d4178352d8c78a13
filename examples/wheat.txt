30 x 8 cells of 12 m, north at the top, south-west corner at (0, 0)

urea, at most 200 kg/ha
1111111111122222..222222222222
1111111111222222..222222222223
1111111112222222..222222223333
111111111222222..2222222333333
111111112222222..2222223333333
222222222222222.22222233333333
22222222222222..22222233333333
22222222222222..22222333333333
  . = 0 kg/ha on 15 cells
  1 = 90 kg/ha on 47 cells
  2 = 150 kg/ha on 135 cells
  3 = 200 kg/ha on 43 cells

potash, at most 120 kg/ha
3333333333211111..111111111111
3333333333111111..111111111111
3333333331111111..111111111111
333333332111111..1111111111111
333333221111111..1111111111111
221111111111111.11111111111111
11111111111111..11111111111111
11111111111111..11111111111111
  . = 0 kg/ha on 15 cells
  1 = 60 kg/ha on 176 cells
  2 = 86 kg/ha on 6 cells
  3 = 110 kg/ha on 43 cells

Order
  urea: 20 bags of 25 kg (500 kg)
  potash: 228 kg
