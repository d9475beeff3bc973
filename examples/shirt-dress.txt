# A made-up shirt dress with a gored skirt: 21 pieces.
units cm
allowance 1.5

piece Bodice front
  cut 1 pair
  grain 10,10 10,35
  line 0,8
  curve 5,8 9,5 9,0
  line 21,3.5
  curve 18,14 19,21 27,22
  line 24,42 0,44

piece Bodice back
  grain 0,5 0,30
  line -19,0 19,0
  curve 18,7 20,12 25,13
  line 22,33 -22,33 -25,13
  curve -20,12 -18,7 -19,0

piece Yoke
  cut 2
  grain -10,8 10,8
  line -7.5,0
  curve -5,3 5,3 7.5,0
  line 19.5,3.5 19,11 -19,11 -19.5,3.5

piece Sleeve
  cut 1 pair
  grain 0,10 0,45
  line -18,14
  curve -10,13 -9,0 0,0
  curve 8,0 9,14 18,14
  line 12,55 -12,55

piece Skirt front
  cut 1 pair
  grain 8,10 8,55
  line 0,2
  curve 8,2 15,1.5 22,0
  line 42,66
  curve 29,70 14,72 0,72

piece Skirt back
  cut 1 pair
  grain 0,10 0,55
  line -10,0
  curve -4,1.2 4,1.2 10,0
  line 23,68
  curve 8,71.5 -8,71.5 -23,68

piece Collar
  cut 2
  allowance 1
  grain -10,3 10,3
  line -23,0
  curve -10,1.5 10,1.5 23,0
  line 20,8
  curve 8,7 -8,7 -20,8

piece Cuff
  cut 2
  allowance 1
  grain 2,5 20,5
  line 0,0 24,0 24,11 0,11

piece Pocket bag
  cut 2 pairs
  grain 5,5 5,20
  line 0,0 9,0
  curve 15,8 19,18 16,25
  curve 13,31 3,30 2,20
  line 0,18

# The tie is cut on the bias.
piece Neck tie
  cut 2
  allowance 1
  grain 0,0 1,1
  line 0,0 40,0 44,3 40,6 0,6
