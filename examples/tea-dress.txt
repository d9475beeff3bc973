# A made-up tea dress, given in halves where a paper pattern would be: 18 pieces.
units cm
allowance 1.5

# With no grain line, the fold is the grain line.
piece Bodice front
  fold 0,12 0,42
  line 0,12
  curve 6,12 10,7 10,0
  line 20,3
  curve 17,13 18,20 25,21
  line 22,40 0,42

piece Bodice back
  cut 1 pair
  grain 10,10 10,35
  line 0,3
  curve 5,3 9,2 10,0
  line 20,3
  curve 18,12 19,20 24,21
  line 20,40 0,41

piece Skirt front
  fold 0,2 0,66
  line 0,2
  curve 8,2 14,1.5 21,0
  line 38,61
  curve 26,64.5 13,66 0,66

piece Skirt back
  cut 1 pair
  grain 8,10 8,55
  line 0,2
  curve 8,2 14,1.5 20,0
  line 36,61
  curve 25,64.5 12,66 0,66

piece Sleeve
  cut 1 pair
  grain 0,5 0,25
  line -17,13
  curve -10,12 -9,0 0,0
  curve 8,0 9,13 17,13
  line 15,28 -15,28

piece Front facing
  fold 0,12 0,18
  line 0,12
  curve 6,12 10,7 10,0
  line 15.5,1.6
  curve 15,11 9,18 0,18

piece Back facing
  cut 1 pair
  grain 2,4 2,8
  line 0,3
  curve 5,3 9,2 10,0
  line 15.5,1.6
  curve 13,7 7,9 0,9

# Its fold is across the grain, so it's opened out, even on folded cloth.
piece Belt
  allowance 1
  fold 0,0 0,9
  grain 5,4 30,4
  line 0,0 62,0 66,4.5 62,9 0,9

piece Cuff
  cut 1 pair
  allowance 1
  fold 0,0 0,8
  grain 2,4 12,4
  line 0,0 15,0 15.5,4 15,8 0,8

piece Pocket bag
  cut 2 pairs
  grain 5,5 5,20
  line 0,0 9,0
  curve 15,8 19,18 16,25
  curve 13,31 3,30 2,20
  line 0,18
