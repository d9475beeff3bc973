# A made-up jacket and trousers: 22 pieces.
units cm
allowance 1.5

piece Trouser front
  cut 1 pair
  grain 12,20 12,90
  line 3,1 23,0
  curve 26,8 27,16 26.5,26
  curve 25,45 23,70 22,104
  line 2,104
  curve 2,70 0,42 -4,27
  curve 1,26 2,20 2,14

piece Trouser back
  cut 1 pair
  grain 12,20 12,90
  line 6,-3 26,1
  curve 28,9 29,17 28,27
  curve 26,46 24,72 23.5,105
  line 0.5,105
  curve 0,70 -3,44 -10,29
  curve -2,28 2,22 3,14

piece Jacket front
  cut 1 pair
  grain 12,15 12,55
  line 0,12
  curve 5,10 9,6 10,0
  line 22,4
  curve 19,14 20,22 28,24
  curve 26,34 26,44 29,66
  curve 18,68 6,69 2,66
  curve -2,60 -2,50 -2,38

piece Jacket back
  cut 1 pair
  grain 8,10 8,55
  line 0,2
  curve 4,2 7,1.5 8,0
  line 21,4
  curve 19,14 20,21 25,23
  curve 23,34 23,44 25,66
  line 1,66
  curve 2,45 2,30 0,16

piece Upper sleeve
  cut 1 pair
  grain 0,10 0,50
  line -12,13
  curve -10,4 -5,0 1,0
  curve 7,0 11,4 12,9
  curve 13,25 11,42 7,61
  line -8,59
  curve -8,45 -9,28 -12,13

piece Under sleeve
  cut 1 pair
  grain 0,12 0,45
  line -7,6
  curve -3,9 4,7 8,0
  curve 9,18 8,36 5,52
  line -6,50
  curve -5,36 -5,20 -7,6

piece Front facing
  cut 1 pair
  allowance 1
  grain 3,25 3,55
  line 0,12
  curve 5,10 9,6 10,0
  line 14,1.5
  curve 10,20 8,40 8,68
  curve 0,68 -2,60 -2,38

piece Waistband
  cut 1 pair
  allowance 1
  grain 0,3 40,3
  line 0,0
  curve 14,2.5 28,2.5 42,0
  line 43,5
  curve 28,7.6 14,7.6 -1,5

# The collar is cut on the bias.
piece Collar
  cut 2
  allowance 1
  grain 0,0 1,1
  line -19,0
  curve -8,2 8,2 19,0
  line 21,7
  curve 8,9.5 -8,9.5 -21,7

piece Pocket flap
  cut 2 pairs
  allowance 0.7
  grain 5,0 5,5
  line 0,0 15,0 15,4
  curve 15,5.5 14,6 12,6
  line 2,6
  curve 0.5,6 0,5 0,4
