# A made-up hooded coat, drawn in inches: 21 pieces.
units in
allowance 0.625

piece Front
  cut 1 pair
  grain 5,8 5,35
  line -1.5,3.5
  curve 1.5,3.5 3.5,2.5 3.5,0
  line 9.5,1.5
  curve 8.5,6 9,10 12.5,10.5
  curve 12.5,20 14,32 15.5,42
  curve 10,43 4,43 -1.5,43

piece Back
  grain 0,8 0,35
  line -3.5,0
  curve -2,1.2 2,1.2 3.5,0
  line 9.5,1.5
  curve 8.8,6 9.2,10 12,10.5
  curve 12,20 13.5,32 15,42
  curve 5,43.5 -5,43.5 -15,42
  curve -13.5,32 -12,20 -12,10.5
  curve -9.2,10 -8.8,6 -9.5,1.5

piece Sleeve
  cut 1 pair
  grain 0,4 0,20
  line -9,6
  curve -5,5.5 -4,0 0,0
  curve 4,0 4.5,6 9,6
  curve 7.5,12 7,18 6.5,25
  line -6.5,25
  curve -7,18 -7.5,12 -9,6

piece Storm yoke
  cut 1 pair
  grain 4,3 4,8
  line 0,3.5
  curve 2,3.4 3.5,2.5 3.5,0
  line 9.5,1.5
  curve 9,4 9,6 9.3,8
  curve 6,10.5 3,11 0,11

piece Hood
  cut 2 pairs
  grain 3,2 3,12
  line 0,0 6,0
  curve 12,0 12.5,7 10.5,13.5
  curve 7,13 4,16 0,15.5

piece Front facing
  cut 1 pair
  grain 0,8 0,35
  line -1.5,3.5
  curve 1.5,3.5 3.5,2.5 3.5,0
  line 5.5,0.5
  curve 5,6 2.5,10 2.5,16
  line 2.5,43 -1.5,43

piece Patch pocket
  cut 2
  allowance 0.5
  grain 2,1 2,7
  line 0,0 7.5,0 7.5,7
  curve 7.5,8 7,8.5 6,8.5
  line 1.5,8.5
  curve 0.5,8.5 0,8 0,7

piece Pocket flap
  cut 2 pairs
  allowance 0.25
  grain 2,0 2,2
  line 0,0 7.75,0 7.75,2
  curve 6,3.2 2,3.4 0,2.5

piece Cuff tab
  cut 1 pair
  allowance 0.25
  grain 0,1 6,1
  line 0,0 6,0
  curve 7.5,0.2 7.5,2 6,2.2
  line 0,2
