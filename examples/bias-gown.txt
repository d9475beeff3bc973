# A made-up gown whose skirt panels are cut on the bias: 20 pieces.
units cm
allowance 1.2

piece Skirt center
  cut 2
  grain 0,0 1,1
  line -9,0
  curve -3,1 3,1 9,0
  curve 12,25 15,65 24,106
  curve 8,110 -8,110 -24,106
  curve -15,65 -12,25 -9,0

piece Skirt side
  cut 2 pairs
  grain 0,0 1,1
  line -5,0
  curve -2,0.6 2,0.6 6,-0.5
  curve 10,22 11,62 18,105
  curve 6,108 -6,108 -16,105
  curve -9,62 -7,25 -5,0

piece Bodice front
  cut 1 pair
  grain 10,15 10,35
  line 0,22
  curve 6,16 10,8 11,0
  line 17,1.5
  curve 16,12 18,19 25,21
  line 22,39
  curve 14,42 6,42 0,41

piece Bodice back
  cut 1 pair
  grain 8,12 8,35
  line 0,8
  curve 6,8 10,5 11,0
  line 17,1.5
  curve 16,12 18,18 23,20
  line 20,38 0,39

piece Bishop sleeve
  cut 1 pair
  grain 0,10 0,50
  line -17,13
  curve -9,12 -8,0 0,0
  curve 8,0 9,13 17,13
  line 21,57
  curve 10,62 -8,56 -21,57

piece Cuff
  cut 2
  allowance 1
  grain 0,3 20,3
  line 0,0 21,0
  curve 23,2 23,8 21,10
  line 0,10

piece Neck facing
  cut 1 pair
  allowance 0.7
  grain 0,0 0,5
  line 0,22
  curve 6,16 10,8 11,0
  line 16,1.2
  curve 15,11 9,22 0,29

# A flounce is most of a ring.
piece Flounce
  cut 2
  allowance 0.7
  grain 0,0 1,0
  line 1,-6
  curve 9,-5 8,6 0,6
  curve -8,6 -9,-5 -1,-6
  line -2.5,-15
  curve -22,-13 -20,15 0,15
  curve 20,15 22,-13 2.5,-15

piece Sash
  cut 1 pair
  allowance 1
  grain 0,0 1,0
  line 0,0 85,0
  curve 92,2 95,6 96,9
  line 0,7
