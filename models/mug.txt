# A bellied mug on a foot ring. The hollow under the foot needs a third piece.
turn 22,4 24,0 30,0 30,6 ~52,22 ~44,66 ~33,84 41,100

# The handle
blend 5
tube 35,0,78,7 ~66,0,96,5.5 ~88,0,62,5.5 ~66,0,30,5 42,0,26,6
