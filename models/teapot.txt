# A teapot with a foot ring and a sunken seat for its lid. It takes four pieces.
turn 32,4 34,0 42,0 42,6 ~76,24 ~68,84 34,96 35,104 29,104 28,96

blend 8
# The spout
tube 52,0,34,17 ~96,0,36,12 ~92,0,82,7 116,0,98,5
# The handle
tube -48,0,80,7 ~-88,0,102,6 ~-118,0,66,6 ~-92,0,30,6 -58,0,28,7
