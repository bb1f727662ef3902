# A hen with her wings held out from her body, on a foot that hides a dovetail.
turn 24,7 17,0 32,0 30,5 ~22,12 30,24

# Body, neck and tail
blend 14
tube -10,0,48,32 10,0,50,34
tube 22,0,60,20 ~42,0,78,14 40,0,104,15
tube -24,0,54,20 ~-56,0,62,13 -64,0,100,4

# Wings
blend 3
tube 14,-28,58,10 ~-8,-44,50,12 -40,-34,68,3
tube 14,28,58,10 ~-8,44,50,12 -40,34,68,3

# Beak, comb and wattles
blend 2
tube 52,0,104,5 67,0,100,1
sphere 48,0,120,5
sphere 39,0,123,6
sphere 30,0,119,5
tube 52,-3,96,2 55,-4,87,4
tube 52,3,96,2 55,4,87,4

# Eyes
blend 1
cut sphere 45,-14,107,3
cut sphere 45,14,107,3
