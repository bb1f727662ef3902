# Plan after plan for this mug traps a speck that lies between the samples.
turn 27,3 26,0 32,0 ~49,45 33,90
tube 31.9,-7.4,41,4 ~62.1,-14.4,45,4 ~62.1,-14.4,15,4 31.9,-7.4,17,4
