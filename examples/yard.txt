# A wall runs from west to east, and takes a quarter of a sound's energy.
wall -9 0 9 0 0.25

source bell 0 4

listener gate 6 4
listener shed 0 -4   # these two are behind the wall
listener well 3 -4
