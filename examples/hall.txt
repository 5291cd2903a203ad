# An L-shaped hall, with a fountain around the corner from the door.
step 0.5

wall 0 0 12 0 0.05
wall 12 0 12 10 0.05
wall 12 10 8 10 0.6   # a curtain
wall 8 10 8 4 0.05
wall 8 4 0 4 0.05
wall 0 4 0 0 0.3

source fountain 10 8

listener door 2 2
listener corner 10 2
listener garden 4 7   # these two are outside
listener street 14 2
