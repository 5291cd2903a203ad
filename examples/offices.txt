# Two offices, of which the east one is 10 cm wider.
step 0.1

wall 0 0 61 0 0.1
wall 0 40 61 40 0.1
wall 0 0 0 40 0.2
wall 30 0 30 40 0.2
wall 61 0 61 40 0.2

clap me
area west 10 10 20 10 10
area east 40 10 50 10 10
