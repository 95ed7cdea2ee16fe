# Tiny scenes that each isolate one decision. They come first in every generated set.

# Where the centers are
scene 2 2
triangle 0.25 0.25 1 0.25 0.25 1

# Centers on a left, a top and a slanted edge, and then on a right and a bottom one
scene 3 3
triangle 0.5 0.5 2.5 0.5 0.5 2.5
scene 3 3
triangle 2.5 2.5 2.5 0.5 0.5 2.5
scene 3 3
triangle 0 0 2 0 0 2
scene 3 3
triangle 2 2 2 0 0 2

# Endpoints on centers
scene 3 1
line 0.5 0.5 2.5 0.5
scene 3 1
line 0 0 2 0

# Ties in an even row and in an odd one, in both directions
scene 5 3
line 0.5 0.5 4.5 2.5
scene 5 3
line 4.5 2.5 0.5 0.5
scene 5 3
line 0 0 4 2
scene 5 3
line 4 2 0 0
scene 3 2
line 0 0 3 2
scene 3 3
line 3 3 0 1

# A level line that's halfway between two rows
scene 3 2
line 0 1 3 1

# A line that's nearer to the next row, and one that leaves the canvas
scene 4 2
line 0 0 4 1
scene 4 1
line 0 1 4 -2

# Vertices with fractions, at halves and below zero
scene 4 4
triangle 0.75 0.75 3.75 0.75 0.75 3.75
scene 4 4
triangle 0.5 0.5 4.5 0.5 0.5 4.5
scene 4 3
triangle -1.75 -1.75 5.25 -0.75 -0.75 4.25

# A line that's taller than it's wide
scene 3 5
line 0.5 0.5 2.5 4.5
