# A faded portrait that was laid on the scanner sideways, with a border of album page around it.

# Undo the fading, before anything is cut.
levels 60 215
gain 0.92 on red
gain 1.25 on blue
turn right
gamma 0.9

# The tea stain on the wall, and a thumbprint on the album page.
brightness 24 inside ellipse 58 14 22 16
brightness 28 on blue inside ellipse 58 14 22 16
brightness 15 inside rect 0 110 7 10

# The print was made from the wrong side of the negative.
flip horizontal
crop 4 4 82 112
contrast 1.05

# Bring back a little color.
mix 1.2 -0.15 -0.05  -0.08 1.13 -0.05  -0.08 -0.15 1.23
curve 0:0 64:60 192:200 255:255
brightness 4

# Cut off the rest of the page, and darken the corners, with a soft edge.
crop 4 4 74 104
gain 0.85 outside ellipse -6 -8 86 120 feather 12
contrast 0.95 outside ellipse -6 -8 86 120 feather 12
