brightness 20
turn right
brightness -5
gain 1.2 inside ellipse 58 14 22 16
crop 4 4 82 112
