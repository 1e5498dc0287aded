# penstroke
Computes the outline swept by a convex pen tip that moves, turns and changes size, as closed contours ready for filling.
