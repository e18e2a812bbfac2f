# A carton's origin is the middle of its top face, and z points up out of it.
forbid x 10..70 y -30..30 z -5..5  # shipping label
max-tilt 20
