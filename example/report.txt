Collisions
  route              collides with      where
  air/Exhaust box 1  power/Tray2 box 2  x 12000..12800, y 10000..10400, z 6650..6700

Blocked access
  route             blocked by  where
  air/Supply box 1  beam B1     x 2950..4050, y 6000..6400, z 5000..5150

Wall North: 300 mm thick, offsets from x = 0, sills from z = 0
  opening  offset  sill  width  height  for
  North-1    2925  3925   1700     750  air/Supply box 2, power/Tray1 box 1
  North-2   11975  6175    850     550  air/Exhaust box 1

Wall East: 300 mm thick, offsets from y = 0, sills from z = 0
  no openings

Unresolved in wall East (do not cut)
  crossing           offset  sill  width  height  why
  power/Tray2 box 2    9975  6625    450     150  the wall allows no openings

1 collision, 1 case of blocked access, 2 openings, 1 unresolved crossing
