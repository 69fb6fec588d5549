#!/bin/sh
# Runs the built program on 100,000 boxes: 1,000 pipes, in 25 rows of 40, through 10 walls.
# The pipes in a row are close enough to share an opening, and the rows are too far apart.
set -eu

awk 'BEGIN {
  print "{\"clearance\": 10, \"merge_distance\": 100, \"edge_distance\": 100, \"walls\": ["
  for (wall = 0; wall < 10; wall++)
    printf "%s{\"name\": \"W%d\", \"x\": [0, 20000], \"y\": [%d, %d], \"z\": [0, 20000]}\n",
      wall ? "," : "", wall, wall * 20000 + 900, wall * 20000 + 1100
  print "]}"
}' > hall

awk 'BEGIN {
  print "{\"trade\": \"water\", \"routes\": ["
  for (pipe = 0; pipe < 1000; pipe++) {
    x = 500 + pipe % 40 * 200
    z = 500 + int(pipe / 40) * 400
    printf "%s{\"name\": \"P%d\", \"boxes\": [\n", pipe ? "," : "", pipe
    for (box = 0; box < 100; box++)
      printf "%s{\"x\": [%d, %d], \"y\": [%d, %d], \"z\": [%d, %d]}\n",
        box ? "," : "", x, x + 100, box * 2000, box * 2000 + 2000, z, z + 100
    print "]}"
  }
  print "]}"
}' > water

"$PROGRAM" hall water > out
echo '0 collisions, 0 cases of blocked access, 250 openings, 0 unresolved crossings' > expected
tail -n 1 out | diff expected -

# On a grid of 100, the rows are close enough too.
sed '1s/"walls"/"grid": 100, "walls"/' hall > grid
"$PROGRAM" grid water > out
echo '0 collisions, 0 cases of blocked access, 10 openings, 0 unresolved crossings' > expected
tail -n 1 out | diff expected -
grep -Eq '^  W9-1 +400 +400 +8100 +9900  water/P0 ' out
