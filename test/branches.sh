#!/bin/sh
# Runs the built program on a main of 50,000 boxes, with an insulated branch on each.
# The branches are submitted first, and each is in the maintenance space of several of those boxes.
set -eu

echo '{"clearance": 10, "merge_distance": 100, "edge_distance": 100, "walls": []}' > hall

awk 'BEGIN {
  print "{\"trade\": \"air\", \"routes\": ["
  for (box = 0; box < 50000; box++) {
    printf "%s{\"name\": \"B%d\", \"joins\": [\"Main\"], \"insulation\": 30,\n", box ? "," : "", box
    printf " \"boxes\": [{\"x\": [1000, 3000], \"y\": [%d, %d], \"z\": [200, 300]}]}\n",
      box * 200 + 50, box * 200 + 150
  }
  print "]}"
}' > branches

awk 'BEGIN {
  print "{\"trade\": \"air\", \"routes\": [{\"name\": \"Main\", \"insulation\": 50,"
  print " \"maintenance\": {\"all\": 300}, \"boxes\": ["
  for (box = 0; box < 50000; box++)
    printf "%s{\"x\": [0, 1000], \"y\": [%d, %d], \"z\": [0, 600]}\n",
      box ? "," : "", box * 200, box * 200 + 200
  print "]}]}"
}' > main

# It takes under a second, so only a search that has become quadratic would run out of time.
timeout 10 "$PROGRAM" hall branches main > out
test "$(grep -c '^  air/B' out)" = 50000

cat > expected <<'END'
  air/B49999 box 1  air/Main box 50000  x 620..1380, y 9999470..10000330, z -180..680

0 collisions, 0 cases of blocked access, 0 openings, 0 unresolved crossings
END
tail -n 3 out | diff expected -
