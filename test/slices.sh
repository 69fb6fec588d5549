#!/bin/sh
# Runs the built program on a duct of 100,000 slices, all in one thick wall.
set -eu

cat > hall <<'END'
{"clearance": 10, "merge_distance": 100, "edge_distance": 100,
 "walls": [{"name": "W", "x": [0, 200000], "y": [0, 100000], "z": [0, 3000]}]}
END

awk 'BEGIN {
  print "{\"trade\": \"air\", \"routes\": [{\"name\": \"S\", \"boxes\": ["
  for (box = 0; box < 100000; box++)
    printf "%s{\"x\": [500, 600], \"y\": [%d, %d], \"z\": [700, 800]}\n", box ? "," : "", box, box + 1
  print "]}]}"
}' > air

# It takes under a second, so only a search for doglegs that's quadratic would run out of time.
timeout 10 "$PROGRAM" hall air > out
grep -Eq '^  W-1 +490 +690 +120 +120  air/S boxes 1-100000$' out
