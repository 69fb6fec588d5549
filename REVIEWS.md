# Reviews

## 2027-01-08, of commit 162e1df

One bug was found.

### What was tried
- 20,000 random ducts, drawn from a center line so that the answer was known, with four ways of
  boxing an elbow and with their legs cut into pieces. That found the bug.
- Each limit that README.md names, and those in NOTES.md on directions, doglegs, a route that hits
  itself and openings.
- About 70 odd files: cut short, empty, swapped, given twice, behind a link, in other encodings, with
  repeated keys, nulls, wrong types, huge numbers and odd names. Each was read rightly or refused.
- Two million boxes (7 s), a million collisions (2 s), one duct through 20,000 walls (19 s), and
  10,000 pipes scattered among beams in one wall (3 s at most). Nothing panicked.

### Bug: a dogleg in a wall passes if one of its legs is given as two boxes
The building:

    {"clearance": 25, "merge_distance": 200, "edge_distance": 300, "walls": [
      {"name": "North", "x": [0, 20000], "y": [10000, 10300], "z": [0, 8000]}]}

An 800 mm duct steps aside by its full width, at y 9750..10550, which takes in the whole wall. Its
first leg is cut in two at the wall's far face:

    {"trade": "air", "routes": [{"name": "S", "boxes": [
      {"x": [1000, 1800], "y": [5000, 10300], "z": [3000, 3500]},
      {"x": [1000, 1800], "y": [10300, 10550], "z": [3000, 3500]},
      {"x": [1800, 2600], "y": [9750, 15000], "z": [3000, 3500]}]}]}

**The right answer** is that boxes 1 and 3 collide with wall North, with no opening and exit code 1.
Rule 11 in NOTES.md makes a dogleg a collision, even if both legs go from face to face. Boxes 1 and
3 run toward the wall and share a face all through it, and their outlines don't overlap, so limits 2
and 3 in README.md don't apply. The program gives that answer for the very same duct if boxes 1 and
2 are written as one, with `"y": [5000, 10550]`.

**The program** exits with 0, and has the duct cross twice, though it passes the wall once:

    North-1     975  2975   1650     550  air/S box 1, air/S box 3

It passes too with the cut at 10301 or 10500, with the other leg cut at 10000 instead, listed from
the other end, or with `"along": "y"` on every box. With `"insulation": 50` it passes as one straight
crossing, `air/S boxes 1-3`. With the cut at 10299, it's a collision. The opening does fit both legs,
so the harm is a turn in a wall that nobody is told of, and an opening twice as wide as the duct.

### For the owner to decide
These follow the written rules, but could hurt a user. They use the building above, and z 3000..3500
unless it's given.

1. **A hairpin whose legs run through each other is clear.** The boxes x 1000..1400, y 0..8000, then
   x 1000..1600, y 8000..8400, then x 1200..1600, y 0..8000 get exit code 0, though the bare legs
   overlap by 200 mm for 8 m. Cut the first in two at y = 4000, and it's a collision. NOTES.md allows
   that, but README.md says that a route that loops back into itself collides, and its limit 5 only
   lets off insulation.
2. **A plain elbow can collide with itself,** by the same rule. Take a leg at x 1000..1800 that's cut
   at y = 0, 4500, 4800 and 5000, and then x 1000..6000, y 4200..5000. Box 1 collides with box 4.
   Uncut, it's clear.
3. **An offset or a U-bend that's one deep box passes as straight,** since it runs along its longest
   side. The boxes x 1000..1400, y 5000..9700, then x 1000..1850, y 9700..10600, then x 1450..1850,
   y 10600..15000 get an opening and exit code 0. So does a U-bend at x 1000..1900, y 9400..10400,
   whose legs are both south of the wall. A duct that steps aside and back through the wall passes as
   a "fitting on a duct's side". None of these is under "What exit code 0 doesn't rule out".
4. **A merged opening can take out the wall behind a beam's end.** With a beam at x 1150..1300,
   y 2000..10000, pipes at x 1000..1100 and 1350..1450 share an opening from 975 to 1475. An opening
   stays off a wall that butts in that way, but may touch a beam.
5. **Insulation alone can size an opening.** A 3000 by 2500 unit that stands against the wall, in line
   in a 400 by 500 duct with `"insulation": 50`, gets a 3150 by 2650 opening and exit code 0.
6. **Limits that you've settled, and that still surprise.** 28 thin pipes on a diagonal, 250 mm apart,
   merge into one opening of 6820 by 6820. With a merge distance of 0, a strip of 1 mm is left between
   two openings. Two ducts that share 1 mm are a straight joint. A branch may lie 7.5 m deep in its
   main, and a margin of 2500 below a main lets a branch run 2.5 m along its side, in the space that
   it needs there. All get exit code 0.
7. **Two slow cases that README.md doesn't give,** both larger than a real hall is likely to be.
   - 10,000 pipes of 50 mm in a slightly skewed lattice, at x = 1000 + 150i + 10j and
     z = 2000 + 150j - 10i for i and j below 100, with one beam in their midst, took 55 s in a larger
     wall. 3,600 took 3 s, or 29 s with a merge distance of 2000.
   - 90,000 routes of one trade took 0.3 s in one file, and 16 to 20 s in 3,000 files.

## 2027-01-08, second review, of commit 07762dc

One more bug was found. The code hasn't changed, so the bug and the items above still stand.

### What was tried
- 24,000 random sites with branches, grids, maintenance space, beams, double walls and walls that
  meet. Findings between routes, zones and the sizes of openings all matched a model written from
  README.md. Turning a site by a right angle changed no finding. Splitting each wall into two leaves
  changed which routes hit it only as limit 6 allows, in the 6,000 sites where that was followed up.
- Adding insulation, which should never clear a collision with a wall. It never did on those sites,
  but a bend placed by hand just beyond a wall found the bug.
- Limits 1 and 4 to 9 in README.md, and a route's access to itself.
- Input from pipes, the report fed back in, two documents in one file, a million nested brackets, a
  full or closed output, and names with wide, invisible or combining characters. All were handled.
- 10,000 cables around a beam on three grids, 6,000 pipes between studs, a manifold of 2,000 branches,
  100,000 branches each off the last, a duct in 20,000 slices of 1 mm, and 200,000 crossings in 200
  walls. None took over 3 s.

### Bug: a duct that turns back and ends inside a wall is clear once it's insulated
The building is the one above, whose wall North is at y 10000..10300. A duct goes through it, turns
back 20 mm beyond the far face, and stops halfway into the wall:

    {"trade": "air", "routes": [{"name": "S", "insulation": 50, "boxes": [
      {"x": [1000, 1400], "y": [5000, 10320], "z": [3000, 3500]},
      {"x": [1000, 1400], "y": [10320, 10720], "z": [3000, 3500]},
      {"x": [1400, 1800], "y": [10150, 10720], "z": [3000, 3500]}]}]}

**The right answer** is that box 3 collides with wall North, with exit code 1. NOTES.md says that a
route that ends in a wall collides with it. No box is in line, and the outlines of boxes 2 and 3 only
touch, so limits 2 and 3 in README.md don't apply. The program gives that answer with insulation of
0 or 20, or if boxes 1 and 2 are written as one.

**The program,** with insulation of 21 or 50, exits with 0. It lists the whole U-turn as one straight
crossing, and has the wall cut for the dead end too:

    North-1     925  2925    950     650  air/S boxes 1-3

It passes too if it's listed from the other end, with `"along": "y"` on every box, or with a box for
each corner. The shape is rare, but two commoner ones pass in the same way, with insulation of 50:
- **A hairpin** whose second leg goes all the way back is listed as one crossing, `boxes 1-4`, if it
  has a box for each corner. With one box for the bend, it's two crossings and the bend collides.
- **An offset just beyond the wall,** at x 1000..1800, y 5000..11120 and then x 1800..2600,
  y 10320..15000, gets an opening 1750 wide and exit code 0. With a box for its bend, the opening is
  950 wide and the bend collides. This one is close to item 5 above.

### For the owner to decide
These follow the written rules, but could hurt a user. All get exit code 0. They use the same
building, and z 3000..3500 unless it's given.

8. **A branch may go right through its main if it's two boxes.** Take a main at x 5000..6000,
   y 0..9000, and a branch at x 0..12000, y 3000..3400, z 3100..3400. It's refused as one box. Cut at
   x = 5500 or 6000, it has two joints, and README.md's limit 9 doesn't warn of that.
9. **Asking for more maintenance space can clear a collision,** even on the side away from the branch.
   Give that main insulation of 50, and a branch insulation of 30 and the boxes x 6000..6400,
   y 3000..3400 along x, then x 6000..6400, y 3400..4000 along y. Box 2 lies against the bare main, and
   collides. With `"maintenance": {"west": 1000}` on the main, it doesn't. That's limits 7 and 8.
10. **Where walls overlap at a joint, the edge distance is counted from the buried end.** Add a wall at
    x 5000..5300, y 0..10300, z 0..8000, and a duct at x 1000..9000, y 9575..9975. Its opening is right
    in the corner. If the same wall is drawn to y = 10000, the crossing is unresolved.
11. **A route's own bare duct may fill its maintenance space.** A leg that needs 800 mm to its east has
    its return leg 50 mm away, for 8 m. NOTES.md allows that, but it isn't among README.md's limits.
12. **More settled limits that still surprise.** A duct that dead-ends against a leaf that allows no
    openings has the leaf before it cut (limit 6). Two legs with 100 mm of insulation may be 1 mm apart
    for 8 m (limit 5). A beam on a low wall may be 400 mm above a duct that needs 1000 (limit 4).
