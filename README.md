# Ducts Through Walls

Before a building goes up, each trade submits routes for its ducts, pipes and trays. This command
checks those routes against each other and against the walls and beams. It tells you what collides
and what blocks access for maintenance, and it gives the builder a list of openings for each wall.

## Running it

Build the program, and give it the building's file, followed by one or more files of routes:

    stet build
    tmp/main example/hall.json example/air.json example/power.json

That prints:

    Collisions
      route              collides with      where
      air/Exhaust box 1  power/Tray2 box 2  x 12000..12800, y 10000..10400, z 6650..6700

    Blocked access
      route             blocked by  where
      air/Supply box 1  beam B1     x 2950..4050, y 6000..6400, z 5000..5150

    Wall North: 300 mm thick, offsets from x = 0, sills from z = 0
      opening  offset  sill  width  height  for
      North-1    2925  3925   1700     750  air/Supply box 2, power/Tray1 box 1
      North-2   11975  6175    850     550  air/Exhaust box 1

    Wall East: 300 mm thick, offsets from y = 0, sills from z = 0
      no openings

    Unresolved in wall East (do not cut)
      crossing           offset  sill  width  height  why
      power/Tray2 box 2    9975  6625    450     150  the wall allows no openings

    1 collision, 1 case of blocked access, 2 openings, 1 unresolved crossing

- A **collision** means that a route or its insulation overlaps another route, a beam, or a wall
  that it doesn't go straight through. A route that loops back into itself collides too.
- **Blocked access** means that one of those things is only in a route's maintenance space.
- A **crossing** is where a route goes straight through a wall, from face to face. It gets an
  opening, which nearby crossings share. If no opening is allowed there, it's **unresolved**, and
  the report says why.

`offset` and `sill` place an opening's lower corner. They're measured from the wall's west or south
end and from its foot. Add `--json` to get the same report as JSON.

The exit code is 0 if all is clear, and 1 if there's a collision, blocked access or an unresolved
crossing, as there is here. It's 2 if the input is refused, 3 if the report couldn't be written, and
141 if the pipe that it was going to is closed.

## Writing the files

The files are JSON, as in [example/](example). Numbers are whole millimeters, with x to the east, y
to the north and z up. A box is written `"x": [from, to], "y": [from, to], "z": [from, to]`.

| The building | |
|-|-|
| `clearance` | This is the gap between a route's insulation and each side of its opening. |
| `merge_distance` | Openings at most this far apart, both sideways and in height, are merged where the merged one is allowed. |
| `edge_distance` | An opening stays this far from a wall's ends, top and bottom. |
| `grid` | This is optional. With a grid of 100, openings grow until their offset, sill, width and height are multiples of 100. |
| `walls` | Each is a box with a `name`. It may have its own `edge_distance` or `grid`, or `"allows_openings": false`. |
| `beams` | These are optional, and each is a box with a `name`. Columns go here too. |

A trade's file has the name of the `trade`, and its `routes`.

| A route | |
|-|-|
| `name` | It has to be unique within the trade. |
| `boxes` | List them in order. Each overlaps the one before it or shares part of a face with it, and mustn't repeat it. |
| `insulation` | This is optional, and is its thickness on all six sides of each box. |
| `maintenance` | This is optional, and is the space to keep free outside the insulation, on the sides `west`, `east`, `south`, `north`, `below` and `above`. `all` sets those that aren't named, as in `{"all": 300, "below": 0}`. |
| `joins` | This is optional, and names the mains of a branch, as in `["Main"]`. |

A box may have its own `insulation` or `maintenance`, which replaces the route's.

The program works out which way each box runs from its neighbors, or else from its longest side. A
box that sits between two neighbors on a straight line, as a damper does, is **in line**, and runs
with them. If the program gets a box wrong, give it `"along": "x"`, `"y"` or `"z"`.

A branch's first or last box has to end at each main that it `joins`. The report lists that
**joint** with a **zone** around it, which grows with both boxes' insulation and maintenance space.
Inside the zone, the branch may be in the insulation and maintenance space of the main and its other
branches.

[NOTES.md](NOTES.md) has the exact rules.

## Limits

Exit code 0 doesn't rule out any of these:

1. A flange that never enters the wall needn't fit the opening.
2. Two boxes that meet in a wall count as straight if their outlines overlap at all, even by 1 mm.
   The opening fits both.
3. A small step aside in a wall passes as a crossing if the outlines of the boxes before and after
   it overlap, even if those are flanges. The opening fits all that's in the wall. Giving the middle
   box its `"along"`, the axis of the step, makes it a collision.
4. At a crossing, a beam between the planes of the wall's faces blocks no access, even above a low
   wall.
5. A route doesn't collide with itself where only its insulation overlaps. Flow and return pipes
   have to be two routes to be checked against each other.
6. A route may end between two leaves of a wall that lie against each other. It crosses the first,
   and only touches the second.
7. Inside a zone, any box of the branch may take up the main's maintenance space, even in front of a
   hatch. The same goes the other way around, and between the branch and the main's other branches.
   Their insulation may overlap there too, so check that the joint can be built and reached.
8. A zone grows by the largest margins on all six sides, so one wide margin makes it large every
   way.
9. A branch's end box may reach any depth into its main, as far as the opposite face. It may even
   lie lengthwise in it, or be wider than it. The sign of a long overlap is a zone that's just as
   long.
10. A hairpin's legs can run through each other if the bend has no box, if a leg reaches into the
    bend's box, or if a short leg is taken to run another way.
11. An offset or a U-bend that's one box, and is deeper than it's wide, can be taken to run through
    the wall, even where cutting its legs into pieces is what lets it pass. Giving that box its
    `"along"`, the axis of the step, makes it a collision.
12. Two boxes that nearly repeat each other, or lie side by side, can seem to run through a wall
    that they lie in, unless they're both given `"along"`. The sign is an opening as long as they
    are.
13. A unit that stands against a wall, in line, can size the opening by its insulation alone.
14. A branch of two boxes may go right through its main.
15. The edge distance counts from a wall's drawn end, even if that's buried in another wall.
16. A route never blocks its own access.

The program can also raise a false alarm:

17. At a sidestep, a cut leg that takes in the corner, and is followed by a corner box too, can be
    reported as hitting itself.
18. A wide first or last box, such as a louver, can seem to lie in the wall that it crosses, and is
    then reported as a collision. A short, wide end box can seem not to end at its main. Give either
    one its `"along"`.

A million boxes took about 4 seconds and 650 MB, and a main with 50,000 branches took 0.3 seconds
and 100 MB. These cases are slow:

| Input | How the time grows | Measured |
|-|-|-|
| Many openings in one wall | With the square | 40,000 took 16 s. |
| Openings that are all near each other, but can't be merged | With the cube | 2,000 took 2 s. |
| Boxes of one route that all overlap each other | With the cube | 2,000 took 10 s. |
| Pieces of two legs side by side in a wall | With the square | 20,000 took 3 s. |
| Joints of a single branch | With the square | 50,000 took 12 s. |
| Thousands of files | | 90,000 routes took 10 s in 3,000 files, and 0.3 s in one. |
| Thousands of pipes in a dense, skewed lattice around a beam | | 10,000 took 36 s. |

## What's proved, and what's only tested

`stet prove` proves these for every run that finishes, from the site as it was read to the report's
rows:

- **Findings are real.** Boxes that merely touch never collide, and blocked access is never passed
  off as a collision, nor the other way around.
- **Findings aren't missed.** A beam, a wall or another route that's in a route or in its
  maintenance space is reported, unless a crossing or a listed joint excuses it.
- **Joints excuse only what they should.** The listed joints and zones are exactly the ones that the
  rules describe. Two routes whose bare boxes overlap always collide, unless those boxes are the two
  sides of a joint.
- **Every crossing is accounted for.** It's in exactly one opening, or else it's listed as
  unresolved because no allowed opening could take it. Its boxes that are in the wall fit the
  opening, with their insulation and clearance.
- **Openings are safe to cut.** None cuts a beam, another wall or another opening, or the wall
  behind the end of a beam or a partition. None is too near an edge, or in a wall that allows no
  openings.
- **Openings are no larger than they need to be** to hold their crossings on the wall's grid. Nearby
  ones are merged wherever that's allowed, and a row's figures mark out exactly its opening.
- **Three kinds of bend are judged by their shape,** however their legs are cut into pieces of the
  same outline, if each piece is taken to run along its leg. An offset collides with a wall in which
  its legs lie against each other, unless a box at the step is taken for a fitting. A hairpin's
  overlapping legs collide if a box of its bend lies wholly beyond both. An elbow whose two pieces
  at the corner overlap never hits itself.
- **Broken routes are refused.** An accepted route has no gap, never has the same box twice in a
  row, and has a joint with each main that it names.
- **The exit code can be trusted.** A site gets 0 exactly when it's accepted, all is clear and the
  report is written. All that a route then takes up of a wall is inside an opening.

These jobs are only tested:

- Reading the files is tested, with their defaults, their refusals and which refusal comes first.
- Deciding which way a box runs, and whether it's a fitting, is compared with a slow model on random
  sites. Crossings and joints depend on it. It's proved only that a box in line with no `"along"`
  runs along that line, and that a box runs the same way from either end of its route.
- The same model checks a route's other collisions with itself, the order of the openings and
  joints, that no row is repeated, and that distant openings stay apart in a wall with nothing in
  the way. Other bends are tested on random ducts.
- Random sites show that the order of the routes, and the end that each is listed from, change no
  finding or opening. They also show that a grid changes no finding, and that `joins` adds none.
- The plain report's text is read back and checked, figures included. In JSON, only the openings'
  marks and the reasons rest on tests.
- Examples show which of two competing crossings gets the opening, and the numbered limits above.

Arithmetic and indexes are checked at run time, and three tests use the largest numbers allowed.
`stet test --scripts` runs all the tests. Those in [src/end_to_end/](src/end_to_end) show whole
inputs with their reports, by subject.
