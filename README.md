# Ducts Through Walls

Finds collisions and blocked access among a building's ducts, pipes, trays and beams, and turns
the wall crossings into a dimensioned list of openings for each wall.

    stet build
    tmp/main example/hall.json example/air.json example/power.json

The first file is the building, and the others are the trades' routes. That prints:

    Collisions
      route              collides with      where
      air/Exhaust box 1  power/Tray2 box 2  x 12000..12800, y 10000..10400, z 6650..6700

    Blocked access
      route             blocked by  where
      air/Supply box 1  beam B1     x 2950..4050, y 6000..6400, z 5000..5150

    Wall North: 300 mm thick, offsets from x = 0, sills from z = 0
      opening  offset  sill  width  height  for
      North-1    2925  3925   1700     750  air/Supply box 2, power/Tray1 box 1
      North-2   11975  6175    850     550  air/Exhaust box 1

    Wall East: 300 mm thick, offsets from y = 0, sills from z = 0
      no openings

    Unresolved in wall East (do not cut)
      crossing           offset  sill  width  height  why
      power/Tray2 box 2    9975  6625    450     150  the wall allows no openings

    1 collision, 1 case of blocked access, 2 openings, 1 unresolved crossing

`offset` and `sill` place an opening's lower corner. They're measured from the wall's west or south
end and from its foot. `--json` prints the same report as JSON.

The exit code is 0 if all is clear, 1 for any collision, blocked access or unresolved crossing,
2 if the input is refused, and 3 if the report couldn't be written. A closed pipe ends it with 141.

## Input

The files are JSON, as in [example/](example). Numbers are whole millimeters, with x to the east,
y to the north and z up. A box is written `"x": [from, to], "y": [from, to], "z": [from, to]`.

| The building | |
|-|-|
| `clearance` | The gap between a route's insulation and each side of its opening. |
| `merge_distance` | Openings at most this far apart, both sideways and in height, are merged where the merged one is allowed. |
| `edge_distance` | How close an opening may come to a wall's ends, top and bottom. |
| `grid` | Optional. Openings are rounded outward to this [grid](#the-grid), from 1 to 10^15. Without one, nothing is rounded. |
| `walls` | Boxes with a `name`. A wall may have its own `edge_distance` or `grid`, or `"allows_openings": false`. |
| `beams` | Optional. Boxes with a `name`. Columns go here too. |

A trade's file has the name of the `trade`, and its `routes`.

| A route | |
|-|-|
| `name` | Unique within the trade. |
| `boxes` | The chain, in order. Each box overlaps the one before it, or shares part of a face with it. |
| `joins` | Optional. The names of its mains, if it's a [branch](#branches). |
| `insulation` | Optional. Its thickness on all six sides of each box. |
| `maintenance` | Optional. The space to keep free outside the insulation, on the sides `west`, `east`, `south`, `north`, `below` and `above`. `all` sets those that aren't named, as in `{"all": 300, "below": 0}`. |

A box may have its own `insulation` or `maintenance`, which replaces the route's.

A route is refused if a box has the same `x`, `y` and `z` as the one just before it, whatever else
either is given. The message names its earliest repeat or broken joint, as in
`route Supply: box 3 repeats box 2`.

A box is taken to run toward a neighbor that covers its whole end, and along any axis on which it's
**in line**, as a damper or a sleeve is. That means that one neighbor reaches beyond its low end and
the other beyond its high end, and that their outlines overlap as seen along the axis. Touching
isn't enough, and insulation doesn't count. Any other box runs along its longest side.

If that's wrong, give the box `"along": "x"`, `"y"` or `"z"`, which overrides all of it. A first or
last box is never in line. So a wide one, such as a louver or a lone piece, needs `"along"`, or it
seems to lie in the wall that it crosses, and is reported as a collision.

## Findings

- **Collision:** a route or its insulation overlaps another route, a beam, or a wall that it
  doesn't go straight through. A route that loops back into itself collides too.
- **Blocked access:** one of those is only in a route's maintenance space.
- **Crossing:** a route goes straight through a wall, from face to face. It's **unresolved** if the
  wall allows no openings, or its opening would be too near an edge, run into a beam or another
  wall, or overlap an opening that it can't share.

A beam **butts against** a wall if it shares part of one of its two faces, and its longest side, or
one that ties for longest, runs toward the wall. Openings stay off it as if it went on through that
wall. A beam or a column that only lies along the face is in no opening's way.

## The grid

With `"grid": 100`, every opening's offset, sill, width and height are multiples of 100. A wall's own
`grid` replaces the building's, or stands alone if the building has none. With neither, the grid is
1, which rounds nothing.

A wall's grid lines lie at the multiples of its grid, counted from where its offsets and sills are
measured. Each of an opening's four sides moves outward to the nearest line, unless it's already on
one. The depth is still the wall's thickness.

| grid | offset | sill | width | height |
|-|-|-|-|-|
| 1 | 4925 | 3925 | 1150 | 750 |
| 100 | 4900 | 3900 | 1200 | 800 |

The merge distance is measured between the rounded openings, and it's the rounded opening that has to
keep clear of the wall's edges, beams and other walls. So a grid can leave a crossing unresolved that
would fit without one, and a finer `grid` on that wall may settle it. A row under Unresolved is
rounded too. A grid changes no collision, blocked access or joint.

## Branches

A route that `joins` other routes is a branch of each, and they're its mains. They're routes of its
own trade, from any of that trade's files. A branch may have branches.

    {"trade": "air", "routes": [
      {"name": "Main", "insulation": 50, "maintenance": {"all": 300}, "boxes": [
        {"x": [5000, 6000], "y": [0, 15000], "z": [4000, 4600]}
      ]},
      {"name": "Drop", "joins": ["Main"], "insulation": 30, "boxes": [
        {"x": [6000, 6200], "y": [3000, 3400], "z": [4150, 4450]},
        {"x": [6200, 9000], "y": [3000, 3400], "z": [4150, 4450]},
        {"x": [8600, 9000], "y": [3000, 3400], "z": [2500, 4150]}
      ]}
    ]}

Drop neither collides with Main nor blocks its access. The report lists their joint, after any
findings and before the walls. A joint isn't a finding, and isn't counted in the totals.

    Joints
      branch          main            zone
      air/Drop box 1  air/Main box 1  x 5620..6380, y 2620..3780, z 3770..4830

- A branch's first or last box **ends at** a box of its main if, without insulation, they overlap or
  share part of a face, and on some axis that the branch's box runs along, their outlines overlap
  and it sticks out at exactly one end. So a short, wide box may need `"along"`.
- A **joint** is such an end box, with a whole unbroken row of one main's boxes that it ends at.
- Its **zone** is the smallest box around the places where the end box meets those boxes, bare. Each
  place is first grown on all six sides by both boxes' insulation and each one's largest maintenance
  margin, all added up.

A joint concerns its branch and its main, and also its branch and any other branch of that main. Two
boxes of two such routes have no finding if all that each insulated box fills of the other, with its
insulation and maintenance space, is inside that one zone. Their bare boxes mustn't overlap, unless
they're the two sides of a joint. Otherwise they keep all their findings, so a branch that turns and
runs along its main still blocks its access. A joint excuses nothing with its main's main, other
routes, beams or walls, and changes no crossing or opening.

Two routes may join each other, as the halves of a ring main do. Each is then both a branch and the
main of the other, and counts as a branch. So a third route's joint with one half concerns the other
half too, though that's its main's main.

A branch is refused if it joins itself, joins a route twice, names one that its trade doesn't have,
or has no joint with one, as in `route Drop: doesn't end at Main`. Any other refusal comes first,
and then the first faulty entry of the first faulty branch.

## What exit code 0 doesn't rule out

1. A flange that never enters the wall needn't fit the opening.
2. A joint in a wall is straight as long as the two outlines overlap at all, even by 1 mm. The
   opening fits both.
3. Being in line goes by a box's two neighbors, even if they're flanges. So a step aside that's small
   enough for their outlines to overlap is no dogleg. It's a crossing, whose opening fits all that's
   in the wall. Giving the middle box its `"along"`, the axis of the step, makes it a collision.
4. At a crossing, a beam between the planes of the wall's faces blocks no access, even above a low
   wall.
5. A route doesn't collide with itself where only its insulation overlaps. Flow and return pipes
   have to be two routes to be checked against each other.
6. A route may end between two leaves that lie against each other. It crosses the first, and only
   touches the second.
7. Inside a zone, any box of the branch may take up the main's maintenance space, even in front of a
   hatch. The same goes the other way around, and between the branch and the main's other branches.
   Their insulation may overlap there too, so check that the joint can be built and reached.
8. A zone grows by the largest margins on all six sides, so one wide margin makes it large every way.
9. An end box may reach any depth into its main, as far as the opposite face. It may even lie
   lengthwise in it, or be wider than it. The sign of a long overlap is a zone that's just as long.
10. A hairpin's bare legs collide if they run along the same axis, and a box between them lies wholly
    beyond the same end of both. They can still run through each other if the bend has no box, if a
    leg reaches into the bend's box, or if a short leg is taken to run another way.
11. An offset or a U-bend that's one box, and is deeper than it's wide, can be taken to run through
    the wall, even where cutting its legs into pieces is what lets it pass. Giving that box its
    `"along"`, the axis of the step, makes it a collision.

Also, only an exact repeat is refused. Two boxes that nearly repeat each other, or lie side by side,
can still seem to run through a wall that they lie in, unless they're both given `"along"`. The sign
of that is an opening as long as they are.

## How far it's checked

The proofs cover every run that finishes, from the site as it was read to the report's rows and the
exit code. They leave out three jobs, which are only tested:
- **Reading the files,** with their defaults, such as which grid a wall takes.
- **Deciding which way a box runs,** and whether it's in line or a fitting on a duct's side. Crossings
  and joints depend on that. Just two things are proved of it: a box that's in line and has no
  `"along"` runs along that line, and each box runs the same way from either end of its route.
- **Writing the report's text.** That's all of the plain report, including its figures. In JSON, it's
  only the openings' marks and the reasons, with the beam, wall or opening that a reason names.

Proved, of collisions and access:
- Every reported collision is an overlap of at least a cubic millimeter, so boxes that merely touch
  never collide.
- Blocked access is reported only for something that's in a box's maintenance space, and not in the
  box or its insulation. Insulation and maintenance space have just the sizes that were given.
- No collision with a beam or another route is missed, unless a listed joint excuses it.
- A hairpin's legs that overlap collide, where limit 10 says that they do. Finding a route's other
  collisions with itself is only tested.
- One leg of a plain elbow never collides with the other, however they're cut into pieces of the
  same outline. That's proved where the two pieces at the corner overlap, and each piece is taken to
  run along its leg.
- A box that's in a wall collides with it exactly when it isn't part of a crossing there.
- No blocked access by a wall, a beam or another route is missed, unless a listed joint or a crossing
  excuses it. A crossing excuses a wall or a beam that's in the way only between the planes of the
  crossed walls' faces, even beyond their edges. That holds just for its own boxes and those that
  lead to it.

Proved, of branches:
- The listed joints are just those that "Branches" describes, each with its whole row and its exact
  zone.
- A joint excuses just what "Branches" says. So a finding is dropped only if it's wholly inside a
  listed zone, between two routes that its joint concerns.
- Two routes whose bare boxes overlap collide, unless those boxes are the two sides of a listed
  joint.
- A route's `joins` is accepted exactly when it names no route twice, and the route has a joint with
  each one that it names.

Proved, of crossings:
- Each route that's accepted is an unbroken chain, and never has the same box twice in a row.
- A wall's thickness is its shorter side in plan.
- A crossing is a row of boxes that run toward the wall, and together reach both of its faces without
  their insulation. Each is in the wall, or is a fitting in line in front of it. No two that follow
  each other lie side by side, unless one is a fitting on a duct's side. Every such row is found,
  unless it has part of a dogleg, and no box is in two crossings of one wall.
- A dogleg in a wall is a collision, with any insulation. That's proved where its legs are side by
  side and run toward the wall, and neither box at the step is taken for a fitting. If the duct goes
  on, each leg may be cut into any pieces of the same outline.
- Each crossing is in exactly one opening, or else is in none and is listed as unresolved. Nothing
  else is listed. Its boxes that are in the wall fit the opening, with their insulation and clearance.
- A crossing is unresolved only if no allowed opening could take it, either on its own beside the
  scheduled ones or merged with them. The reason that's found for it is true.

Proved, of openings:
- No opening cuts a beam or another wall, or overlaps another opening in its wall. None is too near
  its wall's edge, in a wall that allows none, or behind the end of a wall or a beam that butts
  against its own.
- Each goes from face to face and serves a crossing. It's the smallest rectangle on the grid that
  holds its crossings with their clearance.
- Two that are within the merge distance, as rounded, stay apart only if a shared one isn't allowed.
  That distant ones stay apart is only tested.

Proved, of the report and the exit code:
- The report has a row for each finding, joint, opening and unresolved crossing, with the right
  route, boxes and place. With `--json`, exactly those rows are printed.
- An opening's offset, sill, width and height mark out exactly that opening, from the start and foot
  that are given for its wall. They're multiples of the wall's grid, as an unresolved crossing's are.
- A refused file gives exit code 2 and no report, and a failed write gives 3. Otherwise the code is 0
  exactly when there's no collision, blocked access or unresolved crossing.
- When a site gets exit code 0, no route or its insulation is in a beam, and all that it takes up of
  a wall is inside an opening, however the crossings were found. Nor is it in another route or
  another's maintenance space, except inside the zone of a listed joint that concerns them.

Only tested:
- Against a slow model, on random sites: which way a box runs, fittings on a duct's side, a route
  that hits itself, that no row is repeated, that distant openings aren't merged in a wall with no
  obstacles, the order of the openings and of the joints, and which entry of `joins` is refused, and
  why.
- On random sites: reading the files, and every cell of the plain text, including the marks, the
  reasons and the totals. Also that `joins` adds no finding and moves no opening, and that a grid
  changes no collision, blocked access or joint.
- On random routes: that a straight one with fittings in line makes exactly one crossing and has no
  finding, that a dogleg gets no opening however its legs are cut, and that a box between its legs
  collides. Also which legs of a tight bend just beyond a wall cross it, that a plain elbow is clear
  even if a leg is short and wide, and that neither the order of the routes nor listing one from its
  other end moves an opening or changes a finding.
- On random chains: that the earliest repeat or broken joint is the one named, and that a route with
  neither is accepted.
- By examples: that every file's routes are reviewed, the input's defaults and refusals, which
  refusal comes first, lining up the columns, which of two competing crossings gets the opening, and
  what exit code 0 doesn't rule out.

Arithmetic and indexes are checked at run time, and three tests run on the largest numbers allowed.

A million boxes took about 4 seconds and 650 MB. The time grows with the square of the number of
openings in a single wall, and 40,000 of those took 16 seconds. It grows with the cube of the number
of a route's boxes that all overlap each other, and of openings that are all within the merge distance
but can't be merged. 2,000 of those took 10 seconds and 2 seconds. It grows with the square of the
number of pieces that two legs have side by side in a wall, and 20,000 took 3 seconds.

A main of 50,000 boxes with a branch on each took 0.3 seconds and 100 MB. The time grows with the
square of the number of joints that a single branch has, and one with 50,000 mains took 12 seconds.
