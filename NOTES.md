# Notes

## Rules that must always hold
The numbered limits in README.md are rules too. They settle what counts here as a collision, blocked access, a fit or a dogleg.

1. Boxes that merely touch never count as colliding.
2. No collision is missed, and blocked access is never passed off as a collision, nor the other way around.
3. No proposed opening cuts a beam, or takes out any of a wall behind the end of a beam that butts against it.
4. No proposed opening comes closer to a wall's edge than allowed.
5. Each wall crossing belongs to exactly one opening or is listed as unresolved.
6. What's assigned to an opening fits through it, with its insulation and clearance, and no two openings in a wall overlap.
7. A route that goes straight through a wall, with fittings of any size in line between its ends, makes one crossing there.
8. Listing a route's boxes from its other end never moves an opening or changes a finding.
9. Each opening goes from face to face and serves a crossing, and its printed dimensions are those of the cut.
10. The report leaves out no finding or crossing, and a site gets exit code 0 only if all is clear.
11. A dogleg in a wall is a collision. A duct that steps aside by its full width within a wall, and goes on by 1 mm or more, collides with it, however its legs are cut or insulated. The exception is an offset that's one deep box, which can pass as a crossing, even where cutting its legs is what lets it pass.
12. No route that's accepted has the same box twice in a row.
13. `joins` only ever removes findings, and only those that lie wholly inside a listed zone, between two routes that its joint concerns.
14. Two routes whose bare boxes overlap always collide, unless those boxes are the two sides of a listed joint.
15. Every opening's offset, sill, width and height are multiples of its wall's grid.
16. A grid changes no collision, blocked access or joint.
17. A plain elbow never collides with itself, however either leg is cut into pieces of the same outline.

## Other rules

### Input
- Every edge of a box runs along x, y or z, so a skewed wall or a sloping pipe can't be described.
- A wall's thickness is its shorter side in plan, and one that's square in plan is refused. Floors and roofs get no openings.
- Unknown fields, repeated names, boxes with no volume and numbers beyond 10^15 mm are refused.
- A box repeats the one just before it if it has the same `x`, `y` and `z`, whatever else either is given. A refusal names the route's earliest repeat or gap, as in `route Supply: box 3 repeats box 2`.

### Which way a box runs
- A box runs toward a neighbor that covers its whole end, and along any axis on which it's in line. Any other box runs along its longest side. `along` overrides all of that.
- A box is in line on an axis if one neighbor reaches beyond its low end and the other beyond its high end, and their outlines overlap as seen along the axis. Touching isn't enough, and insulation doesn't count. A first or last box is never in line.

### Collisions and access
- Findings are per box. A collision of two routes is listed once, under the route that was submitted first. Blocked access is listed under each route that needs the space, unless the same two boxes collide.
- Insulation covers a route's ends, so an insulated duct that ends flush against a wall collides with it. Its last box can be given no insulation.
- Walls and beams may overlap each other, as they do at joints. That's never reported.
- Maintenance spaces may overlap each other.
- A route collides with itself where two of its bare boxes overlap, and it makes a hairpin or a loop between them.
  - In a hairpin, the two run along the same axis, and a box between them lies wholly beyond the same end of both, even if it touches them.
  - In a loop, a box between them is clear of either one, and they're neither a straight run nor an elbow. In a straight run, the boxes in between are all in line on one axis, and overlap the outlines of those two. A box is a piece of an elbow, and doesn't count as clear, if it has the outline of one and overlaps the other, and that other runs across it, or takes in the corner and goes on at one side.
- At a crossing, maintenance space within the wall's thickness isn't needed, so no wall or beam blocks access between the planes of its faces. The leaves of a double wall count together, but a cavity between them doesn't. That goes for the crossing's boxes, and for those that run toward the wall and whose maintenance space reaches it. Any box between those has to be one of them, or run toward the wall in line.

### Crossings
- A route that ends, turns or runs lengthwise in a wall collides with it, and so does one that passes its edge with only the insulation in it. A crossing has to reach both faces without its insulation. Boxes that meet in the wall, as at a reducer, are one crossing, whose opening fits them all.
- A duct or its insulation may reach into a wall past fittings that are in line in front of it. That's still one crossing. Those fittings fall within its listed boxes, but the opening is sized only for the boxes that are in the wall.
- A route has a step where two boxes that follow each other lie side by side, unless one is a fitting on a duct's side. That's a box in line that lies beside both of its neighbors, or whose neighbors are joined to each other. A crossing never has a step in it. So a hairpin with a box for each corner makes two crossings, and the second leg of an offset collides with a wall that its insulation reaches back into.
- A dogleg is two boxes that run toward a wall and are joined side by side within its thickness, with a step between them. Both collide with the wall, even if they go from face to face, so a hairpin bend beyond a wall needs a box of its own.
  - Either they follow each other, or the route goes on: it comes from 1 mm or more beyond one end of the step, and leads 1 mm or more beyond the other. On each side, that goes by the unbroken row of boxes whose outlines overlap that of the box at the step. A second leg that stops level with the first one's end, or short of it, has turned back.
  - A box between the legs collides too, even if it's taken to run toward the wall. That's one with a step at both of its neighbors, which is joined side by side to an earlier and a later box within the wall's thickness.
- A crossing gets its opening even if its route has a collision.

### Openings
- A crossing is unresolved if the wall allows no openings, or its opening would be too near an edge, run into a beam or another wall, or overlap an opening that it can't share.
- There's no largest opening, and no thinnest strip of wall between two openings.
- An opening may touch a beam, but the clearance and the rounding to the grid are part of the opening, so a route whose rounded hole reaches into a beam in the wall is unresolved.
- A beam butts against a wall if it shares part of one of its two faces, and its longest side, or one that ties for longest, runs toward the wall. Openings stay off it as if it went on through that wall, or through just that leaf of a double wall. Collisions and blocked access go by the beam as it's drawn. A beam or a column that only lies along the face is in no opening's way.
- An opening stays off any wall that overlaps its own, or butts against it at a right angle. Each leaf of a double wall gets its own opening.
- If two crossings' rounded holes overlap and can't share an opening, the one with the smaller perimeter, as rounded, is unresolved. In a tie, it's the one farther along the wall, and then the higher one. The order of the routes never moves an opening.
- Openings are numbered along the wall and then upward, so their marks can change when the routes do.

### Grids
- A grid is from 1 to 10^15. A wall's own replaces the building's, or stands alone if the building has none. With neither, the grid is 1, which rounds nothing.
- A wall's grid lines lie at the multiples of its grid, counted from where its offsets and sills are measured. Each of an opening's four sides moves outward to the nearest line, unless it's already on one. The depth is still the wall's thickness.
- The merge distance is measured between the rounded openings, and it's the rounded opening that has to keep clear of the wall's edges, beams and other walls. So a grid can leave a crossing unresolved that would fit without one, and a finer `grid` on that wall may settle it.
- An unresolved row is rounded too. Grid lines carry on beyond a wall's edges, so its offset or sill may be a negative multiple of the grid.
- A `grid` that's `null`, in quotes, or written with a point or an exponent is refused. So is a faulty one that no wall uses.

### Branches
- A branch's mains are routes of its own trade, from any of that trade's files. A branch may have branches.
- A branch's first or last box ends at a box of its main if, without insulation, they overlap or share part of a face, and on some axis that the branch's box runs along, their outlines overlap and it sticks out at exactly one end.
- A joint is such an end box, with a whole unbroken row of one main's boxes that it ends at. So an end box can have several joints with one main. A branch of one box has one end box, and not two.
- A joint's zone is the smallest box around the places where the end box meets those boxes, bare. Each place is first grown on all six sides by both boxes' insulation and each one's largest maintenance margin, all added up. If they only share a face and have neither, the zone is flat, as in `x 6000..6000`.
- A joint concerns its branch and its main, and also its branch and any other branch of that main. Two boxes of two such routes have no finding if all that each insulated box fills of the other, with its insulation and maintenance space, is inside that one zone, and rule 14 allows it. Otherwise they keep all their findings, so a branch that turns and runs along its main still blocks its access.
- A joint excuses nothing with its main's main, other routes, beams or walls, and changes no crossing or opening.
- Two routes may join each other, as the halves of a ring main do. Each is then both a branch and the main of the other, and counts as a branch. So a third route's joint with one half concerns the other half too, though that's its main's main.
- The report lists joints after any findings and before the walls. A joint isn't a finding, and isn't counted in the totals.
- A branch is refused if it joins itself, joins a route twice, names one that its trade doesn't have, or has no joint with one, as in `route Drop: doesn't end at Main`. Any other refusal comes first, and then the first faulty entry of the first faulty branch.
- An empty `joins` is the same as none, and a name in it that's blank or has control characters is refused as any such name is.
