# Notes

## Rules that must always hold
The limits under "What exit code 0 doesn't rule out" in README.md are rules too. They settle what counts here as a collision, blocked access, a fit or a dogleg.

1. Boxes that merely touch never count as colliding.
2. No collision is missed, and blocked access is never passed off as a collision, nor the other way around.
3. No proposed opening cuts a beam, or takes out any of a wall behind the end of a beam that butts against it.
4. No proposed opening comes closer to a wall's edge than allowed.
5. Each wall crossing belongs to exactly one opening or is listed as unresolved.
6. What's assigned to an opening fits through it, with its insulation and clearance, and no two openings in a wall overlap.
7. A route that goes straight through a wall, with fittings of any size in line between its ends, makes one crossing there.
8. Listing a route's boxes from its other end never moves an opening or changes a finding.
9. Each opening goes from face to face and serves a crossing, and its printed dimensions are those of the cut.
10. The report leaves out no finding or crossing, and a site gets exit code 0 only if all is clear.
11. A dogleg in a wall is a collision. A duct that steps aside by its full width within a wall, and goes on by 1 mm or more, collides with it, however its legs are cut or insulated. The exception is an offset that's one deep box, which can pass as a crossing, even where cutting its legs is what lets it pass.
12. No route that's accepted has the same box twice in a row.
13. `joins` only ever removes findings, and only those that lie wholly inside a listed zone, between two routes that its joint concerns.
14. Two routes whose bare boxes overlap always collide, unless those boxes are the two sides of a listed joint.
15. Every opening's offset, sill, width and height are multiples of its wall's grid.
16. A grid changes no collision, blocked access or joint.
17. A plain elbow never collides with itself, however either leg is cut into pieces of the same outline.

## Other rules
- Every edge of a box runs along x, y or z, so a skewed wall or a sloping pipe can't be described.
- There's no largest opening, and no thinnest strip of wall between two openings.
- Insulation covers a route's ends, so an insulated duct that ends flush against a wall collides with it. Its last box can be given no insulation.
- Walls and beams may overlap each other, as they do at joints. That's never reported.
- Maintenance spaces may overlap each other, and a route never blocks its own access.
- A route collides with itself where two of its bare boxes overlap, and it makes a hairpin or a loop between them.
  - In a hairpin, the two run along the same axis, and a box between them lies wholly beyond the same end of both, even if it touches them.
  - In a loop, a box between them is clear of either one, and they're neither a straight run nor an elbow. In a straight run, the boxes in between are all in line on one axis, and overlap the outlines of those two. A box is a piece of an elbow, and doesn't count as clear, if it has the outline of one and overlaps the other, and that other runs across it, or takes in the corner and goes on at one side.
- Findings are per box. A collision of two routes is listed once, under the route that was submitted first. Blocked access is listed under each route that needs the space, unless the same two boxes collide.
- A branch of one box has one end box, and not two. An end box has a joint for each unbroken row of a main's boxes that it ends at, so it can have several with one main.
- A zone is flat, as in `x 6000..6000`, if its boxes only share a face and have no insulation or maintenance space.
- An empty `joins` is the same as none, and a name in it that's blank or has control characters is refused as any such name is.
- A route that ends, turns or runs lengthwise in a wall collides with it, and so does one that passes its edge with only the insulation in it. A joint or a reducer in the wall is one crossing, whose opening fits all of its boxes.
- A route has a step where two boxes that follow each other lie side by side, unless one is a fitting on a duct's side. That's a box in line that lies beside both of its neighbors, or whose neighbors are joined to each other. A crossing never has a step in it. So a hairpin with a box for each corner makes two crossings, and the second leg of an offset collides with a wall that its insulation reaches back into.
- A dogleg is two boxes that run toward a wall and are joined side by side within its thickness, with a step between them. Both collide with the wall, even if they go from face to face, so a hairpin bend beyond a wall needs a box of its own.
  - Either they follow each other, or the route goes on: it comes from 1 mm or more beyond one end of the step, and leads 1 mm or more beyond the other. On each side, that goes by the unbroken row of boxes whose outlines overlap that of the box at the step. A second leg that stops level with the first one's end, or short of it, has turned back.
  - A box between the legs collides too, even if it's taken to run toward the wall. That's one with a step at both of its neighbors, which is joined side by side to an earlier and a later box within the wall's thickness.
- A duct or its insulation may reach into a wall past fittings that are in line in front of it. That's still one crossing. Those fittings fall within its listed boxes, but the opening is sized only for the boxes that are in the wall.
- At a crossing, maintenance space within the wall's thickness isn't needed, so no wall or beam blocks access between the planes of its faces. The leaves of a double wall count together, but a cavity between them doesn't. That goes for the crossing's boxes, and for those that run toward the wall and whose maintenance space reaches it. Any box between those has to be one of them, or run toward the wall in line.
- A wall's thickness is its shorter side in plan, and one that's square in plan is refused. Floors and roofs get no openings.
- An opening may touch a beam, but the clearance and the rounding to the grid are part of the opening, so a route whose rounded hole reaches into a beam in the wall is unresolved.
- A beam that butts against one leaf of a double wall keeps openings off that leaf only. Collisions and blocked access go by the beam as it's drawn.
- An opening stays off any wall that overlaps its own, or butts against it at a right angle. Each leaf of a double wall gets its own opening.
- If two crossings' rounded holes overlap and can't share an opening, the one with the smaller perimeter, as rounded, is unresolved. In a tie, it's the one farther along the wall, and then the higher one. The order of the routes never moves an opening.
- A crossing gets its opening even if its route has a collision.
- Openings are numbered along the wall and then upward, so their marks can change when the routes do.
- Grid lines carry on beyond a wall's edges, so an unresolved row's offset or sill may be a negative multiple of the grid.
- A `grid` that's `null`, in quotes, or written with a point or an exponent is refused. So is a faulty one that no wall uses.
- Unknown fields, repeated names, boxes with no volume and numbers beyond 10^15 mm are refused.
