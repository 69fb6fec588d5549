# Notes

## Open questions
- Does "upright" allow a box that's turned about the vertical? It's taken to mean that every edge runs along x, y or z, so a skewed wall or a sloping pipe can't be described.
- Which crossings are "permitted"? It's taken to mean a route that goes straight through a wall, from one face to the other, where the wall allows openings.
- The spec gives no distances, so the building's file has to state them. It gives no largest opening and no thinnest strip of wall between two openings, so neither is enforced.

## Rules that must always hold
1. Boxes that merely touch never count as colliding.
2. No collision is missed, and blocked access is never passed off as a collision, nor the other way around.
3. No proposed opening cuts a beam.
4. No proposed opening comes closer to a wall's edge than allowed.
5. Each wall crossing belongs to exactly one opening or is listed as unresolved.
6. What's assigned to an opening fits through it, with its insulation and clearance, and no two openings in a wall overlap.
