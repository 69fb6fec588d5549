// Doglegs, offsets, hairpins and elbows: where they collide with a wall, and where with themselves.
import server/scenarios { CommandResult }
import ./helpers { north_heading, north_uncut, route_json, run_on }

test "a dogleg in a wall is a collision" with scenarios {
  supply = route_json("Supply", [
    `{"x": [1000, 1400], "y": [5000, 9950], "z": [3000, 3400]}`,
    `{"x": [1000, 1800], "y": [9950, 10350], "z": [3000, 3400]}`,
    `{"x": [1400, 1800], "y": [10350, 15000], "z": [3000, 3400]}`,
  ])
  stdout = """
    Collisions
      route             collides with  where
      air/Supply box 2  wall North     x 1000..1800, y 10000..10300, z 3000..3400

    {north_uncut}

    1 collision, 0 cases of blocked access, 0 openings, 0 unresolved crossings

    """
  expect run_on([supply]) == CommandResult { exit_code: 1, stdout }
}

test "a dogleg is a collision though its first leg is cut at the wall's face" with scenarios {
  supply = route_json("S", [
    `{"x": [1000, 1800], "y": [5000, 10300], "z": [3000, 3500]}`,
    `{"x": [1000, 1800], "y": [10300, 10550], "z": [3000, 3500]}`,
    `{"x": [1800, 2600], "y": [9750, 15000], "z": [3000, 3500]}`,
  ])
  stdout = """
    Collisions
      route        collides with  where
      air/S box 1  wall North     x 1000..1800, y 10000..10300, z 3000..3500
      air/S box 3  wall North     x 1800..2600, y 10000..10300, z 3000..3500

    {north_uncut}

    2 collisions, 0 cases of blocked access, 0 openings, 0 unresolved crossings

    """
  expect run_on([supply]) == CommandResult { exit_code: 1, stdout }
}

test "the box between a dogleg's cut legs collides, and the legs cross" with scenarios {
  supply = route_json("S", [
    `{"x": [1000, 1400], "y": [5000, 10300], "z": [3000, 3500]}`,
    `{"x": [1000, 1400], "y": [10300, 10350], "z": [3000, 3500]}`,
    `{"x": [1400, 1600], "y": [9950, 10350], "z": [3000, 3300]}`,
    `{"x": [1600, 2000], "y": [9950, 10000], "z": [3000, 3500]}`,
    `{"x": [1600, 2000], "y": [10000, 15000], "z": [3000, 3500]}`,
  ])
  stdout = """
    Collisions
      route        collides with  where
      air/S box 3  wall North     x 1400..1600, y 10000..10300, z 3000..3300

    {north_heading}
      opening  offset  sill  width  height  for
      North-1     975  2975   1050     550  air/S box 1, air/S box 5

    1 collision, 0 cases of blocked access, 1 opening, 0 unresolved crossings

    """
  expect run_on([supply]) == CommandResult { exit_code: 1, stdout }
}

// The two ducts' outlines only touch, but their flanges' outlines overlap.
fn flanged_step(middle: Str) -> Text {
  route_json("Supply", [
    `{"x": [1000, 1400], "y": [5000, 9900], "z": [3000, 3400]}`,
    `{"x": [960, 1440], "y": [9900, 9950], "z": [2960, 3440]}`,
    middle,
    `{"x": [1360, 1840], "y": [10350, 10400], "z": [2960, 3440]}`,
    `{"x": [1400, 1800], "y": [10400, 15000], "z": [3000, 3400]}`,
  ])
}

test "a step aside is a crossing if flanges put it in line" with scenarios {
  supply = flanged_step(`{"x": [1000, 1800], "y": [9950, 10350], "z": [3000, 3400]}`)
  stdout = """
    {north_heading}
      opening  offset  sill  width  height  for
      North-1     975  2975    850     450  air/Supply box 3

    0 collisions, 0 cases of blocked access, 1 opening, 0 unresolved crossings

    """
  expect run_on([supply]) == CommandResult { stdout }
}

test "a flanged step is a collision once its middle box says how it runs" with scenarios {
  supply = flanged_step(`{"x": [1000, 1800], "y": [9950, 10350], "z": [3000, 3400], "along": "x"}`)
  stdout = """
    Collisions
      route             collides with  where
      air/Supply box 3  wall North     x 1000..1800, y 10000..10300, z 3000..3400

    {north_uncut}

    1 collision, 0 cases of blocked access, 0 openings, 0 unresolved crossings

    """
  expect run_on([supply]) == CommandResult { exit_code: 1, stdout }
}

test "an insulated duct that turns back and ends in the wall collides with it" with scenarios {
  supply = route_json(
    "S",
    [
      `{"x": [1000, 1400], "y": [5000, 10320], "z": [3000, 3500]}`,
      `{"x": [1000, 1400], "y": [10320, 10720], "z": [3000, 3500]}`,
      `{"x": [1400, 1800], "y": [10150, 10720], "z": [3000, 3500]}`,
    ],
    `"insulation": 50`,
  )
  stdout = """
    Collisions
      route        collides with  where
      air/S box 3  wall North     x 1350..1850, y 10100..10300, z 2950..3550

    {north_heading}
      opening  offset  sill  width  height  for
      North-1     925  2925    550     650  air/S boxes 1-2

    1 collision, 0 cases of blocked access, 1 opening, 0 unresolved crossings

    """
  expect run_on([supply]) == CommandResult { exit_code: 1, stdout }
}

test "the second leg of an insulated offset just beyond the wall collides with it" with scenarios {
  supply = route_json(
    "S",
    [
      `{"x": [1000, 1800], "y": [5000, 11120], "z": [3000, 3500]}`,
      `{"x": [1800, 2600], "y": [10320, 15000], "z": [3000, 3500]}`,
    ],
    `"insulation": 50`,
  )
  stdout = """
    Collisions
      route        collides with  where
      air/S box 2  wall North     x 1750..2650, y 10270..10300, z 2950..3550

    {north_heading}
      opening  offset  sill  width  height  for
      North-1     925  2925    950     650  air/S box 1

    1 collision, 0 cases of blocked access, 1 opening, 0 unresolved crossings

    """
  expect run_on([supply]) == CommandResult { exit_code: 1, stdout }
}

test "an insulated hairpin with a box for each corner crosses twice" with scenarios {
  supply = route_json(
    "S",
    [
      `{"x": [1000, 1400], "y": [5000, 10320], "z": [3000, 3500]}`,
      `{"x": [1000, 1400], "y": [10320, 10720], "z": [3000, 3500]}`,
      `{"x": [1400, 1800], "y": [10320, 10720], "z": [3000, 3500]}`,
      `{"x": [1400, 1800], "y": [5000, 10320], "z": [3000, 3500]}`,
    ],
    `"insulation": 50`,
  )
  stdout = """
    {north_heading}
      opening  offset  sill  width  height  for
      North-1     925  2925    950     650  air/S boxes 1-2, air/S boxes 3-4

    0 collisions, 0 cases of blocked access, 1 opening, 0 unresolved crossings

    """
  expect run_on([supply]) == CommandResult { stdout }
}

test "a route that loops back through itself is a collision" with scenarios {
  supply = route_json("S", [
    `{"x": [0, 4000], "y": [2000, 2400], "z": [3000, 3500]}`,
    `{"x": [3600, 4000], "y": [2400, 5000], "z": [3000, 3500]}`,
    `{"x": [1000, 3600], "y": [4600, 5000], "z": [3000, 3500]}`,
    `{"x": [1000, 1400], "y": [500, 4600], "z": [3000, 3500]}`,
  ])
  stdout = """
    Collisions
      route        collides with  where
      air/S box 1  air/S box 4    x 1000..1400, y 2000..2400, z 3000..3500

    {north_uncut}

    1 collision, 0 cases of blocked access, 0 openings, 0 unresolved crossings

    """
  expect run_on([supply]) == CommandResult { exit_code: 1, stdout }
}

test "a hairpin whose legs run through each other is a collision" with scenarios {
  supply = route_json("S", [
    `{"x": [1000, 1400], "y": [0, 8000], "z": [3000, 3500]}`,
    `{"x": [1000, 1600], "y": [8000, 8400], "z": [3000, 3500]}`,
    `{"x": [1200, 1600], "y": [0, 8000], "z": [3000, 3500]}`,
  ])
  stdout = """
    Collisions
      route        collides with  where
      air/S box 1  air/S box 3    x 1200..1400, y 0..8000, z 3000..3500

    {north_uncut}

    1 collision, 0 cases of blocked access, 0 openings, 0 unresolved crossings

    """
  expect run_on([supply]) == CommandResult { exit_code: 1, stdout }
}

test "a plain elbow is clear, though one leg is cut twice in the corner" with scenarios {
  supply = route_json("S", [
    `{"x": [1000, 1800], "y": [0, 4500], "z": [3000, 3500]}`,
    `{"x": [1000, 1800], "y": [4500, 4800], "z": [3000, 3500]}`,
    `{"x": [1000, 1800], "y": [4800, 5000], "z": [3000, 3500]}`,
    `{"x": [1000, 6000], "y": [4200, 5000], "z": [3000, 3500]}`,
  ])
  stdout = """
    {north_uncut}

    0 collisions, 0 cases of blocked access, 0 openings, 0 unresolved crossings

    """
  expect run_on([supply]) == CommandResult { stdout }
}
