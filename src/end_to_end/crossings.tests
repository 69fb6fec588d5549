// Straight routes through a wall, with and without fittings.
import server/scenarios { CommandResult }
import ./helpers { north_heading, north_uncut, route_json, run_on }

const duct_with_damper: List<Text> = [
  `{"x": [1000, 1800], "y": [5000, 9950], "z": [3000, 3500]}`,
  `{"x": [960, 1840], "y": [9950, 10350], "z": [2960, 3540]}`,
  `{"x": [1000, 1800], "y": [10350, 15000], "z": [3000, 3500]}`,
]

test "a duct with a fire damper in the wall gets one opening" with scenarios {
  stdout = """
    {north_heading}
      opening  offset  sill  width  height  for
      North-1     935  2935    930     630  air/Supply box 2

    0 collisions, 0 cases of blocked access, 1 opening, 0 unresolved crossings

    """
  expect run_on([route_json("Supply", duct_with_damper)]) == CommandResult { stdout }
}

test "an insulated duct with a damper gets one opening, running west" with scenarios {
  east_wall = `{"name": "East", "x": [20000, 20300], "y": [2000, 12000], "z": [0, 8000]}`
  supply = route_json(
    "Supply",
    [
      `{"x": [20350, 25000], "y": [5000, 5800], "z": [3000, 3500]}`,
      `{"x": [19950, 20350], "y": [4960, 5840], "z": [2960, 3540]}`,
      `{"x": [15000, 19950], "y": [5000, 5800], "z": [3000, 3500]}`,
    ],
    `"insulation": 60, "maintenance": {"all": 400}`,
  )
  stdout = """
    Wall East: 300 mm thick, offsets from y = 2000, sills from z = 0
      opening  offset  sill  width  height  for
      East-1     2875  2875   1050     750  air/Supply boxes 1-3

    0 collisions, 0 cases of blocked access, 1 opening, 0 unresolved crossings

    """
  expect run_on([supply], walls: [east_wall]) == CommandResult { stdout }
}

test "unequal ducts may reach into a sleeve, whose opening can be shared" with scenarios {
  supply = route_json("Supply", [
    `{"x": [1000, 1800], "y": [5000, 10050], "z": [3100, 3500]}`,
    `{"x": [950, 1850], "y": [9950, 10350], "z": [2950, 3650]}`,
    `{"x": [1100, 1700], "y": [10250, 15000], "z": [3000, 3600]}`,
  ])
  vent = route_json("Vent", [`{"x": [2100, 2300], "y": [8000, 12000], "z": [3000, 3200]}`])
  stdout = """
    {north_heading}
      opening  offset  sill  width  height  for
      North-1     925  2925   1400     750  air/Supply boxes 1-3, air/Vent box 1

    0 collisions, 0 cases of blocked access, 1 opening, 0 unresolved crossings

    """
  expect run_on([supply, vent]) == CommandResult { stdout }
}

test "a box may lie within its neighbor" with scenarios {
  supply = route_json("Supply", [
    `{"x": [1000, 1400], "y": [5000, 15000], "z": [3000, 3400]}`,
    `{"x": [1000, 1400], "y": [14000, 15000], "z": [3000, 3400], "maintenance": {"above": 500}}`,
  ])
  stdout = """
    {north_heading}
      opening  offset  sill  width  height  for
      North-1     975  2975    450     450  air/Supply box 1

    0 collisions, 0 cases of blocked access, 1 opening, 0 unresolved crossings

    """
  expect run_on([supply]) == CommandResult { stdout }
}

test "a damper that's too close to a beam is unresolved" with scenarios {
  ring = `{"name": "Ring", "x": [0, 20000], "y": [10000, 10300], "z": [3550, 4000]}`
  stdout = """
    {north_uncut}

    Unresolved in wall North (do not cut)
      crossing          offset  sill  width  height  why
      air/Supply box 2     935  2935    930     630  would run into beam Ring

    0 collisions, 0 cases of blocked access, 0 openings, 1 unresolved crossing

    """
  expect run_on([route_json("Supply", duct_with_damper)], beams: [ring])
    == CommandResult { exit_code: 1, stdout }
}

test "a damper that's said to run along the wall collides with it" with scenarios {
  turned = `{"x": [960, 1840], "y": [9950, 10350], "z": [2960, 3540], "along": "x"}`
  supply = route_json("Supply", [duct_with_damper[0], turned, duct_with_damper[2]])
  stdout = """
    Collisions
      route             collides with  where
      air/Supply box 2  wall North     x 960..1840, y 10000..10300, z 2960..3540

    {north_uncut}

    1 collision, 0 cases of blocked access, 0 openings, 0 unresolved crossings

    """
  expect run_on([supply]) == CommandResult { exit_code: 1, stdout }
}
