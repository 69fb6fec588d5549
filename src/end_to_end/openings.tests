// Where a wall may be cut, and which crossings are left unresolved.
import server/scenarios { CommandResult }
import ./helpers { north_heading, north_uncut, north_wall, route_json, run_on }

test "an opening may be at its own wall's edge distance, but not 1 mm closer" with scenarios {
  walls: List<Text> = [
    north_wall(),
    `{"name": "Stud", "x": [0, 20000], "y": [12000, 12100], "z": [0, 8000], "edge_distance": 100}`,
  ]
  at = route_json("At", [`{"x": [325, 725], "y": [5000, 15000], "z": [3000, 3500]}`])
  near = route_json("Near", [`{"x": [5000, 5400], "y": [5000, 15000], "z": [7276, 7676]}`])
  stdout = """
    {north_heading}
      opening  offset  sill  width  height  for
      North-1     300  2975    450     550  air/At box 1

    Unresolved in wall North (do not cut)
      crossing        offset  sill  width  height  why
      air/Near box 1    4975  7251    450     450  wouldn't stay 300 mm inside the wall's edges

    Wall Stud: 100 mm thick, offsets from x = 0, sills from z = 0
      opening  offset  sill  width  height  for
      Stud-1      300  2975    450     550  air/At box 1
      Stud-2     4975  7251    450     450  air/Near box 1

    0 collisions, 0 cases of blocked access, 3 openings, 1 unresolved crossing

    """
  expect run_on([at, near], walls: walls) == CommandResult { exit_code: 1, stdout }
}

test "a partition keeps an opening out of the leaf that it butts against only" with scenarios {
  walls: List<Text> = [
    north_wall(),
    `{"name": "Leaf", "x": [0, 20000], "y": [10300, 10400], "z": [0, 8000]}`,
    `{"name": "Mid", "x": [5000, 5200], "y": [0, 10000], "z": [0, 8000]}`,
  ]
  supply = route_json("S", [`{"x": [4590, 4990], "y": [5000, 15000], "z": [3000, 3500]}`])
  stdout = """
    {north_uncut}

    Unresolved in wall North (do not cut)
      crossing     offset  sill  width  height  why
      air/S box 1    4565  2975    450     550  would run into wall Mid

    Wall Leaf: 100 mm thick, offsets from x = 0, sills from z = 0
      opening  offset  sill  width  height  for
      Leaf-1     4565  2975    450     550  air/S box 1

    Wall Mid: 200 mm thick, offsets from y = 0, sills from z = 0
      no openings

    0 collisions, 0 cases of blocked access, 1 opening, 1 unresolved crossing

    """
  expect run_on([supply], walls: walls) == CommandResult { exit_code: 1, stdout }
}

test "if a beam keeps two holes from sharing, the smaller one is unresolved" with scenarios {
  beams: List<Text> = [
    `{"name": "Ring", "x": [1500, 9000], "y": [10000, 10300], "z": [2500, 3050]}`,
  ]
  small = route_json("Small", [`{"x": [1000, 1100], "y": [5000, 15000], "z": [3000, 3100]}`])
  large = route_json("Large", [`{"x": [1100, 2000], "y": [5000, 15000], "z": [3100, 3600]}`])
  stdout = """
    {north_heading}
      opening  offset  sill  width  height  for
      North-1    1075  3075    950     550  air/Large box 1

    Unresolved in wall North (do not cut)
      crossing         offset  sill  width  height  why
      air/Small box 1     975  2975    150     150  overlaps North-1, and a shared opening would run into a beam or a wall

    0 collisions, 0 cases of blocked access, 1 opening, 1 unresolved crossing

    """
  expect run_on([small, large], beams: beams) == CommandResult { exit_code: 1, stdout }
}

test "two pipes share no opening behind the end of a beam" with scenarios {
  beams: List<Text> = [`{"name": "B1", "x": [1150, 1300], "y": [2000, 10000], "z": [3000, 3500]}`]
  p = route_json("P", [`{"x": [1000, 1100], "y": [5000, 15000], "z": [3000, 3500]}`])
  q = route_json("Q", [`{"x": [1350, 1450], "y": [5000, 15000], "z": [3000, 3500]}`])
  stdout = """
    {north_heading}
      opening  offset  sill  width  height  for
      North-1     975  2975    150     550  air/P box 1
      North-2    1325  2975    150     550  air/Q box 1

    0 collisions, 0 cases of blocked access, 2 openings, 0 unresolved crossings

    """
  expect run_on([p, q], beams: beams) == CommandResult { stdout }
}

test "a beam that butts against the far face is in the way, but a ledger isn't" with scenarios {
  beams: List<Text> = [
    `{"name": "B1", "x": [1150, 1300], "y": [10300, 18000], "z": [3000, 3500]}`,
    `{"name": "Ledger", "x": [4000, 9000], "y": [9800, 10000], "z": [3500, 3900]}`,
  ]
  p = route_json("P", [`{"x": [1040, 1140], "y": [5000, 15000], "z": [3000, 3500]}`])
  q = route_json("Q", [`{"x": [5000, 5400], "y": [5000, 15000], "z": [3000, 3500]}`])
  stdout = """
    {north_heading}
      opening  offset  sill  width  height  for
      North-1    4975  2975    450     550  air/Q box 1

    Unresolved in wall North (do not cut)
      crossing     offset  sill  width  height  why
      air/P box 1    1015  2975    150     550  would run into beam B1

    0 collisions, 0 cases of blocked access, 1 opening, 1 unresolved crossing

    """
  expect run_on([p, q], beams: beams) == CommandResult { exit_code: 1, stdout }
}
