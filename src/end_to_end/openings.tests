// Where a wall may be cut, and which crossings are left unresolved.
import server/scenarios { CommandResult }
import ./helpers { north_heading, route_json, run_on }

test "two pipes share no opening behind the end of a beam" with scenarios {
  beams: List<Text> = [`{"name": "B1", "x": [1150, 1300], "y": [2000, 10000], "z": [3000, 3500]}`]
  p = route_json("P", [`{"x": [1000, 1100], "y": [5000, 15000], "z": [3000, 3500]}`])
  q = route_json("Q", [`{"x": [1350, 1450], "y": [5000, 15000], "z": [3000, 3500]}`])
  stdout = """
    {north_heading}
      opening  offset  sill  width  height  for
      North-1     975  2975    150     550  air/P box 1
      North-2    1325  2975    150     550  air/Q box 1

    0 collisions, 0 cases of blocked access, 2 openings, 0 unresolved crossings

    """
  expect run_on([p, q], beams: beams) == CommandResult { stdout }
}

test "a beam that butts against the far face is in the way, but a ledger isn't" with scenarios {
  beams: List<Text> = [
    `{"name": "B1", "x": [1150, 1300], "y": [10300, 18000], "z": [3000, 3500]}`,
    `{"name": "Ledger", "x": [4000, 9000], "y": [9800, 10000], "z": [3500, 3900]}`,
  ]
  p = route_json("P", [`{"x": [1040, 1140], "y": [5000, 15000], "z": [3000, 3500]}`])
  q = route_json("Q", [`{"x": [5000, 5400], "y": [5000, 15000], "z": [3000, 3500]}`])
  stdout = """
    {north_heading}
      opening  offset  sill  width  height  for
      North-1    4975  2975    450     550  air/Q box 1

    Unresolved in wall North (do not cut)
      crossing     offset  sill  width  height  why
      air/P box 1    1015  2975    150     550  would run into beam B1

    0 collisions, 0 cases of blocked access, 1 opening, 1 unresolved crossing

    """
  expect run_on([p, q], beams: beams) == CommandResult { exit_code: 1, stdout }
}
