// Openings that are rounded out to a grid.
import server/scenarios { CommandResult }
import ./helpers { north_heading, north_uncut, north_wall, refused, route_json, run_on, trade_json }

const insulated_main = route_json(
  "Main",
  [`{"x": [5000, 6000], "y": [0, 15000], "z": [4000, 4600]}`],
  `"insulation": 50`,
)

test "an opening is rounded out to the building's grid" with scenarios {
  stdout = """
    {north_heading}
      opening  offset  sill  width  height  for
      North-1    4900  3900   1200     800  air/Main box 1

    0 collisions, 0 cases of blocked access, 1 opening, 0 unresolved crossings

    """
  expect run_on([insulated_main], grid: 100) == CommandResult { stdout }
}

test "a side that's on a grid line stays, and one that's 1 mm past it moves on" with scenarios {
  exact = route_json("Exact", [`{"x": [2025, 2475], "y": [0, 15000], "z": [3025, 3275]}`])
  over = route_json("Over", [`{"x": [8024, 8476], "y": [0, 15000], "z": [3024, 3276]}`])
  stdout = """
    {north_heading}
      opening  offset  sill  width  height  for
      North-1    2000  3000    500     300  air/Exact box 1
      North-2    7900  2900    700     500  air/Over box 1

    0 collisions, 0 cases of blocked access, 2 openings, 0 unresolved crossings

    """
  expect run_on([exact, over], grid: 100) == CommandResult { stdout }
}

test "grid lines are counted from the wall's start and foot" with scenarios {
  west_wall = `{"name": "West", "x": [-4240, -4000], "y": [-6130, 6000], "z": [-470, 5000]}`
  supply = route_json(
    "Supply",
    [`{"x": [-9000, 0], "y": [-2000, -1400], "z": [2000, 2400]}`],
    `"insulation": 30`,
  )
  stdout = `{"collisions":[],"blocked_access":[],"joints":[],"walls":[`
    + `{"name":"West","along":"y","start":-6130,"foot":-470,"thickness":240,"openings":[`
    + `{"mark":"West-1","dimensions":{"offset":4000,"sill":2250,"width":1000,"height":750},`
    + `"crossings":[{"trade":"air","route":"Supply","first_box":1,"last_box":1}]}],`
    + `"unresolved":[]}]}`
    + "\n"
  expect run_on([supply], walls: [west_wall], grid: 250, arguments: "--json hall air")
    == CommandResult { stdout }
}

test "a wall's own grid replaces the building's" with scenarios {
  walls: List<Text> = [
    north_wall(),
    `{"name": "Block", "x": [0, 20000], "y": [12000, 12215], "z": [0, 8000], "grid": 225}`,
    `{"name": "Stud", "x": [0, 20000], "y": [14000, 14100], "z": [0, 8000], "grid": 1}`,
  ]
  stdout = """
    {north_heading}
      opening  offset  sill  width  height  for
      North-1    4900  3900   1200     800  air/Main box 1

    Wall Block: 215 mm thick, offsets from x = 0, sills from z = 0
      opening  offset  sill  width  height  for
      Block-1    4725  3825   1350     900  air/Main box 1

    Wall Stud: 100 mm thick, offsets from x = 0, sills from z = 0
      opening  offset  sill  width  height  for
      Stud-1     4925  3925   1150     750  air/Main box 1

    0 collisions, 0 cases of blocked access, 3 openings, 0 unresolved crossings

    """
  expect run_on([insulated_main], walls: walls, grid: 100) == CommandResult { stdout }
}

test "a wall may have a grid where the building has none" with scenarios {
  walls: List<Text> = [
    north_wall(`"grid": 50`),
    `{"name": "Stud", "x": [0, 20000], "y": [14000, 14100], "z": [0, 8000]}`,
  ]
  stdout = """
    {north_heading}
      opening  offset  sill  width  height  for
      North-1    4900  3900   1200     800  air/Main box 1

    Wall Stud: 100 mm thick, offsets from x = 0, sills from z = 0
      opening  offset  sill  width  height  for
      Stud-1     4925  3925   1150     750  air/Main box 1

    0 collisions, 0 cases of blocked access, 2 openings, 0 unresolved crossings

    """
  expect run_on([insulated_main], walls: walls) == CommandResult { stdout }
}

test "openings merge if they're near once they're rounded" with scenarios {
  pipes = [
    route_json("Flow", [`{"x": [3040, 3140], "y": [0, 15000], "z": [2040, 2140]}`]),
    route_json("Return", [`{"x": [3460, 3560], "y": [0, 15000], "z": [2040, 2140]}`]),
    route_json("Drain", [`{"x": [3940, 4040], "y": [0, 15000], "z": [2040, 2140]}`]),
  ]
  stdout = """
    {north_heading}
      opening  offset  sill  width  height  for
      North-1    3000  2000    600     200  water/Flow box 1, water/Return box 1
      North-2    3900  2000    200     200  water/Drain box 1

    0 collisions, 0 cases of blocked access, 2 openings, 0 unresolved crossings

    """
  expect run_on(
    [],
    grid: 100,
    files: [("water", trade_json("water", pipes))],
    arguments: "hall water",
  ) == CommandResult { stdout }
}

test "an unresolved row is rounded, and a collision isn't" with scenarios {
  closed_wall = north_wall(`"allows_openings": false`)
  exhaust = route_json("Exhaust", [`{"x": [5990, 9010], "y": [3010, 3420], "z": [4130, 4440]}`])
  stdout = """
    Collisions
      route           collides with      where
      air/Main box 1  air/Exhaust box 1  x 5990..6050, y 3010..3420, z 4130..4440

    {north_uncut}

    Unresolved in wall North (do not cut)
      crossing        offset  sill  width  height  why
      air/Main box 1    4900  3900   1200     800  the wall allows no openings

    1 collision, 0 cases of blocked access, 0 openings, 1 unresolved crossing

    """
  expect run_on([insulated_main, exhaust], walls: [closed_wall], grid: 100)
    == CommandResult { exit_code: 1, stdout }
}

test "a grid of 0 is refused" with scenarios {
  expect run_on([insulated_main], walls: [north_wall(`"grid": 0`)], grid: 100)
    == refused(`hall: "walls[0].grid": must be 1 to 1000000000000000`)
}
