// These tests run the real main on a simulated machine.
import server/scenarios { CommandResult, run_command, start_command, write_file }
import ./end_to_end/helpers {
  north_heading, north_uncut, north_wall, refused, route_json, run_on, trade_json,
}

const hall_file: [u8] = embed "../example/hall.json"
const air_file: [u8] = embed "../example/air.json"
const power_file: [u8] = embed "../example/power.json"
const example_report: [u8] = embed "../example/report.txt"

pub type File = (Text, Text)  // Its name and its text.

pub const example_files: List<File> = [
  ("hall", hall_file.utf8_lossy()),
  ("air", air_file.utf8_lossy()),
  ("power", power_file.utf8_lossy()),
]

fn with_tool(files: [File], scene: fn()) {
  scenarios.run(main, autostart: false, () => {
    for (name, text) in files { write_file(name, text) }
    scene()
  })
}

// Runs the program once, on a machine that has just these files.
pub fn run_with(files: [File], arguments: Str) -> CommandResult {
  var outcome = CommandResult {}
  with_tool(files, () => { outcome = run_command(arguments) })
  outcome
}

test "the example has each kind of finding, and exits with 1" with scenarios {
  expect run_with(example_files, "hall air power")
    == CommandResult { exit_code: 1, stdout: example_report.utf8_lossy() }
}

test "a clear site exits with 0, and its report can be JSON" with scenarios {
  drain = route_json("Drain", [`{"x": [500, 600], "y": [11000, 13000], "z": [400, 550]}`])
  expected = `{"collisions":[],"blocked_access":[],"joints":[],"walls":[`
    + `{"name":"North","along":"x","start":0,"foot":0,"thickness":300,"openings":[`
    + `{"mark":"North-1","dimensions":{"offset":475,"sill":375,"width":150,"height":200},`
    + `"crossings":[{"trade":"water","route":"Drain","first_box":1,"last_box":1}]}],`
    + `"unresolved":[]},`
    + `{"name":"East","along":"y","start":0,"foot":0,"thickness":300,"openings":[],`
    + `"unresolved":[]}]}`
  expect run_with(example_files + [("drain", trade_json("water", [drain]))], "--json hall drain")
    == CommandResult { stdout: expected + "\n" }
}

test "a file that's refused is named, and no report is printed" with scenarios {
  with_tool(example_files, () => {
    expect run_command("hall air gas") == refused("gas: no such file or folder")
    expect run_command("hall air air") == refused("air: two routes of air are named Supply")
    expect run_command("hall").exit_code == 2
  })
}

// Changes one byte of the example, or cuts the file off there.
test "damaged input is refused or reviewed, without a panic" (
  in_building: Bool,
  position: u16,
  new_byte: u8?,
) {
  var building = copy hall_file, routes = copy power_file
  edit damaged = if in_building { building } else { routes }
  at = Int(position) % damaged.size
  if new_byte is some(byte) { damaged[at] = byte } else { damaged.truncate(at) }
  site = Site(read_building(building.utf8_lossy()), read_routes(routes.utf8_lossy(), [])) catch _ {
    return
  }

  expect plain_text.render(Report(site, Review(site))).contains("unresolved crossing")
}

test "a reader that goes away ends the tool with 141" with scenarios {
  with_tool(example_files, () => {
    process = start_command("hall air")
    process.close_output()
    expect process.wait_for_exit(1m) == 141
  })
}

const duct_in_wall = `{"x": [1000, 15000], "y": [9950, 10350], "z": [3000, 3400]}`

test "a duct that lies in a wall and is listed twice is refused" with scenarios {
  expect run_on([route_json("Supply", [duct_in_wall, duct_in_wall])])
    == refused("air: route Supply: box 2 repeats box 1")
}

test "so is a dogleg whose middle box is listed twice, with or without --json" with scenarios {
  supply = route_json("Supply", [
    `{"x": [1000, 1400], "y": [5000, 9950], "z": [3000, 3400]}`,
    duct_in_wall,
    duct_in_wall,
    `{"x": [14600, 15000], "y": [10350, 15000], "z": [3000, 3400]}`,
  ])
  refusal = refused("air: route Supply: box 3 repeats box 2")
  expect run_on([supply]) == refusal
  expect run_on([supply], arguments: "--json hall air") == refusal
}

test "a repeat is refused far from any wall, in any file, whatever else it's given" with scenarios {
  flow = route_json("Flow", [
    `{"x": [6000, 6100], "y": [1000, 4000], "z": [500, 600]}`,
    `{"x": [6000, 6100], "y": [1000, 4000], "z": [500, 600],`
      + ` "insulation": 40, "maintenance": {"above": 300}, "along": "y"}`,
  ])
  files = example_files + [("water", trade_json("water", [flow]))]
  expect run_with(files, "hall air water") == refused("water: route Flow: box 2 repeats box 1")
}

test "equal boxes in two routes collide" with scenarios {
  boxes: List<Text> = [`{"x": [1000, 1400], "y": [1000, 4000], "z": [3000, 3400]}`]
  stdout = """
    Collisions
      route             collides with     where
      air/Supply box 1  air/Return box 1  x 1000..1400, y 1000..4000, z 3000..3400

    {north_uncut}

    1 collision, 0 cases of blocked access, 0 openings, 0 unresolved crossings

    """
  expect run_on([route_json("Supply", boxes), route_json("Return", boxes)])
    == CommandResult { exit_code: 1, stdout }
}

// Puts the largest number that's accepted in place of each M.
fn enlarged(text: Str) -> Text { text.replace("M", "1000000000000000") }

test "the largest numbers that are accepted overflow nothing" with scenarios {
  building = `{"clearance": M, "merge_distance": M, "edge_distance": M,`
    + ` "walls": [{"name": "W", "x": [-M, M], "y": [0, M], "z": [-M, M]}]}`
  trade = `{"trade": "air", "routes": [{"name": "A", "insulation": M, "maintenance": {"all": M},`
    + ` "boxes": [{"x": [-M, M], "y": [-M, M], "z": [-M, M]}]}]}`
  dimensions = `{"offset":-2000000000000000,"sill":-2000000000000000,`
    + `"width":6000000000000000,"height":6000000000000000}`
  outcome = run_with([("hall", enlarged(building)), ("air", enlarged(trade))], "--json hall air")
  expect outcome.exit_code == 1 and outcome.stdout.contains(dimensions)
}

test "the largest numbers that are accepted don't overflow a zone" with scenarios {
  sizes = `"insulation": M, "maintenance": {"all": M}`
  trunk = route_json("A", [`{"x": [-M, 0], "y": [-M, M], "z": [-M, M]}`], sizes)
  drop = route_json(
    "B",
    [`{"x": [0, M], "y": [-M, M], "z": [-M, M], "along": "x"}`],
    `"joins": ["A"], ` + sizes,
  )
  outcome = run_on([trunk, drop].map(one => enlarged(one)), walls: [])
  expect outcome.exit_code == 0
  expect outcome.stdout.contains("y -5000000000000000..5000000000000000")
}

const insulated_main = route_json(
  "Main",
  [`{"x": [5000, 6000], "y": [0, 15000], "z": [4000, 4600]}`],
  `"insulation": 50`,
)

test "an opening is rounded out to the building's grid" with scenarios {
  stdout = """
    {north_heading}
      opening  offset  sill  width  height  for
      North-1    4900  3900   1200     800  air/Main box 1

    0 collisions, 0 cases of blocked access, 1 opening, 0 unresolved crossings

    """
  expect run_on([insulated_main], grid: 100) == CommandResult { stdout }
}

test "a side that's on a grid line stays, and one that's 1 mm past it moves on" with scenarios {
  exact = route_json("Exact", [`{"x": [2025, 2475], "y": [0, 15000], "z": [3025, 3275]}`])
  over = route_json("Over", [`{"x": [8024, 8476], "y": [0, 15000], "z": [3024, 3276]}`])
  stdout = """
    {north_heading}
      opening  offset  sill  width  height  for
      North-1    2000  3000    500     300  air/Exact box 1
      North-2    7900  2900    700     500  air/Over box 1

    0 collisions, 0 cases of blocked access, 2 openings, 0 unresolved crossings

    """
  expect run_on([exact, over], grid: 100) == CommandResult { stdout }
}

test "grid lines are counted from the wall's start and foot" with scenarios {
  west_wall = `{"name": "West", "x": [-4240, -4000], "y": [-6130, 6000], "z": [-470, 5000]}`
  supply = route_json(
    "Supply",
    [`{"x": [-9000, 0], "y": [-2000, -1400], "z": [2000, 2400]}`],
    `"insulation": 30`,
  )
  stdout = `{"collisions":[],"blocked_access":[],"joints":[],"walls":[`
    + `{"name":"West","along":"y","start":-6130,"foot":-470,"thickness":240,"openings":[`
    + `{"mark":"West-1","dimensions":{"offset":4000,"sill":2250,"width":1000,"height":750},`
    + `"crossings":[{"trade":"air","route":"Supply","first_box":1,"last_box":1}]}],`
    + `"unresolved":[]}]}`
    + "\n"
  expect run_on([supply], walls: [west_wall], grid: 250, arguments: "--json hall air")
    == CommandResult { stdout }
}

test "a wall's own grid replaces the building's" with scenarios {
  walls: List<Text> = [
    north_wall(),
    `{"name": "Block", "x": [0, 20000], "y": [12000, 12215], "z": [0, 8000], "grid": 225}`,
    `{"name": "Stud", "x": [0, 20000], "y": [14000, 14100], "z": [0, 8000], "grid": 1}`,
  ]
  stdout = """
    {north_heading}
      opening  offset  sill  width  height  for
      North-1    4900  3900   1200     800  air/Main box 1

    Wall Block: 215 mm thick, offsets from x = 0, sills from z = 0
      opening  offset  sill  width  height  for
      Block-1    4725  3825   1350     900  air/Main box 1

    Wall Stud: 100 mm thick, offsets from x = 0, sills from z = 0
      opening  offset  sill  width  height  for
      Stud-1     4925  3925   1150     750  air/Main box 1

    0 collisions, 0 cases of blocked access, 3 openings, 0 unresolved crossings

    """
  expect run_on([insulated_main], walls: walls, grid: 100) == CommandResult { stdout }
}

test "a wall may have a grid where the building has none" with scenarios {
  walls: List<Text> = [
    north_wall(`"grid": 50`),
    `{"name": "Stud", "x": [0, 20000], "y": [14000, 14100], "z": [0, 8000]}`,
  ]
  stdout = """
    {north_heading}
      opening  offset  sill  width  height  for
      North-1    4900  3900   1200     800  air/Main box 1

    Wall Stud: 100 mm thick, offsets from x = 0, sills from z = 0
      opening  offset  sill  width  height  for
      Stud-1     4925  3925   1150     750  air/Main box 1

    0 collisions, 0 cases of blocked access, 2 openings, 0 unresolved crossings

    """
  expect run_on([insulated_main], walls: walls) == CommandResult { stdout }
}

test "openings merge if they're near once they're rounded" with scenarios {
  pipes = [
    route_json("Flow", [`{"x": [3040, 3140], "y": [0, 15000], "z": [2040, 2140]}`]),
    route_json("Return", [`{"x": [3460, 3560], "y": [0, 15000], "z": [2040, 2140]}`]),
    route_json("Drain", [`{"x": [3940, 4040], "y": [0, 15000], "z": [2040, 2140]}`]),
  ]
  stdout = """
    {north_heading}
      opening  offset  sill  width  height  for
      North-1    3000  2000    600     200  water/Flow box 1, water/Return box 1
      North-2    3900  2000    200     200  water/Drain box 1

    0 collisions, 0 cases of blocked access, 2 openings, 0 unresolved crossings

    """
  expect run_on(
    [],
    grid: 100,
    files: [("water", trade_json("water", pipes))],
    arguments: "hall water",
  ) == CommandResult { stdout }
}

test "an unresolved row is rounded, and a collision isn't" with scenarios {
  closed_wall = north_wall(`"allows_openings": false`)
  exhaust = route_json("Exhaust", [`{"x": [5990, 9010], "y": [3010, 3420], "z": [4130, 4440]}`])
  stdout = """
    Collisions
      route           collides with      where
      air/Main box 1  air/Exhaust box 1  x 5990..6050, y 3010..3420, z 4130..4440

    {north_uncut}

    Unresolved in wall North (do not cut)
      crossing        offset  sill  width  height  why
      air/Main box 1    4900  3900   1200     800  the wall allows no openings

    1 collision, 0 cases of blocked access, 0 openings, 1 unresolved crossing

    """
  expect run_on([insulated_main, exhaust], walls: [closed_wall], grid: 100)
    == CommandResult { exit_code: 1, stdout }
}

test "a grid of 0 is refused" with scenarios {
  expect run_on([insulated_main], walls: [north_wall(`"grid": 0`)], grid: 100)
    == refused(`hall: "walls[0].grid": must be 1 to 1000000000000000`)
}

test "the largest numbers that are accepted don't overflow on a grid" with scenarios {
  building = `{"clearance": M, "merge_distance": M, "edge_distance": M, "grid": M,`
    + ` "walls": [{"name": "W", "x": [-999999999999999, M], "y": [0, M], "z": [-M, M]}]}`
  trade = `{"trade": "air", "routes": [{"name": "A", "insulation": M,`
    + ` "boxes": [{"x": [-M, M], "y": [-M, M], "z": [-M, M]}]}]}`
  dimensions = `{"offset":-3000000000000000,"sill":-2000000000000000,`
    + `"width":7000000000000000,"height":6000000000000000}`
  outcome = run_with([("hall", enlarged(building)), ("air", enlarged(trade))], "--json hall air")
  expect outcome.exit_code == 1 and outcome.stdout.contains(dimensions)
}

test "two pipes share no opening behind the end of a beam" with scenarios {
  beams: List<Text> = [`{"name": "B1", "x": [1150, 1300], "y": [2000, 10000], "z": [3000, 3500]}`]
  p = route_json("P", [`{"x": [1000, 1100], "y": [5000, 15000], "z": [3000, 3500]}`])
  q = route_json("Q", [`{"x": [1350, 1450], "y": [5000, 15000], "z": [3000, 3500]}`])
  stdout = """
    {north_heading}
      opening  offset  sill  width  height  for
      North-1     975  2975    150     550  air/P box 1
      North-2    1325  2975    150     550  air/Q box 1

    0 collisions, 0 cases of blocked access, 2 openings, 0 unresolved crossings

    """
  expect run_on([p, q], beams: beams) == CommandResult { stdout }
}

test "a beam that butts against the far face is in the way, but a ledger isn't" with scenarios {
  beams: List<Text> = [
    `{"name": "B1", "x": [1150, 1300], "y": [10300, 18000], "z": [3000, 3500]}`,
    `{"name": "Ledger", "x": [4000, 9000], "y": [9800, 10000], "z": [3500, 3900]}`,
  ]
  p = route_json("P", [`{"x": [1040, 1140], "y": [5000, 15000], "z": [3000, 3500]}`])
  q = route_json("Q", [`{"x": [5000, 5400], "y": [5000, 15000], "z": [3000, 3500]}`])
  stdout = """
    {north_heading}
      opening  offset  sill  width  height  for
      North-1    4975  2975    450     550  air/Q box 1

    Unresolved in wall North (do not cut)
      crossing     offset  sill  width  height  why
      air/P box 1    1015  2975    150     550  would run into beam B1

    0 collisions, 0 cases of blocked access, 1 opening, 1 unresolved crossing

    """
  expect run_on([p, q], beams: beams) == CommandResult { exit_code: 1, stdout }
}
