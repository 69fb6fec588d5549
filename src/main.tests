// These tests run the real main on a simulated machine.
import server/scenarios { CommandResult, run_command, start_command, write_file }
import ./end_to_end/helpers { north_heading, north_uncut, refused, route_json, run_on, trade_json }

const hall_file: [u8] = embed "../example/hall.json"
const air_file: [u8] = embed "../example/air.json"
const power_file: [u8] = embed "../example/power.json"
const example_report: [u8] = embed "../example/report.txt"

pub type File = (Text, Text)  // Its name and its text.

pub const example_files: List<File> = [
  ("hall", hall_file.utf8_lossy()),
  ("air", air_file.utf8_lossy()),
  ("power", power_file.utf8_lossy()),
]

fn with_tool(files: [File], scene: fn()) {
  scenarios.run(main, autostart: false, () => {
    for (name, text) in files { write_file(name, text) }
    scene()
  })
}

// Runs the program once, on a machine that has just these files.
pub fn run_with(files: [File], arguments: Str) -> CommandResult {
  var outcome = CommandResult {}
  with_tool(files, () => { outcome = run_command(arguments) })
  outcome
}

test "the example has each kind of finding, and exits with 1" with scenarios {
  expect run_with(example_files, "hall air power")
    == CommandResult { exit_code: 1, stdout: example_report.utf8_lossy() }
}

test "a clear site exits with 0, and its report can be JSON" with scenarios {
  drain = route_json("Drain", [`{"x": [500, 600], "y": [11000, 13000], "z": [400, 550]}`])
  expected = `{"collisions":[],"blocked_access":[],"joints":[],"walls":[`
    + `{"name":"North","along":"x","start":0,"foot":0,"thickness":300,"openings":[`
    + `{"mark":"North-1","dimensions":{"offset":475,"sill":375,"width":150,"height":200},`
    + `"crossings":[{"trade":"water","route":"Drain","first_box":1,"last_box":1}]}],`
    + `"unresolved":[]},`
    + `{"name":"East","along":"y","start":0,"foot":0,"thickness":300,"openings":[],`
    + `"unresolved":[]}]}`
  expect run_with(example_files + [("drain", trade_json("water", [drain]))], "--json hall drain")
    == CommandResult { stdout: expected + "\n" }
}

test "a file that's refused is named, and no report is printed" with scenarios {
  with_tool(example_files, () => {
    expect run_command("hall air gas") == refused("gas: no such file or folder")
    expect run_command("hall air air") == refused("air: two routes of air are named Supply")
    expect run_command("hall").exit_code == 2
  })
}

// Changes one byte of the example, or cuts the file off there.
test "damaged input is refused or reviewed, without a panic" (
  in_building: Bool,
  position: u16,
  new_byte: u8?,
) {
  var building = copy hall_file, routes = copy power_file
  edit damaged = if in_building { building } else { routes }
  at = Int(position) % damaged.size
  if new_byte is some(byte) { damaged[at] = byte } else { damaged.truncate(at) }
  site = Site(read_building(building.utf8_lossy()), read_routes(routes.utf8_lossy(), [])) catch _ {
    return
  }

  expect plain_text.render(Report(site, Review(site))).contains("unresolved crossing")
}

test "a reader that goes away ends the tool with 141" with scenarios {
  with_tool(example_files, () => {
    process = start_command("hall air")
    process.close_output()
    expect process.wait_for_exit(1m) == 141
  })
}

const duct_in_wall = `{"x": [1000, 15000], "y": [9950, 10350], "z": [3000, 3400]}`

test "a duct that lies in a wall and is listed twice is refused" with scenarios {
  expect run_on([route_json("Supply", [duct_in_wall, duct_in_wall])])
    == refused("air: route Supply: box 2 repeats box 1")
}

test "so is a dogleg whose middle box is listed twice, with or without --json" with scenarios {
  supply = route_json("Supply", [
    `{"x": [1000, 1400], "y": [5000, 9950], "z": [3000, 3400]}`,
    duct_in_wall,
    duct_in_wall,
    `{"x": [14600, 15000], "y": [10350, 15000], "z": [3000, 3400]}`,
  ])
  refusal = refused("air: route Supply: box 3 repeats box 2")
  expect run_on([supply]) == refusal
  expect run_on([supply], arguments: "--json hall air") == refusal
}

test "a repeat is refused far from any wall, in any file, whatever else it's given" with scenarios {
  flow = route_json("Flow", [
    `{"x": [6000, 6100], "y": [1000, 4000], "z": [500, 600]}`,
    `{"x": [6000, 6100], "y": [1000, 4000], "z": [500, 600],`
      + ` "insulation": 40, "maintenance": {"above": 300}, "along": "y"}`,
  ])
  files = example_files + [("water", trade_json("water", [flow]))]
  expect run_with(files, "hall air water") == refused("water: route Flow: box 2 repeats box 1")
}

test "equal boxes in two routes collide" with scenarios {
  boxes: List<Text> = [`{"x": [1000, 1400], "y": [1000, 4000], "z": [3000, 3400]}`]
  stdout = """
    Collisions
      route             collides with     where
      air/Supply box 1  air/Return box 1  x 1000..1400, y 1000..4000, z 3000..3400

    {north_uncut}

    1 collision, 0 cases of blocked access, 0 openings, 0 unresolved crossings

    """
  expect run_on([route_json("Supply", boxes), route_json("Return", boxes)])
    == CommandResult { exit_code: 1, stdout }
}

test "two pipes share no opening behind the end of a beam" with scenarios {
  beams: List<Text> = [`{"name": "B1", "x": [1150, 1300], "y": [2000, 10000], "z": [3000, 3500]}`]
  p = route_json("P", [`{"x": [1000, 1100], "y": [5000, 15000], "z": [3000, 3500]}`])
  q = route_json("Q", [`{"x": [1350, 1450], "y": [5000, 15000], "z": [3000, 3500]}`])
  stdout = """
    {north_heading}
      opening  offset  sill  width  height  for
      North-1     975  2975    150     550  air/P box 1
      North-2    1325  2975    150     550  air/Q box 1

    0 collisions, 0 cases of blocked access, 2 openings, 0 unresolved crossings

    """
  expect run_on([p, q], beams: beams) == CommandResult { stdout }
}

test "a beam that butts against the far face is in the way, but a ledger isn't" with scenarios {
  beams: List<Text> = [
    `{"name": "B1", "x": [1150, 1300], "y": [10300, 18000], "z": [3000, 3500]}`,
    `{"name": "Ledger", "x": [4000, 9000], "y": [9800, 10000], "z": [3500, 3900]}`,
  ]
  p = route_json("P", [`{"x": [1040, 1140], "y": [5000, 15000], "z": [3000, 3500]}`])
  q = route_json("Q", [`{"x": [5000, 5400], "y": [5000, 15000], "z": [3000, 3500]}`])
  stdout = """
    {north_heading}
      opening  offset  sill  width  height  for
      North-1    4975  2975    450     550  air/Q box 1

    Unresolved in wall North (do not cut)
      crossing     offset  sill  width  height  why
      air/P box 1    1015  2975    150     550  would run into beam B1

    0 collisions, 0 cases of blocked access, 1 opening, 1 unresolved crossing

    """
  expect run_on([p, q], beams: beams) == CommandResult { exit_code: 1, stdout }
}
