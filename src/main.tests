// These tests run the real main on a simulated machine. They're about the command as a whole: its
// files, its output and its exit codes. end_to_end/ has a file of such tests for each subject.
import server/scenarios { CommandResult, run_command, start_command, write_file }
import ./end_to_end/helpers { refused, route_json, trade_json }

const hall_file: [u8] = embed "../example/hall.json"
const air_file: [u8] = embed "../example/air.json"
const power_file: [u8] = embed "../example/power.json"
const example_report: [u8] = embed "../example/report.txt"

pub type File = (Text, Text)  // Its name and its text.

pub const example_files: List<File> = [
  ("hall", hall_file.utf8_lossy()),
  ("air", air_file.utf8_lossy()),
  ("power", power_file.utf8_lossy()),
]

fn with_tool(files: [File], scene: fn()) {
  scenarios.run(main, autostart: false, () => {
    for (name, text) in files { write_file(name, text) }
    scene()
  })
}

// Runs the program once, on a machine that has just these files.
pub fn run_with(files: [File], arguments: Str) -> CommandResult {
  var outcome = CommandResult {}
  with_tool(files, () => { outcome = run_command(arguments) })
  outcome
}

test "the example has each kind of finding, and exits with 1" with scenarios {
  expect run_with(example_files, "hall air power")
    == CommandResult { exit_code: 1, stdout: example_report.utf8_lossy() }
}

test "a clear site exits with 0, and its report can be JSON" with scenarios {
  drain = route_json("Drain", [`{"x": [500, 600], "y": [11000, 13000], "z": [400, 550]}`])
  expected = `{"collisions":[],"blocked_access":[],"joints":[],"walls":[`
    + `{"name":"North","along":"x","start":0,"foot":0,"thickness":300,"openings":[`
    + `{"mark":"North-1","dimensions":{"offset":475,"sill":375,"width":150,"height":200},`
    + `"crossings":[{"trade":"water","route":"Drain","first_box":1,"last_box":1}]}],`
    + `"unresolved":[]},`
    + `{"name":"East","along":"y","start":0,"foot":0,"thickness":300,"openings":[],`
    + `"unresolved":[]}]}`
  expect run_with(example_files + [("drain", trade_json("water", [drain]))], "--json hall drain")
    == CommandResult { stdout: expected + "\n" }
}

test "a file that's refused is named, and no report is printed" with scenarios {
  with_tool(example_files, () => {
    expect run_command("hall air gas") == refused("gas: no such file or folder")
    expect run_command("hall air air") == refused("air: two routes of air are named Supply")
    expect run_command("hall").exit_code == 2
  })
}

// Changes one byte of the example, or cuts the file off there.
test "damaged input is refused or reviewed, without a panic" (
  in_building: Bool,
  position: u16,
  new_byte: u8?,
) {
  var building = copy hall_file, routes = copy power_file
  edit damaged = if in_building { building } else { routes }
  at = Int(position) % damaged.size
  if new_byte is some(byte) { damaged[at] = byte } else { damaged.truncate(at) }
  site = Site(read_building(building.utf8_lossy()), read_routes(routes.utf8_lossy(), [])) catch _ {
    return
  }

  expect plain_text.render(Report(site, Review(site))).contains("unresolved crossing")
}

test "a reader that goes away ends the tool with 141" with scenarios {
  with_tool(example_files, () => {
    process = start_command("hall air")
    process.close_output()
    expect process.wait_for_exit(1m) == 141
  })
}
