// These tests run the real main on a simulated machine.
import server/scenarios { CommandResult, run_command, start_command, write_file }

const hall_file: [u8] = embed "../example/hall.json"
const air_file: [u8] = embed "../example/air.json"
const power_file: [u8] = embed "../example/power.json"
const example_report: [u8] = embed "../example/report.txt"

const drain_file = `{"trade": "water", "routes": [{"name": "Drain", "boxes": [`
  + `{"x": [500, 600], "y": [11000, 13000], "z": [400, 550]}]}]}`

fn with_tool(scene: fn()) {
  scenarios.run(main, autostart: false, () => {
    write_file("hall", hall_file)
    write_file("air", air_file)
    write_file("power", power_file)
    write_file("drain", drain_file)
    scene()
  })
}

fn refused(message: Str) -> CommandResult {
  CommandResult { exit_code: 2, stderr: "ducts: {message}\n" }
}

test "the example has each kind of finding, and exits with 1" with scenarios {
  with_tool(() => {
    expect run_command("hall air power")
      == CommandResult { exit_code: 1, stdout: example_report.utf8_lossy() }
  })
}

test "a clear site exits with 0, and its report can be JSON" with scenarios {
  expected = `{"collisions":[],"blocked_access":[],"walls":[`
    + `{"name":"North","along":"x","start":0,"foot":0,"thickness":300,"openings":[`
    + `{"mark":"North-1","dimensions":{"offset":475,"sill":375,"width":150,"height":200},`
    + `"crossings":[{"trade":"water","route":"Drain","first_box":1,"last_box":1}]}],`
    + `"unresolved":[]},`
    + `{"name":"East","along":"y","start":0,"foot":0,"thickness":300,"openings":[],`
    + `"unresolved":[]}]}`
  with_tool(() => {
    expect run_command("--json hall drain") == CommandResult { stdout: expected + "\n" }
  })
}

test "a file that's refused is named, and no report is printed" with scenarios {
  with_tool(() => {
    expect run_command("hall air gas") == refused("gas: no such file or folder")
    expect run_command("hall air air") == refused("air: two routes of air are named Supply")
    expect run_command("hall").exit_code == 2
  })
}

// Changes one byte of the example, or cuts the file off there.
test "damaged input is refused or reviewed, without a panic" (
  in_building: Bool,
  position: u16,
  new_byte: u8?,
) {
  var building = copy hall_file, routes = copy power_file
  edit damaged = if in_building { building } else { routes }
  at = Int(position) % damaged.size
  if new_byte is some(byte) { damaged[at] = byte } else { damaged.truncate(at) }
  site = Site(read_building(building.utf8_lossy()), read_routes(routes.utf8_lossy(), [])) catch _ {
    return
  }

  expect plain_text.render(Report(site, Review(site))).contains("unresolved crossing")
}

test "a reader that goes away ends the tool with 141" with scenarios {
  with_tool(() => {
    process = start_command("hall air")
    process.close_output()
    expect process.wait_for_exit(1m) == 141
  })
}
