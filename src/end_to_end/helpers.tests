// Short ways to write the files that a scenario gives the program, and what it prints.
import server/scenarios { CommandResult }
import ../main { File, run_with }

pub const north_heading = "Wall North: 300 mm thick, offsets from x = 0, sills from z = 0"
pub const north_uncut = north_heading + "\n  no openings"

// Routes cross this along y. `extra` is any further fields, as in `"grid": 50`.
pub fn north_wall(extra: Str = "") -> Text {
  object([`"name": "North", "x": [0, 20000], "y": [10000, 10300], "z": [0, 8000]`, extra])
}

// `extra` is any further fields, as in `"insulation": 50`.
pub fn route_json(name: Str, boxes: [Text], extra: Str = "") -> Text {
  object([`"name": "` + name + `"`, extra, list_field("boxes", boxes)])
}

pub fn trade_json(trade: Str, routes: [Text]) -> Text {
  object([`"trade": "` + trade + `"`, list_field("routes", routes)])
}

// Runs the program with the building in the file "hall", the routes in "air", and any more `files`.
pub fn run_on(
  routes: [Text],
  walls: List<Text> = [north_wall()],
  beams: List<Text> = [],
  grid: Int? = none,
  files: List<File> = [],
  arguments: Str = "hall air",
) -> CommandResult {
  hall = object([
    `"clearance": 25, "merge_distance": 200, "edge_distance": 300`,
    grid.map(size => `"grid": ` + "{size}") else "",
    list_field("walls", walls),
    if beams.is_empty() { "" } else { list_field("beams", beams) },
  ])
  run_with(files + [("hall", hall), ("air", trade_json("air", routes))], arguments)
}

pub fn refused(message: Str) -> CommandResult {
  CommandResult { exit_code: 2, stderr: "ducts: {message}\n" }
}

// An empty text stands for a field that's left out.
fn object(fields: [Text]) -> Text { `{` + fields.filter(field => field != "").join(", ") + `}` }

fn list_field(name: Str, items: [Text]) -> Text { `"` + name + `": [` + items.join(", ") + "]" }
