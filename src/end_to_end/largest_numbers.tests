// Arithmetic is checked at run time, so these try the largest numbers that the input may have.
import server/scenarios
import ../main { run_with }
import ./helpers { route_json, run_on }

// Puts the largest number that's accepted in place of each M.
fn enlarged(text: Str) -> Text { text.replace("M", "1000000000000000") }

test "the largest numbers that are accepted overflow nothing" with scenarios {
  building = `{"clearance": M, "merge_distance": M, "edge_distance": M,`
    + ` "walls": [{"name": "W", "x": [-M, M], "y": [0, M], "z": [-M, M]}]}`
  trade = `{"trade": "air", "routes": [{"name": "A", "insulation": M, "maintenance": {"all": M},`
    + ` "boxes": [{"x": [-M, M], "y": [-M, M], "z": [-M, M]}]}]}`
  dimensions = `{"offset":-2000000000000000,"sill":-2000000000000000,`
    + `"width":6000000000000000,"height":6000000000000000}`
  outcome = run_with([("hall", enlarged(building)), ("air", enlarged(trade))], "--json hall air")
  expect outcome.exit_code == 1 and outcome.stdout.contains(dimensions)
}

test "the largest numbers that are accepted don't overflow a zone" with scenarios {
  sizes = `"insulation": M, "maintenance": {"all": M}`
  trunk = route_json("A", [`{"x": [-M, 0], "y": [-M, M], "z": [-M, M]}`], sizes)
  drop = route_json(
    "B",
    [`{"x": [0, M], "y": [-M, M], "z": [-M, M], "along": "x"}`],
    `"joins": ["A"], ` + sizes,
  )
  outcome = run_on([trunk, drop].map(one => enlarged(one)), walls: [])
  expect outcome.exit_code == 0
  expect outcome.stdout.contains("y -5000000000000000..5000000000000000")
}

test "the largest numbers that are accepted don't overflow on a grid" with scenarios {
  building = `{"clearance": M, "merge_distance": M, "edge_distance": M, "grid": M,`
    + ` "walls": [{"name": "W", "x": [-999999999999999, M], "y": [0, M], "z": [-M, M]}]}`
  trade = `{"trade": "air", "routes": [{"name": "A", "insulation": M,`
    + ` "boxes": [{"x": [-M, M], "y": [-M, M], "z": [-M, M]}]}]}`
  dimensions = `{"offset":-3000000000000000,"sill":-2000000000000000,`
    + `"width":7000000000000000,"height":6000000000000000}`
  outcome = run_with([("hall", enlarged(building)), ("air", enlarged(trade))], "--json hall air")
  expect outcome.exit_code == 1 and outcome.stdout.contains(dimensions)
}
