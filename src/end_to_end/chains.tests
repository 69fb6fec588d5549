// Routes that are refused because their boxes don't make a chain.
import server/scenarios
import ../main { example_files, run_with }
import ./helpers { refused, route_json, run_on, trade_json }

test "a route is refused if two of its boxes share only an edge" with scenarios {
  supply = route_json("S", [
    `{"x": [1000, 1400], "y": [0, 4000], "z": [3000, 3500]}`,
    `{"x": [1400, 1800], "y": [4000, 8000], "z": [3000, 3500]}`,
  ])
  expect run_on([supply]) == refused("air: route S: box 2 isn't joined to box 1")
}

const duct_in_wall = `{"x": [1000, 15000], "y": [9950, 10350], "z": [3000, 3400]}`

test "a duct that lies in a wall and is listed twice is refused" with scenarios {
  expect run_on([route_json("Supply", [duct_in_wall, duct_in_wall])])
    == refused("air: route Supply: box 2 repeats box 1")
}

test "a dogleg that lists its middle box twice is refused, also with --json" with scenarios {
  supply = route_json("Supply", [
    `{"x": [1000, 1400], "y": [5000, 9950], "z": [3000, 3400]}`,
    duct_in_wall,
    duct_in_wall,
    `{"x": [14600, 15000], "y": [10350, 15000], "z": [3000, 3400]}`,
  ])
  refusal = refused("air: route Supply: box 3 repeats box 2")
  expect run_on([supply]) == refusal
  expect run_on([supply], arguments: "--json hall air") == refusal
}

test "a repeat is refused far from any wall, in any file, whatever else it's given" with scenarios {
  flow = route_json("Flow", [
    `{"x": [6000, 6100], "y": [1000, 4000], "z": [500, 600]}`,
    `{"x": [6000, 6100], "y": [1000, 4000], "z": [500, 600],`
      + ` "insulation": 40, "maintenance": {"above": 300}, "along": "y"}`,
  ])
  files = example_files + [("water", trade_json("water", [flow]))]
  expect run_with(files, "hall air water") == refused("water: route Flow: box 2 repeats box 1")
}
