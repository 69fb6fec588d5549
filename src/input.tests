import ./model { random_site, site_count }
import ./samples { cuboid }

const building_text = `{"clearance": 1, "merge_distance": 2, "edge_distance": 3, "walls": [`
  + `{"name": "W1", "x": [0, 90], "y": [0, 2], "z": [0, 30]},`
  + `{"name": "W2", "x": [0, 2], "y": [2, 50], "z": [0, 30],`
  + ` "edge_distance": 0, "allows_openings": false}],`
  + `"beams": [{"name": "B", "x": [-1, 2], "y": [3, 4], "z": [5, 6]}]}`

const trade_text = `{"trade": "air", "routes": [`
  + `{"name": "A", "insulation": 5, "maintenance": {"all": 9, "below": 0}, "boxes": [`
  + `{"x": [0, 10], "y": [0, 2], "z": [0, 3]},`
  + `{"x": [10, 20], "y": [0, 2], "z": [0, 3], "insulation": 0, "along": "y",`
  + ` "maintenance": {"west": 1, "east": 2, "south": 3, "north": 4, "above": 6}}]}]}`

fn building_error(from: Str, to: Str) -> Text {
  _ = read_building(building_text.replace(from, to)) catch e { return e.message }
  "accepted"
}

fn trade_error(from: Str, to: Str) -> Text {
  _ = read_routes(trade_text.replace(from, to), []) catch e { return e.message }
  "accepted"
}

test "a wall takes the building's edge distance, unless it has its own" {
  expect read_building(building_text) == Building {
    walls: [
      Wall { name: "W1", box: cuboid((0, 90), (0, 2), (0, 30)), edge_distance: 3 },
      Wall {
        name: "W2",
        box: cuboid((0, 2), (2, 50), (0, 30)),
        edge_distance: 0,
        allows_openings: false,
      },
    ],
    beams: [Beam { name: "B", box: cuboid((-1, 2), (3, 4), (5, 6)) }],
    clearance: 1,
    merge_distance: 2,
  }
}

test "a box takes its route's insulation and maintenance space, unless it has its own" {
  plain = Segment {
    bare: cuboid((0, 10), (0, 2), (0, 3)),
    insulation: 5,
    maintenance: Margins { west: 9, east: 9, south: 9, north: 9, above: 9 },
  }

  special = Segment {
    bare: cuboid((10, 20), (0, 2), (0, 3)),
    maintenance: Margins { west: 1, east: 2, south: 3, north: 4, above: 6 },
    along: :y,
  }

  expect read_routes(trade_text, [])
    == [Route { trade: "air", name: "A", segments: [plain, special] }]
}

test "a route's name is unique within its trade, across files" {
  earlier = read_routes(trade_text, [])
  expect read_routes(trade_text, earlier) fails Invalid { message: "two routes of air are named A" }
  expect read_routes(trade_text.replace("air", "water"), earlier).size == 1
}

test "mistakes in the building are refused" {
  expect building_error("W2", "W1") == "two walls are named W1"
  expect building_error("[0, 90]", "[0, 2]")
    == "wall W1 is as thick as it's long. List a column among the beams"
  expect building_error(`"clearance": 1,`, "") == `"clearance": is needed`
  expect building_error("[5, 6]", each("[5, 5]", "[6, 5]"))
    == `"beams[0].z": must go from a lower number to a higher one`
  expect building_error("W1", each(" ", `W\u001b`))
    == `"walls[0].name": can't be blank or have control characters`
}

test "mistakes in a route are refused" {
  expect trade_error("[10, 20]", "[11, 20]") == "route A: box 2 isn't joined to box 1"
  expect trade_error(": 5", each(": -1", ": 1000000000000001"))
    == `"routes[0].insulation": must be 0 to 1000000000000000`
  expect trade_error("below", "beneath")
    == `"routes[0].maintenance": line 1: the name at column 86 isn't allowed here`
  expect read_routes(`{"trade": "air", "routes": [{"name": "A", "boxes": []}]}`, []) fails Invalid {
    message: `"routes[0].boxes": can't be empty`,
  }
}

fn object(fields: [(Text, Text)]) -> Text {
  `{` + fields.map(((name, value)) => `"` + name + `": ` + value).join(", ") + `}`
}

fn array(items: [Text]) -> Text { "[" + items.join(", ") + "]" }

fn box_object(box: Cuboid, take fields: List<(Text, Text)>) -> Text {
  for (name, span) in [("x", box.x), ("y", box.y), ("z", box.z)] {
    fields.push((name, "[{span.low}, {span.high}]"))
  }

  object(fields)
}

fn building_object(building: Building) -> Text {
  walls = building.walls.map(wall => box_object(wall.box, [
    ("name", json.encode(wall.name)),
    ("edge_distance", "{wall.edge_distance}"),
    ("allows_openings", "{wall.allows_openings}"),
  ]))
  beams = building.beams.map(beam => box_object(beam.box, [("name", json.encode(beam.name))]))
  object([
    ("clearance", "{building.clearance}"),
    ("merge_distance", "{building.merge_distance}"),
    ("edge_distance", "99"),
    ("walls", array(walls)),
    ("beams", array(beams)),
  ])
}

fn segment_object(segment: Segment) -> Text {
  Margins { west, east, south, north, below, above } = segment.maintenance
  maintenance = object([
    ("west", "{west}"),
    ("east", "{east}"),
    ("south", "{south}"),
    ("north", "{north}"),
    ("below", "{below}"),
    ("above", "{above}"),
  ])
  var fields: List<(Text, Text)> = [
    ("insulation", "{segment.insulation}"),
    ("maintenance", maintenance),
  ]
  if segment.along is some(axis) { fields.push(("along", `"` + axis.name + `"`)) }
  box_object(segment.bare, fields)
}

test "a random site that's written out reads back the same" {
  site = random_site(each(0..site_count))
  expect read_building(building_object(site.building)) == site.building

  routes = site.routes.map(route => object([
    ("name", json.encode(route.name)),
    ("boxes", array(route.segments.map(segment_object))),
  ]))
  expect read_routes(object([("trade", `"air"`), ("routes", array(routes))]), []) == site.routes
}
