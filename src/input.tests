import random { Rng }
import ./random_sites { random_site, site_count }
import ./review { Review }
import ./samples { bare_route, cuboid, hall, route_of }

const building_text = `{"clearance": 1, "merge_distance": 2, "edge_distance": 3, "walls": [`
  + `{"name": "W1", "x": [0, 90], "y": [0, 2], "z": [0, 30]},`
  + `{"name": "W2", "x": [0, 2], "y": [2, 50], "z": [0, 30],`
  + ` "edge_distance": 0, "allows_openings": false}],`
  + `"beams": [{"name": "B", "x": [-1, 2], "y": [3, 4], "z": [5, 6]}]}`

const trade_text = `{"trade": "air", "routes": [`
  + `{"name": "A", "insulation": 5, "maintenance": {"all": 9, "below": 0}, "boxes": [`
  + `{"x": [0, 10], "y": [0, 2], "z": [0, 3]},`
  + `{"x": [10, 20], "y": [0, 2], "z": [0, 3], "insulation": 0, "along": "y",`
  + ` "maintenance": {"west": 1, "east": 2, "south": 3, "north": 4, "above": 6}}]}]}`

fn building_error(from: Str, to: Str) -> Text {
  _ = read_building(building_text.replace(from, to)) catch e { return e.message }
  "accepted"
}

fn routes_error(text: Str) -> Text {
  _ = read_routes(text, []) catch e { return e.message }
  "accepted"
}

fn trade_error(from: Str, to: Str) -> Text { routes_error(trade_text.replace(from, to)) }

test "a wall takes the building's edge distance, unless it has its own" {
  expect read_building(building_text) == Building {
    walls: [
      Wall { name: "W1", box: cuboid((0, 90), (0, 2), (0, 30)), edge_distance: 3 },
      Wall {
        name: "W2",
        box: cuboid((0, 2), (2, 50), (0, 30)),
        edge_distance: 0,
        allows_openings: false,
      },
    ],
    beams: [Beam { name: "B", box: cuboid((-1, 2), (3, 4), (5, 6)) }],
    clearance: 1,
    merge_distance: 2,
  }
}

fn with_grids(of_building: Str?, of_wall: Str?) -> Text {
  var text = copy building_text
  if of_building is some(grid) {
    text = text.replace(`"walls"`, `"grid": ` + grid + `, "walls"`)
  }

  if of_wall is some(grid) { text = text.replace(`"W2"`, `"W2", "grid": ` + grid) }
  text
}

fn grids_in(text: Str) -> List<Int> { read_building(text).walls.map(wall => Int(wall.grid)) }

test "a wall takes its own grid, or else the building's, or else 1" {
  expect grids_in(with_grids(none, none)) == [1, 1]
  expect grids_in(with_grids("100", none)) == [100, 100]
  expect grids_in(with_grids("100", "1")) == [100, 1]
  expect grids_in(with_grids(none, "1000000000000000")) == [1, 1_000_000_000_000_000]
}

test "a grid that isn't a whole number from 1 to 10^15 is refused by its name" {
  (grid, why) = each(
    ("0", "must be 1 to 1000000000000000"),
    ("-100", "must be 1 to 1000000000000000"),
    ("1000000000000001", "must be 1 to 1000000000000000"),
    ("99999999999999999999", "is out of range"),
    ("12.5", "must be a whole number"),
    (`"100"`, "must be a whole number"),
    ("100.0", "must be a whole number, without a point"),
    ("1e2", "can't have an exponent"),
  )
  expect read_building(with_grids(grid, "100")) fails Invalid { message: `"grid": ` + why }
  expect read_building(with_grids("100", grid)) fails Invalid { message: `"walls[1].grid": ` + why }
}

test "a grid that's null is refused, in the building or in a wall" {
  expect read_building(with_grids("null", none)) fails Invalid { message: `"grid": is null` }
  expect read_building(with_grids("100", "null")) fails Invalid {
    message: "wall W2: grid can't be null",
  }
}

test "a box takes its route's insulation and maintenance space, unless it has its own" {
  plain = Segment {
    bare: cuboid((0, 10), (0, 2), (0, 3)),
    insulation: 5,
    maintenance: Margins { west: 9, east: 9, south: 9, north: 9, above: 9 },
  }

  special = Segment {
    bare: cuboid((10, 20), (0, 2), (0, 3)),
    maintenance: Margins { west: 1, east: 2, south: 3, north: 4, above: 6 },
    along: :y,
  }

  expect read_routes(trade_text, [])
    == [Route { trade: "air", name: "A", segments: [plain, special] }]
}

test "a route's name is unique within its trade, across files" {
  earlier = read_routes(trade_text, [])
  expect read_routes(trade_text, earlier) fails Invalid { message: "two routes of air are named A" }
  expect read_routes(trade_text.replace("air", "water"), earlier).size == 1
}

test "mistakes in the building are refused" {
  expect building_error("W2", "W1") == "two walls are named W1"
  expect building_error("[0, 90]", "[0, 2]")
    == "wall W1 is as thick as it's long. List a column among the beams"
  expect building_error(`"clearance": 1,`, "") == `"clearance": is needed`
  expect building_error("[5, 6]", each("[5, 5]", "[6, 5]"))
    == `"beams[0].z": must go from a lower number to a higher one`
  expect building_error("W1", each(" ", `W\u001b`))
    == `"walls[0].name": can't be blank or have control characters`
}

test "mistakes in a route are refused" {
  expect trade_error("[10, 20]", "[11, 20]") == "route A: box 2 isn't joined to box 1"
  expect trade_error(": 5", each(": -1", ": 1000000000000001"))
    == `"routes[0].insulation": must be 0 to 1000000000000000`
  expect trade_error("below", "beneath")
    == `"routes[0].maintenance": line 1: the name at column 86 isn't allowed here`
  expect read_routes(`{"trade": "air", "routes": [{"name": "A", "boxes": []}]}`, []) fails Invalid {
    message: `"routes[0].boxes": can't be empty`,
  }
}

test "`joins` is a list of names, which may be empty" {
  joining = trade_text.replace(`"boxes"`, `"joins": NAMES, "boxes"`)
  expect read_routes(joining.replace("NAMES", `["C", "B"]`), [])[0].joins == ["C", "B"]
  expect read_routes(joining.replace("NAMES", "[]"), []) == read_routes(trade_text, [])
  expect routes_error(joining.replace("NAMES", `["B", " "]`))
    == `"routes[0].joins[1]": can't be blank or have control characters`
}

fn object(fields: [(Text, Text)]) -> Text {
  `{` + fields.map(((name, value)) => `"` + name + `": ` + value).join(", ") + `}`
}

fn array(items: [Text]) -> Text { "[" + items.join(", ") + "]" }

fn box_object(box: Cuboid, take fields: List<(Text, Text)>) -> Text {
  for (name, span) in [("x", box.x), ("y", box.y), ("z", box.z)] {
    fields.push((name, "[{span.low}, {span.high}]"))
  }

  object(fields)
}

fn building_object(building: Building) -> Text {
  walls = building.walls.map(wall => box_object(wall.box, [
    ("name", json.encode(wall.name)),
    ("edge_distance", "{wall.edge_distance}"),
    ("allows_openings", "{wall.allows_openings}"),
    ("grid", "{wall.grid}"),
  ]))
  beams = building.beams.map(beam => box_object(beam.box, [("name", json.encode(beam.name))]))
  object([
    ("clearance", "{building.clearance}"),
    ("merge_distance", "{building.merge_distance}"),
    ("edge_distance", "99"),
    ("walls", array(walls)),
    ("beams", array(beams)),
  ])
}

fn segment_object(segment: Segment) -> Text {
  Margins { west, east, south, north, below, above } = segment.maintenance
  maintenance = object([
    ("west", "{west}"),
    ("east", "{east}"),
    ("south", "{south}"),
    ("north", "{north}"),
    ("below", "{below}"),
    ("above", "{above}"),
  ])
  var fields: List<(Text, Text)> = [
    ("insulation", "{segment.insulation}"),
    ("maintenance", maintenance),
  ]
  if segment.along is some(axis) { fields.push(("along", `"` + axis.name + `"`)) }
  box_object(segment.bare, fields)
}

fn trade_object(routes: [Route]) -> Text {
  entries = routes.map(route => object([
    ("name", json.encode(route.name)),
    ("joins", json.encode(route.joins)),
    ("boxes", array(route.segments.map(segment_object))),
  ]))
  object([("trade", `"air"`), ("routes", array(entries))])
}

test "a random site that's written out reads back the same, once its repeats are taken out" {
  site = random_site(each(0..site_count))
  expect read_building(building_object(site.building)) == site.building

  var routes = copy site.routes
  for edit route in routes {
    while route.first_flaw() is some(:repeat(at)) {
      expect route.segments[at].bare == route.segments[at - 1].bare
      expect routes_error(trade_object([route]))
        == "route {route.name}: box {at + 1} repeats box {at}"
      route.segments.remove(at)
    }
  }

  expect read_routes(trade_object(routes), []) == routes
}

test "a duct that lies in a wall never passes, however often each of its boxes is listed" {
  var rng = random.new(each(0..300))
  ends = rng.sample([1000, 3000, 5000, 7000, 9000], rng.between(2, 4)).sorted()
  (start, end) = (ends[0], ends[ends.size - 1])
  var boxes = List.filled_by(ends.size - 1, at => {
    cuboid((ends[at], ends[at + 1]), (-100, 300), (2000, 2300))
  })

  // With both of these legs, it's a dogleg.
  if rng.chance(0.5) {
    boxes.insert(0, cuboid((start, start + 400), (-3000, -100), (2000, 2300)))
  }

  if rng.chance(0.5) {
    boxes.push(cuboid((end - 400, end), (300, 3000), (2000, 2300)))
  }

  listed = boxes.flat_map(box => List.filled(rng.between(1, 3), box))
  routes = read_routes(trade_object([bare_route(listed)]), []) catch _ {
    expect listed != boxes
    return
  }

  expect not Review(hall(routes)).is_clear()
}

// Only its `ends` on `axis` tell its box from another's. The rest of it is drawn at random.
fn random_piece(axis: Axis, ends: (Int, Int), edit rng: Rng) -> Segment {
  sides = Axis.all.map(side => if side == axis { ends } else { (0, 9) })
  Segment {
    bare: cuboid(sides[0], sides[1], sides[2]),
    insulation: rng.below(2),
    maintenance: Margins { above: rng.below(2) },
    along: if rng.chance(0.5) { rng.choice(Axis.all) } else { none },
  }
}

// With so few places, boxes often repeat, nearly repeat, repeat one farther back or leave a gap.
test "a route is refused at its earliest repeat or gap, and is otherwise read as it is" {
  var rng = random.new(each(0..1000))
  axis = Axis.all[rng.below(3)]
  places = [(0, 1), (0, 2), (0, 3), (1, 2), (1, 3), (2, 3)]
  ends = List.filled_by(rng.between(1, 7), _ => places[rng.below(places.size)])
  route = route_of(ends.map(pair => random_piece(axis, pair, edit rng)))

  var faults = List<Text>()
  for at in 1..ends.size {
    if ends[at] == ends[at - 1] { faults.push("box {at + 1} repeats box {at}") }
    if ends[at].0 > ends[at - 1].1 or ends[at].1 < ends[at - 1].0 {
      faults.push("box {at + 1} isn't joined to box {at}")
    }
  }

  routes = read_routes(trade_object([route]), []) catch e {
    expect faults.first() is some(earliest) and e.message == "route A: {earliest}"
    return
  }

  expect faults.is_empty() and routes == [route]
}
