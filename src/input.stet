// Reads the building's file and the trades' files, and refuses what doesn't make sense.
import json { Json }
import ./building { Beam, Building, Grid, Wall }
import ./geometry { Axis, Cuboid, Distance, Span, max_millimeters }
import ./joint_rules
import ./joints { find_joints }
import ./routes { Margins, Route, Segment }
import ./site { Site }

pub data Invalid { message: Text }

type Name = Text where is_name(it), "can't be blank or have control characters"
type Coordinate = Int where -max_millimeters <= it <= max_millimeters

type Ends = (Coordinate, Coordinate)
  where it.0 < it.1, "must go from a lower number to a higher one"

type Chain = List<SegmentEntry> where it.size > 0, "can't be empty"

data BuildingFile {
  clearance: Distance,
  merge_distance: Distance,
  edge_distance: Distance,
  grid: Grid = 1,
  walls: List<WallEntry>,
  beams: List<BeamEntry> = [],
}

data WallEntry {
  name: Name,
  x: Ends,
  y: Ends,
  z: Ends,
  edge_distance: Distance?,
  allows_openings: Bool = true,
  grid: Grid??,  // This tells a null, which is refused, from a missing field.
}

data BeamEntry { name: Name, x: Ends, y: Ends, z: Ends }

data TradeFile { trade: Name, routes: List<RouteEntry> }

data RouteEntry {
  name: Name,
  joins: List<Name> = [],
  insulation: Distance = 0,
  maintenance: MarginsEntry = MarginsEntry {},
  boxes: Chain,
}

data SegmentEntry {
  x: Ends,
  y: Ends,
  z: Ends,
  insulation: Distance?,
  maintenance: MarginsEntry?,
  along: Axis?,
}

data MarginsEntry {
  all: Distance = 0,
  west: Distance? = none,
  east: Distance? = none,
  south: Distance? = none,
  north: Distance? = none,
  below: Distance? = none,
  above: Distance? = none,
}

BuildingFile is Json
TradeFile is Json

fn is_name(text: Str) -> Bool {
  not text.is_blank() and not text.chars.any(char => char.is_unsafe_to_print())
}

pub fn read_building(text: Str) -> Building {
  file = decode<BuildingFile>(text)
  check_names("walls", file.walls.map(wall => wall.name))
  check_names("beams", file.beams.map(beam => beam.name))
  Building {
    walls: file.walls.map(wall => wall.to_wall(file.edge_distance, file.grid)),
    beams: file.beams.map(beam => Beam { name: beam.name, box: to_cuboid(beam.x, beam.y, beam.z) }),
    clearance: file.clearance,
    merge_distance: file.merge_distance,
  }
}

// A trade may submit several files, so a name is also checked against the `earlier` files' routes.
pub fn read_routes(text: Str, earlier: [Route]) -> List<Route> {
  // A route with a gap could reach both faces of a wall without going through it.
  claim if succeeds {
    every route in result { route.is_chain() }
  }

  claim if succeeds {
    every route in result { route.has_no_repeats() }
  }

  file = decode<TradeFile>(text)
  taken: List<Text> =
    earlier.filter_map(route => if route.trade == file.trade { route.name } else { none })
  check_names("routes of {file.trade}", taken + file.routes.map(route => route.name))
  file.routes.map(route => route.to_route(file.trade))
}

// A main may be in a later file, so this has to wait until they're all read.
pub fn check_joins(site: Site, branch: Size) {
  claim succeeds == joint_rules.has_sound_joins(site, branch)

  route = site.routes[branch]
  reached = Set.of(find_joints(site, branch).map(joint => site.routes[joint.main].name))
  var seen = Set<Text>()
  for at, name in route.joins {
    invariant every one: Text { seen.has(one) == route.joins[..at].has(one) }
    invariant route.joins[..at].all_distinct(one => one)
    invariant every one in route.joins[..at] { reached.has(one) }

    if seen.has(name) {
      fail Invalid { message: "route {route.name}: joins {name} twice" }
    }

    if not reached.has(name) {
      fail Invalid { message: "route {route.name}: {why_no_joint(site, route, name)}" }
    }

    seen.add(name)
  }
}

fn why_no_joint(site: Site, branch: Route, main: Str) -> Text {
  if main == branch.name { return "joins itself" }
  exists = site.routes.any(route => route.trade == branch.trade and route.name == main)
  if exists { "doesn't end at {main}" } else { "{branch.trade} has no route {main}" }
}

fn decode<T: Json + Owned>(text: Str) -> T {
  json.decode_strict<T>(text) catch e { fail Invalid { message: "{e}" } }
}

fn check_names(things: Str, names: [Text]) {
  var seen = Set<Text>()
  for name in names {
    if seen.has(name) { fail Invalid { message: "two {things} are named {name}" } }
    seen.add(name)
  }
}

fn to_cuboid(x: Ends, y: Ends, z: Ends) -> Cuboid {
  Cuboid { x: Span(x.0, x.1), y: Span(y.0, y.1), z: Span(z.0, z.1) }
}

fn WallEntry.to_wall(self, usual_edge_distance: Distance, usual_grid: Grid) -> Wall {
  box = to_cuboid(@x, @y, @z)
  if box.x.length() == box.y.length() {
    fail Invalid { message: "wall {@name} is as thick as it's long. List a column among the beams" }
  }

  grid = match @grid {
    none => usual_grid
    some(given) => given else fail Invalid { message: "wall {@name}: grid can't be null" }
  }

  Wall {
    name: @name,
    box,
    edge_distance: @edge_distance else usual_edge_distance,
    allows_openings: @allows_openings,
    grid,
  }
}

fn RouteEntry.to_route(self, trade: Str) -> Route {
  claim if succeeds { result.is_chain() and result.has_no_repeats() }

  segments = @boxes.map(box => box.to_segment(self))
  route = Route { trade, name: @name, segments, joins: @joins }
  flaw = route.first_flaw() else return route
  message = match flaw {
    :gap(at) => "route {@name}: box {at + 1} isn't joined to box {at}"
    :repeat(at) => "route {@name}: box {at + 1} repeats box {at}"
  }

  fail Invalid { message }
}

fn SegmentEntry.to_segment(self, route: RouteEntry) -> Segment {
  Segment {
    bare: to_cuboid(@x, @y, @z),
    insulation: @insulation else route.insulation,
    maintenance: (@maintenance else route.maintenance).to_margins(),
    along: @along,
  }
}

fn MarginsEntry.to_margins(self) -> Margins {
  Margins {
    west: @west else @all,
    east: @east else @all,
    south: @south else @all,
    north: @north else @all,
    below: @below else @all,
    above: @above else @all,
  }
}
