import ./geometry { Cuboid }
import ./routes { Margins }
import ./samples { cuboid, duct, hall, named }

fn bare_segments(boxes: [Cuboid]) -> List<Segment> { boxes.map(bare => Segment { bare }) }

// Its boxes meet at y = 2000 and y = 3000, and its east side is at x = 1400.
fn main_duct() -> Route {
  named("Main", bare_segments([duct((1000, 2000)), duct((2000, 3000)), duct((3000, 9000))]))
}

fn stub(x: (Int, Int), y: (Int, Int) = (4000, 4100)) -> Segment {
  Segment { bare: cuboid(x, y, (2100, 2200)) }
}

fn joints_of(segments: [Segment], main: Route = main_duct()) -> List<Joint> {
  find_joints(hall([main, named("Drop", segments, ["Main"])]), 1)
}

// Gives each joint as its end box, and the first and last of its row.
fn rows_of(segments: [Segment], main: Route = main_duct()) -> List<(Int, Int, Int)> {
  joints_of(segments, main).map(joint => (joint.end.at, joint.row.first, joint.row.last))
}

test "a branch ends at a main that it touches or enters, as far as the other face" {
  expect rows_of([stub((each(1400, 1399, 1000), 3000))]) == [(0, 2, 2)]
  expect rows_of([stub((0, each(1000, 1001, 1400)))]) == [(0, 2, 2)]
}

test "a branch that stops short, goes through or stays inside has no joint, however insulated" {
  x = each((1401, 3000), (999, 3000), (1000, 1400), (1100, 1300))
  expect rows_of([Segment { ..stub(x), insulation: each(0, 200) }]).is_empty()
}

test "a branch that only shares an edge with its main, or runs beside it, has no joint" {
  expect rows_of([stub((1400, 3000), (9000, 9100))]).is_empty()
  expect rows_of([stub((1400, 1500), (8000, 9500))]).is_empty()
}

test "a short, wide box needs `along` to end at a main" {
  collar = stub((1400, 1450))
  expect rows_of([collar]).is_empty()
  expect rows_of([Segment { ..collar, along: :x }]) == [(0, 2, 2)]
}

test "only the first and last boxes count, and each has its own joint" {
  (out, back) = (stub((1400, 3000), (1500, 1600)), stub((1400, 3000)))
  across = stub((2900, 3000), (1600, 4000))
  expect rows_of([out, across, back]) == [(0, 0, 0), (2, 2, 2)]
  expect rows_of([across, back, stub((2900, 3000), (4100, 5000))]).is_empty()
}

test "a joint takes a whole row of the main's boxes, and a break in the row makes two joints" {
  wide = stub((1400, 5000), (1900, 3100))
  expect rows_of([wide]) == [(0, 0, 2)]

  var bent = main_duct()
  bent.segments[1].bare.x.high = 1399
  expect rows_of([wide], bent) == [(0, 0, 0), (0, 2, 2)]
}

test "a route has joints only with the mains that it names, in its own trade" {
  expect rows_of([stub((1400, 3000))], Route { ..main_duct(), name: "Other" }).is_empty()
  expect rows_of([stub((1400, 3000))], Route { ..main_duct(), trade: "water" }).is_empty()
}

test "a zone grows by both boxes' insulation and largest margins, box by box" {
  var main = main_duct()
  main.segments[0].insulation = 10
  main.segments[1].maintenance = Margins { west: 200, above: 100 }
  end = Segment {
    ..stub((1350, 3000), (1600, 2050)),
    insulation: 1,
    maintenance: Margins { below: 2 },
  }

  expect joints_of([end], main).map(joint => joint.zone)
    == [Zone { x: (1147, 1603), y: (1587, 2253), z: (1897, 2403) }]
}

test "the zone of two bare boxes that share a face is flat" {
  expect joints_of([stub((1400, 3000))]).map(joint => joint.zone)
    == [Zone { x: (1400, 1400), y: (4000, 4100), z: (2100, 2200) }]
}
