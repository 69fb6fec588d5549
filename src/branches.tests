// What a joint excuses in a whole review, including the limits that README.md gives for branches.
import ./geometry { Distance }
import ./review { Review }
import ./routes { Margins, Route, Segment }
import ./samples { cuboid, duct, hall, named }
import ./site { SegmentId }

// Its east side is at x = 1400.
fn serviced_main(maintenance: Margins) -> Route {
  named("Main", [Segment { bare: duct((1000, 9000)), maintenance }])
}

fn pipe(x: (Int, Int), y: (Int, Int), insulation: Distance = 0) -> Segment {
  Segment { bare: cuboid(x, y, (2100, 2200)), insulation }
}

test "a branch may run along its main as far as the zone's face, which any margin sets" {
  main = serviced_main(Margins { east: 200, above: 900 })
  end = each(5000, 5001)
  turning =
    named("Drop", [pipe((1400, 1600), (4000, 4100)), pipe((1500, 1600), (4100, end))], ["Main"])
  expect Review(hall([main, turning])).is_clear() == (end == 5000)
}

test "two branches' insulation may overlap in a zone, but not the branches themselves" {
  start = each(4100, 4099)
  one = named("One", [pipe((1400, 1700), (4000, 4100), 50)], ["Main"])
  other = named("Other", [pipe((1400, 3000), (start, 4200), 50)], ["Main"])
  site = hall([serviced_main(Margins { east: 500 }), one, other])
  expect Review(site).is_clear() == (start == 4100)
}

test "two zones don't add up to excuse what neither holds alone" {
  (out, back) = (pipe((1400, 1600), (4000, 4100)), pipe((1400, 1600), (4600, 4700)))
  bypass = named("Bypass", [out, pipe((1500, 1600), (4100, 4600)), back], ["Main"])
  review = Review(hall([serviced_main(Margins { east: 300 }), bypass]))
  expect review.joints.map(joint => joint.zone.y) == [(3700, 4400), (4300, 5000)]
  expect review.clashes.map(clash => (clash.kind, clash.obstacle))
    == [(:blocked_access, :segment(SegmentId { route: 1, at: 1 }))]
}

test "an end box may lie lengthwise in its main, and its zone is then as long" {
  inner = named("Inner", [pipe((1100, 1200), (2000, 9500))], ["Main"])
  review = Review(hall([serviced_main(Margins {}), inner]))
  expect review.is_clear() and review.joints.map(joint => joint.zone.y) == [(2000, 9000)]
}

test "a branch of two boxes may go right through its main, and has a joint for each" {
  halves = [pipe((0, 1200), (4000, 4100)), pipe((1200, 3000), (4000, 4100))]
  review = Review(hall([serviced_main(Margins {}), named("Through", halves, ["Main"])]))
  expect review.is_clear() and review.joints.map(joint => joint.end.at) == [0, 1]
}

test "two routes may join each other, and a joint with one then concerns the other too" {
  main = serviced_main(Margins { east: 200 })
  half = named("Half", [Segment { ..main.segments[0], bare: duct((9000, 15_000)) }], ["Main"])
  drop = named("Drop", [pipe((1400, 3000), (9010, 9110), 50)], ["Half"])
  ring = Review(hall([Route { ..main, joins: ["Half"] }, half, drop]))
  expect ring.is_clear()
  expect ring.joints.map(joint => (joint.end.route, joint.main)) == [(0, 1), (1, 0), (2, 1)]

  // Otherwise Main is only Drop's main's main.
  expect Review(hall([main, half, drop])).clashes.map(clash => (clash.kind, clash.segment.route))
    == [(:collision, 0)]
}
