import ./samples { cuboid, hall, route_of }

test "a part is found by its solid, which includes its insulation" {
  pipe = Segment { bare: cuboid((0, 100), (550, 900), (0, 100)), insulation: 50 }
  site = hall([route_of([pipe])], beams: [cuboid((0, 100), (200, 300), (0, 100))])
  expect site.parts_in(cuboid((0, 1), (199, 501), (0, 1)))
    == [:wall(0), :beam(0), :segment(SegmentId { route: 0, at: 0 })]
  expect site.parts_in(cuboid((0, 1), (200, 500), (0, 1))) == [:beam(0)]
}
