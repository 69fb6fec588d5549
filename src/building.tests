import ./samples { cuboid }

test "a hole goes through the wall's thinner side in plan" {
  pipe = cuboid((10, 20), (30, 40), (50, 60))
  north = Wall { name: "N", box: cuboid((0, 9000), (0, 200), (0, 3000)), edge_distance: 0 }
  expect north.along() == :x and north.hole_for(pipe) == cuboid((10, 20), (0, 200), (50, 60))

  east = Wall { name: "E", box: cuboid((0, 200), (0, 9000), (0, 3000)), edge_distance: 0 }
  expect east.along() == :y and east.hole_for(pipe) == cuboid((0, 200), (30, 40), (50, 60))
}

test "a hole is rounded outward from the wall's start and foot, and keeps its depth" {
  north = Wall {
    name: "N",
    box: cuboid((30, 9000), (5, 220), (-70, 3000)),
    edge_distance: 0,
    grid: 100,
  }

  expect north.round_out(cuboid((229, 431), (5, 220), (130, 330)))
    == cuboid((130, 530), (5, 220), (130, 330))

  east = Wall { ..north, box: cuboid((5, 220), (30, 9000), (-70, 3000)) }
  expect east.round_out(cuboid((5, 220), (230, 430), (129, 331)))
    == cuboid((5, 220), (230, 430), (30, 430))
}
