import ./samples { cuboid }

test "a hole goes through the wall's thinner side in plan" {
  pipe = cuboid((10, 20), (30, 40), (50, 60))
  north = Wall { name: "N", box: cuboid((0, 9000), (0, 200), (0, 3000)), edge_distance: 0 }
  expect north.along() == :x and north.hole_for(pipe) == cuboid((10, 20), (0, 200), (50, 60))

  east = Wall { name: "E", box: cuboid((0, 200), (0, 9000), (0, 3000)), edge_distance: 0 }
  expect east.along() == :y and east.hole_for(pipe) == cuboid((0, 200), (30, 40), (50, 60))
}
