import ./samples { hall, hole }

fn cuts_for(holes: [Cuboid], beams: [Cuboid] = []) -> List<Cuboid> {
  choose_cuts(Limits(hall([], beams), 0), holes).sorted()
}

test "holes that overlap share a cut, which takes in any other that it runs into" {
  holes = [
    hole((1000, 3000), (1000, 1200)),
    hole((1000, 1100), (1100, 2000)),
    hole((2000, 2900), (1900, 2800)),
  ]
  expect cuts_for(holes) == [hole((1000, 3000), (1000, 2800))]
}

test "a hole that isn't allowed doesn't spoil its neighbor's cut" {
  allowed = hole((200, 400), (1000, 1200))
  expect cuts_for([hole((50, 300), (1000, 1500)), allowed]) == [allowed]
}

test "if a beam keeps two overlapping holes from sharing, the larger one is cut" {
  large = hole((1100, 2000), (1100, 2000))
  expect cuts_for([hole((1000, 1200), (1000, 1200)), large], beams: [
    hole((1500, 3000), (800, 1050)),
  ]) == [large]
}
