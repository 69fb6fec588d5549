import ./samples { hall, hole }

fn cuts_for(holes: [Cuboid], beams: [Cuboid] = []) -> List<Cuboid> {
  choose_cuts(Limits(hall([], beams), 0), holes, 150).sorted()
}

test "holes that overlap share a cut, which takes in any other that it runs into" {
  holes = [
    hole((1000, 3000), (1000, 1200)),
    hole((1000, 1100), (1100, 2000)),
    hole((2000, 2900), (1900, 2800)),
  ]
  expect cuts_for(holes) == [hole((1000, 3000), (1000, 2800))]
}

test "a hole that isn't allowed doesn't spoil its neighbor's cut" {
  allowed = hole((200, 400), (1000, 1200))
  expect cuts_for([hole((50, 300), (1000, 1500)), allowed]) == [allowed]
}

test "if a beam keeps two overlapping holes from sharing, the larger one is cut" {
  large = hole((1100, 2000), (1100, 2000))
  expect cuts_for([hole((1000, 1200), (1000, 1200)), large], beams: [
    hole((1500, 3000), (800, 1050)),
  ]) == [large]
}

test "holes merge up to the merge distance, sideways and upward" {
  first = hole((1000, 1200), (1000, 1200))
  expect cuts_for([first, hole((1350, 1500), (1350, 1500))]) == [hole((1000, 1500), (1000, 1500))]

  far = each(hole((1351, 1500), (1000, 1200)), hole((1000, 1200), (1351, 1500)))
  expect cuts_for([first, far]) == [first, far]
}

test "a merged cut goes on to merge with a hole that was near neither of its parts" {
  holes = [
    hole((1000, 3000), (1000, 1100)),
    hole((1000, 1100), (1200, 2000)),
    hole((2000, 4500), (2100, 3500)),
  ]
  expect cuts_for(holes) == [hole((1000, 4500), (1000, 3500))]
}

test "holes on the two sides of a beam keep their own cuts" {
  holes = [
    hole((1000, 1200), (1000, 1200)),
    hole((1000, 1200), (1300, 1500)),
    hole((1300, 1500), (1300, 1500)),
  ]
  expect cuts_for(holes, beams: [hole((0, 5000), (1200, 1300))])
    == [holes[0], hole((1000, 1500), (1300, 1500))]
}

test "a merge that isn't necessary gives way to one that is" {
  left = hole((1000, 2000), (1000, 2000))
  holes = [left, hole((2100, 3000), (1000, 2000)), hole((2900, 3100), (1900, 2100))]
  expect cuts_for(holes, beams: [hole((0, 1500), (2000, 2300))])
    == [left, hole((2100, 3100), (1000, 2100))]
}
