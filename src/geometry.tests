import ./samples { cuboid }

fn cube() -> Cuboid { cuboid((0, 10), (0, 10), (0, 10)) }

test "boxes that share a face, an edge or a corner don't overlap, and only a face joins them" {
  shifts = [each(-10, 0, 10), each(-10, 0, 10), each(-10, 0, 10)]
  [x, y, z] = shifts
  moved = cuboid((x, x + 10), (y, y + 10), (z, z + 10))
  moves = shifts.count(shift => shift != 0)
  expect cube().overlaps(moved) == (moves == 0)
  expect cube().joins(moved) == (moves <= 1)
  expect cube().is_near(moved, 0)
}

test "one cubic millimeter is an overlap" {
  other = cuboid((9, 20), (9, 20), (-5, 1))
  expect cube().intersection(other) == cuboid((9, 10), (9, 10), (0, 1))
  expect cube().hull(other) == cuboid((0, 20), (0, 20), (-5, 10))
}

test "nearness goes by the widest gap on any axis" {
  other = cuboid((13, 20), (0, 10), (15, 20))
  expect cube().is_near(other, 5) and not cube().is_near(other, 4)
  expect not cube().grown(5).overlaps(other) and cube().grown(6).overlaps(other)
}

test "a span is rounded outward on either side of the origin" {
  expect Span(-94, -5).rounded_out(5, 100) == Span(-95, 5)
  expect Span(-96, 6).rounded_out(5, 100) == Span(-195, 105)
  expect Span(-95, 105).rounded_out(5, 100) == Span(-95, 105)
  expect Span(-96, 6).rounded_out(5, 1) == Span(-96, 6)
}
