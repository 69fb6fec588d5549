import random
import ./geometry { Span }

fn random_span(edit rng: random.Rng) -> Span {
  low = rng.between(-10, 10)
  Span(low, low + rng.between(1, 12))
}

fn random_box(edit rng: random.Rng) -> Cuboid {
  Cuboid { x: random_span(edit rng), y: random_span(edit rng), z: random_span(edit rng) }
}

test "each overlapping box is found once, in order" (seed: u32, count: u8) {
  var rng = random.new(seed)
  boxes = List.filled_by(count, _ => random_box(edit rng))
  region = random_box(edit rng)
  var expected = List<Size>()
  for position, box in boxes {
    if box.overlaps(region) { expected.push(position) }
  }

  expect BoxIndex(boxes).overlapping(region) == expected
}
