// Finds the boxes that overlap a given one without trying them all, by a bounding volume hierarchy.
import ./geometry { Cuboid }

data Entry { position: Size, box: Cuboid }

type Tree = leaf(List<Entry>) | branch(bounds: Cuboid, left: Tree, right: Tree)

const max_leaf_size = 4

pub type BoxIndex { pub readonly boxes: List<Cuboid>, tree: Tree }
  claim @tree.is_bounded()
  claim every entry in @tree.entries() { @boxes.get(entry.position) == entry.box }
  claim every position, box in @boxes { @tree.entries().has(Entry { position, box }) }
  claim @tree.entries().all_distinct(entry => entry.position)

pub fn BoxIndex.new(boxes: [Cuboid]) -> BoxIndex {
  claim result.boxes == boxes

  entries = List.filled_by(boxes.size, position => Entry { position, box: boxes[position] })
  BoxIndex { boxes, tree: build(entries) }
}

// Returns the positions of the boxes that overlap `region`, in rising order.
pub fn BoxIndex.overlapping(self, region: Cuboid) -> List<Size> {
  claim every position in result { position < @boxes.size and @boxes[position].overlaps(region) }
  claim every position, box in @boxes {
    if box.overlaps(region) { result.has(position) }
  }

  claim result.all_distinct(position => position)

  var found = List<Size>()
  @tree.search(region, edit found)
  found.sort()
  found
}

spec fn Tree.entries(self) -> [Entry] {
  match self {
    :leaf(entries) => entries
    :branch(_, left, right) => left.entries() + right.entries()
  }
}

spec fn Tree.is_bounded(self) -> Bool {
  :branch(bounds, left, right) = self else return true
  left.is_bounded()
    and right.is_bounded()
    and every entry in @entries() { bounds.contains(entry.box) }
}

fn build(entries: [Entry]) -> Tree {
  claim is_permutation(result.entries(), entries)
  claim result.is_bounded()

  if entries.size <= max_leaf_size { return :leaf(entries) }
  face = most_scattered_face(entries)
  ordered = entries.sorted_by(entry => faces(entry.box)[face])
  half = ordered.size / 2
  :branch(bounds_of(entries), build(ordered[..half]), build(ordered[half..]))
}

fn bounds_of(entries: [Entry]) -> Cuboid {
  require entries.size > 0
  claim every entry in entries { result.contains(entry.box) }

  var bounds = entries[0].box
  for entry in entries { bounds = bounds.hull(entry.box) }

  bounds
}

fn faces(box: Cuboid) -> [Int; 6] {
  [box.x.low, box.x.high, box.y.low, box.y.high, box.z.low, box.z.high]
}

// Splitting by the longest side of the bounds wouldn't separate long ducts that run side by side.
fn most_scattered_face(entries: [Entry]) -> Size {
  var lowest = faces(entries[0].box), highest = copy lowest
  for entry in entries {
    for face, coordinate in faces(entry.box) {
      lowest[face] = min(lowest[face], coordinate)
      highest[face] = max(highest[face], coordinate)
    }
  }

  spreads = List.filled_by(lowest.size, face => highest[face] - lowest[face])
  spreads.find_max_by(spread => spread) else panic("a box has faces")
}

fn Tree.search(self, region: Cuboid, edit found: List<Size>) {
  proved require @is_bounded()
  claim found
    == old found
      + @entries().filter(entry => entry.box.overlaps(region)).map(entry => entry.position)

  match self {
    :leaf(entries) => for entry in entries {
      if entry.box.overlaps(region) { found.push(entry.position) }
    }
    :branch(bounds, left, right) => if bounds.overlaps(region) {
      left.search(region, edit found)
      right.search(region, edit found)
    }
  }
}
