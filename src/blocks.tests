// Boxes for the slow model, which compares them a millimeter at a time. They use none of the
// program's geometry, so that a slip there can't change the model too.
import ./geometry { Cuboid }
import ./samples { cuboid }

// The lowest and highest coordinates on x, y and z.
pub data Block { low: [Int; 3], high: [Int; 3] }

pub fn block(box: Cuboid) -> Block {
  Block { low: [box.x.low, box.y.low, box.z.low], high: [box.x.high, box.y.high, box.z.high] }
}

pub fn Block.to_cuboid(self) -> Cuboid {
  cuboid((@low[0], @high[0]), (@low[1], @high[1]), (@low[2], @high[2]))
}

pub fn Block.padded(self, before: [Int; 3], after: [Int; 3]) -> Block {
  var padded = self
  for axis in 0..3 {
    padded.low[axis] -= before[axis]
    padded.high[axis] += after[axis]
  }

  padded
}

pub fn enclose(blocks: [Block]) -> Block {
  var all = blocks[0]
  for one in blocks {
    for axis in 0..3 {
      all.low[axis] = min(all.low[axis], one.low[axis])
      all.high[axis] = max(all.high[axis], one.high[axis])
    }
  }

  all
}

pub fn Block.millimeters(self, axis: Int) -> List<Int> {
  List.filled_by(@high[axis] - @low[axis], step => @low[axis] + step)
}

pub fn common(a: Block, b: Block, axis: Int) -> List<Int> {
  a.millimeters(axis).filter(at => b.low[axis] <= at < b.high[axis])
}

pub fn meet(a: Block, b: Block) -> Bool { [0, 1, 2].all(axis => not common(a, b, axis).is_empty()) }
