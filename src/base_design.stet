// What makes a revision minor.
import ./shapes { Block, Blocks, Meters }

// A project's latest design that wasn't minor. Each revision is compared with this, and not with
// the one before it, so that small steps never add up.
pub data BaseDesign { revision: Int, blocks: Blocks }

const max_minor_change: Meters = 0.5

pub fn BaseDesign.admits_as_minor(self, revised: [Block]) -> Bool {
  claim result == @is_near(revised)

  if revised.size != @blocks.size { return false }
  for at, block in revised {
    if largest_change(@blocks[at], block) > max_minor_change { return false }
  }

  true
}

fn largest_change(was: Block, block: Block) -> Meters {
  moved = max((block.x - was.x).abs(), (block.y - was.y).abs())
  resized = max((block.width - was.width).abs(), (block.depth - was.depth).abs())
  max(max(moved, resized), (block.height - was.height).abs())
}

pub spec fn BaseDesign.is_near(self, revised: [Block]) -> Bool {
  revised.size == @blocks.size and every i in 0..revised.size {
    is_within_50_cm(@blocks[i].x, revised[i].x)
      and is_within_50_cm(@blocks[i].y, revised[i].y)
      and is_within_50_cm(@blocks[i].width, revised[i].width)
      and is_within_50_cm(@blocks[i].depth, revised[i].depth)
      and is_within_50_cm(@blocks[i].height, revised[i].height)
  }
}

spec fn is_within_50_cm(was: Meters, now: Meters) -> Bool { -50 <= now.units - was.units <= 50 }
