// Blocks, grouped by where they stand, so that finding those which may shade a plot doesn't take a
// look at every block in the district.
import ./shadow { Ray }
import ./shapes { Area, Block, Envelope }

pub type Skyline { pub readonly blocks: ProofOnly<List<Block>>, around: Envelope?, parts: Parts }
  claim every block in @blocks { @around is some(envelope) and envelope.encloses(block) }
  claim every block: Block { @blocks.has(block) == @parts.has(block) }

type Parts = listed(List<Block>) | pair(Frozen<Skyline>, Frozen<Skyline>)

spec fn Parts.has(self, block: Block) -> Bool {
  match self {
    :listed(listed) => listed.has(block)
    :pair(first, second) => first.blocks.has(block) or second.blocks.has(block)
  }
}

// Testing this many blocks is about as quick as testing two envelopes, and going into one.
const max_listed = 8

pub fn Skyline.new(blocks: [Block]) -> Skyline {
  claim result.blocks == blocks

  Skyline.divided(blocks, _ => true)
}

// It only divides the groups that `will_be_searched`, which changes nothing but how long it takes.
pub fn Skyline.divided(blocks: [Block], will_be_searched: pure fn(Envelope) -> Bool) -> Skyline {
  claim result.blocks == blocks

  var movable = copy blocks
  Skyline { ..grouped(edit movable, will_be_searched), blocks: proof_only(blocks) }
}

fn grouped(edit blocks: [Block], will_be_searched: pure fn(Envelope) -> Bool) -> Skyline {
  claim every block: Block { result.blocks.has(block) == (old blocks).has(block) }
  claim terminates

  around = shapes.envelope(blocks)
  if blocks.size > max_listed and around is some(envelope) and will_be_searched(envelope) {
    middle =
      divide(edit blocks, is_wide: envelope.east - envelope.west > envelope.north - envelope.south)
    if 0 < middle < blocks.size {
      // allow(deep-input): each level cuts a group at its mean, on a grid of a fixed size.
      first = grouped(edit blocks[..middle], will_be_searched)
      return first.joined(grouped(edit blocks[middle..], will_be_searched))
    }
  }

  Skyline { blocks: proof_only(blocks), around, parts: :listed(copy blocks) }
}

// Moves to the front the blocks that are west of the mean, or else south of it, and counts them.
fn divide(edit blocks: [Block], is_wide: Bool) -> Int {
  require not blocks.is_empty()
  claim every block: Block { blocks.has(block) == (old blocks).has(block) }

  mean = blocks.sum(block => position(block, is_wide)) / blocks.size
  var count = 0
  for at in 0..blocks.size {
    if position(blocks[at], is_wide) < mean {
      blocks.swap(count, at)
      count += 1
    }
  }

  count
}

fn position(block: Block, is_wide: Bool) -> Int {
  if is_wide { block.x.units } else { block.y.units }
}

// This shares the groups of both, so it takes no longer for a large district.
pub fn Skyline.joined(take self, take other: Skyline) -> Skyline {
  claim result.blocks == old @blocks + (old other).blocks

  these = @around else return Skyline { ..other, blocks: proof_only(@blocks + other.blocks) }
  those = other.around else return Skyline { ..self, blocks: proof_only(@blocks + other.blocks) }
  Skyline {
    blocks: proof_only(@blocks + other.blocks),
    around: these.joined(those),
    parts: :pair(Frozen.of(self), Frozen.of(other)),
  }
}

// If it's false, no block shades any cell of the area.
pub fn Skyline.may_shade(self, ray: Ray, area: Area) -> Bool {
  claim result or every block in @blocks { shadow.misses(block, ray, area) }

  @around is some(envelope) and shadow.may_shade(envelope, ray, area) and match @parts {
    :listed(listed) => listed.any(block => shadow.may_shade(block.envelope(), ray, area))
    :pair(first, second) => first.may_shade(ray, area) or second.may_shade(ray, area)
  }
}

// Leaves out blocks that can't shade the area.
pub fn Skyline.nearby(self, ray: Ray, area: Area) -> List<Block> {
  claim every block in result { @blocks.has(block) }
  claim every block in @blocks { result.has(block) or shadow.misses(block, ray, area) }

  var found = List<Block>()
  @add_nearby(ray, area, edit found)
  found
}

fn Skyline.add_nearby(self, ray: Ray, area: Area, edit found: List<Block>) {
  claim every block in found { (old found).has(block) or @blocks.has(block) }
  claim every block in old found { found.has(block) }
  claim every block in @blocks { found.has(block) or shadow.misses(block, ray, area) }

  envelope = @around else return
  if not shadow.may_shade(envelope, ray, area) { return }

  match @parts {
    :listed(listed) => for at, block in listed {
      invariant every i in 0..at { found.has(listed[i]) or shadow.misses(listed[i], ray, area) }

      if shadow.may_shade(block.envelope(), ray, area) { found.push(block) }
    }
    :pair(first, second) => {
      first.add_nearby(ray, area, edit found)
      second.add_nearby(ray, area, edit found)
    }
  }
}
