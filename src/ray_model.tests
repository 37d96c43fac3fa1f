// A slow model of sunlight, which follows the line from each cell to the sun. It shares no
// arithmetic with the service, and works in floats, straight from the angles.
import ./shapes { Block, Length, Meters, Plot }
import ./sun { Position }

// Small values, so that generated blocks and plots are often in each other's way.
pub type Near = Int where -12 <= it <= 12
pub type Side = Int where 1 <= it <= 9
pub type Centimeters = Int where 0 <= it <= 99

pub data SmallBlock { x: Near, y: Near, width: Side, depth: Side, height: Side, odd: Centimeters }
pub data SmallPlot { x: Near, y: Near, width: Side, depth: Side }

pub fn SmallBlock.block(self) -> Block {
  Block {
    x: Meters.units(@x * 100 + @odd),
    y: Meters.units(@y * 100 - @odd),
    width: Meters.units(@width * 100),
    depth: Meters.units(@depth * 100),
    height: Meters.units(@height * 200 + @odd),
  }
}

pub fn SmallPlot.plot(self) -> Plot { Plot { x: @x, y: @y, width: @width, depth: @depth } }

// Whether the line from the center of cell (x, y) to the sun hits the block, once that has grown by
// `margin` meters on every side. Rounding may go either way for a line that only grazes a block.
pub fn hits(block: Block, sun: Position, x: Int, y: Int, margin: F64) -> Bool {
  azimuth = (F64(sun.azimuth.units) / 100.0).to_radians()
  altitude = (F64(sun.altitude.units) / 100.0).to_radians()
  axes = [
    (F64(x) + 0.5, altitude.cos() * azimuth.sin(), meters(block.x), meters(block.width)),
    (F64(y) + 0.5, altitude.cos() * azimuth.cos(), meters(block.y), meters(block.depth)),
  ]

  // The stretch of the line that's inside the block on every axis so far.
  var enters = 0.0, leaves = (meters(block.height) + margin) / altitude.sin()
  for (from, speed, start, size) in axes {
    (low, high) = (start - margin - from, start + size + margin - from)
    if speed == 0.0 {
      if low > 0.0 or high < 0.0 { return false }
    } else {
      enters = max(enters, min(low / speed, high / speed))
      leaves = min(leaves, max(low / speed, high / speed))
    }
  }

  enters <= leaves
}

fn meters(length: Meters) -> F64 { F64(length.units) / 100.0 }
