part of shadow

// Light can't pass through a block. If the line from a cell's center to the sun is over the
// footprint when it's `height` centimeters up, and the block is that tall, the cell is in shade.
pub proof fn blocks_are_solid(block: Block, ray: Ray, x: Int, y: Int, height: Int) {
  require 0 <= height <= block.height.units
  require block.x.units * unit_slope
    <= (100 * x + 50) * unit_slope - height * ray.east
    <= (block.x.units + block.width.units) * unit_slope
  require block.y.units * unit_slope
    <= (100 * y + 50) * unit_slope - height * ray.north
    <= (block.y.units + block.depth.units) * unit_slope
  claim shades(block, ray, x, y)

  // The point on the line that's over the footprint, scaled by `unit_slope`.
  over_x = (100 * x + 50) * unit_slope - height * ray.east
  over_y = (100 * y + 50) * unit_slope - height * ray.north

  // Being inside the footprint from west to east puts it in one half of the band.
  scaled_between(
    block.x.units * unit_slope,
    over_x,
    (block.x.units + block.width.units) * unit_slope,
    ray.north,
  )

  // The same holds on the other axis.
  scaled_between(
    block.y.units * unit_slope,
    over_y,
    (block.y.units + block.depth.units) * unit_slope,
    ray.east,
  )

  // The footprint has slid only part of the way east.
  scaled_between(0, height, block.height.units, ray.east)

  // The same holds of its way north.
  scaled_between(0, height, block.height.units, ray.north)
}

pub proof fn taller_shades_more(low: Block, tall: Block, ray: Ray, x: Int, y: Int) {
  require low == Block { ..tall, height: low.height } and low.height <= tall.height
  claim if shades(low, ray, x, y) { shades(tall, ray, x, y) }
}

// Scaling by any slope keeps the distance from a point in `low..=high` to one in `from..=to`
// between its two extremes.
proof fn offset_bounds(point: Int, from: Int, to: Int, low: Int, high: Int, factor: Int) {
  claim if from <= point <= to and low <= high {
    min((from - high) * factor, (to - low) * factor)
        <= point * factor - max(low * factor, high * factor)
      and point * factor - min(low * factor, high * factor)
        <= max((from - high) * factor, (to - low) * factor)
  }
}

proof fn scaled_between(low: Int, middle: Int, high: Int, factor: Int) {
  require low <= middle <= high
  claim min(low * factor, high * factor) <= middle * factor <= max(low * factor, high * factor)
}
