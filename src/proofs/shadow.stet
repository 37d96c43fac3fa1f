part of shadow

// Light can't pass through a block. If the line from a cell's center to the sun is over the
// footprint when it's `height` centimeters up, and the block is that tall, the cell is in shade.
pub proof fn blocks_are_solid(block: Block, ray: Ray, x: Int, y: Int, height: Int) {
  require 0 <= height <= block.height.units
  require block.x.units * unit_slope
    <= (100 * x + 50) * unit_slope - height * ray.east
    <= (block.x.units + block.width.units) * unit_slope
  require block.y.units * unit_slope
    <= (100 * y + 50) * unit_slope - height * ray.north
    <= (block.y.units + block.depth.units) * unit_slope
  claim shades(block, ray, x, y)

  // The point on the line that's over the footprint, scaled by `unit_slope`.
  over_x = (100 * x + 50) * unit_slope - height * ray.east
  over_y = (100 * y + 50) * unit_slope - height * ray.north

  // Being inside the footprint from west to east puts it in one half of the band.
  scaled_between(
    block.x.units * unit_slope,
    over_x,
    (block.x.units + block.width.units) * unit_slope,
    ray.north,
  )

  // The same holds on the other axis.
  scaled_between(
    block.y.units * unit_slope,
    over_y,
    (block.y.units + block.depth.units) * unit_slope,
    ray.east,
  )

  // The footprint has slid only part of the way east.
  scaled_between(0, height, block.height.units, ray.east)

  // The same holds of its way north.
  scaled_between(0, height, block.height.units, ray.north)
}

pub proof fn taller_shades_more(low: Block, tall: Block, ray: Ray, x: Int, y: Int) {
  require low == Block { ..tall, height: low.height } and low.height <= tall.height
  claim if shades(low, ray, x, y) { shades(tall, ray, x, y) }
}

// What `may_shade` tests: the envelope's shadow is long enough on each axis, and its band crosses
// the area.
spec fn reaches(around: Envelope, ray: Ray, area: Area) -> Bool {
  (west, east) = (100 * area.columns.start - around.east, 100 * area.columns.end - around.west)
  (south, north) = (100 * area.rows.start - around.north, 100 * area.rows.end - around.south)
  west * unit_slope <= max(around.height.units * ray.east, 0)
    and min(around.height.units * ray.east, 0) <= east * unit_slope
    and south * unit_slope <= max(around.height.units * ray.north, 0)
    and min(around.height.units * ray.north, 0) <= north * unit_slope
    and min(west * ray.north, east * ray.north) <= max(south * ray.east, north * ray.east)
    and min(south * ray.east, north * ray.east) <= max(west * ray.north, east * ray.north)
}

proof fn shade_reaches(block: Block, around: Envelope, ray: Ray, area: Area, x: Int, y: Int) {
  require around.encloses(block) and area.holds(x, y) and shades(block, ray, x, y)
  claim reaches(around, ray, area)

  // A shaded center is in the band, so the band crosses the area. Each axis gives one half of that.
  // From west to east, the center's offset from the footprint is within the area's.
  offset_bounds(
    100 * x + 50,
    100 * area.columns.start,
    100 * area.columns.end,
    block.x.units,
    block.x.units + block.width.units,
    around.west,
    around.east,
    ray.north,
  )

  // The same holds from south to north.
  offset_bounds(
    100 * y + 50,
    100 * area.rows.start,
    100 * area.rows.end,
    block.y.units,
    block.y.units + block.depth.units,
    around.south,
    around.north,
    ray.east,
  )

  // The envelope is as tall as the block, so its shadow goes as far east or west.
  scaled_between(0, block.height.units, around.height.units, ray.east)

  // The same holds to the north or the south.
  scaled_between(0, block.height.units, around.height.units, ray.north)
}

// Scaling by any slope keeps the distance from a point in `low..=high` to one in `from..=to`
// between the two extremes for `lowest..=highest`, which is wider.
proof fn offset_bounds(
  point: Int,
  from: Int,
  to: Int,
  low: Int,
  high: Int,
  lowest: Int,
  highest: Int,
  factor: Int,
) {
  claim if from <= point <= to and lowest <= low <= high <= highest {
    min((from - highest) * factor, (to - lowest) * factor)
        <= point * factor - max(low * factor, high * factor)
      and point * factor - min(low * factor, high * factor)
        <= max((from - highest) * factor, (to - lowest) * factor)
  }
}

proof fn scaled_between(low: Int, middle: Int, high: Int, factor: Int) {
  require low <= middle <= high
  claim min(low * factor, high * factor) <= middle * factor <= max(low * factor, high * factor)
}
