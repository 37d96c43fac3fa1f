// The shadow of one block under one sun position.
//
// A cell is in shade if the line from its center to the sun touches the block. Touching counts, so
// that no light gets through the seam between two blocks. Only `Ray.of` uses floats, and the rest
// is exact, in centimeters.
part proofs/shadow

import ./district { Name }
import ./shapes { Area, Block, Envelope, Span }
import ./sun { Minutes, Position }

// A slope of 1, in the units of `Slope`.
const unit_slope = 1_000_000

// How far a shadow goes for each unit of height. The lowest sun gives about 5,730.
pub type Slope = Int where -6_000 * unit_slope <= it <= 6_000 * unit_slope

// A sun position, as the direction in which its shadows fall.
pub data Ray { east: Slope, north: Slope, minutes: Minutes, day: Name? }

pub fn Ray.of(position: Position) -> Ray {
  azimuth = radians(position.azimuth)
  length = 1.0 / radians(position.altitude).tan()
  Ray {
    east: slope(-length * azimuth.sin()),
    north: slope(-length * azimuth.cos()),
    minutes: position.minutes,
    day: position.day,
  }
}

fn radians(angle: sun.Degrees) -> F64 { (F64(angle.units) / 100.0).to_radians() }

fn slope(ratio: F64) -> Slope {
  (ratio * F64(unit_slope)).round().to_int() else panic("the sun is above the horizon")
}

// A shadow is what the block's footprint sweeps over as it slides along the ray. That's the part of
// a bounding box that lies in a band, whose edges are parallel to the ray.
pub spec fn shades(block: Block, ray: Ray, x: Int, y: Int) -> Bool {
  (west, east) = (block.x.units, block.x.units + block.width.units)
  (south, north) = (block.y.units, block.y.units + block.depth.units)
  across = (100 * x + 50) * ray.north - (100 * y + 50) * ray.east
  is_swept(x, west, east, block.height.units * ray.east)
    and is_swept(y, south, north, block.height.units * ray.north)
    and min(west * ray.north, east * ray.north) - max(south * ray.east, north * ray.east) <= across
    and across <= max(west * ray.north, east * ray.north) - min(south * ray.east, north * ray.east)
}

spec fn is_swept(cell: Int, low: Int, high: Int, shift: Int) -> Bool {
  low * unit_slope + min(shift, 0)
    <= (100 * cell + 50) * unit_slope
    <= high * unit_slope + max(shift, 0)
}

pub type Shadow {
  // The ray's slopes.
  east: Slope,
  north: Slope,
  columns: Span,
  rows: Span,
  // A point (x, y) is in the band if `x * north - y * east` is between these.
  band_low: Int,
  band_high: Int,
}

pub spec fn Shadow.holds(self, x: Int, y: Int) -> Bool {
  @columns.start <= x < @columns.end
    and @rows.start <= y < @rows.end
    and @band_low <= (100 * x + 50) * @north - (100 * y + 50) * @east <= @band_high
}

pub fn Shadow.cast(block: Block, ray: Ray) -> Shadow {
  claim every x: Int {
    every y: Int { result.holds(x, y) == shades(block, ray, x, y) }
  }

  (west, east) = (block.x.units, block.x.units + block.width.units)
  (south, north) = (block.y.units, block.y.units + block.depth.units)
  Shadow {
    east: ray.east,
    north: ray.north,
    columns: swept_cells(west, east, block.height.units * ray.east),
    rows: swept_cells(south, north, block.height.units * ray.north),
    band_low: min(west * ray.north, east * ray.north) - max(south * ray.east, north * ray.east),
    band_high: max(west * ray.north, east * ray.north) - min(south * ray.east, north * ray.east),
  }
}

// The cells along one axis whose centers are swept as `low..=high` slides by `shift / unit_slope`.
fn swept_cells(low: Int, high: Int, shift: Int) -> Span {
  claim every cell: Int { result.has(cell) == is_swept(cell, low, high, shift) }

  first = (low - 50) * unit_slope + min(shift, 0)
  last = (high - 50) * unit_slope + max(shift, 0)
  Span { start: first.ceil_div(100 * unit_slope), end: last.floor_div(100 * unit_slope) + 1 }
}

// The shaded cells of row `y`.
pub fn Shadow.row(self, y: Int) -> Span {
  claim every x: Int { result.has(x) == @holds(x, y) }

  if not @rows.has(y) { return Span { start: 0, end: 0 } }

  offset = (100 * y + 50) * @east - 50 * @north
  narrow(@columns, 100 * @north, @band_low + offset, @band_high + offset)
}

// The part of `span` where `low <= x * step <= high`.
fn narrow(span: Span, step: Int, low: Int, high: Int) -> Span {
  claim every x: Int { result.has(x) == (span.has(x) and low <= x * step <= high) }

  if step == 0 {
    return if low <= 0 <= high { span } else { Span { start: 0, end: 0 } }
  }

  (first, last) = if step > 0 {
    (low.ceil_div(step), high.floor_div(step))
  } else {
    ((-high).ceil_div(-step), (-low).floor_div(-step))
  }

  Span { start: max(span.start, first), end: min(span.end, last + 1) }
}

pub spec fn misses(block: Block, ray: Ray, area: Area) -> Bool {
  every x: Int {
    every y: Int { not (area.holds(x, y) and shades(block, ray, x, y)) }
  }
}

// A test with no division, which rules out all of the blocks in an envelope before any shadow is
// cast. It may be true of a shadow that falls between the centers of the area's cells.
pub fn may_shade(around: Envelope, ray: Ray, area: Area) -> Bool {
  claim result or every block: Block {
    if around.encloses(block) { misses(block, ray, area) }
  }

  // How far a center in the area can be from a point in the envelope, on each axis.
  west = 100 * area.columns.start - around.east
  east = 100 * area.columns.end - around.west
  south = 100 * area.rows.start - around.north
  north = 100 * area.rows.end - around.south
  (east_shift, north_shift) = (around.height.units * ray.east, around.height.units * ray.north)

  prove every block: Block {
    every x in area.columns.start..area.columns.end {
      every y in area.rows.start..area.rows.end {
        if around.encloses(block) and shades(block, ray, x, y) { reaches(around, ray, area) }
      }
    }
  } by {
    shade_reaches(block, around, ray, area, x, y)
  }

  west * unit_slope <= max(east_shift, 0)
    and min(east_shift, 0) <= east * unit_slope
    and south * unit_slope <= max(north_shift, 0)
    and min(north_shift, 0) <= north * unit_slope
    and min(west * ray.north, east * ray.north) <= max(south * ray.east, north * ray.east)
    and min(south * ray.east, north * ray.east) <= max(west * ray.north, east * ray.north)
}
