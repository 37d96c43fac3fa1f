// Shapes on the district's grid. The ground is flat, x runs east and y runs north, in meters.
import json { Json }

pub type Meters = Decimal(2)
pub type Coordinate = Meters where -100_000 <= it <= 100_000
pub type Length = Meters where 0 < it <= 1_000

// A box that stands on the ground, with its southwest corner at (x, y).
pub data Block is Json {
  x: Coordinate,
  y: Coordinate,
  width: Length,
  depth: Length,
  height: Length,
}

pub type Blocks = List<Block> where 1 <= it.size <= 50

// In centimeters. A block's far side may be 1 km past the edge of the grid.
pub type Edge = Int where -10_000_000 <= it <= 10_100_000

// A box around some blocks.
pub data Envelope { west: Edge, east: Edge, south: Edge, north: Edge, height: Length }

pub spec fn Envelope.encloses(self, block: Block) -> Bool {
  @west <= block.x.units
    and block.x.units + block.width.units <= @east
    and @south <= block.y.units
    and block.y.units + block.depth.units <= @north
    and block.height <= @height
}

pub fn Block.envelope(self) -> Envelope {
  Envelope {
    west: @x.units,
    east: @x.units + @width.units,
    south: @y.units,
    north: @y.units + @depth.units,
    height: @height,
  }
}

pub fn Envelope.joined(self, other: Envelope) -> Envelope {
  Envelope {
    west: min(@west, other.west),
    east: max(@east, other.east),
    south: min(@south, other.south),
    north: max(@north, other.north),
    height: max(@height, other.height),
  }
}

pub fn envelope(blocks: [Block]) -> Envelope? {
  claim every block in blocks { result is some(around) and around.encloses(block) }

  var around = (try blocks.first()).envelope()
  for block in blocks { around = around.joined(block.envelope()) }
  around
}

// The ground is divided into cells of a square meter, each named by its southwest corner.
pub type PlotCoordinate = Int where -100_000 <= it <= 100_000
pub type PlotLength = Int where 1 <= it <= 1_000

// A rectangle of cells, with its southwest corner at (x, y).
pub data Plot is Json { x: PlotCoordinate, y: PlotCoordinate, width: PlotLength, depth: PlotLength }

pub fn Plot.cells(self) -> Int { @width * @depth }

pub spec fn Plot.has(self, x: Int, y: Int) -> Bool {
  @x <= x < @x + @width and @y <= y < @y + @depth
}

pub fn Plot.overlaps(self, other: Plot) -> Bool {
  @x < other.x + other.width
    and other.x < @x + @width
    and @y < other.y + other.depth
    and other.y < @y + @depth
}

pub fn Plot.area(self) -> Area {
  Area { columns: Span { start: @x, end: @x + @width }, rows: Span { start: @y, end: @y + @depth } }
}

// The cells along one axis from `start` up to `end`, which is left out. It's empty if
// `end <= start`.
pub data Span { start: Int, end: Int }

pub fn Span.has(self, x: Int) -> Bool { @start <= x < @end }

// Any rectangle of cells.
pub data Area { columns: Span, rows: Span }

pub spec fn Area.holds(self, x: Int, y: Int) -> Bool {
  @columns.start <= x < @columns.end and @rows.start <= y < @rows.end
}

pub spec fn Area.surrounds(self, plot: Plot) -> Bool {
  @columns.start <= plot.x
    and plot.x + plot.width <= @columns.end
    and @rows.start <= plot.y
    and plot.y + plot.depth <= @rows.end
}

// The smallest area that has all of the plots in it.
pub fn bounds(plots: [Plot]) -> Area? {
  claim match result {
    none => plots.is_empty()
    some(around) => every plot in plots { around.surrounds(plot) }
  }

  var area = (try plots.first()).area()
  for plot in plots {
    area.columns = Span {
      start: min(area.columns.start, plot.x),
      end: max(area.columns.end, plot.x + plot.width),
    }

    area.rows = Span {
      start: min(area.rows.start, plot.y),
      end: max(area.rows.end, plot.y + plot.depth),
    }
  }

  area
}
