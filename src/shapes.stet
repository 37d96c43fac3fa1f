// Shapes on the district's grid. The ground is flat, x runs east and y runs north, in meters.
import json { Json }

pub type Meters = Decimal(2)
pub type Coordinate = Meters where -100_000 <= it <= 100_000
pub type Length = Meters where 0 < it <= 1_000

// A box that stands on the ground, with its southwest corner at (x, y).
pub data Block is Json {
  x: Coordinate,
  y: Coordinate,
  width: Length,
  depth: Length,
  height: Length,
}

pub type Blocks = List<Block> where 1 <= it.size <= 50

// The ground is divided into cells of a square meter, each named by its southwest corner.
pub type PlotCoordinate = Int where -100_000 <= it <= 100_000
pub type PlotLength = Int where 1 <= it <= 1_000

// A rectangle of cells, with its southwest corner at (x, y).
pub data Plot is Json { x: PlotCoordinate, y: PlotCoordinate, width: PlotLength, depth: PlotLength }

pub fn Plot.cells(self) -> Int { @width * @depth }

pub spec fn Plot.has(self, x: Int, y: Int) -> Bool {
  @x <= x < @x + @width and @y <= y < @y + @depth
}

pub fn Plot.overlaps(self, other: Plot) -> Bool {
  @x < other.x + other.width
    and other.x < @x + @width
    and @y < other.y + other.depth
    and other.y < @y + @depth
}

pub fn Plot.area(self) -> Area {
  Area { columns: Span { start: @x, end: @x + @width }, rows: Span { start: @y, end: @y + @depth } }
}

// The cells along one axis from `start` up to `end`, which is left out. It's empty if
// `end <= start`.
pub data Span { start: Int, end: Int }

pub fn Span.has(self, x: Int) -> Bool { @start <= x < @end }

// Any rectangle of cells.
pub data Area { columns: Span, rows: Span }

pub spec fn Area.holds(self, x: Int, y: Int) -> Bool {
  @columns.start <= x < @columns.end and @rows.start <= y < @rows.end
}

pub spec fn Area.surrounds(self, plot: Plot) -> Bool {
  @columns.start <= plot.x
    and plot.x + plot.width <= @columns.end
    and @rows.start <= plot.y
    and plot.y + plot.depth <= @rows.end
}

// The smallest area that has all of the plots in it.
pub fn bounds(plots: [Plot]) -> Area? {
  claim match result {
    none => plots.is_empty()
    some(around) => every plot in plots { around.surrounds(plot) }
  }

  var area = (try plots.first()).area()
  for plot in plots {
    area.columns = Span {
      start: min(area.columns.start, plot.x),
      end: max(area.columns.end, plot.x + plot.width),
    }

    area.rows = Span {
      start: min(area.rows.start, plot.y),
      end: max(area.rows.end, plot.y + plot.depth),
    }
  }

  area
}
