// Adds up the sunlight that blocks take from the ground. Sunlight is counted in cell-minutes, which
// are minutes of sun on one square meter.
import ./shadow { Ray, Shadow }
import ./shapes { Area, Block, Plot, Span }

// The sunlight that the plots would get with no buildings at all.
pub fn open_sky(plots: [Plot], rays: [Ray]) -> Int {
  plots.sum(plot => plot.cells()) * rays.sum(ray => ray.minutes)
}

// The sunlight that the `added` blocks take from the plots, apart from what the `standing` ones
// have taken already.
pub fn taken(plots: [Plot], rays: [Ray], standing: [Block], added: [Block]) -> Int {
  bounds = shapes.bounds(plots) else return 0
  var total = 0
  for ray in rays {
    added_nearby = nearby(added, ray, bounds)
    if added_nearby.is_empty() { continue }

    standing_nearby = nearby(standing, ray, bounds)
    for plot in plots {
      total += ray.minutes * newly_shaded_cells(plot.area(), ray, standing_nearby, added_nearby)
    }
  }

  total
}

// The same for each cell of one plot, in minutes. The rows go from south to north.
pub fn taken_by_cell(
  plot: Plot,
  rays: [Ray],
  standing: [Block],
  added: [Block],
) -> List<List<Int>> {
  area = plot.area()
  var rows = List.filled(plot.depth, List.filled(plot.width, 0))
  for ray in rays {
    added_shadows = shadows_on(area, ray, added)
    if added_shadows.is_empty() { continue }

    standing_shadows = shadows_on(area, ray, standing)
    for row in 0..plot.depth {
      before = spans_in_row(standing_shadows, area.columns, plot.y + row)
      after = spans_in_row(added_shadows, area.columns, plot.y + row)
      for column in 0..plot.width {
        x = plot.x + column
        if after.any(span => span.has(x)) and not before.any(span => span.has(x)) {
          rows[row][column] += ray.minutes
        }
      }
    }
  }

  rows
}

fn newly_shaded_cells(area: Area, ray: Ray, standing: [Block], added: [Block]) -> Int {
  added_shadows = shadows_on(area, ray, added)
  if added_shadows.is_empty() { return 0 }

  standing_shadows = shadows_on(area, ray, standing)
  var cells = 0
  for y in area.rows.start..area.rows.end {
    added_spans = spans_in_row(added_shadows, area.columns, y)
    if added_spans.is_empty() { continue }

    standing_spans = spans_in_row(standing_shadows, area.columns, y)
    cells += covered_cells(area.columns, added_spans + standing_spans)
      - covered_cells(area.columns, standing_spans)
  }

  cells
}

fn nearby(blocks: [Block], ray: Ray, area: Area) -> List<Block> {
  blocks.filter(block => shadow.may_shade(block, ray, area))
}

fn shadows_on(area: Area, ray: Ray, blocks: [Block]) -> List<Shadow> {
  nearby(blocks, ray, area).map(block => Shadow.cast(block, ray))
}

// The shade in these columns of row `y`.
fn spans_in_row(shadows: [Shadow], columns: Span, y: Int) -> List<Span> {
  var spans = List<Span>()
  for cast in shadows {
    span = cast.row(y)
    if span.start <= columns.start and columns.end <= span.end { return [span] }
    if max(span.start, columns.start) < min(span.end, columns.end) { spans.push(span) }
  }

  spans
}

// How many cells of `row` are in at least one of the spans.
fn covered_cells(row: Span, take spans: List<Span>) -> Int {
  spans.sort_by(span => span.start)
  var cells = 0, counted_to = row.start
  for span in spans {
    (start, end) = (max(span.start, counted_to), min(span.end, row.end))
    if start < end {
      cells += end - start
      counted_to = end
    }
  }

  cells
}
