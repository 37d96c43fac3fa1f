// Adds up the sunlight that blocks take from the ground. Sunlight is counted in cell-minutes, which
// are minutes of sun on one square meter.
import ./shadow { Ray, Shadow }
import ./shapes { Block, Plot, Span }

// The sunlight that the plots would get with no buildings at all.
pub fn open_sky(plots: [Plot], rays: [Ray]) -> Int {
  plots.sum(plot => plot.cells()) * rays.sum(ray => ray.minutes)
}

// The sunlight that the `added` blocks take from the plots, apart from what the `standing` ones
// have taken already.
pub fn taken(plots: [Plot], rays: [Ray], standing: [Block], added: [Block]) -> Int {
  var total = 0
  for ray in rays {
    for plot in plots {
      total += ray.minutes * newly_shaded_cells(plot, ray, standing, added)
    }
  }

  total
}

// The same for each cell of one plot, in minutes. The rows go from south to north.
pub fn taken_by_cell(
  plot: Plot,
  rays: [Ray],
  standing: [Block],
  added: [Block],
) -> List<List<Int>> {
  var rows = List.filled(plot.depth, List.filled(plot.width, 0))
  for ray in rays {
    added_shadows = shadows_near(plot, ray, added)
    if added_shadows.is_empty() { continue }

    standing_shadows = shadows_near(plot, ray, standing)
    for row in 0..plot.depth {
      before = spans_in_row(standing_shadows, plot.y + row)
      after = spans_in_row(added_shadows, plot.y + row)
      for column in 0..plot.width {
        x = plot.x + column
        if after.any(span => span.has(x)) and not before.any(span => span.has(x)) {
          rows[row][column] += ray.minutes
        }
      }
    }
  }

  rows
}

fn newly_shaded_cells(plot: Plot, ray: Ray, standing: [Block], added: [Block]) -> Int {
  added_shadows = shadows_near(plot, ray, added)
  if added_shadows.is_empty() { return 0 }

  standing_shadows = shadows_near(plot, ray, standing)
  var cells = 0
  for y in plot.y..plot.y + plot.depth {
    before = spans_in_row(standing_shadows, y)
    after = before + spans_in_row(added_shadows, y)
    cells += covered_cells(plot.columns(), after) - covered_cells(plot.columns(), before)
  }

  cells
}

fn shadows_near(plot: Plot, ray: Ray, blocks: [Block]) -> List<Shadow> {
  var shadows = List<Shadow>()
  for block in blocks {
    shadow = Shadow.cast(block, ray)
    if shadow.may_reach(plot) { shadows.push(shadow) }
  }

  shadows
}

fn spans_in_row(shadows: [Shadow], y: Int) -> List<Span> { shadows.map(shadow => shadow.row(y)) }

// How many cells of `row` are in at least one of the spans.
fn covered_cells(row: Span, take spans: List<Span>) -> Int {
  spans.sort_by(span => span.start)
  var cells = 0, counted_to = row.start
  for span in spans {
    (start, end) = (max(span.start, counted_to), min(span.end, row.end))
    if start < end {
      cells += end - start
      counted_to = end
    }
  }

  cells
}
