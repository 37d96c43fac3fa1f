// Adds up the sunlight that blocks take from the ground. Sunlight is counted in cell-minutes, which
// are minutes of sun on one square meter.
part proofs/sunlight

import ./shadow { Ray, Shadow }
import ./shapes { Area, Block, Plot, Span }
import ./skyline { Skyline }

// What `taken` means, cell by cell. A cell loses a sun position's minutes once if any of the added
// blocks shades it, and not at all if a standing one does.
pub spec fn exactly_taken(plots: [Plot], rays: [Ray], standing: [Block], added: [Block]) -> Int {
  rays.sum(ray => ray.minutes * lost_in_plots(plots, ray, standing, added))
}

spec fn lost_in_plots(plots: [Plot], ray: Ray, standing: [Block], added: [Block]) -> Int {
  plots.sum(plot => lost_in_plot(plot, ray, standing, added))
}

spec fn lost_in_plot(plot: Plot, ray: Ray, standing: [Block], added: [Block]) -> Int {
  range_list(plot.y, plot.y + plot.depth).sum(y => lost_in_row(plot, y, ray, standing, added))
}

spec fn lost_in_row(plot: Plot, y: Int, ray: Ray, standing: [Block], added: [Block]) -> Int {
  range_list(plot.x, plot.x + plot.width).count(x => is_lost(standing, added, ray, x, y))
}

spec fn is_lost(standing: [Block], added: [Block], ray: Ray, x: Int, y: Int) -> Bool {
  is_shaded(added, ray, x, y) and not is_shaded(standing, ray, x, y)
}

spec fn is_shaded(blocks: [Block], ray: Ray, x: Int, y: Int) -> Bool {
  any block in blocks { shadow.shades(block, ray, x, y) }
}

spec fn is_in_shadow(shadows: [Shadow], x: Int, y: Int) -> Bool {
  any cast in shadows { cast.holds(x, y) }
}

spec fn is_covered(spans: [Span], x: Int) -> Bool {
  any span in spans { span.start <= x < span.end }
}

spec fn count_covered(spans: [Span], from: Int, to: Int) -> Int {
  range_list(from, to).count(x => is_covered(spans, x))
}

pub spec fn exact_open_sky(plots: [Plot], rays: [Ray]) -> Int {
  plots.sum(plot => plot.width * plot.depth) * rays.sum(ray => ray.minutes)
}

// The sunlight that the plots would get with no buildings at all.
pub fn open_sky(plots: [Plot], rays: [Ray]) -> Int {
  claim result == exact_open_sky(plots, rays)

  plots.sum(plot => plot.cells()) * rays.sum(ray => ray.minutes)
}

// The sunlight that the `added` blocks take from the plots, apart from what the `standing` ones
// have taken already.
pub fn taken(plots: [Plot], rays: [Ray], standing: Skyline, added: Skyline) -> Int {
  claim result == exactly_taken(plots, rays, standing.blocks, added.blocks)

  bounds = shapes.bounds(plots) else return 0
  rays.sum(ray => ray.minutes * newly_shaded_in_plots(plots, bounds, ray, standing, added))
}

fn newly_shaded_in_plots(
  plots: [Plot],
  bounds: Area,
  ray: Ray,
  standing: Skyline,
  added: Skyline,
) -> Int {
  proved require every plot in plots { bounds.surrounds(plot) }
  claim result == lost_in_plots(plots, ray, standing.blocks, added.blocks)

  if not added.may_shade(ray, bounds) { return 0 }
  plots.sum(plot => newly_shaded_cells(plot, ray, standing, added))
}

// A quick test, which casts no shadow. If it's false, the blocks shade no cell of the plots.
pub fn may_take(plots: [Plot], rays: [Ray], skyline: Skyline) -> Bool {
  claim result or shade_alike(plots, rays, skyline.blocks, [])

  bounds = shapes.bounds(plots) else return false
  rays.any(ray => skyline.may_shade(ray, bounds))
}

spec fn taken_from_cell(x: Int, y: Int, rays: [Ray], standing: [Block], added: [Block]) -> Int {
  rays.sum(ray => if is_lost(standing, added, ray, x, y) { ray.minutes } else { 0 })
}

spec fn is_grid_of(rows: [List<Int>], plot: Plot) -> Bool {
  rows.size == plot.depth and every row in rows { row.size == plot.width }
}

// The same for each cell of one plot, in minutes. The rows go from south to north.
pub fn taken_by_cell(
  plot: Plot,
  rays: [Ray],
  standing: Skyline,
  added: Skyline,
) -> List<List<Int>> {
  claim is_grid_of(result, plot)
  claim every y in 0..plot.depth {
    every x in 0..plot.width {
      result[y][x] == taken_from_cell(plot.x + x, plot.y + y, rays, standing.blocks, added.blocks)
    }
  }

  area = plot.area()
  var rows = List.filled(plot.depth, List.filled(plot.width, 0))
  for at, ray in rays {
    invariant every y in 0..plot.depth {
      every x in 0..plot.width {
        rows[y][x]
          == taken_from_cell(plot.x + x, plot.y + y, rays[..at], standing.blocks, added.blocks)
      }
    }

    added_shadows = shadows_on(area, ray, added)
    if added_shadows.is_empty() { continue }

    standing_shadows = shadows_on(area, ray, standing)
    spec earlier = rows
    for row in 0..plot.depth {
      invariant every y in 0..plot.depth {
        every x in 0..plot.width {
          rows[y][x]
            == earlier[y][x]
              + if y < row and is_lost(standing.blocks, added.blocks, ray, plot.x + x, plot.y + y) {
                ray.minutes
              } else {
                0
              }
        }
      }

      added_spans = spans_in_row(added_shadows, area.columns, plot.y + row)
      if added_spans.is_empty() { continue }

      before = spans_in_row(standing_shadows, area.columns, plot.y + row)
      add_to_covered(edit rows[row], plot.x, added_spans + before, ray.minutes)
      add_to_covered(edit rows[row], plot.x, before, -ray.minutes)
    }
  }

  rows
}

// Adds `minutes` once to each cell that's in at least one of the spans. The first is at x = `west`.
fn add_to_covered(edit cells: [Int], west: Int, take spans: List<Span>, minutes: Int) {
  claim every i in 0..cells.size {
    cells[i] == (old cells)[i] + if is_covered(old spans, west + i) { minutes } else { 0 }
  }

  spans.sort_by(span => span.start)
  var added_to = 0
  for at, span in spans {
    invariant every i in 0..cells.size {
      cells[i]
        == (old cells)[i] + if i < added_to and is_covered(spans, west + i) { minutes } else { 0 }
    }

    invariant every i in added_to..cells.size { not is_covered(spans[..at], west + i) }

    (start, end) = (max(span.start - west, added_to), min(span.end - west, cells.size))
    if start < end {
      for i in start..end { cells[i] += minutes }
      added_to = end
    }
  }
}

// What `sunlit` means. A cell gets a sun position's minutes if no block shades it, and they needn't
// be consecutive.
pub spec fn exactly_sunlit(plots: [Plot], rays: [Ray], minutes: Int, blocks: [Block]) -> Int {
  plots.sum(plot => sunlit_in_plot(plot, rays, minutes, blocks))
}

pub spec fn sunlit_in_plot(plot: Plot, rays: [Ray], minutes: Int, blocks: [Block]) -> Int {
  range_list(plot.y, plot.y + plot.depth).sum(y => sunlit_in_row(plot, y, rays, minutes, blocks))
}

spec fn sunlit_in_row(plot: Plot, y: Int, rays: [Ray], minutes: Int, blocks: [Block]) -> Int {
  range_list(plot.x, plot.x + plot.width).count(x => sun_on_cell(x, y, rays, blocks) >= minutes)
}

spec fn sun_on_cell(x: Int, y: Int, rays: [Ray], blocks: [Block]) -> Int {
  rays.sum(ray => if is_shaded(blocks, ray, x, y) { 0 } else { ray.minutes })
}

// How many of the plot's cells get at least `minutes` of sun beside these blocks.
pub fn sunlit(plot: Plot, rays: [Ray], minutes: Int, skyline: Skyline) -> Int {
  claim result == sunlit_in_plot(plot, rays, minutes, skyline.blocks)

  spec blocks = skyline.blocks
  to_spare = rays.sum(ray => ray.minutes) - minutes
  rows = taken_by_cell(plot, rays, Skyline([]), skyline)
  prove every y in 0..plot.depth {
    rows[y].count(shade => shade <= to_spare)
      == sunlit_in_row(plot, plot.y + y, rays, minutes, blocks)
  } by {
    prove every x in 0..plot.width {
      (rows[y][x] <= to_spare) == (sun_on_cell(plot.x + x, plot.y + y, rays, blocks) >= minutes)
    } by {
      sun_and_shade_add_up(plot.x + x, plot.y + y, rays, blocks)
    }
  }

  rows.sum(row => row.count(shade => shade <= to_spare))
}

fn newly_shaded_cells(plot: Plot, ray: Ray, standing: Skyline, added: Skyline) -> Int {
  claim result == lost_in_plot(plot, ray, standing.blocks, added.blocks)

  area = plot.area()
  added_shadows = shadows_on(area, ray, added)
  if added_shadows.is_empty() { return 0 }

  standing_shadows = shadows_on(area, ray, standing)
  var cells = 0
  for y in plot.y..plot.y + plot.depth {
    invariant cells == range_list(plot.y, y)
      .sum(row => lost_in_row(plot, row, ray, standing.blocks, added.blocks))

    added_spans = spans_in_row(added_shadows, area.columns, y)
    prove every x in plot.x..plot.x + plot.width {
      is_covered(added_spans, x) == is_shaded(added.blocks, ray, x, y)
    }

    if added_spans.is_empty() {
      prove lost_in_row(plot, y, ray, standing.blocks, added.blocks) == 0
      continue
    }

    before = spans_in_row(standing_shadows, area.columns, y)
    after = added_spans + before
    proof count_difference(
      before,
      after,
      plot.x,
      plot.x + plot.width,
      y,
      ray,
      standing.blocks,
      added.blocks,
    )
    cells += covered_cells(area.columns, after) - covered_cells(area.columns, before)
  }

  cells
}

// The two sets of blocks shade the same cells of the plots, under each of the rays.
pub spec fn shade_alike(plots: [Plot], rays: [Ray], these: [Block], those: [Block]) -> Bool {
  every ray in rays {
    every plot in plots {
      every y in plot.y..plot.y + plot.depth {
        every x in plot.x..plot.x + plot.width {
          is_shaded(these, ray, x, y) == is_shaded(those, ray, x, y)
        }
      }
    }
  }
}

fn shadows_on(area: Area, ray: Ray, skyline: Skyline) -> List<Shadow> {
  claim every x: Int {
    every y: Int {
      if area.holds(x, y) {
        is_in_shadow(result, x, y) == is_shaded(skyline.blocks, ray, x, y)
      }
    }
  }

  skyline.nearby(ray, area).map(block => Shadow.cast(block, ray))
}

// The shade in these columns of row `y`.
fn spans_in_row(shadows: [Shadow], columns: Span, y: Int) -> List<Span> {
  claim every x in columns.start..columns.end {
    is_covered(result, x) == is_in_shadow(shadows, x, y)
  }

  var spans = List<Span>()
  for cast in shadows {
    span = cast.row(y)
    if span.start <= columns.start and columns.end <= span.end { return [span] }
    if max(span.start, columns.start) < min(span.end, columns.end) { spans.push(span) }
  }

  spans
}

// How many cells of `row` are in at least one of the spans.
fn covered_cells(row: Span, take spans: List<Span>) -> Int {
  claim result == count_covered(old spans, row.start, row.end)

  spans.sort_by(span => span.start)
  var cells = 0, counted_to = row.start
  for at, span in spans {
    invariant cells == count_covered(spans, row.start, counted_to)
    invariant every x in counted_to..row.end { not is_covered(spans[..at], x) }

    (start, end) = (max(span.start, counted_to), min(span.end, row.end))
    if start < end {
      proof count_gap_and_run(spans, row.start, counted_to, start, end)
      cells += end - start
      counted_to = end
    }
  }

  spec last = max(row.start, row.end)
  proof count_gap_and_run(spans, row.start, counted_to, last, last)
  prove every x in row.start..row.end { is_covered(spans, x) == is_covered(old spans, x) }
  cells
}
