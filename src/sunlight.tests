import ./ray_model { SmallBlock, SmallPlot }
import ./samples { square, wall }
import ./sun { Position }

const noon = Ray.of(samples.noon)

expect open_sky([square], [noon, noon]) == 100 * 120

fn taken_from_lawn(rays: [Ray], standing: [Block], added: [Block]) -> Int {
  taken([square], rays, Skyline(standing), Skyline(added))
}

expect taken_from_lawn([noon], [], [wall(3)]) == 30 * 60

test "a cell that several blocks shade loses its time once" {
  expect taken_from_lawn([noon], [], [wall(3), wall(5), wall(5), wall(4)]) == 50 * 60
}

test "shade that's already there isn't new" {
  expect taken_from_lawn([noon], [wall(3)], [wall(5)]) == 20 * 60
  expect taken_from_lawn([noon], [wall(5)], [wall(3)]) == 0
}

test "a cell that's shaded at one time can still lose another" {
  low_sun = Ray.of(Position { azimuth: 180, altitude: 20, minutes: 7 })
  expect taken_from_lawn([noon, low_sun], [wall(4)], [wall(6)]) == 20 * 60
  expect taken_from_lawn([noon, low_sun], [wall(1)], [wall(2)]) == 10 * 60 + 20 * 7
}

// Visits every cell. A positive margin settles each grazing line toward more new shade.
fn model(plot: Plot, suns: [Position], standing: [Block], added: [Block], margin: F64) -> Int {
  var total = 0
  for sun in suns {
    for x in plot.x..plot.x + plot.width {
      for y in plot.y..plot.y + plot.depth {
        was_lit = not standing.any(block => ray_model.hits(block, sun, x, y, -margin))
        is_dark = added.any(block => ray_model.hits(block, sun, x, y, margin))
        if was_lit and is_dark { total += sun.minutes }
      }
    }
  }

  total
}

test "the total agrees with visiting every cell" (
  small_plots: List<SmallPlot>,
  suns: List<Position>,
  small_standing: List<SmallBlock>,
  small_added: List<SmallBlock>,
) {
  plots = small_plots.map(small => small.plot())
  (standing, added) = (small_standing.map(b => b.block()), small_added.map(b => b.block()))
  rays = suns.map(sun => Ray.of(sun))
  total = taken(plots, rays, Skyline(standing), Skyline(added))
  expect plots.sum(plot => model(plot, suns, standing, added, -0.001)) <= total
  expect total <= plots.sum(plot => model(plot, suns, standing, added, 0.001))
  expect total == plots.sum(
    plot => taken_by_cell(plot, rays, Skyline(standing), Skyline(added)).sum(row => row.sum())
  )
}

test "a cell is sunlit if it gets just enough minutes, whenever those are" {
  overhead = Ray { ..noon, north: 0, minutes: 30 }
  rays = [overhead, noon, overhead]
  expect sunlit(square, rays, 60, Skyline([wall(3), wall(2)])) == 100
  expect sunlit(square, rays, each(61, 120), Skyline([wall(3), wall(2)])) == 70
  expect sunlit(square, rays, 121, Skyline([])) == 0
}

// Visits every cell. A positive margin settles each grazing line toward more shade.
fn model_sunlit(plot: Plot, suns: [Position], minutes: Int, blocks: [Block], margin: F64) -> Int {
  var cells = 0
  for x in plot.x..plot.x + plot.width {
    for y in plot.y..plot.y + plot.depth {
      seen = suns.filter(sun => not blocks.any(block => ray_model.hits(block, sun, x, y, margin)))
      if seen.sum(sun => sun.minutes) >= minutes { cells += 1 }
    }
  }

  cells
}

test "the sunlit area agrees with visiting every cell" (
  small_plots: List<SmallPlot>,
  suns: List<Position>,
  small_blocks: List<SmallBlock>,
  rows_needed: ray_model.Side,
) {
  (plots, blocks) = (small_plots.map(small => small.plot()), small_blocks.map(b => b.block()))
  minutes = suns.first_items(rows_needed).sum(sun => sun.minutes)
  cells = plots.sum(plot => sunlit(plot, suns.map(sun => Ray.of(sun)), minutes, Skyline(blocks)))
  expect plots.sum(plot => model_sunlit(plot, suns, minutes, blocks, 0.001)) <= cells
  expect cells <= plots.sum(plot => model_sunlit(plot, suns, minutes, blocks, -0.001))
}
