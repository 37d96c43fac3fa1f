import ./district { Percent, Standard, StandardPercent }
import ./height_search { cut_to }
import ./ray_model { SmallBlock, SmallPlot }
import ./samples { square, wall }
import ./shadow { Ray }
import ./shapes { Plot }
import ./sun { Position }

const noon = Ray.of(samples.noon)

fn garden(plot: Plot, allowance: Percent) -> Garden {
  Garden { name: "Lawn", owner: "olga", plots: [plot], allowance }
}

// A lawn of 10 by 10 meters at noon.
fn site(built: List<Block>, allowance: Percent = 20, approved: List<Block> = []) -> Site {
  lawn = garden(square, allowance)
  Site { rays: [noon], gardens: [("lawn", lawn)], built, approved }
}

fn losses_on(on: Site, design: [Block]) -> List<Loss> { Study.of(on, design).losses }
fn height_on(on: Site, design: [Block]) -> Length? { Study.of(on, design).suggested_height }

test "new shade is told apart from existing shade, and measured against the light that's left" {
  loss = losses_on(site([wall(4)]), [wall(6)])[0]
  expect (loss.existing_shade, loss.sunlight, loss.new_shade) == (2_400, 3_600, 1_200)
  expect loss.share() == 33.34
}

test "a loss of exactly the allowance passes" {
  expect Study.of(site([]), [wall(2)]).passes()
  expect not Study.of(site([], allowance: 19.99), [wall(2)]).passes()
}

test "a garden that's dark already isn't affected" {
  expect Study.of(site([wall(50)], 0), [wall(90)]) == Study { losses: [], suggested_height: 90 }
}

test "a garden that only an approval darkens is affected, and loses 0% of nothing" {
  found = Study.of(site([], approved: [wall(50)]), [wall(90)])
  loss = found.losses[0]
  expect (loss.sunlight, loss.new_shade) == (0, 0)
  expect loss.percent_lost() == 0 and loss.percent_lost_alone == 100
  expect found.suggested_height == 2.49
}

test "the suggested height stops just short of the next row of cells" {
  expect height_on(site([]), [wall(8)]) == 2.49
  expect height_on(site([wall(5)]), [wall(8)]) == 6.49
  expect height_on(site([], allowance: 0), [wall(8)]) == 0.49
}

test "no height is suggested for a design that stands on too much of the garden" {
  expect height_on(site([]), [Block { ..wall(8), y: -1 }]) is none
}

test "the suggested height passes, and a centimeter more doesn't" (
  gardens: List<(SmallPlot, Percent)>,
  suns: List<Position>,
  built: List<SmallBlock>,
  approved: List<SmallBlock>,
  first: SmallBlock,
  others: List<SmallBlock>,
) {
  crowded = Site {
    rays: suns.map(sun => Ray.of(sun)),
    gardens: List.filled_by(gardens.size, i => ("{i}", garden(gardens[i].0.plot(), gardens[i].1))),
    built: built.map(small => small.block()),
    approved: approved.map(small => small.block()),
  }

  design = others.map(small => small.block()) + [first.block()]
  passing = height_on(crowded, design)
  if passing is some(height) { expect Study.of(crowded, cut_to(design, height)).passes() }

  next = (passing else 0) + 0.01
  if design.any(block => block.height >= next) {
    expect not Study.of(crowded, cut_to(design, next)).passes()
  }
}

test "a row with no day is only in the totals, and a day that's dark already loses 0%" {
  (march, june) = (Ray { ..noon, day: "March" }, Ray { ..noon, north: 0, day: "June" })
  roof = Block { ..wall(1), y: 9, depth: 1 }
  seasons = Site { ..site([wall(10)]), rays: [Ray { ..june, day: none }, march, june] }
  loss = losses_on(seasons, [roof])[0]
  expect (loss.sunlight, loss.new_shade) == (12_000, 1_200)
  expect loss.days == [
    DayLoss { day: "June", sunlight: 6_000, new_shade: 600, percent_lost_alone: 10 },
    DayLoss { day: "March", sunlight: 0, new_shade: 0, percent_lost_alone: 0 },
  ]
  expect loss.days[1].percent_lost() == 0
}

test "at the suggested height no standard is breached, and a centimeter more breaches one" (
  plot: SmallPlot,
  suns: List<Position>,
  rows_needed: ray_model.Side,
  percent: StandardPercent,
  built: List<SmallBlock>,
  approved: List<SmallBlock>,
  small: SmallBlock,
) {
  standard = Standard { day: "March", minutes: 60 * rows_needed, percent }
  crowded = Site {
    rays: suns.map(sun => Ray.of(Position { ..sun, minutes: 60, day: "March" })),
    gardens: [("lawn", Garden { ..garden(plot.plot(), 100), standards: [standard] })],
    built: built.map(other => other.block()),
    approved: approved.map(other => other.block()),
  }

  design: List<Block> = [small.block()]
  passing = height_on(crowded, design)
  if passing is some(height) { expect not has_breach(crowded, cut_to(design, height)) }

  next = (passing else 0) + 0.01
  if design[0].height >= next { expect has_breach(crowded, cut_to(design, next)) }
}

fn has_breach(crowded: Site, design: [Block]) -> Bool {
  losses_on(crowded, design).any(loss => loss.standards[0].is_breached())
}
