import ./ray_model { SmallBlock, SmallPlot }
import ./sun { Position }

test "the blocks that are left out shade nothing" (
  plot: SmallPlot,
  sun: Position,
  first: [SmallBlock; 20],
  more: List<SmallBlock>,
) {
  (these, those) = (first.map(small => small.block()), more.map(small => small.block()))
  skyline = Skyline.divided(these, around => around.west < 0).joined(Skyline(those))
  area = plot.plot().area()
  found = skyline.nearby(Ray.of(sun), area)
  expect skyline.may_shade(Ray.of(sun), area) == not found.is_empty()
  for block in (these + those).filter(block => not found.has(block)) {
    for x in area.columns.start..area.columns.end {
      for y in area.rows.start..area.rows.end {
        expect not ray_model.hits(block, sun, x, y, margin: -0.001)
      }
    }
  }
}

test "only the block to the south is found, even among others at the corners of the grid" {
  wall = Block { x: 0, y: -1, width: 10, depth: 1, height: 3 }
  var blocks = List.filled(20, Block { ..wall, y: 20 }) + [wall]
  for at in [-100_000, 100_000] {
    corner = shapes.Meters.units(100 * at)
    blocks.push(Block { x: corner, y: corner, width: 1_000, depth: 1_000, height: 1_000 })
  }

  noon = Ray.of(Position { azimuth: 180, altitude: 45, minutes: 60 })
  lawn = shapes.Plot { x: 0, y: 0, width: 10, depth: 10 }
  expect Skyline(blocks).nearby(noon, lawn.area()) == [wall]
}
