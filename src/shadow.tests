import ./ray_model { SmallBlock }
import ./sun { Altitude, Azimuth }

const kiosk = Block { x: 2, y: 2, width: 2, depth: 1, height: 2 }

fn shadow_of(block: Block, azimuth: Azimuth, altitude: Altitude) -> Shadow {
  Shadow.cast(block, Ray.of(Position { azimuth, altitude, minutes: 60 }))
}

// Draws the cells from (0, 0) to (5, 4), with north at the top.
fn picture(shadow: Shadow) -> Text {
  var rows = List<Text>()
  for y in reverse 0..5 {
    rows.push(List.filled_by(6, x => if shadow.row(y).has(x) { "#" } else { "." }).join(""))
  }

  rows.join(" ")
}

test "a shadow falls away from the sun, and covers the footprint" {
  expect picture(shadow_of(kiosk, 180, 45)) == "..##.. ..##.. ..##.. ...... ......"
  expect picture(shadow_of(kiosk, 0, 45)) == "...... ...... ..##.. ..##.. ..##.."
  expect picture(shadow_of(kiosk, 90, 45)) == "...... ...... ####.. ...... ......"
  expect picture(shadow_of(kiosk, 270, 60)) == "...... ...... ..###. ...... ......"
  expect picture(shadow_of(kiosk, 225, 30)) == "...### ..#### ..###. ...... ......"
  expect picture(shadow_of(kiosk, 123, 90)) == "...... ...... ..##.. ...... ......"
}

test "a line that only touches a block is in shade" {
  expect shadow_of(Block { ..kiosk, x: 2.5, width: 1 }, 180, 45).row(3) == Span { start: 2, end: 4 }
}

test "the largest block at the edge of the grid, under the lowest sun" {
  corner = each(-100_000, 100_000)
  at = shapes.Meters.units(corner * 100)
  giant = Block { x: at, y: at, width: 1_000, depth: 1_000, height: 1_000 }
  shadow = shadow_of(giant, each(0, 45, 90, 135, 180, 225, 270, 315.01), 0.01)
  expect shadow.row(corner).has(corner)
  expect not shadow.row(-corner).has(corner) or shadow.east == 0
}

test "a shadow agrees with following the line to the sun" (small: SmallBlock, sun: Position) {
  block = small.block()
  shadow = Shadow.cast(block, Ray.of(sun))
  for y in -25..25 {
    for x in -25..25 {
      is_shaded = shadow.row(y).has(x)
      if ray_model.hits(block, sun, x, y, margin: -0.001) { expect is_shaded }
      if is_shaded {
        expect ray_model.hits(block, sun, x, y, margin: 0.001)
        expect may_shade(
          block.envelope(),
          Ray.of(sun),
          shapes.Plot { x, y, width: 1, depth: 1 }.area(),
        )
      }
    }
  }
}
