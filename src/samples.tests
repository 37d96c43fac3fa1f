// The plain values that tests are built from. What needs a server is in scenes.tests.
import ./district { Cells, Percent, Standard }
import ./losses { Loss }
import ./shapes { Block, Length, Meters, Plot }
import ./standards { Finding, Sunlit }
import ./sun { Position }

// An hour of sun from due south, under which a shadow is as long as its block is tall.
pub const noon = Position { azimuth: 180, altitude: 45, minutes: 60 }

// The ground of a lawn.
pub const square = Plot { x: 0, y: 0, width: 10, depth: 10 }

// A block along the south edge of the lawn at x. At `noon`, each meter of its height shades one row
// of that lawn, and so takes 10% of its sunlight.
pub fn wall(height: Length, x: Int = 0) -> Block {
  Block { x: Meters.units(x * 100), y: -5, width: 10, depth: 5, height }
}

// The start of that day, for a test that has no clock.
pub fn day(number: Int) -> Moment { Moment.epoch() + 24h * number }

// The garden is named after its owner, and may lose 20%.
pub fn loss(owner: Str, percent: Int) -> Loss {
  Loss {
    garden: "{owner}'s lawn",
    name: "Lawn",
    owner,
    allowance: 20,
    existing_shade: 0,
    sunlight: 100,
    new_shade: percent,
    percent_lost_alone: Percent.units(100 * percent),
  }
}

pub const half_in_march = Standard { day: "March", minutes: 120, percent: 50 }

// A design leaves this many of a garden's 100 sunlit cells, of which it needs 50.
pub fn leaving(with_approvals: Cells, alone: Cells, standard: Standard = half_in_march) -> Finding {
  before = Sunlit { with_approvals: 100, alone: 100 }
  Finding { standard, needed: 50, before, after: Sunlit { with_approvals, alone } }
}
