// What's on the ground already: the gardens that need sunlight, and the buildings that shade them.
import ./shapes { Blocks, Plot }
import ./sun { minutes_in_a_day }

pub type Name = Text where 1 <= it.char_count() <= 120 and not it.is_blank()
pub type Percent = Decimal(2) where 0 <= it <= 100

pub const max_garden_cells = 100_000
pub type Cells = Int where 0 <= it <= max_garden_cells

pub type Plots = List<Plot>
  where 1 <= it.size <= 50,
    it.sum(plot => plot.cells()) <= max_garden_cells, "must cover at most 100,000 square meters",
    are_apart(it), "must not overlap"

// A cell that was in two plots would be counted twice.
fn are_apart(plots: [Plot]) -> Bool {
  every i in 0..plots.size {
    every j in 0..i { not plots[i].overlaps(plots[j]) }
  }
}

pub type StandardMinutes = Int where 1 <= it <= minutes_in_a_day
pub type StandardPercent = Percent where it > 0

// This percent of a garden's cells should each get these minutes of sun on that day.
pub data Standard { day: Name, minutes: StandardMinutes, percent: StandardPercent }

pub const max_standards = 4

// They're in the order of their days, so that the order in which they were given never matters.
pub type Standards = List<Standard>
  where it.size <= max_standards and every i in 1..it.size { it[i - 1].day < it[i].day }

// A shared garden or a playground. `owner` is a member's id, and `allowance` is the share of its
// sunlight that one project may take without an exception.
pub data Garden {
  name: Name,
  owner: Text,
  plots: Plots,
  allowance: Percent,
  handovers: Int = 0,  // Its changes of owner so far. An owner who gets it back is a new one.
  standards: Standards = [],
}

// One owner's unbroken time with a garden. A garden, a loss and a period each save theirs as these
// two fields, which is how older rows have it. Compare their `tenure()`, and never just one field.
// The claim on each `tenure` is what lets the checks share it with the code that they check.
pub data Tenure { owner: Str, handovers: Int }

pub fn Garden.tenure(self) -> Tenure {
  claim result.owner == @owner and result.handovers == @handovers

  Tenure { owner: @owner, handovers: @handovers }
}

// Whether a sun table with these days has the day of each standard, with at least its minutes.
pub fn Garden.has_sun_for_standards(self, minutes_by_day: Map<Text, Int>) -> Bool {
  @standards.all(standard => {
    minutes_by_day.get(standard.day) is some(minutes) and minutes >= standard.minutes
  })
}

// A study adds a garden's plots up, and that counts each of its cells once.
pub proof fn no_cell_is_in_two_plots(garden: Garden, x: Int, y: Int) {
  claim every i in 0..garden.plots.size {
    every j in 0..i {
      not (garden.plots[i].has(x, y) and garden.plots[j].has(x, y))
    }
  }
}

pub const usual_allowance: Percent = 20

pub data Building { name: Name, blocks: Blocks }
