// What's on the ground already: the gardens that need sunlight, and the buildings that shade them.
import ./shapes { Blocks, Plot }

pub type Name = Text where 1 <= it.char_count() <= 120 and not it.is_blank()
pub type Percent = Decimal(2) where 0 <= it <= 100

pub const max_garden_cells = 100_000

pub type Plots = List<Plot>
  where 1 <= it.size <= 50,
    it.sum(plot => plot.cells()) <= max_garden_cells, "must cover at most 100,000 square meters",
    are_apart(it), "must not overlap"

// A cell that was in two plots would be counted twice.
fn are_apart(plots: [Plot]) -> Bool {
  every i in 0..plots.size {
    every j in 0..i { not plots[i].overlaps(plots[j]) }
  }
}

// A shared garden or a playground. `owner` is a member's id, and `allowance` is the share of its
// sunlight that one project may take without an exception.
pub data Garden {
  name: Name,
  owner: Text,
  plots: Plots,
  allowance: Percent,
  handovers: Int = 0,  // Its changes of owner so far. An owner who gets it back is a new one.
}

// A study adds a garden's plots up, and that counts each of its cells once.
pub proof fn no_cell_is_in_two_plots(garden: Garden, x: Int, y: Int) {
  claim every i in 0..garden.plots.size {
    every j in 0..i {
      not (garden.plots[i].has(x, y) and garden.plots[j].has(x, y))
    }
  }
}

pub const usual_allowance: Percent = 20

pub data Building { name: Name, blocks: Blocks }
