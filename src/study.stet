// A sunlight study: what a design would take from each garden, and how tall it could be and pass.
import ./district { Garden, Percent }
import ./shadow { Ray }
import ./shapes { Block, Length, Meters }
import ./sunlight

// Everything that a study depends on, apart from the design. Each garden is beside its id.
pub data Site { rays: List<Ray>, gardens: List<(Text, Garden)>, standing: List<Block> }

// The largest garden gets about a quarter of this under the longest sun table.
pub type CellMinutes = Int where 0 <= it <= 100_000_000_000_000

// What a design takes from one garden.
pub data Loss {
  garden: Text,
  name: Text,
  owner: Text,
  allowance: Percent,
  existing_shade: CellMinutes,
  sunlight: CellMinutes,  // what the garden gets without the design
  new_shade: CellMinutes,
} where 0 < new_shade <= sunlight

// The share of the garden's sunlight that's lost. It's rounded up, so it's over a limit exactly
// when the true share is.
pub fn Loss.share(self) -> Percent {
  claim every limit: Percent { (result <= limit) == @is_within(limit) }

  share_of(@new_shade, @sunlight)
}

pub spec fn Loss.is_within(self, limit: Percent) -> Bool {
  @new_shade * 10_000 <= limit.units * @sunlight
}

pub fn Loss.is_significant(self) -> Bool { @share() > @allowance }

fn share_of(part: Int, whole: Int) -> Percent { Percent.units((part * 10_000).ceil_div(whole)) }

// `losses` has the affected gardens, which are those that lose any sunlight at all.
pub data Study { losses: List<Loss>, suggested_height: Length? }
  where every i in 0..losses.size {
    every j in 0..i { losses[i].garden != losses[j].garden }
  }

pub fn Study.of(site: Site, design: [Block]) -> Study {
  Study { losses: losses(site, design), suggested_height: suggested_height(site, design) }
}

pub fn Study.passes(self) -> Bool {
  claim result == every loss in @losses { loss.is_within(loss.allowance) }

  not @losses.any(loss => loss.is_significant())
}

pub fn losses(site: Site, design: [Block]) -> List<Loss> {
  site.gardens.filter_map(((id, garden)) => loss_of(site, id, garden, design))
}

fn loss_of(site: Site, id: Str, garden: Garden, design: [Block]) -> Loss? {
  new_shade = sunlight.taken(garden.plots, site.rays, site.standing, design)
  if new_shade == 0 { return none }

  existing_shade = sunlight.taken(garden.plots, site.rays, [], site.standing)
  Loss {
    garden: id,
    name: garden.name,
    owner: garden.owner,
    allowance: garden.allowance,
    existing_shade,
    sunlight: sunlight.open_sky(garden.plots, site.rays) - existing_shade,
    new_shade,
  }
}

// The greatest height at which the design passes, once each taller block is cut down to it. It's
// the design's own height if that passes, and none if no height does.
pub fn suggested_height(site: Site, design: [Block]) -> Length? {
  var height = try design.map(block => block.height).max()

  // A lower design never takes more, so a garden that has passed doesn't need another look.
  for (id, garden) in site.gardens {
    loss = loss_of(site, id, garden, cut_to(design, height)) else continue
    if loss.is_significant() {
      height = try tallest_below(height, site, garden, loss.sunlight, design)
    }
  }

  height
}

// Searches by halves for the greatest height at which one garden is within its allowance.
fn tallest_below(
  too_tall: Length,
  site: Site,
  garden: Garden,
  light: Int,
  design: [Block],
) -> Length? {
  var passing = 0, failing = too_tall.units  // in centimeters
  while failing - passing > 1 {
    middle = (passing + failing) / 2
    lowered = cut_to(design, Meters.units(middle))
    new_shade = sunlight.taken(garden.plots, site.rays, site.standing, lowered)
    if share_of(new_shade, light) <= garden.allowance { passing = middle } else { failing = middle }
  }

  Length.of(Meters.units(passing))
}

pub fn cut_to(design: [Block], height: Length) -> List<Block> {
  design.map(block => Block { ..block, height: min(block.height, height) })
}
