// The search for a study's suggested height.
import ./district { Garden }
import ./figures { is_greatest_passing, lower_spares_too, lowered, shade_alone_from, spares }
import ./losses { share_of }
import ./measure { Light, new_shade, shade_alone }
import ./shapes { Block, Length }
import ./site { Scene, Site }
import ./skyline { Skyline }
import ./standards { Count }

// The greatest height at which the design passes, once each taller block is cut down to it. It's
// the design's own height if that passes, and none if no height does.
pub fn greatest_passing(design: [Block], scene: Scene, gardens: [(Text, Garden)]) -> Length? {
  spec site = scene.site
  proved require gardens == site.gardens
  claim is_greatest_passing(result, site, design)

  var height = try design.map(block => block.height).max()
  var cut = Skyline(cut_to(design, height))

  // A lower design never takes more, so a garden that has passed doesn't need another look.
  for at, (_, garden) in gardens {
    invariant cut.blocks == lowered(design, height)
    invariant every i in 0..at { spares(lowered(design, height), site, gardens[i].1) }

    alone = shade_alone(cut, scene, garden)
    if alone == 0 {
      proof standards.harmless_breaches_none(cut.blocks, site, garden)
      continue
    }

    before = Baseline {
      light: Light.of(scene, garden),
      standards: standards.before_design(scene, garden),
    }

    if is_spared(cut, scene, garden, before, alone) { continue }

    lower = try tallest_below(height, scene, garden, before, design)
    prove every i in 0..at { spares(lowered(design, lower), site, gardens[i].1) } by {
      lower_spares_too(design, site, gardens[i].1, lower, height)
    }

    height = lower
    cut = Skyline(cut_to(design, height))
  }

  height
}

// Searches by halves for the greatest height at which one garden is spared.
fn tallest_below(
  too_tall: Length,
  scene: Scene,
  garden: Garden,
  before: Baseline,
  design: [Block],
) -> Length? {
  proved require before.is_of(scene.site, garden)
  proved require not spares(lowered(design, too_tall), scene.site, garden)
  claim if result is some(height) {
    height < too_tall and spares(lowered(design, height), scene.site, garden)
  }

  claim every other: Length {
    if other > (result else 0) { not spares(lowered(design, other), scene.site, garden) }
  }

  var passing: Length? = none, failing = too_tall
  while Length.of(((passing else 0) + failing).div(2, :down)) is some(middle)
      and middle != passing {
    invariant not spares(lowered(design, failing), scene.site, garden) and failing <= too_tall
    invariant if passing is some(height) {
      height < failing and spares(lowered(design, height), scene.site, garden)
    }

    cut = Skyline(cut_to(design, middle))
    alone = shade_alone(cut, scene, garden)
    if is_spared(cut, scene, garden, before, alone) { passing = middle } else { failing = middle }
  }

  prove every other: Length {
    if other >= failing { not spares(lowered(design, other), scene.site, garden) }
  } by {
    lower_spares_too(design, scene.site, garden, failing, other)
  }

  passing
}

// What a garden has without the design, which is measured once for a whole search.
data Baseline { light: Light, standards: List<Count> }

spec fn Baseline.is_of(self, site: Site, garden: Garden) -> Bool {
  @light.is_of(site, garden) and standards.are_before_design(@standards, site, garden)
}

fn is_spared(design: Skyline, scene: Scene, garden: Garden, before: Baseline, alone: Int) -> Bool {
  proved require before.is_of(scene.site, garden)
  proved require alone == shade_alone_from(design.blocks, scene.site, garden)
  claim result == spares(design.blocks, scene.site, garden)

  light = before.light
  share_of(alone, light.alone) <= garden.allowance
    and share_of(new_shade(design, scene, garden, light, alone), light.left) <= garden.allowance
    and not standards.findings(design, scene, garden, before.standards)
      .any(found => found.is_breached())
}

pub fn cut_to(design: [Block], height: Length) -> List<Block> {
  claim result == lowered(design, height)

  design.map(block => Block { ..block, height: min(block.height, height) })
}
