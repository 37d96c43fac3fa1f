// A sunlight study: what a design would take from each garden, and how tall it could be and pass.
part proofs/study

import ./district { Garden, Name, Percent }
import ./losses { DayLoss, Loss, is_at_most, share_of }
import ./shapes { Block, Length, Meters, Plot }
import ./site { Scene, Site }
import ./skyline { Skyline }
import ./standards { Count }
import ./sunlight

// `losses` has the affected gardens, which are those that lose any sunlight at all, with or without
// the unbuilt approvals.
pub data Study { losses: List<Loss>, suggested_height: Length? }
  where every i in 0..losses.size {
    every j in 0..i { losses[i].garden != losses[j].garden }
  }

pub fn Study.of(site: Site, design: [Block]) -> Study {
  claim result.passes() == spares_all(design, site)
  claim result.is_of(site, design)

  skyline = Skyline(design)
  scene = Scene.of(site, plots_at_risk(site, skyline))
  found = find_losses(site, scene, skyline)
  proof passing_is_sparing(found, site, design)
  Study { losses: found, suggested_height: suggested_height(site, scene, design) }
}

// The plots of each garden that the design may shade.
fn plots_at_risk(site: Site, design: Skyline) -> List<Plot> {
  var plots = List<Plot>()
  for (_, garden) in site.gardens {
    if sunlight.may_take(garden.plots, site.rays, design) { plots.extend(garden.plots) }
  }

  plots
}

// Every figure is right for this design on this site.
pub spec fn Study.is_of(self, site: Site, design: [Block]) -> Bool {
  are_true(@losses, site, design) and is_greatest_passing(@suggested_height, site, design)
}

pub fn Study.passes(self) -> Bool {
  claim result == every loss in @losses { loss.is_acceptable() }

  not @losses.any(loss => loss.is_significant())
}

// Whether two studies found the same losses, whatever the gardens were called at the time.
pub fn Study.has_losses_of(self, other: Study) -> Bool {
  claim result == are_alike(@losses, other.losses)

  @losses.map(loss => Loss { ..loss, name: "" })
    == other.losses.map(loss => Loss { ..loss, name: "" })
}

pub spec fn are_alike(these: [Loss], those: [Loss]) -> Bool {
  // So a decision that compares only this much is still taken on true figures.
  claim if result {
    every site: Site {
      every design: List<Block> {
        are_true(these, site, design) == are_true(those, site, design)
      }
    }
  }

  these.size == those.size
    and every i in 0..these.size { these[i] == Loss { ..those[i], name: these[i].name } }
}

spec fn shade_from(design: [Block], site: Site, garden: Garden) -> Int {
  sunlight.exactly_taken(garden.plots, site.rays, site.built + site.approved, design)
}

spec fn light_of(site: Site, garden: Garden) -> Int {
  sunlight.exact_open_sky(garden.plots, site.rays)
    - sunlight.exactly_taken(garden.plots, site.rays, [], site.built + site.approved)
}

// The same two figures if the buildings stood, and no unbuilt approval did.
spec fn shade_alone_from(design: [Block], site: Site, garden: Garden) -> Int {
  sunlight.exactly_taken(garden.plots, site.rays, site.built, design)
}

spec fn light_alone_of(site: Site, garden: Garden) -> Int {
  sunlight.exact_open_sky(garden.plots, site.rays)
    - sunlight.exactly_taken(garden.plots, site.rays, [], site.built)
}

// The garden loses no more than this share of its sunlight, whether all of the approvals are built
// or none is.
pub spec fn takes_at_most(limit: Percent, design: [Block], site: Site, garden: Garden) -> Bool {
  is_at_most(limit, shade_from(design, site, garden), light_of(site, garden))
    and is_at_most(limit, shade_alone_from(design, site, garden), light_alone_of(site, garden))
}

// The garden loses no light either way, and so none of its sunlit area.
pub spec fn takes_nothing(design: [Block], site: Site, garden: Garden) -> Bool {
  shade_from(design, site, garden) == 0
    and shade_alone_from(design, site, garden) == 0
    and standards.breaches_none(design, site, garden)
}

spec fn spares(design: [Block], site: Site, garden: Garden) -> Bool {
  takes_at_most(garden.allowance, design, site, garden)
    and standards.breaches_none(design, site, garden)
}

pub spec fn spares_all(design: [Block], site: Site) -> Bool {
  every entry in site.gardens { spares(design, site, entry.1) }
}

spec fn is_true_of(loss: Loss, design: [Block], site: Site, id: Str, garden: Garden) -> Bool {
  loss.garden == id
    and loss.tenure() == garden.tenure()
    and loss.allowance == garden.allowance
    and loss.new_shade == shade_from(design, site, garden)
    and loss.sunlight == light_of(site, garden)
    and loss.existing_shade
      == sunlight.exactly_taken(garden.plots, site.rays, [], site.built + site.approved)
    and is_share_alone(loss.percent_lost_alone, design, site, garden)
    and are_true_days(loss.days, design, site, garden)
    and standards.are_true(loss.standards, design, site, garden)
}

spec fn is_share_alone(share: Percent, design: [Block], site: Site, garden: Garden) -> Bool {
  every limit: Percent {
    (share <= limit)
      == is_at_most(limit, shade_alone_from(design, site, garden), light_alone_of(site, garden))
  }
}

// Each day of the sun table is there, and no other, with the figures from its own rows.
spec fn are_true_days(days: [DayLoss], design: [Block], site: Site, garden: Garden) -> Bool {
  opaque
  (every day: Name { days.any(loss => loss.day == day) == site.has_day(day) })
    and every loss in days { is_true_of_day(loss, design, site.on(loss.day), garden) }
}

spec fn is_true_of_day(loss: DayLoss, design: [Block], site: Site, garden: Garden) -> Bool {
  loss.new_shade == shade_from(design, site, garden)
    and loss.sunlight == light_of(site, garden)
    and is_share_alone(loss.percent_lost_alone, design, site, garden)
}

// No garden that loses anything is left out, and no loss is made up.
pub spec fn are_true(found: [Loss], site: Site, design: [Block]) -> Bool {
  opaque

  // A proof about periods needs only this much, and would get lost in the figures.
  claim if result {
    every loss in found {
      any (id, garden) in site.gardens { loss.garden == id and loss.tenure() == garden.tenure() }
    }
  }

  (every entry in site.gardens {
    takes_nothing(design, site, entry.1)
      or any loss in found { is_true_of(loss, design, site, entry.0, entry.1) }
  })
    and every loss in found {
      any entry in site.gardens { is_true_of(loss, design, site, entry.0, entry.1) }
    }
}

fn find_losses(site: Site, scene: Scene, design: Skyline) -> List<Loss> {
  proved require scene.site == site
  claim are_true(result, site, design.blocks)

  site.gardens.filter_map(((id, garden)) => loss_of(scene, id, garden, design))
}

fn loss_of(scene: Scene, id: Str, garden: Garden, design: Skyline) -> Loss? {
  claim match result {
    none => takes_nothing(design.blocks, scene.site, garden)
    some(loss) => is_true_of(loss, design.blocks, scene.site, id, garden)
  }

  alone = shade_alone(design, scene, garden)
  if alone == 0 {
    proof standards.harmless_breaches_none(design.blocks, scene.site, garden)
    return none
  }

  light = Light.of(scene, garden)
  Loss {
    garden: id,
    name: garden.name,
    owner: garden.owner,
    handovers: garden.handovers,
    allowance: garden.allowance,
    existing_shade: sunlight.open_sky(garden.plots, scene.rays) - light.left,
    sunlight: light.left,
    new_shade: new_shade(design, scene, garden, light, alone),
    percent_lost_alone: share_of(alone, light.alone),
    days: day_losses(design, scene, garden),
    standards: standards.findings(design, scene, garden, standards.before_design(scene, garden)),
  }
}

fn day_losses(design: Skyline, scene: Scene, garden: Garden) -> List<DayLoss> {
  claim are_true_days(result, design.blocks, scene.site, garden)

  scene.days().map(day => day_loss(day, design, scene.on(day), garden))
}

// `scene` has only that day's rows.
fn day_loss(day: Name, design: Skyline, scene: Scene, garden: Garden) -> DayLoss {
  claim result.day == day and is_true_of_day(result, design.blocks, scene.site, garden)

  (alone, light) = (shade_alone(design, scene, garden), Light.of(scene, garden))
  DayLoss {
    day,
    sunlight: light.left,
    new_shade: new_shade(design, scene, garden, light, alone),
    percent_lost_alone: share_of(alone, light.alone),
  }
}

// What a garden gets under the buildings alone, and what the approvals leave of that.
data Light { alone: Int, left: Int }

spec fn Light.is_of(self, site: Site, garden: Garden) -> Bool {
  @alone == light_alone_of(site, garden) and @left == light_of(site, garden)
}

fn Light.of(scene: Scene, garden: Garden) -> Light {
  claim result.is_of(scene.site, garden)

  (plots, rays) = (garden.plots, scene.rays)
  proof sunlight.shade_adds_up(plots, rays, scene.site.built, scene.site.approved)
  alone = sunlight.open_sky(plots, rays) - sunlight.taken(plots, rays, Skyline([]), scene.built)
  Light { alone, left: alone - sunlight.taken(plots, rays, scene.built, scene.approved) }
}

fn shade_alone(design: Skyline, scene: Scene, garden: Garden) -> Int {
  claim result == shade_alone_from(design.blocks, scene.site, garden)
  claim 0 <= shade_from(design.blocks, scene.site, garden) <= result

  spec site = scene.site
  proof sunlight.hides_at_most_its_own(
    garden.plots, site.rays, site.built, site.approved, design.blocks,
  )
  sunlight.taken(garden.plots, scene.rays, scene.built, design)
}

// `alone` is the design's `shade_alone`, which is the answer if no approval shades the garden.
fn new_shade(design: Skyline, scene: Scene, garden: Garden, light: Light, alone: Int) -> Int {
  proved require light.is_of(scene.site, garden)
  proved require alone == shade_alone_from(design.blocks, scene.site, garden)
  claim result == shade_from(design.blocks, scene.site, garden)

  spec site = scene.site
  proof sunlight.shade_adds_up(garden.plots, site.rays, site.built, site.approved)
  proof sunlight.hides_at_most_its_own(
    garden.plots, site.rays, site.built, site.approved, design.blocks,
  )
  if light.left == light.alone { return alone }
  sunlight.taken(garden.plots, scene.rays, scene.standing(), design)
}

// What a garden has without the design, which is measured once for a whole search.
data Baseline { light: Light, standards: List<Count> }

spec fn Baseline.is_of(self, site: Site, garden: Garden) -> Bool {
  @light.is_of(site, garden) and standards.are_before_design(@standards, site, garden)
}

fn is_spared(design: Skyline, scene: Scene, garden: Garden, before: Baseline, alone: Int) -> Bool {
  proved require before.is_of(scene.site, garden)
  proved require alone == shade_alone_from(design.blocks, scene.site, garden)
  claim result == spares(design.blocks, scene.site, garden)

  light = before.light
  share_of(alone, light.alone) <= garden.allowance
    and share_of(new_shade(design, scene, garden, light, alone), light.left) <= garden.allowance
    and not standards.findings(design, scene, garden, before.standards)
      .any(found => found.is_breached())
}

// This height is no more than the design's own. The design passes at it, and at no greater one up
// to its own.
spec fn is_greatest_passing(suggested: Length?, site: Site, design: [Block]) -> Bool {
  opaque
  (if suggested is some(height) {
    design.any(block => block.height >= height) and spares_all(lowered(design, height), site)
  })
    and every other: Length {
      if other > (suggested else 0) and design.any(block => block.height >= other) {
        not spares_all(lowered(design, other), site)
      }
    }
}

// A design that's cut down to its suggested height breaches no garden's standard.
pub proof fn suggested_height_keeps_standards(found: Study, site: Site, design: [Block]) {
  require found.is_of(site, design)
  claim if found.suggested_height is some(height) {
    every (_, garden) in site.gardens {
      standards.breaches_none(lowered(design, height), site, garden)
    }
  }
}

// A garden with no standard is judged by its allowance alone.
pub proof fn no_standard_changes_nothing(loss: Loss, design: [Block], site: Site, garden: Garden) {
  require garden.standards.is_empty() and is_true_of(loss, design, site, loss.garden, garden)
  claim loss.is_significant() == not takes_at_most(garden.allowance, design, site, garden)
}

// The greatest height at which the design passes, once each taller block is cut down to it. It's
// the design's own height if that passes, and none if no height does.
fn suggested_height(site: Site, scene: Scene, design: [Block]) -> Length? {
  proved require scene.site == site
  claim is_greatest_passing(result, site, design)

  var height = try design.map(block => block.height).max()
  var cut = Skyline(cut_to(design, height))

  // A lower design never takes more, so a garden that has passed doesn't need another look.
  for at, (_, garden) in site.gardens {
    invariant cut.blocks == lowered(design, height)
    invariant every i in 0..at { spares(lowered(design, height), site, site.gardens[i].1) }

    alone = shade_alone(cut, scene, garden)
    if alone == 0 {
      proof standards.harmless_breaches_none(cut.blocks, site, garden)
      continue
    }

    before = Baseline {
      light: Light.of(scene, garden),
      standards: standards.before_design(scene, garden),
    }

    if is_spared(cut, scene, garden, before, alone) { continue }

    lower = try tallest_below(height, scene, garden, before, design)
    prove every i in 0..at { spares(lowered(design, lower), site, site.gardens[i].1) } by {
      lower_spares_too(design, site, site.gardens[i].1, lower, height)
    }

    height = lower
    cut = Skyline(cut_to(design, height))
  }

  height
}

// Searches by halves for the greatest height at which one garden is spared.
fn tallest_below(
  too_tall: Length,
  scene: Scene,
  garden: Garden,
  before: Baseline,
  design: [Block],
) -> Length? {
  proved require before.is_of(scene.site, garden)
  proved require not spares(lowered(design, too_tall), scene.site, garden)
  claim if result is some(height) {
    height < too_tall and spares(lowered(design, height), scene.site, garden)
  }

  claim every other: Length {
    if other > (result else 0) { not spares(lowered(design, other), scene.site, garden) }
  }

  var passing: Length? = none, failing = too_tall
  while Length.of(((passing else 0) + failing).div(2, :down)) is some(middle)
      and middle != passing {
    invariant not spares(lowered(design, failing), scene.site, garden) and failing <= too_tall
    invariant if passing is some(height) {
      height < failing and spares(lowered(design, height), scene.site, garden)
    }

    cut = Skyline(cut_to(design, middle))
    alone = shade_alone(cut, scene, garden)
    if is_spared(cut, scene, garden, before, alone) { passing = middle } else { failing = middle }
  }

  prove every other: Length {
    if other >= failing { not spares(lowered(design, other), scene.site, garden) }
  } by {
    lower_spares_too(design, scene.site, garden, failing, other)
  }

  passing
}

spec fn lowered(design: [Block], height: Length) -> [Block] {
  design.map(block => Block {
    ..block,
    height: if block.height < height { block.height } else { height },
  })
}

pub fn cut_to(design: [Block], height: Length) -> List<Block> {
  claim result == lowered(design, height)

  design.map(block => Block { ..block, height: min(block.height, height) })
}
