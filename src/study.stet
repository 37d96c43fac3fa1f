// A sunlight study: what a design would take from each garden, and how tall it could be and pass.
import ./district { Garden, Name }
import ./figures {
  are_alike, are_true, are_true_days, is_greatest_passing, is_true_of, is_true_of_day, lowered,
  spares_all, takes_nothing,
}
import ./height_search
import ./losses { DayLoss, Loss, share_of }
import ./measure { Light, new_shade, shade_alone }
import ./shapes { Block, Length, Plot }
import ./site { Scene, Site }
import ./skyline { Skyline }
import ./standards
import ./sunlight

// `losses` has the affected gardens, which are those that lose any sunlight at all, with or without
// the unbuilt approvals.
pub data Study { losses: List<Loss>, suggested_height: Length? }
  where every i in 0..losses.size {
    every j in 0..i { losses[i].garden != losses[j].garden }
  }

pub fn Study.of(site: Site, design: [Block]) -> Study {
  claim result.passes() == spares_all(design, site)
  claim result.is_of(site, design)

  skyline = Skyline(design)
  scene = Scene.of(site, plots_at_risk(site, skyline))
  found = find_losses(skyline, scene, site.gardens)
  proof figures.passing_is_sparing(found, site, design)
  suggested_height = height_search.greatest_passing(design, scene, site.gardens)
  Study { losses: found, suggested_height }
}

// The plots of each garden that the design may shade.
fn plots_at_risk(site: Site, design: Skyline) -> List<Plot> {
  var plots = List<Plot>()
  for (_, garden) in site.gardens {
    if sunlight.may_take(garden.plots, site.rays, design) { plots.extend(garden.plots) }
  }

  plots
}

// Every figure is right for this design on this site.
pub spec fn Study.is_of(self, site: Site, design: [Block]) -> Bool {
  are_true(@losses, site, design) and is_greatest_passing(@suggested_height, site, design)
}

pub fn Study.passes(self) -> Bool {
  claim result == every loss in @losses { loss.is_acceptable() }

  not @losses.any(loss => loss.is_significant())
}

// Whether two studies found the same losses, whatever the gardens were called at the time.
pub fn Study.has_losses_of(self, other: Study) -> Bool {
  claim result == are_alike(@losses, other.losses)

  @losses.map(loss => Loss { ..loss, name: "" })
    == other.losses.map(loss => Loss { ..loss, name: "" })
}

fn find_losses(design: Skyline, scene: Scene, gardens: [(Text, Garden)]) -> List<Loss> {
  proved require gardens == scene.site.gardens
  claim are_true(result, scene.site, design.blocks)

  gardens.filter_map(((id, garden)) => loss_of(scene, id, garden, design))
}

fn loss_of(scene: Scene, id: Str, garden: Garden, design: Skyline) -> Loss? {
  claim match result {
    none => takes_nothing(design.blocks, scene.site, garden)
    some(loss) => is_true_of(loss, design.blocks, scene.site, id, garden)
  }

  alone = shade_alone(design, scene, garden)
  if alone == 0 {
    proof standards.harmless_breaches_none(design.blocks, scene.site, garden)
    return none
  }

  light = Light.of(scene, garden)
  Loss {
    garden: id,
    name: garden.name,
    owner: garden.owner,
    handovers: garden.handovers,
    allowance: garden.allowance,
    existing_shade: sunlight.open_sky(garden.plots, scene.rays) - light.left,
    sunlight: light.left,
    new_shade: new_shade(design, scene, garden, light, alone),
    percent_lost_alone: share_of(alone, light.alone),
    days: day_losses(design, scene, garden),
    standards: standards.findings(design, scene, garden, standards.before_design(scene, garden)),
  }
}

fn day_losses(design: Skyline, scene: Scene, garden: Garden) -> List<DayLoss> {
  claim are_true_days(result, design.blocks, scene.site, garden)

  scene.days().map(day => day_loss(day, design, scene.on(day), garden))
}

// `scene` has only that day's rows.
fn day_loss(day: Name, design: Skyline, scene: Scene, garden: Garden) -> DayLoss {
  claim result.day == day and is_true_of_day(result, design.blocks, scene.site, garden)

  (alone, light) = (shade_alone(design, scene, garden), Light.of(scene, garden))
  DayLoss {
    day,
    sunlight: light.left,
    new_shade: new_shade(design, scene, garden, light, alone),
    percent_lost_alone: share_of(alone, light.alone),
  }
}

// A design that's cut down to its suggested height breaches no garden's standard.
pub proof fn suggested_height_keeps_standards(found: Study, site: Site, design: [Block]) {
  require found.is_of(site, design)
  claim if found.suggested_height is some(height) {
    every (_, garden) in site.gardens {
      standards.breaches_none(lowered(design, height), site, garden)
    }
  }
}
