part of figures

pub proof fn lower_spares_too(
  design: [Block],
  site: Site,
  garden: Garden,
  low: Length,
  tall: Length,
) {
  require low <= tall
  claim if spares(lowered(design, tall), site, garden) {
    spares(lowered(design, low), site, garden)
  }

  spec lower = lowered(design, low)
  spec taller = lowered(design, tall)
  sunlight.lower_takes_less(garden.plots, site.rays, site.built + site.approved, lower, taller)

  // The same holds without the approvals, and of the standards.
  sunlight.lower_takes_less(garden.plots, site.rays, site.built, lower, taller)
  standards.lower_breaches_none_too(lower, taller, site, garden)
}

pub proof fn passing_is_sparing(found: [Loss], site: Site, design: [Block]) {
  require are_true(found, site, design)
  claim (every loss in found { loss.is_acceptable() }) == spares_all(design, site)

  prove every loss in found {
    every entry in site.gardens {
      if is_true_of(loss, design, site, entry.0, entry.1) {
        loss.is_acceptable() == spares(design, site, entry.1)
      }
    }
  }
}
