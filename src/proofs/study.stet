part of study

proof fn lower_spares_too(design: [Block], site: Site, garden: Garden, low: Length, tall: Length) {
  require low <= tall
  claim if spares(lowered(design, tall), site, garden) {
    spares(lowered(design, low), site, garden)
  }

  spec lower = lowered(design, low)
  spec taller = lowered(design, tall)
  sunlight.lower_takes_less(garden.plots, site.rays, site.built + site.approved, lower, taller)

  // The same holds without the approvals, and of the standards.
  sunlight.lower_takes_less(garden.plots, site.rays, site.built, lower, taller)
  standards.lower_breaches_none_too(lower, taller, site, garden)
}

proof fn like_sites_lose_same(design: [Block], near: Site, site: Site, garden: Garden) {
  require near.is_like(site, garden)
  claim shade_from(design, near, garden) == shade_from(design, site, garden)
  claim shade_alone_from(design, near, garden) == shade_alone_from(design, site, garden)
  claim light_of(near, garden) == light_of(site, garden)
  claim light_alone_of(near, garden) == light_alone_of(site, garden)

  spec plots = garden.plots
  sunlight.alike_when_joined(plots, site.rays, near.built, site.built, near.approved, site.approved)
  sunlight.alike_take_same(plots, site.rays, near.built, site.built, design)
  sunlight.alike_take_same(
    plots,
    site.rays,
    near.built + near.approved,
    site.built + site.approved,
    design,
  )
}

proof fn like_sites_have_same_days(
  days: [DayLoss],
  design: [Block],
  near: Site,
  site: Site,
  garden: Garden,
) {
  require near.is_like(site, garden) and are_true_days(days, design, near, garden)
  claim are_true_days(days, design, site, garden)

  prove every loss in days { is_true_of_day(loss, design, site.on(loss.day), garden) } by {
    like_sites_lose_same(design, near.on(loss.day), site.on(loss.day), garden)
  }
}

proof fn like_sites_spare_same(design: [Block], near: Site, site: Site, garden: Garden) {
  require near.is_like(site, garden)
  claim every height: Length {
    spares(lowered(design, height), near, garden) == spares(lowered(design, height), site, garden)
  } by {
    like_sites_lose_same(lowered(design, height), near, site, garden)
    standards.like_sites_agree(lowered(design, height), near, site, garden)
  }
}

pub proof fn passing_is_sparing(found: [Loss], site: Site, design: [Block]) {
  require are_true(found, site, design)
  claim (every loss in found { loss.is_acceptable() }) == spares_all(design, site)

  prove every loss in found {
    every entry in site.gardens {
      if is_true_of(loss, design, site, entry.0, entry.1) {
        loss.is_acceptable() == spares(design, site, entry.1)
      }
    }
  }
}
