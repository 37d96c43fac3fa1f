part of standards

// A design that takes no light beside the buildings changes no sunlit area.
pub proof fn harmless_breaches_none(design: [Block], site: Site, garden: Garden) {
  require sunlight.exactly_taken(garden.plots, site.rays, site.built, design) == 0
  claim breaches_none(design, site, garden)

  spec standing = site.built + site.approved

  // It darkens no cell beside the buildings.
  sunlight.nothing_taken_changes_no_cell(garden.plots, site.rays, site.built, design)

  // It takes no more beside the approvals too.
  sunlight.hides_at_most_its_own(garden.plots, site.rays, site.built, site.approved, design)

  // So it darkens none there.
  sunlight.nothing_taken_changes_no_cell(garden.plots, site.rays, standing, design)
  prove every standard in garden.standards {
    leaves(exactly_needed(garden, standard), design, site, garden, standard)
  } by {
    alike_on_each_day(site.built + design, site.built, site, garden, standard)

    // The same holds with the approvals.
    alike_on_each_day(standing + design, standing, site, garden, standard)
  }
}

proof fn alike_on_each_day(
  these: [Block],
  those: [Block],
  site: Site,
  garden: Garden,
  standard: Standard,
) {
  require sunlight.shade_alike(garden.plots, site.rays, these, those)
  claim sunlit_beside(these, site, garden, standard) == sunlit_beside(those, site, garden, standard)

  spec rays = site.rays.filter(ray => ray.day == standard.day)
  sunlight.alike_leave_same(garden.plots, rays, standard.minutes, these, those)
}

pub proof fn lower_breaches_none_too(low: [Block], tall: [Block], site: Site, garden: Garden) {
  require sunlight.is_lower(low, tall)
  claim if breaches_none(tall, site, garden) { breaches_none(low, site, garden) }

  prove every standard in garden.standards {
    if leaves(exactly_needed(garden, standard), tall, site, garden, standard) {
      leaves(exactly_needed(garden, standard), low, site, garden, standard)
    }
  } by {
    spec rays = site.rays.filter(ray => ray.day == standard.day)
    sunlight.lower_leaves_more(garden.plots, rays, standard.minutes, site.built, low, tall)
    sunlight.lower_leaves_more(
      garden.plots,
      rays,
      standard.minutes,
      site.built + site.approved,
      low,
      tall,
    )
  }
}

proof fn plots_add_up(count: Count, design: [Block], site: Site, garden: Garden) {
  require count.is_of(design, site, garden)
  claim count.by_plot.sum(area => area.with_approvals)
    == sunlit_beside(site.built + site.approved + design, site, garden, count.standard)
  claim count.by_plot.sum(area => area.alone)
    == sunlit_beside(site.built + design, site, garden, count.standard)
}
