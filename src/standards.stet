// Measures a design against a garden's standards.
part proofs/standards

import ./district { Cells, Garden, Standard }
import ./shapes { Block, Plot }
import ./site { Scene, Site }
import ./skyline { Skyline }
import ./sunlight

// A garden's sunlit cells beside the buildings and the unbuilt approvals, and beside the buildings
// alone.
pub data Sunlit { with_approvals: Cells, alone: Cells }

// What a study finds for one standard, without the design and with it.
pub data Finding { standard: Standard, needed: Cells, before: Sunlit, after: Sunlit }

// A garden that already has less than `area` may lose no more.
pub fn Finding.keeps(self, area: Int) -> Bool {
  @after.with_approvals >= min(area, @before.with_approvals)
    and @after.alone >= min(area, @before.alone)
}

pub fn Finding.is_breached(self) -> Bool { not @keeps(@needed) }

// Whether an earlier study showed each of these breaches, for the same standard, with no more left.
pub spec fn are_breaches_known(earlier: [Finding], current: [Finding]) -> Bool {
  opaque
  every found in current {
    if found.is_breached() {
      any was in earlier {
        was.standard == found.standard
          and was.is_breached()
          and was.after.with_approvals <= found.after.with_approvals
          and was.after.alone <= found.after.alone
      }
    }
  }
}

pub fn shows_each_breach(earlier: [Finding], current: [Finding]) -> Bool {
  claim result == are_breaches_known(earlier, current)

  current.all(
    found => not found.is_breached() or earlier.any(was => {
      was.standard == found.standard
        and was.is_breached()
        and was.after.with_approvals <= found.after.with_approvals
        and was.after.alone <= found.after.alone
    })
  )
}

spec fn sunlit_beside(blocks: [Block], site: Site, garden: Garden, standard: Standard) -> Int {
  rays = site.rays.filter(ray => ray.day == standard.day)
  sunlight.exactly_sunlit(garden.plots, rays, standard.minutes, blocks)
}

// The design doesn't take the garden's sunlit cells below `area`, or further below, whether all of
// the approvals are built or none is.
pub spec fn leaves(
  area: Int,
  design: [Block],
  site: Site,
  garden: Garden,
  standard: Standard,
) -> Bool {
  leaves_beside(site.built + site.approved, area, design, site, garden, standard)
    and leaves_beside(site.built, area, design, site, garden, standard)
}

spec fn leaves_beside(
  standing: [Block],
  area: Int,
  design: [Block],
  site: Site,
  garden: Garden,
  standard: Standard,
) -> Bool {
  after = sunlit_beside(standing + design, site, garden, standard)
  not (after < area and after < sunlit_beside(standing, site, garden, standard))
}

// The fewest cells that are the standard's percent of the garden.
pub spec fn exactly_needed(garden: Garden, standard: Standard) -> Int {
  share = garden.plots.sum(plot => plot.width * plot.depth) * standard.percent.units
  share.ceil_div(10_000)
}

pub spec fn breaches_none(design: [Block], site: Site, garden: Garden) -> Bool {
  every standard in garden.standards {
    leaves(exactly_needed(garden, standard), design, site, garden, standard)
  }
}

spec fn Sunlit.is_of(
  self,
  design: [Block],
  site: Site,
  garden: Garden,
  standard: Standard,
) -> Bool {
  @with_approvals == sunlit_beside(site.built + site.approved + design, site, garden, standard)
    and @alone == sunlit_beside(site.built + design, site, garden, standard)
}

// `day` has only the standard's rows of the sun table.
spec fn Sunlit.is_of_plot(self, design: [Block], day: Site, plot: Plot, minutes: Int) -> Bool {
  @with_approvals
      == sunlight.sunlit_in_plot(plot, day.rays, minutes, day.built + day.approved + design)
    and @alone == sunlight.sunlit_in_plot(plot, day.rays, minutes, day.built + design)
}

fn Sunlit.of_plot(design: Skyline, day: Scene, plot: Plot, minutes: Int) -> Sunlit {
  claim result.is_of_plot(design.blocks, day.site, plot, minutes)

  alone = sunlight.sunlit(plot, day.rays, minutes, day.built.joined(design))
  if not sunlight.may_take([plot], day.rays, day.approved) {
    proof sunlight.unshaded_plot_keeps_sun(
      plot, day.rays, minutes, day.site.built, day.site.approved, design.blocks,
    )
    return Sunlit { with_approvals: alone, alone }
  }

  with_approvals = sunlight.sunlit(plot, day.rays, minutes, day.standing().joined(design))
  Sunlit { with_approvals, alone }
}

// The same, for a plot that has `before` with no design.
fn Sunlit.after(before: Sunlit, design: Skyline, day: Scene, plot: Plot, minutes: Int) -> Sunlit {
  proved require before.is_of_plot([], day.site, plot, minutes)
  claim result.is_of_plot(design.blocks, day.site, plot, minutes)

  if sunlight.may_take([plot], day.rays, design) {
    return Sunlit.of_plot(design, day, plot, minutes)
  }

  // The design changes nothing beside the buildings, or with the approvals too.
  spec site = day.site
  proof sunlight.unshaded_plot_keeps_sun(plot, day.rays, minutes, site.built, design.blocks, [])
  proof sunlight.unshaded_plot_keeps_sun(
    plot,
    day.rays,
    minutes,
    site.built + site.approved,
    design.blocks,
    [],
  )
  before
}

// A standard's sunlit cells in each of a garden's plots. With those from before the design, a
// search for a height only has to count the plots that it shades.
pub data Count { standard: Standard, by_plot: List<Sunlit> }

spec fn Count.is_of(self, design: [Block], site: Site, garden: Garden) -> Bool {
  @by_plot.size == garden.plots.size and every i, plot in garden.plots {
    @by_plot[i].is_of_plot(design, site.on(@standard.day), plot, @standard.minutes)
  }
}

fn Count.total(self) -> Sunlit {
  Sunlit {
    with_approvals: @by_plot.sum(area => area.with_approvals),
    alone: @by_plot.sum(area => area.alone),
  }
}

pub spec fn are_before_design(counts: [Count], site: Site, garden: Garden) -> Bool {
  counts.size == garden.standards.size and every i, standard in garden.standards {
    counts[i].standard == standard and counts[i].is_of([], site, garden)
  }
}

pub fn before_design(scene: Scene, garden: Garden) -> List<Count> {
  claim are_before_design(result, scene.site, garden)

  garden.standards.map(standard => {
    day = scene.on(standard.day)
    by_plot = garden.plots.map(plot => Sunlit.of_plot(Skyline([]), day, plot, standard.minutes))
    Count { standard, by_plot }
  })
}

pub fn findings(design: Skyline, scene: Scene, garden: Garden, before: [Count]) -> List<Finding> {
  proved require are_before_design(before, scene.site, garden)
  claim are_true(result, design.blocks, scene.site, garden)

  before.map(count => Finding.of(design, scene, garden, count))
}

fn Finding.of(design: Skyline, scene: Scene, garden: Garden, before: Count) -> Finding {
  proved require before.is_of([], scene.site, garden)
  claim result.standard == before.standard and result.is_of(design.blocks, scene.site, garden)

  (standard, plots) = (before.standard, garden.plots)
  day = scene.on(standard.day)
  by_plot = List.filled_by(plots.size, i => {
    Sunlit.after(before.by_plot[i], design, day, plots[i], standard.minutes)
  })

  after = Count { standard, by_plot }
  proof plots_add_up(before, [], scene.site, garden)
  proof plots_add_up(after, design.blocks, scene.site, garden)
  needed = (plots.sum(plot => plot.cells()) * standard.percent.units).ceil_div(10_000)
  Finding { standard, needed, before: before.total(), after: after.total() }
}

spec fn Finding.is_of(self, design: [Block], site: Site, garden: Garden) -> Bool {
  @needed == exactly_needed(garden, @standard)
    and @before.is_of([], site, garden, @standard)
    and @after.is_of(design, site, garden, @standard)
}

// There's a finding for each of the garden's standards, and its figures are right.
pub spec fn are_true(found: [Finding], design: [Block], site: Site, garden: Garden) -> Bool {
  found.size == garden.standards.size and every i, standard in garden.standards {
    found[i].standard == standard and found[i].is_of(design, site, garden)
  }
}
