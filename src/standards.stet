// Measures a design against a garden's standards.
part proofs/standards

import ./district { Cells, Garden, Standard }
import ./shapes { Block }
import ./skyline { Skyline }
import ./study { Scene, Site }
import ./sunlight

// A garden's sunlit cells beside the buildings and the unbuilt approvals, and beside the buildings
// alone.
pub data Sunlit { with_approvals: Cells, alone: Cells }

// What a study finds for one standard, without the design and with it.
pub data Finding { standard: Standard, needed: Cells, before: Sunlit, after: Sunlit }

// A garden that already has less than `area` may lose no more.
pub fn Finding.keeps(self, area: Int) -> Bool {
  @after.with_approvals >= min(area, @before.with_approvals)
    and @after.alone >= min(area, @before.alone)
}

pub fn Finding.is_breached(self) -> Bool { not @keeps(@needed) }

// Whether an earlier study showed each of these breaches, for the same standard, with no more left.
pub spec fn are_breaches_known(earlier: [Finding], current: [Finding]) -> Bool {
  opaque
  every found in current {
    if found.is_breached() {
      any was in earlier {
        was.standard == found.standard
          and was.is_breached()
          and was.after.with_approvals <= found.after.with_approvals
          and was.after.alone <= found.after.alone
      }
    }
  }
}

pub fn shows_each_breach(earlier: [Finding], current: [Finding]) -> Bool {
  claim result == are_breaches_known(earlier, current)

  current.all(
    found => not found.is_breached() or earlier.any(was => {
      was.standard == found.standard
        and was.is_breached()
        and was.after.with_approvals <= found.after.with_approvals
        and was.after.alone <= found.after.alone
    })
  )
}

spec fn sunlit_beside(blocks: [Block], site: Site, garden: Garden, standard: Standard) -> Int {
  rays = site.rays.filter(ray => ray.day == standard.day)
  sunlight.exactly_sunlit(garden.plots, rays, standard.minutes, blocks)
}

// The design doesn't take the garden's sunlit cells below `area`, or further below, whether all of
// the approvals are built or none is.
pub spec fn leaves(
  area: Int,
  design: [Block],
  site: Site,
  garden: Garden,
  standard: Standard,
) -> Bool {
  leaves_beside(site.built + site.approved, area, design, site, garden, standard)
    and leaves_beside(site.built, area, design, site, garden, standard)
}

spec fn leaves_beside(
  standing: [Block],
  area: Int,
  design: [Block],
  site: Site,
  garden: Garden,
  standard: Standard,
) -> Bool {
  after = sunlit_beside(standing + design, site, garden, standard)
  not (after < area and after < sunlit_beside(standing, site, garden, standard))
}

// The fewest cells that are the standard's percent of the garden.
pub spec fn exactly_needed(garden: Garden, standard: Standard) -> Int {
  share = garden.plots.sum(plot => plot.width * plot.depth) * standard.percent.units
  share.ceil_div(10_000)
}

pub spec fn breaches_none(design: [Block], site: Site, garden: Garden) -> Bool {
  every standard in garden.standards {
    leaves(exactly_needed(garden, standard), design, site, garden, standard)
  }
}

spec fn Sunlit.is_of(
  self,
  design: [Block],
  site: Site,
  garden: Garden,
  standard: Standard,
) -> Bool {
  @with_approvals == sunlit_beside(site.built + site.approved + design, site, garden, standard)
    and @alone == sunlit_beside(site.built + design, site, garden, standard)
}

fn Sunlit.of(design: Skyline, scene: Scene, garden: Garden, standard: Standard) -> Sunlit {
  claim result.is_of(design.blocks, scene.site, garden, standard)

  (plots, rays) = (garden.plots, scene.on(standard.day).rays)
  alone = sunlight.sunlit(plots, rays, standard.minutes, scene.built.joined(design))
  if sunlight.taken(plots, rays, Skyline([]), scene.approved) == 0 {
    proof far_approvals_change_nothing(design.blocks, scene.site, garden, standard)
    return Sunlit { with_approvals: alone, alone }
  }

  Sunlit {
    with_approvals: sunlight.sunlit(plots, rays, standard.minutes, scene.standing().joined(design)),
    alone,
  }
}

// What each of a garden's standards finds with no design, which a search for a height reuses.
pub fn before_design(scene: Scene, garden: Garden) -> List<Finding> {
  claim are_true(result, [], scene.site, garden)

  cells = garden.plots.sum(plot => plot.cells())
  garden.standards.map(standard => {
    before = Sunlit.of(Skyline([]), scene, garden, standard)
    needed = (cells * standard.percent.units).ceil_div(10_000)
    Finding { standard, needed, before, after: before }
  })
}

pub fn findings(
  design: Skyline,
  scene: Scene,
  garden: Garden,
  baselines: [Finding],
) -> List<Finding> {
  proved require are_true(baselines, [], scene.site, garden)
  claim are_true(result, design.blocks, scene.site, garden)

  baselines.map(baseline => {
    Finding { ..baseline, after: Sunlit.of(design, scene, garden, baseline.standard) }
  })
}

// There's a finding for each of the garden's standards, and its figures are right.
pub spec fn are_true(found: [Finding], design: [Block], site: Site, garden: Garden) -> Bool {
  found.size == garden.standards.size and every i, standard in garden.standards {
    found[i].standard == standard
      and found[i].needed == exactly_needed(garden, standard)
      and found[i].before.is_of([], site, garden, standard)
      and found[i].after.is_of(design, site, garden, standard)
  }
}
