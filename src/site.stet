// The sun, the gardens and the blocks that a design is studied among.
import ./district { Garden, Name }
import ./shadow { Ray }
import ./shapes { Area, Block, Envelope, Plot }
import ./skyline { Skyline }

// Everything that a study depends on, apart from the design. Each garden is beside its id.
pub data Site {
  rays: List<Ray>,
  gardens: List<(Text, Garden)>,
  built: List<Block>,
  approved: List<Block>,  // but not yet built
}

pub spec fn Site.has_day(self, day: Str) -> Bool {
  any ray in @rays { ray.day == day }
}

// The same blocks under one day's rows of the sun table, for measuring a garden that's given apart.
pub spec fn Site.on(self, day: Str) -> Site {
  Site {
    rays: @rays.filter(ray => ray.day == day),
    gardens: [],
    built: @built,
    approved: @approved,
  }
}

// A site's sun and blocks, ready for measuring. A study groups the blocks once, for all its
// gardens. A scene has no gardens of its own, since its `site` exists only in proofs.
pub type Scene {
  pub readonly site: ProofOnly<Site>,
  pub readonly rays: List<Ray>,
  pub readonly built: Skyline,
  pub readonly approved: Skyline,
}
  claim @rays == @site.rays and @built.blocks == @site.built and @approved.blocks == @site.approved

// `plots` is the ground that will be measured. Grouping blocks by place takes time, so those that
// are too far off to shade it are left ungrouped. Any other ground would still get the right
// figures, but slowly.
pub fn Scene.of(site: Site, plots: [Plot]) -> Scene {
  claim result.site == site

  bounds = shapes.bounds(plots)
  Scene {
    site: proof_only(site),
    rays: site.rays,
    built: Skyline.divided(site.built, around => may_reach(around, site.rays, bounds)),
    approved: Skyline.divided(site.approved, around => may_reach(around, site.rays, bounds)),
  }
}

fn may_reach(around: Envelope, rays: [Ray], bounds: Area?) -> Bool {
  bounds is some(area) and rays.any(ray => shadow.may_shade(around, ray, area))
}

// The blocks that cast existing shade.
pub fn Scene.standing(self) -> Skyline {
  claim result.blocks == @site.built + @site.approved

  @built.joined(@approved)
}

// They're in the order of their names, so that the order of the table's rows never matters.
pub fn Scene.days(self) -> List<Name> {
  claim every day: Name { result.has(day) == @site.has_day(day) }

  var days = @rays.filter_map(ray => ray.day)
  days.sort()
  days.dedup()
  days
}

pub fn Scene.on(self, day: Str) -> Scene {
  claim result.site == @site.on(day)

  rays = @rays.filter(ray => ray.day == day)
  Scene { site: proof_only(@site.on(day)), rays, built: @built, approved: @approved }
}
