// The light that one garden has, and the shade that a design casts on it. Both a study's losses and
// its search for a height are measured by these.
import ./district { Garden }
import ./figures { light_alone_of, light_of, shade_alone_from, shade_from }
import ./site { Scene, Site }
import ./skyline { Skyline }
import ./sunlight

// What a garden gets under the buildings alone, and what the approvals leave of that.
pub data Light { alone: Int, left: Int }

pub spec fn Light.is_of(self, site: Site, garden: Garden) -> Bool {
  @alone == light_alone_of(site, garden) and @left == light_of(site, garden)
}

pub fn Light.of(scene: Scene, garden: Garden) -> Light {
  claim result.is_of(scene.site, garden)

  (plots, rays) = (garden.plots, scene.rays)
  proof sunlight.shade_adds_up(plots, rays, scene.site.built, scene.site.approved)
  alone = sunlight.open_sky(plots, rays) - sunlight.taken(plots, rays, Skyline([]), scene.built)
  Light { alone, left: alone - sunlight.taken(plots, rays, scene.built, scene.approved) }
}

pub fn shade_alone(design: Skyline, scene: Scene, garden: Garden) -> Int {
  claim result == shade_alone_from(design.blocks, scene.site, garden)
  claim 0 <= shade_from(design.blocks, scene.site, garden) <= result

  spec site = scene.site
  proof sunlight.hides_at_most_its_own(
    garden.plots, site.rays, site.built, site.approved, design.blocks,
  )
  sunlight.taken(garden.plots, scene.rays, scene.built, design)
}

// `alone` is the design's `shade_alone`, which is the answer if no approval shades the garden.
pub fn new_shade(design: Skyline, scene: Scene, garden: Garden, light: Light, alone: Int) -> Int {
  proved require light.is_of(scene.site, garden)
  proved require alone == shade_alone_from(design.blocks, scene.site, garden)
  claim result == shade_from(design.blocks, scene.site, garden)

  spec site = scene.site
  proof sunlight.shade_adds_up(garden.plots, site.rays, site.built, site.approved)
  proof sunlight.hides_at_most_its_own(
    garden.plots, site.rays, site.built, site.approved, design.blocks,
  )
  if light.left == light.alone { return alone }
  sunlight.taken(garden.plots, scene.rays, scene.standing(), design)
}
