// What a study's figures mean, in terms of a count of each cell. The claims about studies are made
// in these terms, so nothing here calls the code that works a study out.
part proofs/figures

import ./district { Garden, Name, Percent }
import ./losses { DayLoss, Loss, is_at_most }
import ./shapes { Block, Length }
import ./site { Site }
import ./standards
import ./sunlight

pub spec fn shade_from(design: [Block], site: Site, garden: Garden) -> Int {
  sunlight.exactly_taken(garden.plots, site.rays, site.built + site.approved, design)
}

pub spec fn light_of(site: Site, garden: Garden) -> Int {
  sunlight.exact_open_sky(garden.plots, site.rays)
    - sunlight.exactly_taken(garden.plots, site.rays, [], site.built + site.approved)
}

// The same two figures if the buildings stood, and no unbuilt approval did.
pub spec fn shade_alone_from(design: [Block], site: Site, garden: Garden) -> Int {
  sunlight.exactly_taken(garden.plots, site.rays, site.built, design)
}

pub spec fn light_alone_of(site: Site, garden: Garden) -> Int {
  sunlight.exact_open_sky(garden.plots, site.rays)
    - sunlight.exactly_taken(garden.plots, site.rays, [], site.built)
}

// The garden loses no more than this share of its sunlight, whether all of the approvals are built
// or none is.
pub spec fn takes_at_most(limit: Percent, design: [Block], site: Site, garden: Garden) -> Bool {
  is_at_most(limit, shade_from(design, site, garden), light_of(site, garden))
    and is_at_most(limit, shade_alone_from(design, site, garden), light_alone_of(site, garden))
}

// The garden loses no light either way, and so none of its sunlit area.
pub spec fn takes_nothing(design: [Block], site: Site, garden: Garden) -> Bool {
  shade_from(design, site, garden) == 0
    and shade_alone_from(design, site, garden) == 0
    and standards.breaches_none(design, site, garden)
}

pub spec fn spares(design: [Block], site: Site, garden: Garden) -> Bool {
  takes_at_most(garden.allowance, design, site, garden)
    and standards.breaches_none(design, site, garden)
}

pub spec fn spares_all(design: [Block], site: Site) -> Bool {
  every entry in site.gardens { spares(design, site, entry.1) }
}

pub spec fn is_true_of(loss: Loss, design: [Block], site: Site, id: Str, garden: Garden) -> Bool {
  loss.garden == id
    and loss.tenure() == garden.tenure()
    and loss.allowance == garden.allowance
    and loss.new_shade == shade_from(design, site, garden)
    and loss.sunlight == light_of(site, garden)
    and loss.existing_shade
      == sunlight.exactly_taken(garden.plots, site.rays, [], site.built + site.approved)
    and is_share_alone(loss.percent_lost_alone, design, site, garden)
    and are_true_days(loss.days, design, site, garden)
    and standards.are_true(loss.standards, design, site, garden)
}

spec fn is_share_alone(share: Percent, design: [Block], site: Site, garden: Garden) -> Bool {
  every limit: Percent {
    (share <= limit)
      == is_at_most(limit, shade_alone_from(design, site, garden), light_alone_of(site, garden))
  }
}

// Each day of the sun table is there, and no other, with the figures from its own rows.
pub spec fn are_true_days(days: [DayLoss], design: [Block], site: Site, garden: Garden) -> Bool {
  opaque
  (every day: Name { days.any(loss => loss.day == day) == site.has_day(day) })
    and every loss in days { is_true_of_day(loss, design, site.on(loss.day), garden) }
}

pub spec fn is_true_of_day(loss: DayLoss, design: [Block], site: Site, garden: Garden) -> Bool {
  loss.new_shade == shade_from(design, site, garden)
    and loss.sunlight == light_of(site, garden)
    and is_share_alone(loss.percent_lost_alone, design, site, garden)
}

// No garden that loses anything is left out, and no loss is made up.
pub spec fn are_true(found: [Loss], site: Site, design: [Block]) -> Bool {
  opaque

  // A proof about periods needs only this much, and would get lost in the figures.
  claim if result {
    every loss in found {
      any (id, garden) in site.gardens { loss.garden == id and loss.tenure() == garden.tenure() }
    }
  }

  (every entry in site.gardens {
    takes_nothing(design, site, entry.1)
      or any loss in found { is_true_of(loss, design, site, entry.0, entry.1) }
  })
    and every loss in found {
      any entry in site.gardens { is_true_of(loss, design, site, entry.0, entry.1) }
    }
}

pub spec fn are_alike(these: [Loss], those: [Loss]) -> Bool {
  // So a decision that compares only this much is still taken on true figures.
  claim if result {
    every site: Site {
      every design: List<Block> {
        are_true(these, site, design) == are_true(those, site, design)
      }
    }
  }

  these.size == those.size
    and every i in 0..these.size { these[i] == Loss { ..those[i], name: these[i].name } }
}

pub spec fn lowered(design: [Block], height: Length) -> [Block] {
  design.map(block => Block {
    ..block,
    height: if block.height < height { block.height } else { height },
  })
}

// This height is no more than the design's own. The design passes at it, and at no greater one up
// to its own.
pub spec fn is_greatest_passing(suggested: Length?, site: Site, design: [Block]) -> Bool {
  opaque
  (if suggested is some(height) {
    design.any(block => block.height >= height) and spares_all(lowered(design, height), site)
  })
    and every other: Length {
      if other > (suggested else 0) and design.any(block => block.height >= other) {
        not spares_all(lowered(design, other), site)
      }
    }
}

// A garden with no standard is judged by its allowance alone.
pub proof fn no_standard_changes_nothing(loss: Loss, design: [Block], site: Site, garden: Garden) {
  require garden.standards.is_empty() and is_true_of(loss, design, site, loss.garden, garden)
  claim loss.is_significant() == not takes_at_most(garden.allowance, design, site, garden)
}
