// The limits under which the panel lets a project take more than a garden's allowance, or breach
// its standards.
import json { Json }
import server/store
import ./district { Cells, Percent, Plots }
import ./losses { Loss }
import ./shapes { Block, Length }

// By garden, and then by day. Each figure takes the place of what that day's standard needs.
pub type SunlitLimits = Map<Text, Map<Text, Cells>>

pub type PlotsByGarden = Map<Text, Plots>

pub data Exception {
  max_height: Length,
  max_percent_lost: Map<Text, Percent>,  // By garden. Any other keeps its own allowance.
  lapses_at: Moment,
  min_sunlit: SunlitLimits = Map(),  // Any other standard applies in full.
  plots: PlotsByGarden = Map(),  // its study's gardens at the grant, which an older one didn't keep
}

pub Exception is Json { skip plots }
pub Exception is store.Row

pub fn Exception.sunlit_limit(self, garden: Str, day: Str) -> Cells? {
  (try @min_sunlit.get(garden)).get(day)
}

// `plots` has each garden's as they are now.
pub fn Exception.covers(
  self,
  blocks: [Block],
  losses: [Loss],
  plots: PlotsByGarden,
  now: Moment,
) -> Bool {
  claim result == (now < @lapses_at and @is_met_by(blocks, losses) and @is_for(losses, plots))

  now < @lapses_at
    and blocks.all(block => block.height <= @max_height)
    and losses.all(loss => @allows(loss) and not @is_redrawn(loss.garden, plots))
}

fn Exception.is_redrawn(self, garden: Str, plots: PlotsByGarden) -> Bool {
  if not @max_percent_lost.has(garden) and not @min_sunlit.has(garden) { return false }
  granted = @plots.get(garden) else return false
  present = plots.get(garden) else return true
  granted.any(plot => not present.has(plot)) or present.any(plot => not granted.has(plot))
}

// Each listed garden that the exception names has the plots that it had at the grant, in any order.
pub spec fn Exception.is_for(self, losses: [Loss], plots: PlotsByGarden) -> Bool {
  every loss in losses {
    if (@max_percent_lost.has(loss.garden) or @min_sunlit.has(loss.garden))
        and @plots.get(loss.garden) is some(granted) {
      plots.get(loss.garden) is some(present)
        and (every plot in granted { present.has(plot) })
        and every plot in present { granted.has(plot) }
    }
  }
}

fn Exception.allows(self, loss: Loss) -> Bool {
  loss.share() <= (@max_percent_lost.get(loss.garden) else loss.allowance)
    and loss.standards.all(found => {
      found.keeps(@sunlit_limit(loss.garden, found.standard.day) else found.needed)
    })
}

pub spec fn Exception.is_met_by(self, blocks: [Block], losses: [Loss]) -> Bool {
  (every block in blocks { block.height <= @max_height }) and every loss in losses {
    loss.is_within(@max_percent_lost.get(loss.garden) else loss.allowance)
      and every found in loss.standards {
        found.keeps(@sunlit_limit(loss.garden, found.standard.day) else found.needed)
      }
  }
}

// A limit for any other garden could be used by a later revision, without the panel.
pub fn Exception.names_only_listed(self, losses: [Loss]) -> Bool {
  @max_percent_lost.all((garden, _) => losses.any(loss => loss.garden == garden))
    and @min_sunlit.all((garden, _) => losses.any(loss => loss.garden == garden))
}

// So could one for any other day, if the office were to set a standard for it.
pub fn Exception.names_only_shown_days(self, losses: [Loss]) -> Bool {
  losses.all(loss => {
    days = @min_sunlit.get(loss.garden) else return true
    days.all((day, _) => loss.standards.any(found => found.standard.day == day))
  })
}

// The panel has to say what it allows for each garden and standard that the exception is needed
// for.
pub fn Exception.names_each_significant(self, losses: [Loss]) -> Bool {
  losses.all(loss => {
    (not loss.is_significant() or @max_percent_lost.has(loss.garden))
      and loss.standards.all(found => {
        not found.is_breached() or @sunlit_limit(loss.garden, found.standard.day) is not none
      })
  })
}
