// The limits under which the panel lets a project take more than a garden's allowance.
import json { Json }
import ./district { Percent }
import ./shapes { Block, Length }
import ./study { Loss }

pub data Exception is Json {
  max_height: Length,
  max_percent_lost: Map<Text, Percent>,  // By garden. Any other keeps its own allowance.
  lapses_at: Moment,
}

pub fn Exception.covers(self, blocks: [Block], losses: [Loss], now: Moment) -> Bool {
  claim result == (now < @lapses_at and @is_met_by(blocks, losses))

  now < @lapses_at
    and blocks.all(block => block.height <= @max_height)
    and losses.all(loss => loss.share() <= (@max_percent_lost.get(loss.garden) else loss.allowance))
    and losses.all(loss => not loss.standards.any(found => found.is_breached()))
}

pub spec fn Exception.is_met_by(self, blocks: [Block], losses: [Loss]) -> Bool {
  (every block in blocks { block.height <= @max_height }) and every loss in losses {
    loss.is_within(@max_percent_lost.get(loss.garden) else loss.allowance)
      and every found in loss.standards { not found.is_breached() }
  }
}

// A limit for any other garden could be used by a later revision, without the panel.
pub fn Exception.names_only_listed(self, losses: [Loss]) -> Bool {
  @max_percent_lost.all((garden, _) => losses.any(loss => loss.garden == garden))
}

// The panel has to say what it allows for each garden that the exception is needed for.
pub fn Exception.names_each_significant(self, losses: [Loss]) -> Bool {
  losses.all(loss => not loss.is_significant() or @max_percent_lost.has(loss.garden))
}
