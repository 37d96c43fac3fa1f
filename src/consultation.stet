// Who gets a comment period when a project has a new study.
import ./district { Percent, Tenure }
import ./losses { Loss }
import ./standards { Finding }
import ./study { Study }

// An owner's chance to comment on what one revision takes from their garden.
pub data Period {
  owner: Text,
  revision: Int,
  share: Percent,
  closes_at: Moment,
  comments: Int = 0,
  handovers: Int = 0,             // the garden's, when the period opened
  standards: List<Finding> = [],  // as the study showed them then
}

// The garden's, when the period opened.
pub fn Period.tenure(self) -> Tenure {
  claim result.owner == @owner and result.handovers == @handovers

  Tenure { owner: @owner, handovers: @handovers }
}

pub fn Period.is_open(self, now: Moment) -> Bool { now < @closes_at }

// Each garden's latest, by the garden's id.
pub type Periods = Map<Text, Period>

// A submission, a revision or a reassessment, which brings a project a new study.
pub data Occasion {
  earlier: read Study?,  // the study that it replaces, which is none for a first design
  is_minor_revision: Bool = false,
  revision: Int,
  base_revision: Int,
  closes_at: Moment,  // the end of a period that opens now
}

// Opens the periods that the new study calls for. None is dropped or cut short, so a quick second
// revision can't undo what the first one opened.
pub fn open_owed(edit periods: Periods, current: Study, occasion: Occasion) {
  spec base_revision = occasion.base_revision
  spec closes_at = occasion.closes_at
  proved require base_revision <= occasion.revision
  claim lasts_as_long(old periods, periods)
  claim opens_only_for(current.losses, old periods, periods)
  claim every garden, period in periods {
    (period.revision == occasion.revision and period.closes_at >= closes_at)
      or (old periods).get(garden) == period
  }

  claim current.passes() or every loss in current.losses { was_asked(periods, loss, base_revision) }
  claim current.passes() or every loss in current.losses {
    was_asked(old periods, loss, base_revision) or has_period(periods, loss, closes_at)
  }

  claim if occasion.earlier is some(earlier) {
    if occasion.is_minor_revision {
      opens_just_needed(earlier, current, old periods, periods, base_revision, closes_at)
    } else {
      tells_newly_affected(earlier, current, periods, closes_at)
    }
  }

  passes = current.passes()
  for at, loss in current.losses {
    invariant every i in at..current.losses.size {
      periods.get(current.losses[i].garden) == (old periods).get(current.losses[i].garden)
    }

    invariant every i in 0..at {
      if is_owed(old periods, current.losses[i], passes, occasion) {
        has_period(periods, current.losses[i], closes_at)
      }
    }

    invariant every garden, period in periods {
      (old periods).get(garden) == period or any i in 0..at {
        current.losses[i].garden == garden
          and is_owed(old periods, current.losses[i], passes, occasion)
      }
    }

    invariant passes or every i in 0..at { was_asked(periods, current.losses[i], base_revision) }

    if is_owed(periods, loss, passes, occasion) { open(edit periods, loss, occasion) }
  }
}

// Whether the garden's owner gets a new period. `passes` is about the whole design.
fn is_owed(periods: Periods, loss: Loss, passes: Bool, occasion: Occasion) -> Bool {
  proved require not passes or loss.is_acceptable()
  claim if occasion.is_minor_revision and occasion.earlier is some(earlier) {
    result == needs_own_period(earlier, loss, passes, periods, occasion.base_revision)
  }

  if not passes and not is_consulted(periods, loss, occasion.base_revision) { return true }

  // The rest is about what has changed, so a first design that passes opens no period.
  earlier = occasion.earlier else return false
  was = earlier.losses.first_where(other => other.garden == loss.garden) else return true
  if is_news_to_owner(was, loss) { return true }
  if standards.shows_each_breach(was.standards, loss.standards) { return false }

  // A new or a worse breach. This is the only way in which a minor revision differs.
  not (occasion.is_minor_revision and opened_on_each_breach(periods, loss))
}

// Whether the present owner has been given a period for the base design or one of its minor
// revisions, and for a loss at least this large.
fn is_consulted(periods: Periods, loss: Loss, base_revision: Int) -> Bool {
  periods.get(loss.garden) is some(period)
    and period.tenure() == loss.tenure()
    and period.revision >= base_revision
    and period.share >= loss.share()
}

// The garden has changed hands, or its loss was all in an approval's shade and no longer is.
fn is_news_to_owner(was: Loss, loss: Loss) -> Bool {
  was.tenure() != loss.tenure() or (was.new_shade == 0 and loss.new_shade > 0)
}

fn opened_on_each_breach(periods: Periods, loss: Loss) -> Bool {
  periods.get(loss.garden) is some(period)
    and standards.shows_each_breach(period.standards, loss.standards)
}

fn open(edit periods: Periods, loss: Loss, occasion: Occasion) {
  Occasion { revision, closes_at, .. } = occasion
  end = max(closes_at, periods.get(loss.garden)?.closes_at else closes_at)
  periods[loss.garden] = Period {
    owner: loss.owner,
    handovers: loss.handovers,
    revision,
    share: loss.share(),
    standards: loss.standards,
    closes_at: end,
  }
}

// What follows is for the claims, here and in project.stet. It calls none of the rules above.

// The garden's owner has been given a period for this revision, or for a later one.
pub spec fn has_period_since(periods: Periods, loss: Loss, revision: Int) -> Bool {
  periods.get(loss.garden) is some(period)
    and period.tenure() == loss.tenure()
    and period.revision >= revision
}

pub spec fn was_asked(periods: Periods, loss: Loss, revision: Int) -> Bool {
  has_period_since(periods, loss, revision) and loss.is_within(periods[loss.garden].share)
}

pub spec fn lasts_as_long(before: Periods, after: Periods) -> Bool {
  every garden, was in before {
    after.get(garden) is some(period) and period.closes_at >= was.closes_at
  }
}

// The garden's owner can comment on this loss until `closes_at`, or later.
pub spec fn has_period(periods: Periods, loss: Loss, closes_at: Moment) -> Bool {
  periods.get(loss.garden) is some(period)
    and period.tenure() == loss.tenure()
    and period.closes_at >= closes_at
}

// A garden that the earlier study didn't list gets a period, as does one with a new owner, with new
// shade where it had none, or with a new or a worse breach.
pub spec fn tells_newly_affected(
  earlier: Study,
  current: Study,
  periods: Periods,
  closes_at: Moment,
) -> Bool {
  every loss in current.losses {
    (any was in earlier.losses {
      was.garden == loss.garden
        and was.tenure() == loss.tenure()
        and (was.new_shade > 0 or loss.new_shade == 0)
        and standards.are_breaches_known(was.standards, loss.standards)
    }) or has_period(periods, loss, closes_at)
  }
}

// Even a minor revision can't go without this owner's period. The garden or its owner is new to the
// design's shade, or the design doesn't pass, and they haven't been asked about so large a share or
// about this breach.
spec fn needs_own_period(
  earlier: Study,
  loss: Loss,
  passes: Bool,
  periods: Periods,
  base_revision: Int,
) -> Bool {
  is_news = every was in earlier.losses {
    was.garden != loss.garden
      or was.tenure() != loss.tenure()
      or (was.new_shade == 0 and loss.new_shade > 0)
  }

  has_had_say = was_asked(periods, loss, base_revision)
    and (standards.are_breaches_known(periods[loss.garden].standards, loss.standards)
      or any was in earlier.losses {
        was.garden == loss.garden and standards.are_breaches_known(was.standards, loss.standards)
      })

  is_news or not (passes or has_had_say)
}

pub spec fn opens_just_needed(
  earlier: Study,
  current: Study,
  before: Periods,
  after: Periods,
  base_revision: Int,
  closes_at: Moment,
) -> Bool {
  passes = current.passes()
  (every loss in current.losses {
    if needs_own_period(earlier, loss, passes, before, base_revision) {
      has_period(after, loss, closes_at)
    }
  })
    and every garden, period in after {
      before.get(garden) == period or any loss in current.losses {
        loss.garden == garden and needs_own_period(earlier, loss, passes, before, base_revision)
      }
    }
}

// Each period is as it was, or is for the owner and the share in one of these losses.
pub spec fn opens_only_for(losses: [Loss], before: Periods, after: Periods) -> Bool {
  every garden, period in after {
    before.get(garden) == period or any loss in losses {
      loss.garden == garden and loss.tenure() == period.tenure() and loss.share() == period.share
    }
  }
}
