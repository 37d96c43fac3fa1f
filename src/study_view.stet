// How a study is shown to members.
import json { Json }
import ./district { Percent }
import ./losses { DayLoss, Loss }
import ./shapes { Length }
import ./standards { Finding }
import ./study { Study }

pub data StudyView { passes: Bool, suggested_height: Length?, losses: List<LossView> }
pub StudyView is Json { writes_null = true }

pub fn of(found: Study) -> StudyView {
  StudyView {
    passes: found.passes(),
    suggested_height: found.suggested_height,
    losses: found.losses.map(loss => loss_view(loss)),
  }
}

data LossView is Json {
  garden: Text,
  name: Text,
  owner: Text,
  existing_shade: Int,
  sunlight_before: Int,
  new_shade: Int,
  sunlight_after: Int,
  percent_lost: Percent,
  percent_lost_alone: Percent,
  allowance: Percent,
  significant: Bool,
  days: Map<Text, DayView>,
  standards: Map<Text, FindingView>,
}

fn loss_view(loss: Loss) -> LossView {
  LossView {
    garden: loss.garden,
    name: loss.name,
    owner: loss.owner,
    existing_shade: loss.existing_shade,
    sunlight_before: loss.sunlight,
    new_shade: loss.new_shade,
    sunlight_after: loss.sunlight - loss.new_shade,
    percent_lost: loss.percent_lost(),
    percent_lost_alone: loss.percent_lost_alone,
    allowance: loss.allowance,
    significant: loss.is_significant(),
    days: Map.of(loss.days, daily => (daily.day, day_view(daily))),
    standards: Map.of(loss.standards, found => (found.standard.day, finding_view(found))),
  }
}

data DayView {
  sunlight_before: Int,
  new_shade: Int,
  percent_lost: Percent,
  percent_lost_alone: Percent,
}

fn day_view(loss: DayLoss) -> DayView {
  DayView {
    sunlight_before: loss.sunlight,
    new_shade: loss.new_shade,
    percent_lost: loss.percent_lost(),
    percent_lost_alone: loss.percent_lost_alone,
  }
}

data FindingView {
  minutes: Int,
  percent: Percent,
  needed: Int,
  before: Int,
  after: Int,
  before_alone: Int,
  after_alone: Int,
  breached: Bool,
}

fn finding_view(found: Finding) -> FindingView {
  FindingView {
    minutes: found.standard.minutes,
    percent: found.standard.percent,
    needed: found.needed,
    before: found.before.with_approvals,
    after: found.after.with_approvals,
    before_alone: found.before.alone,
    after_alone: found.after.alone,
    breached: found.is_breached(),
  }
}
