// How a project is shown to members.
import json { Json }
import ./exception { Exception }
import ./project { Project }
import ./shapes { Blocks }
import ./study_view { StudyView }

// A project's stage, together with what the passing of time has done to it.
pub type Status =
  | commenting
  | in_review
  | returned
  | before_panel
  | over_limits
  | approved
  | lapsed
  | built
  | refused
  | withdrawn

pub fn status(project: Project, now: Moment) -> Status {
  match project.stage {
    :submitted => if project.is_open_for_comment(now) { :commenting } else { :in_review }
    :returned => :returned
    :before_panel(_) => :before_panel
    :over_limits => :over_limits
    :approved(_) => if project.has_live_approval(now) { :approved } else { :lapsed }
    :built => :built
    :refused => :refused
    :withdrawn => :withdrawn
  }
}

pub data PeriodView { garden: Text, owner: Text, revision: Int, closes_at: Moment }

pub fn periods(project: Project) -> List<PeriodView> {
  project.periods.map((garden, period) => PeriodView {
    garden,
    owner: period.owner,
    revision: period.revision,
    closes_at: period.closes_at,
  })
}

pub data ProjectView {
  id: Text,
  name: Text,
  applicant: Text,
  status: Status,
  revision: Int,
  version: Int,
  minor: Bool,
  lapses_at: Moment?,
  exception: Exception?,
  blocks: Blocks,
  study: StudyView,
  comment_periods: List<PeriodView>,
}

pub ProjectView is Json { writes_null = true }

pub fn of(id: Str, project: Project, now: Moment) -> ProjectView {
  ProjectView {
    id,
    name: project.name,
    applicant: project.applicant,
    status: status(project, now),
    revision: project.revision,
    version: project.version,
    minor: project.is_minor(),
    lapses_at: if project.stage is :approved(approval) { approval.lapses_at } else { none },
    exception: project.exception,
    blocks: project.design.blocks,
    study: study_view.of(project.design.study),
    comment_periods: periods(project),
  }
}

pub data Summary is Json { id: Text, name: Text, applicant: Text, status: Status, passes: Bool }

pub fn summary(id: Str, project: Project, now: Moment) -> Summary {
  Summary {
    id,
    name: project.name,
    applicant: project.applicant,
    status: status(project, now),
    passes: project.design.study.passes(),
  }
}
