// What every change to a project has to keep to, whichever route makes it. `State.rules` applies
// these. They call none of Project's methods, so that one slip can't change both.
import ./project { Project }
import ./state { State }
import ./study

// The project has been returned, recommended, granted an exception or refused.
fn is_decision(was: Project, project: Project) -> Bool {
  project.stage != was.stage and project.stage is not (:submitted | :built | :withdrawn)
}

// A study that's saved is of the project's own blocks, in the district as it is at that moment. So
// are the losses on which a project is decided.
pub spec fn has_true_study(before: State, at: Moment, was: Project?, project: Project) -> Bool {
  blocks = project.design.blocks
  if was is some(earlier)
      and earlier.version == project.version
      and earlier.design == project.design {
    not is_decision(earlier, project)
      or (before.site(at) returns site
        and study.are_true(project.design.study.losses, site, blocks))
  } else {
    before.site(at) returns site and project.design.study.is_of(site, blocks)
  }
}
