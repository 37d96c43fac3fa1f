// What every change to a project has to keep to, whichever route makes it. `State.rules` applies
// these. They call none of Project's methods, so that one slip can't change both.
import server/saved_state { Tx }
import ./base_design { BaseDesign }
import ./consultation { Period }
import ./district { Garden }
import ./figures
import ./history { Event }
import ./losses { Loss }
import ./project { Approval, Project }
import ./site { Site }
import ./standards { Finding }
import ./state { State }

// The project has been returned, recommended, granted an exception or refused.
fn is_decision(was: Project, project: Project) -> Bool {
  project.stage != was.stage and project.stage is not (:submitted | :built | :withdrawn)
}

// A study that's saved is of the project's own blocks, in the district as it is at that moment. So
// are the losses on which a project is decided.
pub spec fn has_true_study(before: State, at: Moment, was: Project?, project: Project) -> Bool {
  blocks = project.design.blocks
  if was is some(earlier)
      and earlier.version == project.version
      and earlier.design == project.design {
    not is_decision(earlier, project)
      or (before.site(at) returns site
        and figures.are_true(project.design.study.losses, site, blocks))
  } else {
    before.site(at) returns site and project.design.study.is_of(site, blocks)
  }
}

// A period opens for whoever owns the garden at that moment, on the share that the study shows. So
// if the garden's tenure is still the period's, that owner has had it throughout.
pub spec fn asks_present_owners(before: State, was: Project?, project: Project) -> Bool {
  every id, period in project.periods {
    (was is some(earlier)
        and earlier.periods.get(id) is some(old_period)
        and is_same_period(old_period, period))
      or (before.gardens.row(id) is some(garden)
        and period.tenure() == garden.tenure()
        and any loss in project.design.study.losses {
          loss.garden == id and loss.share() == period.share
        })
  }
}

// Only its count of comments may have changed.
fn is_same_period(was: Period, period: Period) -> Bool {
  period == Period { ..was, comments: period.comments }
}

// Whoever decides has the role for it and no stake in the project, and every period has closed.
pub fn is_fairly_decided(before: State, tx: Tx, was: Project?, project: Project) -> Bool {
  earlier = was else return project.stage == :submitted and project.exception is none
  is_granted = project.exception is not none and project.exception != earlier.exception
  if not is_decision(earlier, project) { return not is_granted }

  member = tx.user_id
  is_entitled = match earlier.stage {
    :submitted => before.roles.get(member) == :reviewer
      and not is_granted
      and (project.stage is :returned | :approved(_) or project.stage == :before_panel(member))
    :before_panel(reviewer) => before.roles.get(member) == :panel
      and member != reviewer
      and project.stage is (:over_limits | :approved(_) | :refused)
    :returned | :over_limits | :approved(_) | :built | :refused | :withdrawn => false
  }

  is_entitled
    and member != project.applicant
    and project.design == earlier.design
    and project.design.study.losses.all(loss => loss.owner != member)
    and project.periods.all((_, period) => period.closes_at <= tx.now)
}

// No period is dropped, and none has its end moved earlier.
pub fn cuts_no_period_short(was: Project?, project: Project) -> Bool {
  earlier = was else return true
  earlier.periods.all((garden, old_period) => {
    project.periods.get(garden) is some(period) and period.closes_at >= old_period.closes_at
  })
}

// A period that opens lasts until `closes_at` or later.
pub fn opens_only_full_periods(was: Project?, project: Project, closes_at: Moment) -> Bool {
  project.periods.all((garden, period) => {
    period.closes_at >= closes_at
      or (was is some(earlier)
        and earlier.periods.get(garden) is some(old_period)
        and is_same_period(old_period, period))
  })
}

// A garden that's newly listed, has a new owner, has new shade where it had none, or has a new or a
// worse breach, gets a period until `closes_at`. The only exception is for a breach that a minor
// revision brings back.
pub fn asks_newly_affected(was: Project?, project: Project, closes_at: Moment) -> Bool {
  earlier = was else return true

  // Comparing the studies first spares a comment or a decision the search.
  if project.design.study == earlier.design.study { return true }

  is_minor_revision = project.minor_of is not none and project.revision != earlier.revision
  project.design.study.losses.all(loss => {
    earlier.design.study.losses.any(
      old_loss => old_loss.garden == loss.garden
        and old_loss.tenure() == loss.tenure()
        and (old_loss.new_shade > 0 or loss.new_shade == 0)
        and (not has_new_breach(old_loss.standards, loss.standards)
          or (is_minor_revision and opened_on_each_breach(earlier, loss)))
    )
      or (project.periods.get(loss.garden) is some(period)
        and period.tenure() == loss.tenure()
        and period.closes_at >= closes_at)
  })
}

fn opened_on_each_breach(earlier: Project, loss: Loss) -> Bool {
  earlier.periods.get(loss.garden) is some(period)
    and period.tenure() == loss.tenure()
    and not has_new_breach(period.standards, loss.standards)
}

fn has_new_breach(earlier: [Finding], current: [Finding]) -> Bool {
  claim result == not standards.are_breaches_known(earlier, current)

  current.any(
    found => found.is_breached() and earlier.all(was => {
      was.standard != found.standard
        or not was.is_breached()
        or found.after.with_approvals < was.after.with_approvals
        or found.after.alone < was.after.alone
    })
  )
}

// No change leaves an owner unasked about what a significant design takes. A project that was saved
// like that before there was this rule may stay so until its next version.
pub fn passes_no_owner_over(was: Project?, project: Project) -> Bool {
  has_asked_everyone(project)
    or (was is some(earlier)
      and earlier.version == project.version
      and not has_asked_everyone(earlier))
}

// If any loss is significant, each affected owner's latest period is for the base design or one of
// its minor revisions, and opened on so large a share.
fn has_asked_everyone(project: Project) -> Bool {
  losses = project.design.study.losses
  not losses.any(loss => loss.is_significant()) or losses.all(loss => {
    project.periods.get(loss.garden) is some(period)
      and period.tenure() == loss.tenure()
      and period.revision >= (project.minor_of?.revision else project.revision)
      and period.share >= loss.share()
  })
}

// The base design is the latest one that wasn't minor, and a revision is minor just if it's near
// that. Only a revision changes the blocks, or whether they're minor.
pub fn keeps_base_design(was: Project?, project: Project) -> Bool {
  earlier = was else return project.minor_of is none
  if project.revision == earlier.revision {
    return project.minor_of == earlier.minor_of and project.design.blocks == earlier.design.blocks
  }

  base = earlier.minor_of
    else BaseDesign { revision: earlier.revision, blocks: earlier.design.blocks }
  if base.admits_as_minor(project.design.blocks) {
    project.minor_of == base
  } else {
    project.minor_of is none
  }
}

// A revision is recorded with the blocks that were saved, and says truly whether they're minor.
pub fn is_true_revision(after: State, id: Str, event: Event) -> Bool {
  :revised(drawing) = event.action else return true
  after.projects.get(id) is some(project)
    and drawing.blocks == project.design.blocks
    and drawing.minor == (project.minor_of is not none)
}

// An approval lasts until `lapses_at`, or as long as its exception does. Until then the project can
// be built, or withdrawn by its applicant, and after that it never changes.
pub fn keeps_approval(
  after: State,
  tx: Tx,
  id: Str,
  was: Project?,
  project: Project,
  lapses_at: Moment,
) -> Bool {
  earlier = was else return project.stage == :submitted
  if project.stage == :withdrawn and tx.user_id != project.applicant { return false }

  match earlier.stage {
    :submitted | :returned | :before_panel(_) | :over_limits => match project.stage {
      :approved(approval) => approval
        == Approval { at: tx.now, lapses_at: project.exception?.lapses_at else lapses_at }
      :built => false
      else => true
    }
    :approved(approval) => tx.now < approval.lapses_at and match project.stage {
      :built => after.buildings.get(id)?.blocks == earlier.design.blocks
      :withdrawn => true
      else => false
    }
    :built | :refused | :withdrawn => false
  }
}

// Even one with the same limits as the last is granted anew.
fn is_grant(was: Project?, project: Project) -> Bool {
  was?.exception != project.exception
    or (was?.stage is some(:before_panel(_)) and project.stage is (:over_limits | :approved(_)))
}

// An exception that's granted names only gardens and standards that the study lists, and ends by
// `lapses_at`.
pub fn limits_exception(was: Project?, project: Project, lapses_at: Moment) -> Bool {
  granted = project.exception else return true
  if not is_grant(was, project) { return true }

  losses = project.design.study.losses
  granted.lapses_at <= lapses_at
    and granted.max_percent_lost.all((garden, _) => losses.any(loss => loss.garden == garden))
    and granted.min_sunlit.all((garden, days) => losses.any(loss => {
      loss.garden == garden
        and days.all((day, _) => loss.standards.any(found => found.standard.day == day))
    }))
}

// An exception keeps the plots that its study's gardens had when it was granted. It approves no
// design that shades a garden which it names, unless that has just those plots.
pub fn keeps_exception_to_its_plots(before: State, was: Project?, project: Project) -> Bool {
  granted = project.exception else return true
  losses = project.design.study.losses
  if is_grant(was, project) {
    return losses.all(
      loss => granted.plots.get(loss.garden) == before.gardens.get(loss.garden)?.plots
    )
  }

  project.stage is not :approved(_) or losses.all(loss => {
    is_named = granted.max_percent_lost.has(loss.garden) or granted.min_sunlit.has(loss.garden)
    plots = granted.plots.get(loss.garden) else return true
    not is_named
      or (before.gardens.get(loss.garden) is some(garden)
        and garden.plots.all(plot => plots.has(plot))
        and plots.all(plot => garden.plots.has(plot)))
  })
}

// A comment is saved under its author's name, and they own the garden and have an open period.
pub fn is_from_owner(before: State, tx: Tx, id: Str, event: Event) -> Bool {
  :commented(comment) = event.action else return true
  event.by == tx.user_id
    and before.gardens.get(comment.garden) is some(garden)
    and garden.owner == tx.user_id
    and before.projects.get(id) is some(project)
    and project.periods.get(comment.garden) is some(period)
    and period.tenure() == garden.tenure()
    and tx.now < period.closes_at
}

// The harm that the rules above are there to prevent, in terms of a garden's cells and not a study.
// Nobody decides on a design that shades their own garden. None that takes more than a garden's
// allowance is decided until the present owner's period is over, or approved unless the panel has
// allowed that much. All of this holds even if no other approval is ever built.
spec fn wrongs_no_owner(before: State, tx: Tx, was: Project?, project: Project) -> Bool {
  if was is some(earlier) and is_decision(earlier, project) {
    before.site(tx.now) returns site and every (id, garden) in site.gardens {
      blocks = project.design.blocks
      has_no_stake = garden.owner != tx.user_id or figures.takes_nothing(blocks, site, garden)
      has_no_stake
        and if not figures.takes_at_most(garden.allowance, blocks, site, garden) {
          has_had_period(project, tx.now, id, garden)
            and if project.stage is :approved(_) { is_excepted(project, site, id, garden) }
        }
    }
  }
}

// No design that takes a garden below a standard, or further below, is decided until the present
// owner's period is over, or approved unless the panel has allowed the area that it leaves.
spec fn keeps_every_standard(before: State, tx: Tx, was: Project?, project: Project) -> Bool {
  if was is some(earlier) and is_decision(earlier, project) {
    before.site(tx.now) returns site and every (id, garden) in site.gardens {
      blocks = project.design.blocks
      every standard in garden.standards {
        needed = standards.exactly_needed(garden, standard)
        if not standards.leaves(needed, blocks, site, garden, standard) {
          has_had_period(project, tx.now, id, garden)
            and if project.stage is :approved(_) {
              project.exception is some(granted)
                and granted.min_sunlit.get(id) is some(days)
                and days.get(standard.day) is some(area)
                and standards.leaves(area, blocks, site, garden, standard)
            }
        }
      }
    }
  }
}

// If the design takes more than any garden's allowance, or breaches any standard, every owner who
// loses light has had a period on a share at least as large as theirs.
spec fn takes_only_what_was_asked(project: Project, site: Site, now: Moment) -> Bool {
  blocks = project.design.blocks
  figures.spares_all(blocks, site) or every (id, garden) in site.gardens {
    figures.takes_nothing(blocks, site, garden)
      or (has_had_period(project, now, id, garden)
        and figures.takes_at_most(project.periods[id].share, blocks, site, garden))
  }
}

spec fn has_had_period(project: Project, now: Moment, id: Str, garden: Garden) -> Bool {
  project.periods.get(id) is some(period)
    and period.tenure() == garden.tenure()
    and period.revision >= (project.minor_of?.revision else project.revision)
    and period.closes_at <= now
}

spec fn is_excepted(project: Project, site: Site, id: Str, garden: Garden) -> Bool {
  project.exception is some(granted)
    and granted.max_percent_lost.get(id) is some(limit)
    and figures.takes_at_most(limit, project.design.blocks, site, garden)
    and every block in project.design.blocks { block.height <= granted.max_height }
}

// `State.rules` proves both of these conditions of every change.
pub proof fn rules_protect_owners(before: State, tx: Tx, was: Project?, project: Project) {
  require has_true_study(before, tx.now, was, project)
  require is_fairly_decided(before, tx, was, project)
  claim wrongs_no_owner(before, tx, was, project)
  claim keeps_every_standard(before, tx, was, project)
}

// It proves these too. Only an older project, which hasn't had a new version since, can have left
// an owner unasked.
pub proof fn rules_keep_to_shares(before: State, tx: Tx, was: Project, project: Project) {
  require has_true_study(before, tx.now, was, project)
  require is_fairly_decided(before, tx, was, project)
  require passes_no_owner_over(was, project)
  claim if has_asked_everyone(was) and is_decision(was, project) {
    before.site(tx.now) returns site and takes_only_what_was_asked(project, site, tx.now)
  }

  if has_asked_everyone(was) and is_decision(was, project) and before.site(tx.now) returns site {
    asking_covers_every_garden(project, site, tx.now)
  }
}

proof fn asking_covers_every_garden(project: Project, site: Site, now: Moment) {
  require has_asked_everyone(project)
  require figures.are_true(project.design.study.losses, site, project.design.blocks)
  require every _, period in project.periods { period.closes_at <= now }
  claim takes_only_what_was_asked(project, site, now)

  figures.passing_is_sparing(project.design.study.losses, site, project.design.blocks)
}
