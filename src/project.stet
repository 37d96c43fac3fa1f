// One project's way through comment and review. Its methods are the only way to change it, and they
// take the time and the study as arguments, so they use no ports. Who gets a comment period is in
// consultation.stet.
import server/store
import ./base_design { BaseDesign }
import ./consultation {
  Occasion, Period, Periods, has_period, has_period_since, lasts_as_long, opens_just_needed,
  opens_only_for, tells_newly_affected, was_asked,
}
import ./district { Name, Tenure }
import ./exception { Exception, PlotsByGarden }
import ./figures
import ./procedure
import ./shapes { Blocks }
import ./study { Study }

pub const max_revisions = 100
pub const max_comments_per_period = 20

// A design, with the latest study of it.
pub data Design { blocks: Blocks, study: Study }

pub data Approval { at: Moment, lapses_at: Moment }

pub type Stage =
  | submitted
  | returned
  | before_panel(reviewer: Text)
  | over_limits  // It has an exception, but has to be revised to fit it.
  | approved(Approval)
  | built
  | refused
  | withdrawn

// Someone who is about to decide, with the version of the project that they read, a study of it
// that was made just now, and the present plots of the gardens that it lists.
pub data Hearing { member: Text, version: Int, study: Study, plots: PlotsByGarden, now: Moment }

pub type Project {
  pub readonly name: Name,
  pub readonly applicant: Text,
  pub readonly revision: Int,  // The first design is revision 1.
  pub readonly version: Int,   // It goes up with each revision, and each new study of one.
  pub readonly design: Design,
  pub readonly periods: Periods,
  pub readonly stage: Stage,
  pub readonly exception: Exception? = none,
  pub readonly minor_of: BaseDesign? = none,  // It's none if the present design is the base design.
}
  // A minor design is within half a meter of its base design.
  claim if @minor_of is some(base) { base.revision < @revision and base.is_near(@design.blocks) }
  // If a base design has a significant loss, every affected owner has been given a period for it.
  claim @minor_of is not none
    or @design.study.passes()
    or every loss in @design.study.losses { was_asked(@periods, loss, @revision) }
  // If a minor design has one, that garden's owner has been given a period since the base design.
  // `State.rules` asks for more, which older projects may not have.
  claim if @minor_of is some(base) {
    every loss in @design.study.losses {
      loss.is_acceptable() or has_period_since(@periods, loss, base.revision)
    }
  }
  claim every _, period in @periods { period.revision <= @revision }
  // A design is only approved once every period has closed.
  claim if @stage is :approved(approval) {
    every _, period in @periods { period.closes_at <= approval.at }
  }
  // It then passes, or meets the limits of an exception, and lapses when that does.
  claim if @stage is :approved(approval) {
    match @exception {
      none => @design.study.passes()
      some(granted) => granted.is_met_by(@design.blocks, @design.study.losses)
        and approval.lapses_at == granted.lapses_at
    }
  }
  // No period is ever dropped or cut short.
  claim every method { lasts_as_long(old @periods, @periods) }
  // Once a project has been approved or has ended, its design and its limits are fixed.
  claim every method {
    is_pending(old @stage) or (@design == old @design and identical(@exception, old @exception))
  }

pub spec fn is_pending(stage: Stage) -> Bool {
  stage is not (:approved(_) | :built | :refused | :withdrawn)
}

// The project has been approved, and its approval hasn't lapsed or been given up.
pub spec fn is_live(stage: Stage, now: Moment) -> Bool {
  stage is :approved(approval) and now < approval.lapses_at
}

pub Project is store.Row

pub table Refusal    | status: u16 | message: Literal {
  wrong_stage        | 409         | "The project isn't at a stage that allows that."
  too_many_revisions | 409         | "The project has had too many revisions."
  no_comment_period  | 409         | "You have no open comment period for that garden."
  too_many_comments  | 409         | "You've made too many comments in this period."
  has_interest       | 409         | "You can't decide on your own project, or on one that shades your garden."
  wrong_version      | 409         | "The project has changed since you read it."
  study_outdated     | 409         | "The district has changed since this study, so the project needs a reassessment."
  comments_open      | 409         | "A comment period is still open."
  own_recommendation | 409         | "You recommended this design, so you can't decide on it too."
  missing_limit      | 409         | "An exception needs a limit for each garden with a significant loss, and each breached standard."
  already_lapsed     | 409         | "An exception has to lapse in the future."
  unknown_garden     | 400         | "An exception can only name gardens that the project's study lists."
  unknown_day        | 400         | "An exception can only name standards that the project's study shows."
  too_long           | 400         | "An exception can last for one approval term at most."
}

// Any comment period that this opens lasts until `closes_at`.
pub fn Project.submit(
  name: Name,
  applicant: Str,
  take design: Design,
  closes_at: Moment,
) -> Project {
  claim result.applicant == applicant and result.design == old design
  claim result.design.study.passes()
    or every loss in result.design.study.losses { has_period(result.periods, loss, closes_at) }

  var periods: Periods = Map()
  occasion = Occasion { earlier: none, revision: 1, base_revision: 1, closes_at }
  consultation.open_owed(edit periods, design.study, occasion)
  Project { name, applicant, revision: 1, version: 1, design, periods, stage: :submitted }
}

pub fn Project.is_minor(self) -> Bool { @minor_of is not none }

pub fn Project.base(self) -> BaseDesign {
  @minor_of else BaseDesign { revision: @revision, blocks: @design.blocks }
}

pub fn Project.revise(edit self, take design: Design, closes_at: Moment) {
  claim succeeds == (is_pending(old @stage) and old @revision < max_revisions)
  claim if succeeds {
    @stage == :submitted and @design == old design and @version > old @version
  }

  claim if succeeds { @revision == old @revision + 1 }
  claim if succeeds {
    @minor_of
      == if (old self).base().is_near(@design.blocks) { some((old self).base()) } else { none }
  }

  claim opens_only_for((old design).study.losses, old @periods, @periods)

  claim if succeeds and not @is_minor() and not @design.study.passes() {
    every loss in @design.study.losses { has_period(@periods, loss, closes_at) }
  }

  claim if succeeds and not @is_minor() {
    tells_newly_affected(old @design.study, @design.study, @periods, closes_at)
  }

  // A minor revision opens the periods that it can't go without, and leaves the rest as they were.
  claim if succeeds and @minor_of is some(base) {
    opens_just_needed(
      old @design.study,
      @design.study,
      old @periods,
      @periods,
      base.revision,
      closes_at,
    )
  }

  // So the proof of `State.rules` needn't work these out from the claims above.
  claim if succeeds { procedure.cuts_no_period_short(old self, self) }
  claim if succeeds { procedure.opens_only_full_periods(old self, self, closes_at) }
  claim if succeeds { procedure.asks_newly_affected(old self, self, closes_at) }
  claim if succeeds { procedure.passes_no_owner_over(old self, self) }

  if not @is_undecided() { fail Refusal.wrong_stage }
  if @revision >= max_revisions { fail Refusal.too_many_revisions }

  (base, revision) = (@base(), @revision + 1)
  is_minor = base.admits_as_minor(design.blocks)
  consultation.open_owed(edit @periods, design.study, Occasion {
    earlier: @design.study,
    is_minor_revision: is_minor,
    revision,
    base_revision: if is_minor { base.revision } else { revision },
    closes_at,
  })

  @minor_of = if is_minor { base } else { none }
  @design = design
  @revision = revision
  @version += 1
  @stage = :submitted
}

// Takes up a new study of the same blocks, and returns false if its figures are as before.
// Otherwise the project goes back to review, since any recommendation was about other figures.
pub fn Project.reassess(edit self, take fresh: Study, closes_at: Moment) -> Bool {
  claim succeeds == (old @stage is :submitted | :before_panel(_))
  claim @design.blocks == old @design.blocks and @revision == old @revision
  claim @minor_of == old @minor_of
  claim opens_only_for((old fresh).losses, old @periods, @periods)
  claim if succeeds {
    result
      != (figures.are_alike((old fresh).losses, old @design.study.losses)
        and (old fresh).suggested_height == old @design.study.suggested_height)
  }

  claim if succeeds and result {
    @design.study == old fresh and @stage == :submitted and @version > old @version
  } else {
    identical(self, old self)
  }

  claim if succeeds {
    tells_newly_affected(old @design.study, @design.study, @periods, closes_at)
  }

  // An owner who was only asked about a smaller share is asked again.
  claim if succeeds and (result or not @is_minor()) and not @design.study.passes() {
    every loss in @design.study.losses {
      was_asked(old @periods, loss, @base().revision) or has_period(@periods, loss, closes_at)
    }
  }

  if @stage is not (:submitted | :before_panel(_)) { fail Refusal.wrong_stage }
  if fresh.has_losses_of(@design.study)
      and fresh.suggested_height == @design.study.suggested_height {
    return false
  }

  base_revision = @base().revision
  occasion = Occasion { earlier: @design.study, revision: @revision, base_revision, closes_at }
  consultation.open_owed(edit @periods, fresh, occasion)
  @design.study = fresh
  @version += 1
  @stage = :submitted
  true
}

pub fn Project.is_open_for_comment(self, now: Moment) -> Bool {
  @is_undecided() and @periods.any((_, period) => period.is_open(now))
}

// The garden's period opened in this tenure, and neither it nor the project has ended.
pub spec fn Project.is_listening(self, garden: Str, tenure: Tenure, now: Moment) -> Bool {
  is_pending(@stage)
    and @periods.get(garden) is some(period)
    and period.tenure() == tenure
    and now < period.closes_at
}

pub fn Project.takes_comment(self, garden: Str, tenure: Tenure, now: Moment) -> Bool {
  claim result == @is_listening(garden, tenure, now)

  @is_undecided()
    and @periods.get(garden) is some(period)
    and period.tenure() == tenure
    and period.is_open(now)
}

// The comment's text is kept in the project's history.
pub fn Project.count_comment(edit self, garden: Str, tenure: Tenure, now: Moment) {
  claim succeeds
    == ((old self).is_listening(garden, tenure, now)
      and (old @periods)[garden].comments < max_comments_per_period)

  // A comment is counted against its own period, and changes nothing else.
  claim identical(self, Project { ..old self, periods: @periods })
  claim every other: Text {
    other == garden or @periods.get(other) == (old @periods).get(other)
  }

  claim if fails {
    identical(self, old self)
  } else {
    (old @periods).get(garden) is some(was)
      and @periods.get(garden) == Period { ..was, comments: was.comments + 1 }
  }

  if not @takes_comment(garden, tenure, now) { fail Refusal.no_comment_period }
  edit period = @periods.get(garden) else panic("the period is open")
  if period.comments >= max_comments_per_period { fail Refusal.too_many_comments }

  period.comments += 1
}

// Whoever decides has no stake in the project, has read its latest version, and has waited for
// every comment period. Its figures are still true.
spec fn Project.is_fair(self, hearing: Hearing) -> Bool {
  hearing.member != @applicant
    and (every loss in @design.study.losses { loss.owner != hearing.member })
    and hearing.version == @version
    and figures.are_alike(hearing.study.losses, @design.study.losses)
    and every _, period in @periods { period.closes_at <= hearing.now }
}

// What every decision needs, whether it's a reviewer's or the panel's.
fn Project.check_hearing(self, hearing: Hearing) {
  claim if is_pending(@stage) { succeeds == @is_fair(hearing) }

  member = hearing.member
  if member == @applicant or hearing.study.losses.any(loss => loss.owner == member) {
    fail Refusal.has_interest
  }

  if hearing.version != @version { fail Refusal.wrong_version }
  if not hearing.study.has_losses_of(@design.study) { fail Refusal.study_outdated }
  if @is_open_for_comment(hearing.now) { fail Refusal.comments_open }
}

pub fn Project.return_to_applicant(edit self, hearing: Hearing) {
  claim succeeds == (old @stage == :submitted and (old self).is_fair(hearing))
  claim identical(self, if succeeds { Project { ..old self, stage: :returned } } else { old self })

  if @stage is not :submitted { fail Refusal.wrong_stage }
  @check_hearing(hearing)
  @stage = :returned
}

// This approves a design that passes, until `lapses_at`, or one that fits the project's
// exception. Any other goes to the panel.
pub fn Project.recommend(edit self, hearing: Hearing, lapses_at: Moment) {
  claim succeeds == (old @stage == :submitted and (old self).is_fair(hearing))
  claim identical(self, Project { ..old self, stage: @stage, exception: @exception })
  claim @exception is none or identical(@exception, old @exception)
  claim if succeeds {
    if @design.study.passes() {
      @stage == :approved(Approval { at: hearing.now, lapses_at })
    } else if old @exception is some(granted) and @fits(granted, hearing) {
      @stage == :approved(Approval { at: hearing.now, lapses_at: granted.lapses_at })
    } else {
      @stage == :before_panel(hearing.member) and identical(@exception, old @exception)
    }
  }

  if @stage is not :submitted { fail Refusal.wrong_stage }
  @check_hearing(hearing)

  if @design.study.passes() {
    @stage = :approved(Approval { at: hearing.now, lapses_at })
    @exception = none
  } else {
    @stage = @approved_by_exception(hearing) else :before_panel(hearing.member)
  }
}

spec fn Project.fits(self, granted: Exception, hearing: Hearing) -> Bool {
  hearing.now < granted.lapses_at
    and granted.is_met_by(@design.blocks, @design.study.losses)
    and granted.is_for(@design.study.losses, hearing.plots)
}

fn Project.approved_by_exception(self, hearing: Hearing) -> Stage? {
  granted = try @exception
  if not granted.covers(@design.blocks, @design.study.losses, hearing.plots, hearing.now) {
    return none
  }

  :approved(Approval { at: hearing.now, lapses_at: granted.lapses_at })
}

spec fn Project.is_fair_for_panel(self, hearing: Hearing) -> Bool {
  @is_fair(hearing) and @stage is :before_panel(reviewer) and reviewer != hearing.member
}

fn Project.check_panel_hearing(self, hearing: Hearing) {
  :before_panel(reviewer) = @stage else fail Refusal.wrong_stage
  if hearing.member == reviewer { fail Refusal.own_recommendation }
  @check_hearing(hearing)
}

// The exception takes the place of any earlier one, and has to lapse by `latest`.
pub fn Project.grant(edit self, hearing: Hearing, take granted: Exception, latest: Moment) {
  claim succeeds
    == ((old self).is_fair_for_panel(hearing)
      and hearing.now < (old granted).lapses_at <= latest
      and (every garden, _ in (old granted).max_percent_lost {
        any loss in (old @design).study.losses { loss.garden == garden }
      })
      and (every garden, days in (old granted).min_sunlit {
        any loss in (old @design).study.losses {
          loss.garden == garden and every day, _ in days {
            any found in loss.standards { found.standard.day == day }
          }
        }
      })
      and every loss in (old @design).study.losses {
        (loss.is_acceptable() or (old granted).max_percent_lost.has(loss.garden))
          and every found in loss.standards {
            if found.is_breached() {
              (old granted).min_sunlit.get(loss.garden) is some(days)
                and days.has(found.standard.day)
            }
          }
      })

  // The limits are saved just as they were given, and approve the design if it fits them.
  claim if succeeds {
    identical(self, Project { ..old self, stage: @stage, exception: old granted })
  }

  claim if succeeds {
    if @fits(old granted, hearing) {
      @stage == :approved(Approval { at: hearing.now, lapses_at: (old granted).lapses_at })
    } else {
      @stage == :over_limits
    }
  }

  if not granted.names_only_listed(@design.study.losses) { fail Refusal.unknown_garden }
  if not granted.names_only_shown_days(@design.study.losses) { fail Refusal.unknown_day }
  if granted.lapses_at > latest { fail Refusal.too_long }
  @check_panel_hearing(hearing)
  if not granted.names_each_significant(@design.study.losses) { fail Refusal.missing_limit }
  if granted.lapses_at <= hearing.now { fail Refusal.already_lapsed }

  @exception = granted
  @stage = @approved_by_exception(hearing) else :over_limits
}

pub fn Project.refuse(edit self, hearing: Hearing) {
  claim succeeds == (old self).is_fair_for_panel(hearing)
  claim if succeeds {
    identical(self, Project { ..old self, stage: :refused, exception: none })
  }

  @check_panel_hearing(hearing)
  @exception = none
  @stage = :refused
}

// Whether the project counts as existing shade for others, though it hasn't been built.
pub fn Project.has_live_approval(self, now: Moment) -> Bool {
  claim result == is_live(@stage, now)

  @stage is :approved(approval) and now < approval.lapses_at
}

pub fn Project.complete(edit self, now: Moment) {
  claim succeeds == is_live(old @stage, now)
  claim identical(self, if succeeds { Project { ..old self, stage: :built } } else { old self })

  if not @has_live_approval(now) { fail Refusal.wrong_stage }
  @stage = :built
}

// Withdrawing an approved project gives its approval up.
pub fn Project.withdraw(edit self, now: Moment) {
  claim succeeds == (is_pending(old @stage) or is_live(old @stage, now))
  claim identical(self, if succeeds { Project { ..old self, stage: :withdrawn } } else { old self })

  if not @is_undecided() and not @has_live_approval(now) { fail Refusal.wrong_stage }
  @stage = :withdrawn
}

pub fn Project.is_undecided(self) -> Bool {
  match @stage {
    :submitted | :returned | :before_panel(_) | :over_limits => true
    :approved(_) | :built | :refused | :withdrawn => false
  }
}
