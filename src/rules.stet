// The rules that `State.rules` holds every change to, by subject. Each is checked as the change is
// saved, and each `proved require` is also proved of every route.
import server/saved_state { Tx }
import ./procedure
import ./state { office_role, State }
import ./terms

const max_projects_per_applicant = 1_000

// Only the office changes the district, and it leaves that consistent.
pub fn keep_district(before: State, after: State, edit tx: Tx) {
  State { sun, gardens, buildings, .. } = after

  is_district_unchanged = sun.all_changes(before.sun, (_, _, _) => false)
    and gardens.all_changes(before.gardens, (_, _, _) => false)
    and buildings.all_changes(before.buildings, (_, _, _) => false)
  kept_district = tx.keeps_rule(
    "only the office changes the district",
    tx.role >= office_role or is_district_unchanged,
  )
  proved require kept_district

  are_handovers_counted = gardens.all_changes(before.gardens, (_, was, now) => {
    earlier = was else return true
    garden = now else return true
    garden.handovers == earlier.handovers + if garden.owner == earlier.owner { 0 } else { 1 }
  })

  kept_handovers =
    tx.keeps_rule("each change of a garden's owner is counted", are_handovers_counted)
  proved require kept_handovers

  has_sun = if sun.all_changes(before.sun, (_, _, _) => false) {
    gardens.all_changes(before.gardens, (_, _, now) => {
      garden = now else return true
      garden.has_sun_for_standards(after.days())
    })
  } else {
    after.has_sun_for_standards()
  }

  kept_sun = tx.keeps_rule("the sun table has the day and the minutes of each standard", has_sun)
  proved require kept_sun
}

// Who decides a project, and how long an approval lasts.
pub fn keep_decisions(before: State, after: State, edit tx: Tx) {
  State { projects, .. } = after

  is_fair = projects.all_changes(before.projects, (_, was, now) => {
    now is some(project) and procedure.is_fairly_decided(before, tx, was, project)
  })

  kept_fair = tx.keeps_rule("a project is only decided at a fair hearing", is_fair)
  proved require kept_fair

  lapses_at = tx.now + terms.current().approval_term
  is_in_term = projects.all_changes(before.projects, (id, was, now) => {
    now is some(project) and procedure.keeps_approval(after, tx, id, was, project, lapses_at)
  })

  kept_term = tx.keeps_rule("an approval stands for its term, and no longer", is_in_term)
  proved require kept_term
}

// Who gets a comment period, and for how long.
pub fn keep_periods(before: State, after: State, edit tx: Tx) {
  State { projects, .. } = after

  is_none_cut_short = projects.all_changes(before.projects, (_, was, now) => {
    now is some(project) and procedure.cuts_no_period_short(was, project)
  })

  kept_ends = tx.keeps_rule("no comment period is cut short", is_none_cut_short)
  proved require kept_ends

  closes_at = tx.now + terms.current().comment_period
  is_each_full = projects.all_changes(before.projects, (_, was, now) => {
    now is some(project) and procedure.opens_only_full_periods(was, project, closes_at)
  })

  kept_length = tx.keeps_rule("a comment period opens for the office's full term", is_each_full)
  proved require kept_length

  is_each_told = projects.all_changes(before.projects, (_, was, now) => {
    now is some(project) and procedure.asks_newly_affected(was, project, closes_at)
  })

  kept_news = tx.keeps_rule("an owner who's newly affected gets a comment period", is_each_told)
  proved require kept_news

  is_everyone_asked = projects.all_changes(before.projects, (_, was, now) => {
    now is some(project) and procedure.passes_no_owner_over(was, project)
  })

  kept_asked =
    tx.keeps_rule("owners are asked about all that a significant design takes", is_everyone_asked)
  proved require kept_asked
}

// What an exception may name, and what it applies to.
pub fn keep_exceptions(before: State, after: State, edit tx: Tx) {
  State { projects, .. } = after

  lapses_at = tx.now + terms.current().approval_term
  is_limited = projects.all_changes(before.projects, (_, was, now) => {
    now is some(project) and procedure.limits_exception(was, project, lapses_at)
  })

  kept_limited = tx.keeps_rule("an exception is for its study's gardens, and one term", is_limited)
  proved require kept_limited

  is_on_own_plots = projects.all_changes(before.projects, (_, was, now) => {
    now is some(project) and procedure.keeps_exception_to_its_plots(before, was, project)
  })

  kept_plots =
    tx.keeps_rule("an exception applies only to the plots that it's for", is_on_own_plots)
  proved require kept_plots
}

// Who changes a design, and which revisions are minor.
pub fn keep_designs(before: State, after: State, edit tx: Tx) {
  State { projects, .. } = after

  is_by_applicant = projects.all_changes(before.projects, (_, was, now) => {
    project = now else return false
    earlier = was else return project.applicant == tx.user_id
    is_same_design = project.design.blocks == earlier.design.blocks
    project.applicant == earlier.applicant and (is_same_design or earlier.applicant == tx.user_id)
  })

  kept_applicant = tx.keeps_rule(
    "a project stays its applicant's, and only they change its design",
    is_by_applicant,
  )
  proved require kept_applicant

  has_true_base = projects.all_changes(before.projects, (_, was, now) => {
    now is some(project) and procedure.keeps_base_design(was, project)
  })

  kept_base = tx.keeps_rule("a revision is minor just if it's near the base design", has_true_base)
  proved require kept_base
}

// The history is complete and true.
pub fn keep_history(before: State, after: State, edit tx: Tx) {
  State { projects, history, .. } = after

  is_recorded = history.all_old_rows(before.history, _ => false)
    and projects.all_changes(
      before.projects,
      (id, _, _) => history.count_under(id) > before.history.count_under(id),
    )
  kept_history =
    tx.keeps_rule("every change to a project is added to its history, for good", is_recorded)
  proved require kept_history

  shows_minor = history.all_changes(before.history, ((id, _), _, now) => {
    now is some(event) and procedure.is_true_revision(after, id, event)
  })

  kept_minor = tx.keeps_rule("the history says truly which revisions were minor", shows_minor)
  proved require kept_minor

  is_by_owner = history.all_changes(before.history, ((id, _), _, now) => {
    now is some(event) and procedure.is_from_owner(before, tx, id, event)
  })

  kept_comments = tx.keeps_rule("only a garden's owner comments, in their period", is_by_owner)
  proved require kept_comments
}

// Who may add to the register, and how much.
pub fn keep_admission(before: State, after: State, edit tx: Tx) {
  State { roles, projects, history, .. } = after

  are_roles_unchanged = roles.all_changes(before.roles, (_, _, _) => false)
  kept_roles =
    tx.keeps_rule("only the office gives roles", tx.role >= office_role or are_roles_unchanged)
  proved require kept_roles

  // With the other rules, this covers everything that a plain member could add to any table.
  is_admitted = tx.role >= office_role or before.role_of(tx.user_id) != :member
  is_own_business = history.all_changes(before.history, ((id, _), _, now) => {
    before.projects.get(id)?.applicant == tx.user_id or now?.action is some(:commented(_))
  })

  kept_admission = tx.keeps_rule(
    "a plain member only comments, or acts on a project that's already theirs",
    is_admitted or is_own_business,
  )
  proved require kept_admission

  // No route tests this one. It has a message, so it gets 409 and not 500.
  is_within_quota = projects.all_new_values(
    before.projects,
    project => project.applicant,
    applicant => {
      projects.count_by(it => it.applicant, applicant) <= max_projects_per_applicant
    },
  )

  tx.guard_rule("an applicant has a quota", is_within_quota, message: "You have too many projects.")
}
