// The stored data, and the rules that every change to it follows.
import error
import server/saved_state { Tx }
import server/store
import ./district { Building, Garden }
import ./exception { PlotsByGarden }
import ./history { Action, Event }
import ./procedure
import ./project { Project }
import ./shadow { Ray }
import ./shapes { Block }
import ./study { Site, Study }
import ./sun { SunTable, minutes_by_day }
import ./terms

// The role of the planning office's account, which keeps the description of the district.
pub const office_role = 1

// Any member can own a garden. The office gives some of them one of the other roles.
pub type Role = member | reviewer | panel | applicant

// The district has one sun table, which is the row under this key.
pub const sun_key = "district"

pub const max_projects_per_applicant = 1_000

pub data ProjectIndexes {
  applicant: store.Index<Text>,
  consulted_owner: store.Index<Text>,
  lapses_at: store.Index<Moment>,
}

pub ProjectIndexes is store.Indexes<Text, Project> {
  fn add_keys(edit self, _id: Text, project: Project) {
    @applicant.add(project.applicant)
    add_owners(edit @consulted_owner, project)
    if project.stage is :approved(approval) { @lapses_at.add(approval.lapses_at) }
  }
}

// With this loop in `add_keys` itself, a proof couldn't tell which rows a walk by `lapses_at` has.
fn add_owners(edit index: store.Index<Text>, project: Project) {
  claim every owner: Text {
    index.has(owner)
      == ((old index).has(owner) or any _, period in project.periods { period.owner == owner })
  }

  for _, period in project.periods { index.add(period.owner) }
}

pub type State {
  pub roles: store.Table<Text, Role> = store.Table(),  // by member
  pub sun: store.Table<Text, SunTable> = store.Table(),
  pub gardens: store.Table<Text, Garden> = store.Table(),
  pub buildings: store.Table<Text, Building> = store.Table(),
  pub projects: store.Table<Text, Project, store.InMemory, ProjectIndexes> = store.Table(),
  pub history: store.Table<(Text, Int), Event> = store.Table(),  // by project, and then in order
}

pub State is store.Tables

// The district as a study sees it, with approved projects standing until their approvals lapse.
// `apart_from` is the id of a project to leave out, whether it's approved or built.
pub fn State.site(self, now: Moment, apart_from: Str? = none) -> Site {
  claim succeeds == @sun.has(sun_key)
  claim if succeeds and @sun.row(sun_key) is some(sun) {
    result.rays == sun.positions.map(position => Ray.of(position))
  }

  claim if succeeds { result.gardens == @gardens.entries() }
  claim if succeeds {
    every block: Block {
      result.built.has(block) == @is_built(block, apart_from)
        and result.approved.has(block) == @is_approved(block, now, apart_from)
    }
  }

  table = @sun.get(sun_key)
    else fail error.conflict("The office hasn't set the sun table yet.", code: "no_sun_table")

  Site {
    rays: table.positions.map(position => Ray.of(position)),
    gardens: @gardens.all().to_list(),
    built: @built_blocks(apart_from),
    approved: @approved_blocks(now, apart_from),
  }
}

spec fn State.is_built(self, block: Block, apart_from: Str?) -> Bool {
  any id: Text {
    id != apart_from and @buildings.row(id) is some(building) and building.blocks.has(block)
  }
}

spec fn State.is_approved(self, block: Block, now: Moment, apart_from: Str?) -> Bool {
  any id: Text {
    id != apart_from
      and @projects.row(id) is some(found)
      and project.is_live(found.stage, now)
      and found.design.blocks.has(block)
  }
}

fn State.built_blocks(self, apart_from: Str?) -> List<Block> {
  claim every block in result { @is_built(block, apart_from) }
  claim every id: Text {
    if id != apart_from and @buildings.row(id) is some(building) {
      every block in building.blocks { result.has(block) }
    }
  }

  var blocks = List<Block>()
  for row in @buildings.all() {
    invariant every block in blocks { @is_built(block, apart_from) }

    if row.key() != apart_from { blocks.extend(row.value().blocks) }
  }

  blocks
}

fn State.approved_blocks(self, now: Moment, apart_from: Str?) -> List<Block> {
  claim every block in result { @is_approved(block, now, apart_from) }
  claim every id: Text {
    if id != apart_from and @projects.row(id) is some(found) and project.is_live(found.stage, now) {
      every block in found.design.blocks { result.has(block) }
    }
  }

  var blocks = List<Block>()
  for row in @projects.all_by(it => it.lapses_at).after(now) {
    invariant every block in blocks { @is_approved(block, now, apart_from) }
    invariant every id: Text {
      if id != apart_from
          and @projects.row(id) is some(found)
          and project.is_live(found.stage, now) {
        _rest.rows_left().has(id) or every block in found.design.blocks { blocks.has(block) }
      }
    }

    if row.key() != apart_from { blocks.extend(row.value().design.blocks) }
  }

  blocks
}

// The present plots of each garden that a study lists.
pub fn State.plots_in(self, found: Study) -> PlotsByGarden {
  claim every loss in found.losses { result.get(loss.garden) == @gardens.row(loss.garden)?.plots }

  var plots: PlotsByGarden = Map()
  for loss in found.losses {
    if @gardens.get(loss.garden) is some(garden) { plots[loss.garden] = garden.plots }
  }

  plots
}

// The minutes in each day of the sun table.
pub fn State.days(self) -> Map<Text, Int> {
  table = @sun.get(sun_key) else return Map()
  minutes_by_day(table.positions)
}

spec fn State.minutes_on(self, day: Str) -> Int {
  table = @sun.row(sun_key) else return 0
  table.positions.filter(row => row.day == day).sum(row => row.minutes)
}

pub fn State.has_sun_for_standards(self) -> Bool {
  claim result == every (_, garden) in @gardens.entries() {
    every standard in garden.standards { @minutes_on(standard.day) >= standard.minutes }
  }

  days = @days()
  @gardens.all().all(row => row.value().has_sun_for_standards(days))
}

pub fn State.role_of(self, member: Str) -> Role { @roles.get(member) else :member }

pub fn State.save_project(edit self, tx: Tx, id: Str, take project: Project, take action: Action) {
  event = Event { at: tx.now, by: tx.user_id, revision: project.revision, action }
  @history.insert((id, @history.count_under(id)), event)
  @projects.put(id, project)
}

pub const database = saved_state.Database<State>.new()

pub State is saved_state.Stored {
  keeps_members = true

  // Routes refuse these changes themselves. The rules are for the day that one forgets.
  fn rules(before: State, after: State, edit tx: Tx) {
    // A new table won't compile until it's listed here.
    State { roles, sun, gardens, buildings, projects, history } = after

    are_roles_unchanged = roles.all_changes(before.roles, (_, _, _) => false)
    kept_roles =
      tx.keeps_rule("only the office gives roles", tx.role >= office_role or are_roles_unchanged)
    proved require kept_roles

    is_district_unchanged = sun.all_changes(before.sun, (_, _, _) => false)
      and gardens.all_changes(before.gardens, (_, _, _) => false)
      and buildings.all_changes(before.buildings, (_, _, _) => false)
    kept_district = tx.keeps_rule(
      "only the office changes the district",
      tx.role >= office_role or is_district_unchanged,
    )
    proved require kept_district

    are_handovers_counted = gardens.all_changes(before.gardens, (_, was, now) => {
      earlier = was else return true
      garden = now else return true
      garden.handovers == earlier.handovers + if garden.owner == earlier.owner { 0 } else { 1 }
    })

    kept_handovers =
      tx.keeps_rule("each change of a garden's owner is counted", are_handovers_counted)
    proved require kept_handovers

    has_sun = if sun.all_changes(before.sun, (_, _, _) => false) {
      gardens.all_changes(before.gardens, (_, _, now) => {
        garden = now else return true
        garden.has_sun_for_standards(after.days())
      })
    } else {
      after.has_sun_for_standards()
    }

    kept_sun = tx.keeps_rule("the sun table has the day and the minutes of each standard", has_sun)
    proved require kept_sun

    is_by_applicant = projects.all_changes(before.projects, (_, was, now) => {
      project = now else return false
      earlier = was else return project.applicant == tx.user_id
      is_same_design = project.design.blocks == earlier.design.blocks
      project.applicant == earlier.applicant and (is_same_design or earlier.applicant == tx.user_id)
    })

    kept_applicant = tx.keeps_rule(
      "a project stays its applicant's, and only they change its design",
      is_by_applicant,
    )
    proved require kept_applicant

    is_fair = projects.all_changes(before.projects, (_, was, now) => {
      now is some(project) and procedure.is_fairly_decided(before, tx, was, project)
    })

    kept_fair = tx.keeps_rule("a project is only decided at a fair hearing", is_fair)
    proved require kept_fair

    is_none_cut_short = projects.all_changes(before.projects, (_, was, now) => {
      now is some(project) and procedure.cuts_no_period_short(was, project)
    })

    kept_ends = tx.keeps_rule("no comment period is cut short", is_none_cut_short)
    proved require kept_ends

    closes_at = tx.now + terms.current().comment_period
    is_each_full = projects.all_changes(before.projects, (_, was, now) => {
      now is some(project) and procedure.opens_only_full_periods(was, project, closes_at)
    })

    kept_length = tx.keeps_rule("a comment period opens for the office's full term", is_each_full)
    proved require kept_length

    is_each_told = projects.all_changes(before.projects, (_, was, now) => {
      now is some(project) and procedure.asks_newly_affected(was, project, closes_at)
    })

    kept_news = tx.keeps_rule("an owner who's newly affected gets a comment period", is_each_told)
    proved require kept_news

    is_everyone_asked = projects.all_changes(before.projects, (_, was, now) => {
      now is some(project) and procedure.passes_no_owner_over(was, project)
    })

    kept_asked =
      tx.keeps_rule("owners are asked about all that a significant design takes", is_everyone_asked)
    proved require kept_asked

    lapses_at = tx.now + terms.current().approval_term
    is_in_term = projects.all_changes(before.projects, (id, was, now) => {
      now is some(project) and procedure.keeps_approval(after, tx, id, was, project, lapses_at)
    })

    kept_term = tx.keeps_rule("an approval stands for its term, and no longer", is_in_term)
    proved require kept_term

    is_limited = projects.all_changes(before.projects, (_, was, now) => {
      now is some(project) and procedure.limits_exception(was, project, lapses_at)
    })

    kept_limited =
      tx.keeps_rule("an exception is for its study's gardens, and one term", is_limited)
    proved require kept_limited

    is_on_own_plots = projects.all_changes(before.projects, (_, was, now) => {
      now is some(project) and procedure.keeps_exception_to_its_plots(before, was, project)
    })

    kept_plots =
      tx.keeps_rule("an exception applies only to the plots that it's for", is_on_own_plots)
    proved require kept_plots

    has_true_base = projects.all_changes(before.projects, (_, was, now) => {
      now is some(project) and procedure.keeps_base_design(was, project)
    })

    kept_base =
      tx.keeps_rule("a revision is minor just if it's near the base design", has_true_base)
    proved require kept_base

    is_recorded = history.all_old_rows(before.history, _ => false)
      and projects.all_changes(
        before.projects,
        (id, _, _) => history.count_under(id) > before.history.count_under(id),
      )
    kept_history =
      tx.keeps_rule("every change to a project is added to its history, for good", is_recorded)
    proved require kept_history

    shows_minor = history.all_changes(before.history, ((id, _), _, now) => {
      now is some(event) and procedure.is_true_revision(after, id, event)
    })

    kept_minor = tx.keeps_rule("the history says truly which revisions were minor", shows_minor)
    proved require kept_minor

    is_by_owner = history.all_changes(before.history, ((id, _), _, now) => {
      now is some(event) and procedure.is_from_owner(before, tx, id, event)
    })

    kept_comments = tx.keeps_rule("only a garden's owner comments, in their period", is_by_owner)
    proved require kept_comments

    // With the rules above, this covers everything that a plain member could add to any table.
    is_admitted = tx.role >= office_role or before.role_of(tx.user_id) != :member
    is_own_business = history.all_changes(before.history, ((id, _), _, now) => {
      before.projects.get(id)?.applicant == tx.user_id or now?.action is some(:commented(_))
    })

    kept_admission = tx.keeps_rule(
      "a plain member only comments, or acts on a project that's already theirs",
      is_admitted or is_own_business,
    )
    proved require kept_admission

    // These are only proved, since making the study again would hold up every other writer.
    if not tx.skips_proof {
      proved require every id: Text {
        if projects.row(id) is some(project) {
          procedure.has_true_study(before, tx.now, before.projects.row(id), project)
        }
      }

      proved require every id: Text {
        if projects.row(id) is some(project) {
          procedure.asks_present_owners(before, before.projects.row(id), project)
        }
      }
    }

    // No route tests this one. It has a message, so it gets 409 and not 500.
    is_within_quota = projects.all_new_values(
      before.projects,
      project => project.applicant,
      applicant => {
        projects.count_by(it => it.applicant, applicant) <= max_projects_per_applicant
      },
    )

    tx.guard_rule(
      "an applicant has a quota",
      is_within_quota,
      message: "You have too many projects.",
    )
  }
}
