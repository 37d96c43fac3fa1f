// The stored data. Every change to it follows the rules in rules.stet.
import error
import server/saved_state { Tx }
import server/store
import ./district { Building, Garden }
import ./exception { PlotsByGarden }
import ./history { Action, Event }
import ./procedure
import ./project { Project }
import ./rules
import ./shadow { Ray }
import ./shapes { Block }
import ./site { Site }
import ./study { Study }
import ./sun { SunTable, minutes_by_day }

// The role of the planning office's account, which keeps the description of the district.
pub const office_role = 1

// Any member can own a garden. The office gives some of them one of the other roles.
pub type Role = member | reviewer | panel | applicant

// The district has one sun table, which is the row under this key.
pub const sun_key = "district"

pub data ProjectIndexes {
  applicant: store.Index<Text>,
  consulted_owner: store.Index<Text>,
  lapses_at: store.Index<Moment>,
}

pub ProjectIndexes is store.Indexes<Text, Project> {
  fn add_keys(edit self, _id: Text, project: Project) {
    @applicant.add(project.applicant)
    add_owners(edit @consulted_owner, project)
    if project.stage is :approved(approval) { @lapses_at.add(approval.lapses_at) }
  }
}

// With this loop in `add_keys` itself, a proof couldn't tell which rows a walk by `lapses_at` has.
fn add_owners(edit index: store.Index<Text>, project: Project) {
  claim every owner: Text {
    index.has(owner)
      == ((old index).has(owner) or any _, period in project.periods { period.owner == owner })
  }

  for _, period in project.periods { index.add(period.owner) }
}

pub type State {
  pub roles: store.Table<Text, Role> = store.Table(),  // by member
  pub sun: store.Table<Text, SunTable> = store.Table(),
  pub gardens: store.Table<Text, Garden> = store.Table(),
  pub buildings: store.Table<Text, Building> = store.Table(),
  pub projects: store.Table<Text, Project, store.InMemory, ProjectIndexes> = store.Table(),
  pub history: store.Table<(Text, Int), Event> = store.Table(),  // by project, and then in order
}

pub State is store.Tables

// The district as a study sees it, with approved projects standing until their approvals lapse.
// `apart_from` is the id of a project to leave out, whether it's approved or built.
pub fn State.site(self, now: Moment, apart_from: Str? = none) -> Site {
  claim succeeds == @sun.has(sun_key)
  claim if succeeds and @sun.row(sun_key) is some(sun) {
    result.rays == sun.positions.map(position => Ray.of(position))
  }

  claim if succeeds { result.gardens == @gardens.entries() }
  claim if succeeds {
    every block: Block {
      result.built.has(block) == @is_built(block, apart_from)
        and result.approved.has(block) == @is_approved(block, now, apart_from)
    }
  }

  table = @sun.get(sun_key)
    else fail error.conflict("The office hasn't set the sun table yet.", code: "no_sun_table")

  Site {
    rays: table.positions.map(position => Ray.of(position)),
    gardens: @gardens.all().to_list(),
    built: @built_blocks(apart_from),
    approved: @approved_blocks(now, apart_from),
  }
}

spec fn State.is_built(self, block: Block, apart_from: Str?) -> Bool {
  any id: Text {
    id != apart_from and @buildings.row(id) is some(building) and building.blocks.has(block)
  }
}

spec fn State.is_approved(self, block: Block, now: Moment, apart_from: Str?) -> Bool {
  any id: Text {
    id != apart_from
      and @projects.row(id) is some(found)
      and project.is_live(found.stage, now)
      and found.design.blocks.has(block)
  }
}

fn State.built_blocks(self, apart_from: Str?) -> List<Block> {
  claim every block in result { @is_built(block, apart_from) }
  claim every id: Text {
    if id != apart_from and @buildings.row(id) is some(building) {
      every block in building.blocks { result.has(block) }
    }
  }

  var blocks = List<Block>()
  for row in @buildings.all() {
    invariant every block in blocks { @is_built(block, apart_from) }

    if row.key() != apart_from { blocks.extend(row.value().blocks) }
  }

  blocks
}

fn State.approved_blocks(self, now: Moment, apart_from: Str?) -> List<Block> {
  claim every block in result { @is_approved(block, now, apart_from) }
  claim every id: Text {
    if id != apart_from and @projects.row(id) is some(found) and project.is_live(found.stage, now) {
      every block in found.design.blocks { result.has(block) }
    }
  }

  var blocks = List<Block>()
  for row in @projects.all_by(it => it.lapses_at).after(now) {
    invariant every block in blocks { @is_approved(block, now, apart_from) }
    invariant every id: Text {
      if id != apart_from
          and @projects.row(id) is some(found)
          and project.is_live(found.stage, now) {
        _rest.rows_left().has(id) or every block in found.design.blocks { blocks.has(block) }
      }
    }

    if row.key() != apart_from { blocks.extend(row.value().design.blocks) }
  }

  blocks
}

// The present plots of each garden that a study lists.
pub fn State.plots_in(self, found: Study) -> PlotsByGarden {
  claim every loss in found.losses { result.get(loss.garden) == @gardens.row(loss.garden)?.plots }

  var plots: PlotsByGarden = Map()
  for loss in found.losses {
    if @gardens.get(loss.garden) is some(garden) { plots[loss.garden] = garden.plots }
  }

  plots
}

// The minutes in each day of the sun table.
pub fn State.days(self) -> Map<Text, Int> {
  table = @sun.get(sun_key) else return Map()
  minutes_by_day(table.positions)
}

spec fn State.minutes_on(self, day: Str) -> Int {
  table = @sun.row(sun_key) else return 0
  table.positions.filter(row => row.day == day).sum(row => row.minutes)
}

pub fn State.has_sun_for_standards(self) -> Bool {
  claim result == every (_, garden) in @gardens.entries() {
    every standard in garden.standards { @minutes_on(standard.day) >= standard.minutes }
  }

  days = @days()
  @gardens.all().all(row => row.value().has_sun_for_standards(days))
}

pub fn State.role_of(self, member: Str) -> Role { @roles.get(member) else :member }

pub fn State.save_project(edit self, tx: Tx, id: Str, take project: Project, take action: Action) {
  event = Event { at: tx.now, by: tx.user_id, revision: project.revision, action }
  @history.insert((id, @history.count_under(id)), event)
  @projects.put(id, project)
}

pub const database = saved_state.Database<State>.new()

pub State is saved_state.Stored {
  keeps_members = true

  // Routes refuse these changes themselves. The rules are for the day that one forgets.
  fn rules(before: State, after: State, edit tx: Tx) {
    // A new table won't compile until it's listed here.
    State { roles: _, sun: _, gardens: _, buildings: _, projects, history: _ } = after

    rules.keep_district(before, after, edit tx)
    rules.keep_decisions(before, after, edit tx)
    rules.keep_periods(before, after, edit tx)
    rules.keep_exceptions(before, after, edit tx)
    rules.keep_designs(before, after, edit tx)
    rules.keep_history(before, after, edit tx)
    rules.keep_admission(before, after, edit tx)

    // These are only proved, since making the study again would hold up every other writer. They
    // have to stay here: a function with no `proved require` of its own can't leave those of
    // rules.stet for the routes to prove.
    if not tx.skips_proof {
      proved require every id: Text {
        if projects.row(id) is some(project) {
          procedure.has_true_study(before, tx.now, before.projects.row(id), project)
        }
      }

      proved require every id: Text {
        if projects.row(id) is some(project) {
          procedure.asks_present_owners(before, before.projects.row(id), project)
        }
      }
    }
  }
}
