// The steps that every route which changes a project shares.
import error
import server/http { Request, Response, SignedIn }
import server/saved_state { Tx }
import ./history { Action }
import ./project { Design, Project, Refusal }
import ./project_view
import ./shapes { Blocks }
import ./site { Site }
import ./state { database, State }
import ./study { Study }
import ./turns

// Edits a project, adds what `act` did to its history, and responds with the project. `act` returns
// none if there was nothing to do.
pub fn act_on(
  edit state: State,
  tx: Tx,
  id: Str,
  act: fn(edit Project) -> Action? fails Refusal | error.Error,
) -> Response {
  var project = error.found(state.projects.get(id))
  action = act(edit project) catch Refusal(refusal) {
    fail error.new(refusal.status, "{refusal.message}", code: "{refusal}")
  }

  if action is some(taken) { state.save_project(tx, id, project, taken) }
  http.json_of(200, project_view.of(id, project, tx.now))
}

// A design, beside the site that it was studied on.
type Survey { site: Site, design: Design }
  claim @design.study.is_of(@site, @design.blocks)

fn Survey.of(take site: Site, take blocks: Blocks) -> Survey {
  Survey { design: Design { study: Study.of(site, blocks), blocks }, site }
}

fn Survey.is_of(self, site: Site, blocks: Blocks) -> Bool {
  claim result == (site == @site and blocks == @design.blocks)
  claim if result { @design.study.is_of(site, blocks) }

  site == @site and blocks == @design.blocks
}

const max_study_attempts = 3

// A private signal, which no client ever sees. A write can only be abandoned by refusing it with a
// status, so `write_with_study` uses this one for a study that's stale, and catches it itself.
// Nothing else may fail with it.
const stale_study_status: u16 = 423

// Makes a change that needs a study of the blocks that `choose` returns.
//
// A study can take seconds, and other writers wait for a change, so it's made first. It's then only
// used if what it was made from is still the same. Otherwise two projects could each be approved as
// if the other weren't there.
pub fn write_with_study(
  request: Request,
  caller: SignedIn<Text>,
  choose: pure fn(State) -> Blocks fails error.Error,
  change: fn(edit State, edit Tx, Design) -> Response fails error.Error,
) -> Response {
  for _ in 0..max_study_attempts {
    survey = turns.read(request, caller, (state, now) => Survey.of(state.site(now), choose(state)))

    return database.write(request, caller, (state, tx) => {
      if not survey.is_of(state.site(tx.now), choose(state)) {
        tx.rollback()  // This lets the request write again.
        fail error.new(stale_study_status)
      }

      change(edit state, edit tx, survey.design)
    }) catch error.Error { status: changes.stale_study_status, .. } {
      continue
    }
  }

  fail error.conflict(
    "The district kept changing during the study. Try again.",
    code: "district_changed",
  )
}
