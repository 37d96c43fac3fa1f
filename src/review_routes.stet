// The routes by which a project is reviewed, decided and recorded as built.
import error
import json { Json }
import server/http { Request, Response, SignedIn, Staff }
import server/saved_state { Tx }
import server/verbs { Verbs }
import ./access
import ./changes
import ./district { Building, Percent }
import ./exception { Exception, SunlitLimits }
import ./history { Action, Grant, Reason, Words }
import ./project { Hearing, Project, Refusal }
import ./shapes { Blocks, Length }
import ./state { database, State }
import ./terms

pub fn add_routes(edit router: http.Router<Text>) {
  router.write("POST /projects/:id/reassessment", reassess)
  router.write("POST /projects/:id/review", review)

  // An exception has to name every breached standard, and a design may breach four in each garden.
  router.with(http.Options { max_body: 1 << 20 }, group => {
    group.write("POST /projects/:id/exception", grant)
  })

  router.write("POST /projects/:id/refusal", refuse)
  router.write("POST /projects/:id/completion", complete)
}

fn blocks_of(state: State, id: Str) -> Blocks { error.found(state.projects.get(id)).design.blocks }

fn reassess(caller: SignedIn<Text>, request: Request, id: Str) -> Response {
  changes.write_with_study(
    request,
    caller,
    state => blocks_of(state, id),
    (state, tx, design) => {
      access.check_may_reassess(state, tx, id)
      changes.act_on(edit state, tx, id, project => {
        has_changed = project.reassess(design.study, tx.now + terms.current().comment_period)
        if has_changed { :reassessed } else { none }
      })
    },
  )
}

type Advice = recommend | send_back
Advice is Json { send_back as "return" }

data Review is Json { version: Int, decision: Advice, reason: Words }

fn review(caller: SignedIn<Text>, request: Request, id: Str, given: Review) -> Response {
  decide(
    caller,
    request,
    id,
    access.check_reviewer,
    given.version,
    (project, hearing) => match given.decision {
      :recommend => {
        project.recommend(hearing, lapses_at: hearing.now + terms.current().approval_term)
        :recommended(Reason { reason: given.reason })
      }
      :send_back => {
        project.return_to_applicant(hearing)
        :returned(Reason { reason: given.reason })
      }
    },
  )
}

data NewException is Json {
  version: Int,
  reason: Words,
  max_height: Length,
  max_percent_lost: Map<Text, Percent>,
  min_sunlit: SunlitLimits = Map(),
  lapses_at: Moment?,
}

fn grant(caller: SignedIn<Text>, request: Request, id: Str, new: NewException) -> Response {
  decide(
    caller,
    request,
    id,
    (state, tx) => {
      access.check_panel(state, tx)
      check_gardens_exist(state, new)
    },
    new.version,
    (project, hearing) => {
      latest = hearing.now + terms.current().approval_term
      exception = Exception {
        max_height: new.max_height,
        max_percent_lost: new.max_percent_lost,
        lapses_at: new.lapses_at else latest,
        min_sunlit: new.min_sunlit,
        plots: hearing.plots,
      }

      project.grant(hearing, exception, latest)
      :granted(Grant { reason: new.reason, exception })
    },
  )
}

// `Project.grant` refuses any garden that the project's study doesn't list, but a garden that has
// been removed stays in that study until a reassessment. Without this check, naming it would get a
// 409, and not `unknown_garden`. This also says which field has an id that was never a garden's.
fn check_gardens_exist(state: State, new: NewException) {
  error.check(
    new.max_percent_lost.all((garden, _) => state.gardens.has(garden)),
    "max_percent_lost has an id that isn't a garden's.",
    code: "unknown_garden",
  )

  error.check(
    new.min_sunlit.all((garden, _) => state.gardens.has(garden)),
    "min_sunlit has an id that isn't a garden's.",
    code: "unknown_garden",
  )
}

data NewRefusal is Json { version: Int, reason: Words }

fn refuse(caller: SignedIn<Text>, request: Request, id: Str, new: NewRefusal) -> Response {
  decide(caller, request, id, access.check_panel, new.version, (project, hearing) => {
    project.refuse(hearing)
    :refused(Reason { reason: new.reason })
  })
}

// Holds a hearing, which takes a role and a new study of the project. `check_request` runs inside
// the change, and tests the role itself so that the proofs of `State.rules` know which role goes
// with which act.
fn decide(
  caller: SignedIn<Text>,
  request: Request,
  id: Str,
  check_request: fn(State, Tx) fails error.Error,
  version: Int,
  act: fn(edit Project, Hearing) -> Action fails Refusal,
) -> Response {
  changes.write_with_study(
    request,
    caller,
    state => blocks_of(state, id),
    (state, tx, design) => {
      check_request(state, tx)
      plots = state.plots_in(design.study)
      hearing = Hearing { member: tx.user_id, version, study: design.study, plots, now: tx.now }
      changes.act_on(edit state, tx, id, project => act(edit project, hearing))
    },
  )
}

// The project's blocks become a building with the same id, whose shade no longer lapses.
fn complete(office: Staff<Text>, request: Request, id: Str) -> Response {
  database.write(request, office, (state, tx) => {
    finished = error.found(state.projects.get(id))
    response = changes.act_on(edit state, tx, id, project => {
      project.complete(tx.now)
      :built
    })

    state.buildings.insert(id, Building { name: finished.name, blocks: finished.design.blocks })
    response
  })
}
