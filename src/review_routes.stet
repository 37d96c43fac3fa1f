// The routes by which a project is reviewed, decided and recorded as built.
import error
import json { Json }
import server/http { Request, Response, SignedIn, Staff }
import server/verbs { Verbs }
import ./access
import ./changes
import ./district { Building }
import ./history { Reason, Words }
import ./project { Hearing }
import ./shapes { Blocks }
import ./state { database, State }
import ./terms

pub fn add_routes(edit router: http.Router<Text>) {
  router.write("POST /projects/:id/reassessment", reassess)
  router.write("POST /projects/:id/review", review)
  router.write("POST /projects/:id/completion", complete)
}

fn blocks_of(state: State, id: Str) -> Blocks { error.found(state.projects.get(id)).design.blocks }

fn reassess(caller: SignedIn<Text>, request: Request, id: Str) -> Response {
  changes.write_with_study(
    request,
    caller,
    state => blocks_of(state, id),
    (state, tx, design) => {
      access.check_may_reassess(state, tx, id)
      changes.act_on(edit state, tx, id, project => {
        has_changed = project.reassess(design.study, tx.now + terms.current().comment_period)
        if has_changed { :reassessed } else { none }
      })
    },
  )
}

type Advice = recommend | send_back
Advice is Json { send_back as "return" }

data Review is Json { version: Int, decision: Advice, reason: Words }

fn review(caller: SignedIn<Text>, request: Request, id: Str, given: Review) -> Response {
  changes.write_with_study(
    request,
    caller,
    state => blocks_of(state, id),
    (state, tx, design) => {
      access.check_role(state, tx, :reviewer)
      hearing = Hearing {
        member: tx.user_id,
        version: given.version,
        study: design.study,
        now: tx.now,
      }

      changes.act_on(edit state, tx, id, project => match given.decision {
        :recommend => {
          project.recommend(hearing, lapses_at: tx.now + terms.current().approval_term)
          :recommended(Reason { reason: given.reason })
        }
        :send_back => {
          project.return_to_applicant(hearing)
          :returned(Reason { reason: given.reason })
        }
      })
    },
  )
}

// The project's blocks become a building with the same id, whose shade no longer lapses.
fn complete(office: Staff<Text>, request: Request, id: Str) -> Response {
  database.write(request, office, (state, tx) => {
    finished = error.found(state.projects.get(id))
    response = changes.act_on(edit state, tx, id, project => {
      project.complete(tx.now)
      :built
    })

    state.buildings.insert(id, Building { name: finished.name, blocks: finished.design.blocks })
    response
  })
}
