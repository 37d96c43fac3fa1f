// The routes by which applicants submit and revise projects, and members read the register.
import error
import json { Json }
import server/http { Created, Reply, Request, Response, SignedIn }
import server/verbs { Verbs }
import ./access
import ./changes
import ./district { Name }
import ./history { Drawing, Event, RevisedDrawing }
import ./paging { Listed, PageSize, Wanted }
import ./project { Project }
import ./project_view { ProjectView, Status, Summary }
import ./shapes { Blocks }
import ./state { database }
import ./terms

pub fn add_routes(edit router: http.Router<Text>) {
  router.read("GET /projects", list)
  router.read("GET /projects/:id", show)
  router.read("GET /projects/:id/history", show_history)
  router.write("POST /projects", submit)
  router.write("POST /projects/:id/revisions", revise)
  router.write("POST /projects/:id/withdrawal", withdraw)
}

data Search is http.Query { status: Status?, from: Text = "", limit: PageSize = 50 }

// A status depends on the time, so it can't be indexed.
fn list(_: SignedIn<Text>, request: Request, search: Search) -> Listed<Summary> {
  now = Clock.now()
  database.read(request, state => {
    paging.listed(state.projects.all().page(search.from, search.limit, (id, project) => {
      summary = project_view.summary(id, project, now)
      if search.status is none or search.status == summary.status { summary } else { none }
    }))
  })
}

fn show(_: SignedIn<Text>, id: Str) -> ProjectView {
  project_view.of(id, error.found(database.state().projects.get(id)), Clock.now())
}

fn show_history(_: SignedIn<Text>, request: Request, id: Str, wanted: Wanted) -> Listed<Event> {
  database.read(request, state => {
    if not state.projects.has(id) { fail error.not_found() }
    paging.listed(
      state.history.all().under(id).page(wanted.from, wanted.limit, (_, event) => event)
    )
  })
}

data NewProject is Json { name: Name, blocks: Blocks }

fn submit(caller: SignedIn<Text>, request: Request, new: NewProject) -> Response {
  claim before changes.write_with_study(_, _, _, _) { access.check_admitted returned _ }

  // It's refused inside a write, so that a repeat from someone who has since lost their role still
  // gets its first reply.
  access.check_admitted(database.state(), caller.id, caller.role) catch refusal {
    return database.write(request, caller, (_, _) => fail refusal)
  }

  changes.write_with_study(
    request,
    caller,
    _ => new.blocks,
    (state, tx, design) => {
      access.check_admitted(state, tx.user_id, tx.role)  // The role may have gone during the study.
      id = tx.new_id()
      if state.projects.has(id) { panic("a new id isn't in use") }

      project =
        Project.submit(new.name, tx.user_id, design, tx.now + terms.current().comment_period)
      state.save_project(tx, id, project, :submitted(Drawing { blocks: design.blocks }))
      Created(project_view.of(id, project, tx.now)).respond()
    },
  )
}

data Revision is Json { blocks: Blocks }

fn revise(caller: SignedIn<Text>, request: Request, id: Str, revision: Revision) -> Response {
  changes.write_with_study(
    request,
    caller,
    _ => revision.blocks,
    (state, tx, design) => {
      changes.act_on(edit state, tx, id, project => {
        access.check_applicant(project, tx)
        project.revise(design, tx.now + terms.current().comment_period)
        :revised(RevisedDrawing { blocks: design.blocks, minor: project.is_minor() })
      })
    },
  )
}

fn withdraw(caller: SignedIn<Text>, request: Request, id: Str) -> Response {
  database.write(request, caller, (state, tx) => {
    changes.act_on(edit state, tx, id, project => {
      access.check_applicant(project, tx)
      project.withdraw(tx.now)
      :withdrawn
    })
  })
}
