// The routes by which garden owners learn of a project, and comment on it.
import json { Json }
import server/http { Request, Response, SignedIn }
import server/verbs { Verbs }
import ./access
import ./changes
import ./history { Comment, Words }
import ./paging { Listed, Wanted }
import ./project_view { PeriodView }
import ./state { database }

pub fn add_routes(edit router: http.Router<Text>) {
  router.read("GET /notices", list_notices)
  router.write("POST /projects/:id/comments", add_comment)
}

data Notice is Json { project: Text, name: Text, comment_periods: List<PeriodView> }

// The projects on which the caller can comment now.
fn list_notices(caller: SignedIn<Text>, request: Request, wanted: Wanted) -> Listed<Notice> {
  now = Clock.now()
  database.read(request, state => {
    rows = state.projects.all_with_key(it => it.consulted_owner, caller.id)
    paging.listed(rows.page(wanted.from, wanted.limit, (id, project) => {
      comment_periods = project_view.periods(project).filter(period => {
        state.is_owner(caller.id, period.garden)
          and project.takes_comment(period.garden, caller.id, now)
      })

      if comment_periods.is_empty() { return none }
      Notice { project: id, name: project.name, comment_periods }
    }))
  })
}

data NewComment is Json { garden: Text, text: Words }

fn add_comment(caller: SignedIn<Text>, request: Request, id: Str, new: NewComment) -> Response {
  database.write(request, caller, (state, tx) => {
    access.check_owner(state, tx, new.garden)
    changes.act_on(edit state, tx, id, project => {
      project.count_comment(new.garden, tx.user_id, tx.now)
      :commented(Comment { garden: new.garden, text: new.text })
    })
  })
}
