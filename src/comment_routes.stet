// The routes by which garden owners learn of a project, and comment on it.
import json { Json }
import server/http { Request, Response, SignedIn }
import server/saved_state { Tx }
import server/verbs { Verbs }
import ./access
import ./changes
import ./history { Comment, Words }
import ./paging { Listed, Wanted }
import ./project { max_comments_per_period }
import ./project_view { PeriodView }
import ./state { database, State }

pub fn add_routes(edit router: http.Router<Text>) {
  router.read("GET /notices", list_notices)
  router.write("POST /projects/:id/comments", add_comment)
}

data Notice is Json { project: Text, name: Text, comment_periods: List<PeriodView> }

// The projects on which the caller can comment now.
fn list_notices(caller: SignedIn<Text>, request: Request, wanted: Wanted) -> Listed<Notice> {
  now = Clock.now()
  database.read(request, state => {
    rows = state.projects.all_with_key(it => it.consulted_owner, caller.id)
    paging.listed(rows.page(wanted.from, wanted.limit, (id, project) => {
      comment_periods = project_view.periods(project).filter(period => {
        state.gardens.get(period.garden) is some(garden)
          and garden.owner == caller.id
          and project.takes_comment(period.garden, garden.tenure(), now)
      })

      if comment_periods.is_empty() { return none }
      Notice { project: id, name: project.name, comment_periods }
    }))
  })
}

data NewComment is Json { garden: Text, text: Words }

fn add_comment(caller: SignedIn<Text>, request: Request, id: Str, new: NewComment) -> Response {
  comment = Comment { garden: new.garden, text: new.text }
  database.write(request, caller, (state, tx) => save_comment(edit state, tx, id, comment))
}

fn save_comment(edit state: State, tx: Tx, id: Str, comment: Comment) -> Response {
  claim succeeds
    == ((old state).gardens.row(comment.garden) is some(garden)
      and garden.owner == tx.user_id
      and (old state).projects.row(id) is some(found)
      and found.is_listening(comment.garden, garden.tenure(), tx.now)
      and found.periods[comment.garden].comments < max_comments_per_period)
  claim if succeeds {
    state.history.row((id, (old state).history.count_under(id)))?.action == :commented(comment)
  }

  garden = access.own_garden(state, tx, comment.garden)
  changes.act_on(edit state, tx, id, project => {
    project.count_comment(comment.garden, garden.tenure(), tx.now)
    :commented(comment)
  })
}
