// Trial studies and maps of shade, which save nothing.
import error
import json { Json }
import server/http { Request, SignedIn }
import server/verbs { Verbs }
import ./access
import ./shapes { Blocks, Plot }
import ./site { Scene }
import ./skyline { Skyline }
import ./state { database }
import ./study { Study }
import ./study_view { StudyView }
import ./sunlight
import ./turns

pub fn add_routes(edit router: http.Router<Text>) {
  // These can take seconds, so they run behind other work.
  router.with(http.Options { slow: :cut }, group => {
    group.read("POST /studies", try_design)
    group.read("GET /projects/:id/shade/:garden", show_shade)
  })
}

data Trial is Json { blocks: Blocks }

fn try_design(caller: SignedIn<Text>, request: Request, trial: Trial) -> StudyView {
  claim before turns.read(_, _, _) { access.check_admitted returned _ }

  access.check_admitted(database.state(), caller.id, caller.role)
  turns.read(
    request,
    caller,
    (state, now) => study_view.of(Study.of(state.site(now), trial.blocks)),
  )
}

// Each grid has a number of minutes for each cell, in rows from south to north.
data PlotShade { plot: Plot, existing_shade: List<List<Int>>, new_shade: List<List<Int>> }
data ShadeMap is Json { minutes_of_sun: Int, plots: List<PlotShade> }

// An empty day is an unknown one, and doesn't stand for the whole table.
data MapQuery { day: Text? }
MapQuery is http.Query { null_is_none = false }

// Shows where a project's shade falls, in the district as it is now.
fn show_shade(
  caller: SignedIn<Text>,
  request: Request,
  id: Str,
  garden: Str,
  query: MapQuery,
) -> ShadeMap {
  turns.read(request, caller, (state, now) => {
    design = Skyline(error.found(state.projects.get(id)).design.blocks)
    plots = error.found(state.gardens.get(garden)).plots
    whole = Scene.of(state.site(now, apart_from: id), plots)
    scene = if query.day is some(day) { whole.on(day) } else { whole }
    error.check(not scene.rays.is_empty(), "The sun table has no such day.", code: "unknown_day")

    standing = scene.standing()
    ShadeMap {
      minutes_of_sun: scene.rays.sum(ray => ray.minutes),
      plots: plots.map(plot => PlotShade {
        plot,
        existing_shade: sunlight.taken_by_cell(plot, scene.rays, Skyline([]), standing),
        new_shade: sunlight.taken_by_cell(plot, scene.rays, standing, design),
      }),
    }
  })
}
