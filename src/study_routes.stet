// Trial studies and maps of shade, which save nothing.
import error
import json { Json }
import server/http { Request, SignedIn }
import server/verbs { Verbs }
import ./access
import ./district { Percent }
import ./losses { DayLoss, Loss }
import ./shapes { Blocks, Length, Plot }
import ./site { Scene }
import ./skyline { Skyline }
import ./standards { Finding }
import ./state { database }
import ./study { Study }
import ./sunlight
import ./turns

pub fn add_routes(edit router: http.Router<Text>) {
  // These can take seconds, so they run behind other work.
  router.with(http.Options { slow: :cut }, group => {
    group.read("POST /studies", try_design)
    group.read("GET /projects/:id/shade/:garden", show_shade)
  })
}

data LossView is Json {
  garden: Text,
  name: Text,
  owner: Text,
  existing_shade: Int,
  sunlight_before: Int,
  new_shade: Int,
  sunlight_after: Int,
  percent_lost: Percent,
  percent_lost_alone: Percent,
  allowance: Percent,
  significant: Bool,
  days: Map<Text, DayView>,
  standards: Map<Text, FindingView>,
}

data DayView {
  sunlight_before: Int,
  new_shade: Int,
  percent_lost: Percent,
  percent_lost_alone: Percent,
}

data FindingView {
  minutes: Int,
  percent: Percent,
  needed: Int,
  before: Int,
  after: Int,
  before_alone: Int,
  after_alone: Int,
  breached: Bool,
}

pub data StudyView { passes: Bool, suggested_height: Length?, losses: List<LossView> }
pub StudyView is Json { writes_null = true }

fn loss_view(loss: Loss) -> LossView {
  LossView {
    garden: loss.garden,
    name: loss.name,
    owner: loss.owner,
    existing_shade: loss.existing_shade,
    sunlight_before: loss.sunlight,
    new_shade: loss.new_shade,
    sunlight_after: loss.sunlight - loss.new_shade,
    percent_lost: loss.percent_lost(),
    percent_lost_alone: loss.percent_lost_alone,
    allowance: loss.allowance,
    significant: loss.is_significant(),
    days: Map.of(loss.days, daily => (daily.day, day_view(daily))),
    standards: Map.of(loss.standards, found => (found.standard.day, finding_view(found))),
  }
}

fn day_view(loss: DayLoss) -> DayView {
  DayView {
    sunlight_before: loss.sunlight,
    new_shade: loss.new_shade,
    percent_lost: loss.percent_lost(),
    percent_lost_alone: loss.percent_lost_alone,
  }
}

fn finding_view(found: Finding) -> FindingView {
  FindingView {
    minutes: found.standard.minutes,
    percent: found.standard.percent,
    needed: found.needed,
    before: found.before.with_approvals,
    after: found.after.with_approvals,
    before_alone: found.before.alone,
    after_alone: found.after.alone,
    breached: found.is_breached(),
  }
}

pub fn study_view(found: Study) -> StudyView {
  StudyView {
    passes: found.passes(),
    suggested_height: found.suggested_height,
    losses: found.losses.map(loss => loss_view(loss)),
  }
}

data Design is Json { blocks: Blocks }

fn try_design(caller: SignedIn<Text>, request: Request, design: Design) -> StudyView {
  claim before turns.read(_, _, _) { access.check_admitted returned _ }

  access.check_admitted(database.state(), caller.id, caller.role)
  turns.read(request, caller, (state, now) => study_view(Study.of(state.site(now), design.blocks)))
}

// Each grid has a number of minutes for each cell, in rows from south to north.
data PlotShade { plot: Plot, existing_shade: List<List<Int>>, new_shade: List<List<Int>> }
data ShadeMap is Json { minutes_of_sun: Int, plots: List<PlotShade> }

// An empty day is an unknown one, and doesn't stand for the whole table.
data MapQuery { day: Text? }
MapQuery is http.Query { null_is_none = false }

// Shows where a project's shade falls, in the district as it is now.
fn show_shade(
  caller: SignedIn<Text>,
  request: Request,
  id: Str,
  garden: Str,
  query: MapQuery,
) -> ShadeMap {
  turns.read(request, caller, (state, now) => {
    design = Skyline(error.found(state.projects.get(id)).design.blocks)
    plots = error.found(state.gardens.get(garden)).plots
    whole = Scene.of(state.site(now, apart_from: id), plots)
    scene = if query.day is some(day) { whole.on(day) } else { whole }
    error.check(not scene.rays.is_empty(), "The sun table has no such day.", code: "unknown_day")

    standing = scene.standing()
    ShadeMap {
      minutes_of_sun: scene.rays.sum(ray => ray.minutes),
      plots: plots.map(plot => PlotShade {
        plot,
        existing_shade: sunlight.taken_by_cell(plot, scene.rays, Skyline([]), standing),
        new_shade: sunlight.taken_by_cell(plot, scene.rays, standing, design),
      }),
    }
  })
}
