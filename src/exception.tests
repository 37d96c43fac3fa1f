// Takes the real server through redrawings of a garden that an exception names.
import server/scenarios { Reply, kill, start }
import ./district { Standard }
import ./samples { square, wall }
import ./scenes { Case, District, log_in, with_server }
import ./shapes { Plot }

with scenarios

const west_half = Plot { ..square, width: 5 }
const east_half = Plot { ..west_half, x: 5 }

// Half of the garden should get March's one hour.
const standard = Standard { day: "March", minutes: 60, percent: 50 }

fn District.redraw(self, plots: List<Plot>) { @save_lawn(plots: plots, standards: [standard]) }

// The panel has allowed a loss of 90% if 40 cells stay sunlit, and Ann's wall leaves 30.
fn over_limits(plots: List<Plot>, scene: fn(Case)) {
  with_server(() => {
    district = scenes.set_up_district()
    expect district.office.delete("/gardens/{district.pats_lawn}").status() == 204
    district.set_sun([scenes.seasons[0]])
    district.redraw(plots)
    case = Case { district, path: district.before_panel(7) }
    expect case.grant(max_height: 10, cells: 40).text_at("status") == "over_limits"

    kill()
    start([])
    scene(case)
  })
}

fn Case.recommend_after_period(self) -> Text {
  @district.review_after_period(@path, "recommend").text_at("status")
}

fn Case.grant(self, max_height: Length, cells: Int) -> Reply {
  (pam, garden) = (log_in("pam"), @district.olgas_lawn)
  var limits = scenes.exception(max_height, garden, 90).with_areas(garden, [("March", cells)])
  limits.version = pam.get(@path).int_at("version")
  District { ..@district, pam }.grant(@path, limits)
}

test "a design goes back to the panel once its exception's garden has been redrawn" {
  over_limits([square], case => {
    case.district.redraw([Plot { ..square, width: 100 }])
    revised = case.revise([Block { ..wall(9), width: 100 }])
    expect revised.json_at("study.losses.0.percent_lost") == "90.00"
    expect revised.int_at("study.losses.0.standards.March.after") == 100

    expect case.recommend_after_period() == "before_panel"
    granted = case.grant(max_height: 9, cells: 100)
    expect granted.text_at("status") == "approved" and not granted.contains("plots")
  })
}

test "a new name or owner isn't a redrawing" {
  over_limits([square], case => {
    case.district.save_lawn(owner: case.district.pat, name: "Elm Lawn", standards: [standard])
    expect case.revise([wall(6)]).status() == 200
    expect case.recommend_after_period() == "approved"
  })
}

test "only the plots at the recommendation count, in any order, even if no figure has changed" {
  layouts: List<List<Plot>> = [[west_half, east_half], [east_half, west_half], [square]]
  at = each(0..3)
  over_limits(layouts[0], case => {
    case.district.redraw([square])
    expect case.revise([wall(6)]).status() == 200
    case.district.redraw(layouts[at])
    expect case.recommend_after_period() == if at < 2 { "approved" } else { "before_panel" }
  })
}

test "a design that passes needs no exception, whatever has been redrawn" {
  over_limits([square], case => {
    case.district.redraw([west_half, east_half])
    expect case.revise([wall(2)]).status() == 200
    expect case.recommend_after_period() == "approved"
  })
}

test "an approval stands when its garden is redrawn" {
  over_limits([square], case => {
    expect case.revise([wall(6)]).status() == 200
    expect case.recommend_after_period() == "approved"

    (office, olga) = (log_in("office"), log_in("olga"))
    District { ..case.district, office, olga }.redraw([west_half])
    expect office.post("{case.path}/completion", "").text_at("status") == "built"
  })
}
