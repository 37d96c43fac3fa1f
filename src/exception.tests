// Takes the real server through redrawings of a garden that an exception names.
import json
import server/scenarios { Reply, TestClient, day, kill, move_clock, start }
import ./samples { square, wall }
import ./scenes { District, design, id_of, log_in, with_server }
import ./shapes { Plot }

with scenarios

const west_half = Plot { ..square, width: 5 }
const east_half = Plot { ..west_half, x: 5 }

data Case { district: District, path: Text }

// Half of the garden should get March's one hour.
fn District.save_lawn(self, plots: List<Plot>, owner: TestClient, name: Str = "Lawn") {
  body = json.object().put("name", name).put("owner", id_of(owner)).put("plots", plots).finish()
  garden = scenes.with_standards(body, `{"March":{"minutes":60,"percent":50}}`)
  expect @office.put("/gardens/{@olgas_lawn}", garden).status() == 200
}

// The panel has allowed a loss of 90% if 40 cells stay sunlit, and Ann's wall leaves 30.
fn over_limits(plots: List<Plot>, scene: fn(Case)) {
  with_server(() => {
    district = scenes.set_up_district()
    expect district.office.delete("/gardens/{district.pats_lawn}").status() == 204
    district.set_sun([scenes.seasons[0]])
    district.save_lawn(plots, district.olga)
    case = Case { district, path: district.submit([wall(7)]) }
    expect case.recommend_after_period() == "before_panel"
    expect case.grant(max_height: 10, cells: 40).text_at("status") == "over_limits"

    kill()
    start([])
    scene(case)
  })
}

fn Case.revise(self, block: Block) -> Reply {
  @district.ann.post("{@path}/revisions", design([block]))
}

fn Case.recommend_after_period(self) -> Text {
  move_clock(day * 21)
  District { ..@district, rae: log_in("rae") }.review(@path, "recommend").text_at("status")
}

fn Case.grant(self, max_height: Length, cells: Int) -> Reply {
  (pam, garden) = (log_in("pam"), @district.olgas_lawn)
  body = json.object()
    .put("version", pam.get(@path).int_at("version"))
    .put("reason", "It's a school.")
    .put("max_height", max_height)
    .object("max_percent_lost", json.object().put(garden, 90))
    .object("min_sunlit", json.object().object(garden, json.object().put("March", cells)))
  pam.post("{@path}/exception", body.finish())
}

test "a design goes back to the panel once its exception's garden has been redrawn" {
  over_limits([square], case => {
    case.district.save_lawn([Plot { ..square, width: 100 }], case.district.olga)
    revised = case.revise(Block { ..wall(9), width: 100 })
    expect revised.json_at("study.losses.0.percent_lost") == "90.00"
    expect revised.int_at("study.losses.0.standards.March.after") == 100

    expect case.recommend_after_period() == "before_panel"
    granted = case.grant(max_height: 9, cells: 100)
    expect granted.text_at("status") == "approved" and not granted.contains("plots")
  })
}

test "a new name or owner isn't a redrawing" {
  over_limits([square], case => {
    case.district.save_lawn([square], case.district.pat, name: "Elm Lawn")
    expect case.revise(wall(6)).status() == 200
    expect case.recommend_after_period() == "approved"
  })
}

test "only the plots at the recommendation count, in any order, even if no figure has changed" {
  layouts: List<List<Plot>> = [[west_half, east_half], [east_half, west_half], [square]]
  at = each(0..3)
  over_limits(layouts[0], case => {
    case.district.save_lawn([square], case.district.olga)
    expect case.revise(wall(6)).status() == 200
    case.district.save_lawn(layouts[at], case.district.olga)
    expect case.recommend_after_period() == if at < 2 { "approved" } else { "before_panel" }
  })
}

test "a design that passes needs no exception, whatever has been redrawn" {
  over_limits([square], case => {
    case.district.save_lawn([west_half, east_half], case.district.olga)
    expect case.revise(wall(2)).status() == 200
    expect case.recommend_after_period() == "approved"
  })
}

test "an approval stands when its garden is redrawn" {
  over_limits([square], case => {
    expect case.revise(wall(6)).status() == 200
    expect case.recommend_after_period() == "approved"

    (office, olga) = (log_in("office"), log_in("olga"))
    District { ..case.district, office }.save_lawn([west_half], olga)
    expect office.post("{case.path}/completion", "").text_at("status") == "built"
  })
}
