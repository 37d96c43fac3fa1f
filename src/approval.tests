// How long an approval counts as existing shade, and how other designs are measured beside it.
import tasks
import server/scenarios { Reply, day, move_clock }
import ./district { Percent }
import ./samples { wall }
import ./scenes { design, exception, log_in, rows_in_shade, set_up_district, with_server }
import ./shapes { Block, Length }

with scenarios

test "a project counts as existing shade from its approval until that lapses, in three years" {
  with_server(() => {
    district = set_up_district()
    path = district.submit([wall(2)])
    expect rows_in_shade() == 0
    expect district.review(path, "recommend").text_at("status") == "approved"
    expect rows_in_shade() == 2

    move_clock(day * 1_095 - 1m)
    expect rows_in_shade() == 2
    move_clock(1m)
    expect rows_in_shade() == 0
    expect log_in("ann").get(path).text_at("status") == "lapsed"
    expect log_in("office").post("{path}/completion", "").text_at("error") == "wrong_stage"
  })
}

test "a project that's built counts for good, and one that's withdrawn stops at once" {
  with_server(() => {
    district = set_up_district()
    built = district.approved(2)
    expect district.ann.post("{built}/completion", "").status() == 403
    expect district.office.post("{built}/completion", "").text_at("status") == "built"

    given_up = district.approved(3)
    expect rows_in_shade() == 3
    expect district.ann.post("{given_up}/withdrawal", "").status() == 200
    expect rows_in_shade() == 2

    move_clock(day * 2_000)
    expect rows_in_shade() == 2
  })
}

test "a built project is a building with its id, and stays built once the office removes that" {
  with_server(() => {
    district = set_up_district()
    path = district.approved(2)
    built = district.office.post("{path}/completion", "")
    buildings = district.ann.get("/buildings")
    expect buildings.int_at("items.size") == 1
    for field in ["id", "name", "blocks"] {
      expect buildings.json_at("items.0.{field}") == built.json_at(field)
    }

    trial = design([wall(5)])
    expect district.ann.post("/studies", trial).int_at("losses.0.existing_shade") == 1_200
    expect district.office.delete("/buildings/{built.text_at("id")}").status() == 204
    expect district.ann.post("/studies", trial).int_at("losses.0.existing_shade") == 0
    expect district.ann.get(path).text_at("status") == "built"
  })
}

test "of two projects reviewed at once, the second isn't approved as if the first weren't there" {
  with_server(() => {
    district = set_up_district()

    // Each takes 20% of the lawn, but 25% of what the other leaves.
    west = Block { ..wall(4), width: 5 }
    paths = [district.submit([west]), district.submit([Block { ..west, x: 5 }])]
    replies =
      simulate(only: [], () => tasks.map_index(2, i => district.review(paths[i], "recommend")))
    expect replies.count(reply => reply.status() == 200) == 1
    expect replies.count(reply => reply.contains("study_outdated")) == 1
  })
}

// The half of a wall that starts at x.
fn half_wall(height: Length, x: Int = 0) -> Block { Block { ..wall(height, x), width: 5 } }

// The first loss's `existing_shade`, `new_shade`, `percent_lost` and `percent_lost_alone`.
fn figures(project: Reply) -> List<Text> {
  ["existing_shade", "new_shade", "percent_lost", "percent_lost_alone"].map(
    name => project.json_at("study.losses.0.{name}")
  )
}

test "a design can't hide behind an unbuilt approval" {
  limit: Percent = each(29.99, 30)
  with_server(() => {
    district = set_up_district()
    _ = district.approved(2)
    path = district.submit([wall(3)])
    shown = district.ann.get(path)
    expect shown.text_at("status") == "commenting"
    expect figures(shown) == ["1200", "600", "12.50", "30.00"]
    expect shown.json_at("study.losses.0.significant") == "true"
    expect shown.json_at("study.suggested_height") == "2.49"

    move_clock(day * 21)
    expect district.review(path, "recommend").text_at("status") == "before_panel"
    limits = exception(9, district.olgas_lawn, limit)
    expect district.grant(path, limits).text_at("status")
      == if limit == 30 { "approved" } else { "over_limits" }
  })
}

test "a copy of a design doesn't shed its exception's limits" {
  with_server(() => {
    district = set_up_district()
    limits = exception(5, district.olgas_lawn, 50)
    expect district.grant(district.before_panel(), limits).text_at("status") == "approved"

    shown = district.ann.get(district.submit([wall(5)]))
    expect shown.text_at("status") == "commenting"
    expect figures(shown) == ["3000", "0", "0.00", "50.00"]
    expect shown.json_at("study.losses.0.significant") == "true"
    expect shown.json_at("study.suggested_height") == "2.49"
  })
}

test "a design isn't blamed for the shade of an approval that has been built" {
  with_server(() => {
    district = set_up_district()
    expect district.office.post("{district.approved(2)}/completion", "").status() == 200

    shown = district.ann.get(district.submit([wall(3)]))
    expect figures(shown) == ["1200", "600", "12.50", "12.50"]
    expect shown.json_at("study.passes") == "true"
    expect shown.json_at("study.suggested_height") == "3.00"
    expect shown.text_at("status") == "in_review" and shown.int_at("comment_periods.size") == 0
  })
}

test "a design that would pass alone is still held to the light that an approval leaves" {
  with_server(() => {
    district = set_up_district()
    expect district.review(district.submit([half_wall(4)]), "recommend").status() == 200

    shown = district.ann.get(district.submit([half_wall(4, x: 5)]))
    expect figures(shown) == ["1200", "1200", "25.00", "20.00"]
    expect shown.json_at("study.losses.0.significant") == "true"
    expect shown.json_at("study.suggested_height") == "3.49"
  })
}

test "a revision that comes out of an approval's shade opens a period" {
  with_server(() => {
    district = set_up_district()
    expect district.review(district.submit([half_wall(2)]), "recommend").status() == 200

    path = district.submit([half_wall(1)])
    hidden = district.ann.get(path)
    expect figures(hidden) == ["600", "0", "0.00", "5.00"]
    expect hidden.json_at("study.passes") == "true" and hidden.int_at("comment_periods.size") == 0

    revised = district.ann.post("{path}/revisions", design([half_wall(3)]))
    expect figures(revised) == ["600", "300", "5.56", "15.00"]
    expect revised.json_at("study.passes") == "true"
    expect district.olga.get("/notices").int_at("items.size") == 1
  })
}

test "a study is outdated when either of its shares has changed" {
  is_built = each(true, false)
  with_server(() => {
    district = set_up_district()
    neighbor = district.approved(1)
    path = district.submit([wall(2)])
    expect figures(district.ann.get(path)) == ["600", "600", "11.12", "20.00"]

    ended = if is_built {
      district.office.post("{neighbor}/completion", "")
    } else {
      district.ann.post("{neighbor}/withdrawal", "")
    }

    expect ended.status() == 200
    expect district.review(path, "recommend").text_at("error") == "study_outdated"
    expect figures(district.ann.post("{path}/reassessment", ""))
      == if is_built { ["600", "600", "11.12", "11.12"] } else { ["0", "1200", "20.00", "20.00"] }
  })
}
