import tasks
import time
import server/scenarios { Reply, TestClient, day, move_clock }
import ./district { Percent }
import ./samples { wall }
import ./scenes {
  District, NewException, advice, appoint, comment_on, create, design, exception, lawn, log_in,
  named, refusal, set_up_district, with_server,
}

with scenarios

// The existing shade that a new study finds on Olga's lawn, in rows of 10 cells.
fn rows_in_shade() -> Int {
  log_in("ann").post("/studies", design([wall(10)])).int_at("losses.0.existing_shade") / 600
}

fn District.approved(self, height: shapes.Length) -> Text {
  path = @submit([wall(height)])
  expect @review(path, "recommend").text_at("status") == "approved"
  path
}

test "a project counts as existing shade from its approval until that lapses, in three years" {
  with_server(() => {
    district = set_up_district()
    path = district.submit([wall(2)])
    expect rows_in_shade() == 0
    expect district.review(path, "recommend").text_at("status") == "approved"
    expect rows_in_shade() == 2

    move_clock(day * 1_095 - 1m)
    expect rows_in_shade() == 2
    move_clock(1m)
    expect rows_in_shade() == 0
    expect log_in("ann").get(path).text_at("status") == "lapsed"
    expect log_in("office").post("{path}/completion", "").text_at("error") == "wrong_stage"
  })
}

test "a project that's built counts for good, and one that's withdrawn stops at once" {
  with_server(() => {
    district = set_up_district()
    built = district.approved(2)
    expect district.ann.post("{built}/completion", "").status() == 403
    expect district.office.post("{built}/completion", "").text_at("status") == "built"

    given_up = district.approved(3)
    expect rows_in_shade() == 3
    expect district.ann.post("{given_up}/withdrawal", "").status() == 200
    expect rows_in_shade() == 2

    move_clock(day * 2_000)
    expect rows_in_shade() == 2
  })
}

test "a reviewer returns a design after its comment period, and approves the lowered one" {
  with_server(() => {
    district = set_up_district()
    path = district.submit([wall(5)])
    expect district.review(path, "return").text_at("error") == "comments_open"
    move_clock(day * 21)
    expect district.review(path, "return").text_at("status") == "returned"
    expect district.olga.get("{path}/history").text_at("items.1.action.reason") == "See my notes."

    expect district.ann.post("{path}/revisions", design([wall(2.49)])).text_at("status")
      == "in_review"
    expect district.review(path, "recommend").text_at("status") == "approved"
  })
}

test "only a reviewer reviews, and not their own project or one that shades their garden" {
  with_server(() => {
    district = set_up_district()
    path = district.submit([wall(1)])
    body = advice("recommend")
    for other in [district.pat, district.office] {
      expect other.post("{path}/review", body).status() == 403
    }

    for interested in [district.ann, district.olga] {
      appoint(district.office, interested, "reviewer")
      expect interested.post("{path}/review", body).text_at("error") == "has_interest"
    }
  })
}

test "a design that hid in a building's shade is measured again when that's pulled down" {
  with_server(() => {
    district = set_up_district()
    neighbor = create(district.office, "/buildings", named([wall(2)]))
    path = district.submit([wall(3)])
    expect district.ann.get(path).json_at("study.passes") == "true"

    expect district.office.delete("/buildings/{neighbor}").status() == 204
    expect district.review(path, "recommend").text_at("error") == "study_outdated"
    expect district.pat.post("{path}/reassessment", "").status() == 403
    expect district.rae.post("{path}/reassessment", "").text_at("status") == "commenting"
    expect district.ann.post("{path}/reassessment", "").int_at("version") == 2
  })
}

test "a reassessment corrects the suggested height, even if the losses add up as before" {
  with_server(() => {
    district = set_up_district()
    south = create(district.office, "/buildings", named([wall(2)]))
    path = district.submit([wall(10)])
    expect district.ann.get(path).json_at("study.suggested_height") == "3.49"

    // Two rows of the lawn are still dark, but a low design can't hide in these.
    expect district.office.delete("/buildings/{south}").status() == 204
    _ = create(district.office, "/buildings", named([shapes.Block { ..wall(1), y: 8, depth: 1 }]))
    reassessed = district.ann.post("{path}/reassessment", "")
    expect reassessed.json_at("study.suggested_height") == "1.49"
    expect district.ann.post("{path}/revisions", design([wall(1.49)])).json_at("study.passes")
      == "true"
  })
}

test "a garden that's registered late still gets its say" {
  with_server(() => {
    district = set_up_district()
    path = district.submit([wall(1, x: 40)])
    _ = create(district.office, "/gardens", lawn(district.pat, 40))
    expect district.review(path, "recommend").text_at("error") == "study_outdated"
    expect district.ann.post("{path}/reassessment", "").status() == 200
    expect district.pat.get("/notices").int_at("items.size") == 1
  })
}

test "of two projects reviewed at once, the second isn't approved as if the first weren't there" {
  with_server(() => {
    district = set_up_district()

    // Each takes 20% of the lawn, but 25% of what the other leaves.
    west = shapes.Block { ..wall(4), width: 5 }
    paths = [district.submit([west]), district.submit([shapes.Block { ..west, x: 5 }])]
    replies =
      simulate(only: [], () => tasks.map_index(2, i => district.review(paths[i], "recommend")))
    expect replies.count(reply => reply.status() == 200) == 1
    expect replies.count(reply => reply.contains("study_outdated")) == 1
  })
}

test "a garden's new name doesn't cost a project its recommendation" {
  with_server(() => {
    district = set_up_district()
    path = district.before_panel()
    district.save_lawn(name: "Elm Lawn")

    expect district.ann.post("{path}/reassessment", "").text_at("status") == "before_panel"
    expect district.grant(path, exception(5, district.olgas_lawn, 50)).text_at("status")
      == "approved"
  })
}

test "the panel sets limits, and a revision that meets them is approved after comment" {
  with_server(() => {
    district = set_up_district()
    path = district.before_panel()
    limits = exception(4, district.olgas_lawn, 40)
    expect district.rae.post("{path}/exception", limits.body()).status() == 403
    mistyped = limits.with_share("lawn", 0)
    expect district.grant(path, mistyped).text_at("error") == "unknown_garden"
    expect district.grant(path, limits).text_at("status") == "over_limits"
    expect rows_in_shade() == 0

    expect district.ann.post("{path}/revisions", design([wall(4)])).text_at("status")
      == "commenting"
    approved = district.review_after_period(path, "recommend")
    expect approved.text_at("status") == "approved"
    expect approved.text_at("lapses_at") == approved.text_at("exception.lapses_at")
    expect rows_in_shade() == 4
  })
}

test "an exception is saved as the panel gave it, and lapses when they say" {
  with_server(() => {
    district = set_up_district()
    path = district.before_panel()
    limits = exception(6, district.olgas_lawn, 55)
    past = district.grant(path, NewException {
      ..limits,
      lapses_at: some(time.parse("2027-03-22T00:00:00Z")),
    })

    expect past.text_at("error") == "already_lapsed"

    granted = district.grant(path, NewException {
      ..limits,
      lapses_at: some(time.parse("2027-03-23T09:00:00Z")),
    })

    expect granted.json_at("exception.max_height") == "6.00"
    expect granted.json_at("exception.max_percent_lost.{district.olgas_lawn}") == "55.00"
    expect district.ann.get("{path}/history").json_at("items.2.action.exception")
      == granted.json_at("exception")

    move_clock(day - 1m)
    expect rows_in_shade() == 5
    move_clock(1m)
    expect rows_in_shade() == 0
  })
}

test "a design is held back by either of the panel's limits alone" {
  (height, percent): (shapes.Length, Percent) = (each(4.99, 5), each(49, 50))
  with_server(() => {
    district = set_up_district()
    limits = exception(height, district.olgas_lawn, percent)
    expect district.grant(district.before_panel(), limits).text_at("status")
      == if height == 5 and percent == 50 { "approved" } else { "over_limits" }
  })
}

test "no decision is taken on a version that has been revised since it was read" {
  with_server(() => {
    district = set_up_district()
    path = district.submit([wall(4)])
    expect district.ann.post("{path}/revisions", design([wall(5)])).status() == 200
    move_clock(day * 21)
    for decision in ["recommend", "return"] {
      body = advice(decision, version: 1)
      expect district.rae.post("{path}/review", body).text_at("error") == "wrong_version"
    }

    expect district.review(path, "recommend").text_at("status") == "before_panel"
    limits = exception(5, district.olgas_lawn, 50)
    expect district.grant(path, limits).text_at("error") == "wrong_version"
    expect district.pam.post("{path}/refusal", refusal()).text_at("error") == "wrong_version"
  })
}

test "when the panel's members grant and refuse at once, only one decision stands" {
  with_server(() => {
    district = set_up_district()
    appoint(district.office, district.pat, "panel")
    path = district.before_panel()
    (granted, refused) = simulate(
      only: [],
      () => tasks.all(
        () => district.grant(path, exception(5, district.olgas_lawn, 50)),
        () => district.pat.post("{path}/refusal", refusal()),
      ),
    )

    outcome = (granted.status(), refused.status(), district.ann.get(path).text_at("status"))
    expect outcome == (200, 409, "approved") or outcome == (409, 200, "refused")
  })
}

test "a refusal is final" {
  with_server(() => {
    district = set_up_district()
    path = district.before_panel()
    expect district.pam.post("{path}/refusal", refusal()).text_at("status") == "refused"
    expect district.ann.post("{path}/revisions", design([wall(1)])).text_at("error")
      == "wrong_stage"
  })
}

test "an exception that's sent again is still reported as granted once its garden has gone" {
  with_server(() => {
    district = set_up_district()
    (path, limits) = (district.before_panel(), exception(5, district.olgas_lawn, 50).body())
    pam = district.pam.with_header("idempotency-key", "school")
    expect pam.post("{path}/exception", limits).status() == 200
    expect district.office.delete("/gardens/{district.olgas_lawn}").status() == 204
    expect pam.post("{path}/exception", limits).status() == 200
  })
}

// The half of a wall that starts at x.
fn half_wall(height: shapes.Length, x: Int = 0) -> shapes.Block {
  shapes.Block { ..wall(height, x), width: 5 }
}

// The first loss's `existing_shade`, `new_shade`, `percent_lost` and `percent_lost_alone`.
fn figures(project: Reply) -> List<Text> {
  ["existing_shade", "new_shade", "percent_lost", "percent_lost_alone"].map(
    name => project.json_at("study.losses.0.{name}")
  )
}

test "a design can't hide behind an unbuilt approval" {
  limit: Percent = each(29.99, 30)
  with_server(() => {
    district = set_up_district()
    _ = district.approved(2)
    path = district.submit([wall(3)])
    shown = district.ann.get(path)
    expect shown.text_at("status") == "commenting"
    expect figures(shown) == ["1200", "600", "12.50", "30.00"]
    expect shown.json_at("study.losses.0.significant") == "true"
    expect shown.json_at("study.suggested_height") == "2.49"

    move_clock(day * 21)
    expect district.review(path, "recommend").text_at("status") == "before_panel"
    limits = exception(9, district.olgas_lawn, limit)
    expect district.grant(path, limits).text_at("status")
      == if limit == 30 { "approved" } else { "over_limits" }
  })
}

test "a copy of a design doesn't shed its exception's limits" {
  with_server(() => {
    district = set_up_district()
    limits = exception(5, district.olgas_lawn, 50)
    expect district.grant(district.before_panel(), limits).text_at("status") == "approved"

    shown = district.ann.get(district.submit([wall(5)]))
    expect shown.text_at("status") == "commenting"
    expect figures(shown) == ["3000", "0", "0.00", "50.00"]
    expect shown.json_at("study.losses.0.significant") == "true"
    expect shown.json_at("study.suggested_height") == "2.49"
  })
}

test "a design isn't blamed for the shade of an approval that has been built" {
  with_server(() => {
    district = set_up_district()
    expect district.office.post("{district.approved(2)}/completion", "").status() == 200

    shown = district.ann.get(district.submit([wall(3)]))
    expect figures(shown) == ["1200", "600", "12.50", "12.50"]
    expect shown.json_at("study.passes") == "true"
    expect shown.json_at("study.suggested_height") == "3.00"
    expect shown.text_at("status") == "in_review" and shown.int_at("comment_periods.size") == 0
  })
}

test "a design that would pass alone is still held to the light that an approval leaves" {
  with_server(() => {
    district = set_up_district()
    expect district.review(district.submit([half_wall(4)]), "recommend").status() == 200

    shown = district.ann.get(district.submit([half_wall(4, x: 5)]))
    expect figures(shown) == ["1200", "1200", "25.00", "20.00"]
    expect shown.json_at("study.losses.0.significant") == "true"
    expect shown.json_at("study.suggested_height") == "3.49"
  })
}

test "a revision that comes out of an approval's shade opens a period" {
  with_server(() => {
    district = set_up_district()
    expect district.review(district.submit([half_wall(2)]), "recommend").status() == 200

    path = district.submit([half_wall(1)])
    hidden = district.ann.get(path)
    expect figures(hidden) == ["600", "0", "0.00", "5.00"]
    expect hidden.json_at("study.passes") == "true" and hidden.int_at("comment_periods.size") == 0

    revised = district.ann.post("{path}/revisions", design([half_wall(3)]))
    expect figures(revised) == ["600", "300", "5.56", "15.00"]
    expect revised.json_at("study.passes") == "true"
    expect district.olga.get("/notices").int_at("items.size") == 1
  })
}

test "a study is outdated when either of its shares has changed" {
  is_built = each(true, false)
  with_server(() => {
    district = set_up_district()
    neighbor = district.approved(1)
    path = district.submit([wall(2)])
    expect figures(district.ann.get(path)) == ["600", "600", "11.12", "20.00"]

    ended = if is_built {
      district.office.post("{neighbor}/completion", "")
    } else {
      district.ann.post("{neighbor}/withdrawal", "")
    }

    expect ended.status() == 200
    expect district.review(path, "recommend").text_at("error") == "study_outdated"
    expect figures(district.ann.post("{path}/reassessment", ""))
      == if is_built { ["600", "600", "11.12", "11.12"] } else { ["0", "1200", "20.00", "20.00"] }
  })
}

test "an exception can't name a garden that the study doesn't list, or outlast an approval term" {
  with_server(() => {
    district = set_up_district()
    far_lawn = create(district.office, "/gardens", lawn(district.pam, 100))
    path = district.before_panel()
    history = district.ann.get("{path}/history").body
    limits = exception(5, district.olgas_lawn, 50)

    too_wide = district.grant(path, limits.with_share(far_lawn, 100))
    expect too_wide.status() == 400 and too_wide.text_at("error") == "unknown_garden"
    too_long = district.grant(path, NewException { ..limits, lapses_at: Clock.now() + day * 1_096 })
    expect too_long.status() == 400 and too_long.text_at("error") == "too_long"
    expect district.ann.get(path).text_at("status") == "before_panel"
    expect district.ann.get("{path}/history").body == history

    expect district.grant(path, NewException { ..limits, lapses_at: Clock.now() + day * 1_094 })
        .text_at("status")
      == "approved"
  })
}

test "an owner who gets their garden back gets a full new period" {
  with_server(() => {
    district = set_up_district()
    path = district.submit([wall(5)])
    district.save_lawn(owner: district.pat)
    move_clock(day * 21)
    district.save_lawn(owner: district.olga)
    refused = district.review(path, "recommend")
    expect refused.status() == 409 and refused.text_at("error") == "study_outdated"

    reassessed = district.ann.post("{path}/reassessment", "")
    expect reassessed.text_at("status") == "commenting"
    move_clock(day * 21 - 1m)
    expect log_in("ann").post("{path}/reassessment", "").body == reassessed.body
    comment = comment_on(district.olgas_lawn)
    expect log_in("olga").post("{path}/comments", comment).text_at("status") == "commenting"
  })
}

test "saving a garden with its present owner is no handover" {
  with_server(() => {
    district = set_up_district()
    district.save_lawn(owner: district.pat)
    path = district.submit([wall(5)])
    district.save_lawn(owner: district.pat)
    move_clock(day * 21)
    expect district.review(path, "recommend").text_at("status") == "before_panel"
  })
}

test "the applicant role gives no say in anyone else's project" {
  with_server(() => {
    district = set_up_district()
    path = district.before_panel()
    appoint(district.office, district.pat, "applicant")
    for (route, body, code) in [
      ("reassessment", Text(""), "not_applicant"),
      ("withdrawal", "", "not_applicant"),
      ("revisions", design([wall(1)]), "not_applicant"),
      ("review", advice("recommend"), "wrong_role"),
      ("exception", exception(5, district.olgas_lawn, 50).body(), "wrong_role"),
      ("refusal", refusal(), "wrong_role"),
    ] {
      expect district.pat.post("{path}/{route}", body).text_at("error") == code
    }
  })
}

test "a study is outdated when a day's figures change, and not by the order of the rows" {
  with_server(() => {
    district = set_up_district()
    district.set_sun(scenes.seasons)
    path = district.submit([wall(6)])
    district.set_sun(scenes.seasons.reversed())
    expect district.ann.post("{path}/reassessment", "").int_at("version") == 1

    // The totals stay as they were.
    var moved = copy scenes.seasons
    moved[1].day = "June"
    district.set_sun(moved)
    expect district.review(path, "recommend").text_at("error") == "study_outdated"
    reassessed = district.ann.post("{path}/reassessment", "")
    expect reassessed.json_at("study.losses.0.days.March.percent_lost") == "60.00"
    expect district.review(path, "recommend").text_at("status") == "approved"
  })
}
