// Takes the real server through a review of designs beside a garden that has a standard.
import tasks
import server/scenarios { Reply, day, move_clock }
import ./samples { half_in_march, wall }
import ./scenes {
  District, NewException, create, design, exception, log_in, named, seasons, with_server,
}
import ./shapes { Length }
import ./sun { Position }

with scenarios

// Under `seasons`, half of Olga's lawn should get two hours in March. A wall takes the first hour
// from one row for each meter of its height.
fn protected_district() -> District {
  district = scenes.set_up_district()
  district.set_sun(seasons)
  district.save_lawn(standards: [half_in_march])
  district
}

fn District.submitted(self, blocks: List<Block>) -> Reply { @ann.get(@submit(blocks)) }

fn loss(project: Reply, field: Str) -> Text { project.json_at("study.losses.0.{field}") }

fn areas(project: Reply) -> List<Int> {
  ["before", "after", "before_alone", "after_alone"].map(
    name => project.int_at("study.losses.0.standards.March.{name}")
  )
}

fn expect_breach(project: Reply, suggested_height: Str) {
  expect loss(project, "standards.March.breached") == "true"
  expect loss(project, "significant") == "true" and project.json_at("study.passes") == "false"
  expect project.json_at("study.suggested_height") == suggested_height
  expect project.text_at("status") == "commenting"
}

fn expect_pass(project: Reply) {
  expect loss(project, "standards.March.breached") == "false"
  expect project.json_at("study.passes") == "true" and project.text_at("status") == "in_review"
}

test "a breach makes a loss significant, however small its share" {
  with_server(() => {
    district = protected_district()
    tall = district.submitted([wall(6)])
    expect loss(tall, "percent_lost") == "6.00" and loss(tall, "days.March.percent_lost") == "30.00"
    expect loss(tall, "standards.March")
      == `{"minutes":120,"percent":50.00,"needed":50,"before":100,"after":40,`
        + `"before_alone":100,"after_alone":40,"breached":true}`
    expect_breach(tall, suggested_height: "5.49")

    low = district.submitted([wall(5)])
    expect areas(low) == [100, 50, 100, 50] and loss(low, "days.March.percent_lost") == "25.00"
    expect_pass(low)
  })
}

test "a cell's minutes needn't be consecutive, and the area that's needed is rounded up" {
  with_server(() => {
    district = protected_district()
    noon = seasons[0]
    district.set_sun([Position { ..noon, azimuth: 90 }, noon, Position { ..noon, azimuth: 270 }])
    blocks: List<Block> = [wall(6), Block { x: 10, y: 0, width: 5, depth: 10, height: 5 }]

    district.save_lawn(allowance: 100, standards: [Standard { ..half_in_march, percent: 70 }])
    enough = district.submitted(blocks)
    expect areas(enough) == [100, 70, 100, 70]
    expect_pass(enough)

    district.save_lawn(allowance: 100, standards: [Standard { ..half_in_march, percent: 70.01 }])
    short = district.submitted(blocks)
    expect loss(short, "standards.March.needed") == "71"
    expect_breach(short, suggested_height: "5.49")
  })
}

test "a garden that falls short already may lose light, but no more of its sunlit area" {
  with_server(() => {
    district = protected_district()
    _ = create(district.office, "/buildings", named([wall(6)]))
    taller = district.submitted([wall(7)])
    expect loss(taller, "percent_lost") == "1.07" and areas(taller) == [40, 30, 40, 30]
    expect_breach(taller, suggested_height: "6.49")

    shed = district.submitted([Block { x: 0, y: 0, width: 10, depth: 1, height: 1 }])
    expect loss(shed, "percent_lost") == "9.58" and areas(shed) == [40, 40, 40, 40]
    expect_pass(shed)
  })
}

test "designs that would each pass can't add up to a breach" {
  with_server(() => {
    district = protected_district()
    west = Block { ..wall(6), width: 5 }
    expect district.review(district.submit([west]), "recommend").text_at("status") == "approved"

    east = district.submitted([Block { ..west, x: 5 }])
    expect loss(east, "percent_lost") == "3.10" and areas(east) == [70, 40, 100, 70]
    expect loss(east, "days.March.percent_lost") == "17.65"
    expect loss(east, "days.March.percent_lost_alone") == "15.00"
    expect_breach(east, suggested_height: "4.49")
  })
}

test "two designs that are reviewed at once can't add up to a breach" {
  with_server(() => {
    district = protected_district()
    west = Block { ..wall(6), width: 5 }
    paths = [district.submit([west]), district.submit([Block { ..west, x: 5 }])]
    replies =
      simulate(only: [], () => tasks.map_index(2, i => district.review(paths[i], "recommend")))
    expect replies.count(reply => reply.status() == 200) == 1
    expect replies.count(reply => reply.contains("study_outdated")) == 1
  })
}

test "an approval that was given before a standard stands" {
  with_server(() => {
    district = protected_district()
    district.save_lawn(standards: [])
    path = district.submit([wall(6)])
    approved = district.review(path, "recommend")
    district.save_lawn(standards: [half_in_march])
    expect district.ann.get(path).body == approved.body
    expect district.office.post("{path}/completion", "").text_at("status") == "built"
  })
}

test "a new standard outdates a study, and its breach opens a full new period" {
  with_server(() => {
    district = protected_district()
    district.save_lawn(allowance: 5, standards: [])
    path = district.submit([wall(6)])
    first = district.ann.get(path)
    expect loss(first, "significant") == "true" and loss(first, "standards") == `{}`

    move_clock(day * 21)
    district.save_lawn(allowance: 5, standards: [half_in_march])
    refused = district.review(path, "recommend")
    expect refused.status() == 409 and refused.text_at("error") == "study_outdated"

    reassessed = district.ann.post("{path}/reassessment", "")
    expect reassessed.text_at("status") == "commenting"
    expect loss(reassessed, "percent_lost") == "6.00"
    expect district.ann.post("{path}/reassessment", "").body == reassessed.body
    district.set_sun(seasons.reversed())
    expect district.ann.post("{path}/reassessment", "").body == reassessed.body

    move_clock(day * 21 - 1m)
    expect log_in("olga").get(path).text_at("status") == "commenting"
    move_clock(1m)
    expect log_in("olga").get(path).text_at("status") == "in_review"
  })
}

test "the order of a garden's standards doesn't outdate a study" {
  march = Standard { day: "March", minutes: 1, percent: 50 }
  june = Standard { day: "June", minutes: 480, percent: 100 }
  with_server(() => {
    district = protected_district()
    district.save_lawn(standards: [march, june])
    path = district.submit([wall(6)])
    district.save_lawn(standards: [june, march])
    expect district.review(path, "recommend").text_at("status") == "approved"
  })
}

// An exception for 9 meters and 10% of Olga's sunlight.
fn District.limits(self) -> NewException { exception(9, @olgas_lawn, 10) }

// Has Pam grant that, if this many of the lawn's cells stay sunlit in March.
fn District.grant_area(self, path: Str, cells: Int) -> Reply {
  @grant(path, @limits().with_areas(@olgas_lawn, [("March", cells)]))
}

// Revises the project to a wall, and returns its status once that's been recommended.
fn District.revise_and_recommend(self, path: Str, height: Length) -> Text {
  expect_breach(log_in("ann").post("{path}/revisions", design([wall(height)])), "5.49")
  expect log_in("olga").get("/notices").int_at("items.size") == 1
  @review_after_period(path, "recommend").text_at("status")
}

test "an exception names each breached standard, and no garden or day that the study doesn't show" {
  with_server(() => {
    district = protected_district()
    path = district.before_panel(6)
    history = district.ann.get("{path}/history").body
    (limits, olgas) = (district.limits(), district.olgas_lawn)
    unnamed = district.grant(path, limits)
    expect unnamed.status() == 409 and unnamed.text_at("error") == "missing_limit"

    // The share is within the allowance, but the breach makes it significant.
    in_march = limits.with_areas(olgas, [("March", 40)])
    no_share = NewException { ..in_march, max_percent_lost: Map() }
    expect district.grant(path, no_share).text_at("error") == "missing_limit"

    in_june = limits.with_areas(olgas, [("June", 40)])
    for (sent, status, code) in [
      (limits.with_areas(olgas, []), 409, "missing_limit"),
      (limits.with_areas(olgas, [("March", 40), ("June", 40)]), 400, "unknown_day"),
      (limits.with_areas(olgas, [("march", 40)]), 400, "unknown_day"),
      (in_march.with_areas(district.pats_lawn, []), 400, "unknown_garden"),
      (in_june.with_areas("lawn", [("March", 40)]), 400, "unknown_garden"),
    ] {
      refused = district.grant(path, sent)
      expect refused.status() == status and refused.text_at("error") == code
    }

    for cells in [-1, 100_001] { expect district.grant_area(path, cells).status() == 400 }
    half_a_cell = in_march.body().replace(`"March":40`, `"March":40.5`)
    expect district.pam.post("{path}/exception", half_a_cell).status() == 400

    expect district.ann.get("{path}/history").body == history
  })
}

test "an unknown garden or day comes before any conflict" {
  with_server(() => {
    district = protected_district()
    path = district.submit([wall(6)])
    expect district.grant_area(path, 40).text_at("error") == "wrong_stage"
    in_june = district.limits().with_areas(district.olgas_lawn, [("June", 40)])
    expect district.grant(path, in_june).text_at("error") == "unknown_day"

    expect district.office.delete("/gardens/{district.olgas_lawn}").status() == 204
    no_share = NewException { max_height: 9, max_percent_lost: Map() }
    removed = no_share.with_areas(district.olgas_lawn, [])
    expect district.grant(path, removed).text_at("error") == "unknown_garden"
  })
}

test "an exception approves a breach only down to its area, and a copy doesn't share that" {
  cells = each(0, 40, 41, 100_000)
  with_server(() => {
    district = protected_district()
    path = district.before_panel(6)
    study = district.ann.get(path).json_at("study")
    granted = district.grant_area(path, cells)
    expect granted.text_at("status") == if cells <= 40 { "approved" } else { "over_limits" }
    expect granted.int_at("exception.min_sunlit.{district.olgas_lawn}.March") == cells
    expect granted.json_at("study") == study
    expect district.ann.get("{path}/history").json_at("items.2.action.exception")
      == granted.json_at("exception")

    if cells <= 40 {
      again = district.submitted([wall(6)])
      expect loss(again, "new_shade") == "0" and areas(again) == [40, 40, 100, 40]
      expect_breach(again, suggested_height: "5.49")
    }
  })
}

test "a revision that leaves the exception's area is approved after comment, without the panel" {
  (height, status): (Length, Str) = each((6, "approved"), (8, "before_panel"))
  with_server(() => {
    district = protected_district()
    path = district.before_panel(7)
    expect district.grant_area(path, 40).text_at("status") == "over_limits"
    expect district.revise_and_recommend(path, height) == status
  })
}

test "an exception's area outlasts an edit of its standard" {
  with_server(() => {
    district = protected_district()
    path = district.before_panel(7)
    expect district.grant_area(path, 40).text_at("status") == "over_limits"
    district.save_lawn(standards: [Standard { day: "March", minutes: 61, percent: 45 }])
    expect district.revise_and_recommend(path, 6) == "approved"
  })
}

test "a standard that's set after an exception applies in full" {
  with_server(() => {
    district = protected_district()
    district.save_lawn(allowance: 5, standards: [])
    path = district.before_panel(10)
    no_area = NewException { ..district.limits(), min_sunlit: Map() }
    expect district.grant(path, no_area).text_at("status") == "over_limits"
    district.save_lawn(allowance: 20, standards: [half_in_march])
    expect district.revise_and_recommend(path, 6) == "before_panel"
  })
}

test "an exception has room for four standards in each of 3,000 gardens" {
  days =
    Map.of(["21 March", "21 June", "21 September", "21 December"], name => (Text(name), 100_000))
  gardens = Map.of_pairs(List.filled_by(3_000, i => (i.zero_pad(32), days)))
  with_server(() => {
    district = protected_district()
    largest = NewException { ..district.limits(), min_sunlit: gardens }
    expect district.grant(district.before_panel(6), largest).text_at("error") == "unknown_garden"
  })
}
