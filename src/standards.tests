// Takes the real server through a review of designs beside a garden that has a standard.
import tasks
import server/scenarios { Reply, day, move_clock }
import ./scenes {
  District, create, half_in_march, lawn, log_in, named, seasons, with_server, with_standards,
}
import ./shapes { Length }
import ./sun { Position }

with scenarios

// Under `seasons`, half of Olga's lawn should get two hours in March.
fn protected_district() -> District {
  district = scenes.set_up_district()
  district.set_sun(seasons)
  district.save_lawn(half_in_march)
  district
}

fn District.save_lawn(self, standards: Str, allowance: Int = 20) {
  garden = with_standards(lawn(@olga, 0), "{standards},\"allowance\":{allowance}")
  expect @office.put("/gardens/{@olgas_lawn}", garden).status() == 200
}

// It takes March's first hour from one row of the lawn for each meter of height.
fn wall(height: Length) -> Block { Block { x: 0, y: -5, width: 10, depth: 5, height } }

fn District.submitted(self, blocks: List<Block>) -> Reply { @ann.get(@submit(blocks)) }

fn loss(project: Reply, field: Str) -> Text { project.json_at("study.losses.0.{field}") }

fn areas(project: Reply) -> List<Int> {
  ["before", "after", "before_alone", "after_alone"].map(
    name => project.int_at("study.losses.0.standards.March.{name}")
  )
}

fn expect_breach(project: Reply, suggested_height: Str) {
  expect loss(project, "standards.March.breached") == "true"
  expect loss(project, "significant") == "true" and project.json_at("study.passes") == "false"
  expect project.json_at("study.suggested_height") == suggested_height
  expect project.text_at("status") == "commenting"
}

fn expect_pass(project: Reply) {
  expect loss(project, "standards.March.breached") == "false"
  expect project.json_at("study.passes") == "true" and project.text_at("status") == "in_review"
}

test "a breach makes a loss significant, however small its share" {
  with_server(() => {
    district = protected_district()
    tall = district.submitted([wall(6)])
    expect loss(tall, "percent_lost") == "6.00" and loss(tall, "days.March.percent_lost") == "30.00"
    expect loss(tall, "standards.March")
      == `{"minutes":120,"percent":50.00,"needed":50,"before":100,"after":40,`
        + `"before_alone":100,"after_alone":40,"breached":true}`
    expect_breach(tall, suggested_height: "5.49")

    low = district.submitted([wall(5)])
    expect areas(low) == [100, 50, 100, 50] and loss(low, "days.March.percent_lost") == "25.00"
    expect_pass(low)
  })
}

test "a cell's minutes needn't be consecutive, and the area that's needed is rounded up" {
  with_server(() => {
    district = protected_district()
    noon = seasons[0]
    district.set_sun([Position { ..noon, azimuth: 90 }, noon, Position { ..noon, azimuth: 270 }])
    blocks: List<Block> = [wall(6), Block { x: 10, y: 0, width: 5, depth: 10, height: 5 }]

    district.save_lawn(half_in_march.replace("50", "70"), allowance: 100)
    enough = district.submitted(blocks)
    expect areas(enough) == [100, 70, 100, 70]
    expect_pass(enough)

    district.save_lawn(half_in_march.replace("50", "70.01"), allowance: 100)
    short = district.submitted(blocks)
    expect loss(short, "standards.March.needed") == "71"
    expect_breach(short, suggested_height: "5.49")
  })
}

test "a garden that falls short already may lose light, but no more of its sunlit area" {
  with_server(() => {
    district = protected_district()
    _ = create(district.office, "/buildings", named([wall(6)]))
    taller = district.submitted([wall(7)])
    expect loss(taller, "percent_lost") == "1.07" and areas(taller) == [40, 30, 40, 30]
    expect_breach(taller, suggested_height: "6.49")

    shed = district.submitted([Block { x: 0, y: 0, width: 10, depth: 1, height: 1 }])
    expect loss(shed, "percent_lost") == "9.58" and areas(shed) == [40, 40, 40, 40]
    expect_pass(shed)
  })
}

test "designs that would each pass can't add up to a breach" {
  with_server(() => {
    district = protected_district()
    west = Block { ..wall(6), width: 5 }
    expect district.review(district.submit([west]), "recommend").text_at("status") == "approved"

    east = district.submitted([Block { ..west, x: 5 }])
    expect loss(east, "percent_lost") == "3.10" and areas(east) == [70, 40, 100, 70]
    expect loss(east, "days.March.percent_lost") == "17.65"
    expect loss(east, "days.March.percent_lost_alone") == "15.00"
    expect_breach(east, suggested_height: "4.49")
  })
}

test "nor can two that are reviewed at once" {
  with_server(() => {
    district = protected_district()
    west = Block { ..wall(6), width: 5 }
    paths = [district.submit([west]), district.submit([Block { ..west, x: 5 }])]
    replies =
      simulate(only: [], () => tasks.map_index(2, i => district.review(paths[i], "recommend")))
    expect replies.count(reply => reply.status() == 200) == 1
    expect replies.count(reply => reply.contains("study_outdated")) == 1
  })
}

test "an approval that was given before a standard stands" {
  with_server(() => {
    district = protected_district()
    district.save_lawn(`{}`)
    path = district.submit([wall(6)])
    approved = district.review(path, "recommend")
    district.save_lawn(half_in_march)
    expect district.ann.get(path).body == approved.body
    expect district.office.post("{path}/completion", "").text_at("status") == "built"
  })
}

test "a new standard outdates a study, and its breach opens a full new period" {
  with_server(() => {
    district = protected_district()
    district.save_lawn(`{}`, allowance: 5)
    path = district.submit([wall(6)])
    first = district.ann.get(path)
    expect loss(first, "significant") == "true" and loss(first, "standards") == `{}`

    move_clock(day * 21)
    district.save_lawn(half_in_march, allowance: 5)
    refused = district.review(path, "recommend")
    expect refused.status() == 409 and refused.text_at("error") == "study_outdated"

    reassessed = district.ann.post("{path}/reassessment", "")
    expect reassessed.text_at("status") == "commenting"
    expect loss(reassessed, "percent_lost") == "6.00"
    expect district.ann.post("{path}/reassessment", "").body == reassessed.body
    district.set_sun(seasons.reversed())
    expect district.ann.post("{path}/reassessment", "").body == reassessed.body

    move_clock(day * 21 - 1m)
    expect log_in("olga").get(path).text_at("status") == "commenting"
    move_clock(1m)
    expect log_in("olga").get(path).text_at("status") == "in_review"
  })
}

test "the order of a garden's standards doesn't outdate a study" {
  (march, june) = (`"March":{"minutes":1,"percent":50}`, `"June":{"minutes":480,"percent":100}`)
  with_server(() => {
    district = protected_district()
    district.save_lawn("\{{march},{june}}")
    path = district.submit([wall(6)])
    district.save_lawn("\{{june},{march}}")
    expect district.review(path, "recommend").text_at("status") == "approved"
  })
}
