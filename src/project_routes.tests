import tasks
import server/scenarios { day, kill, move_clock, start }
import ./samples { wall }
import ./scenes { create, design, lawn, named, set_up_district, with_server }

with scenarios

test "a significant loss is open for comment for 21 days, and outlasts a crash" {
  with_server(() => {
    district = set_up_district()
    path = district.submit([wall(5)])

    kill()
    start([])
    shown = district.olga.get(path)
    expect shown.text_at("status") == "commenting"
    expect shown.text_at("comment_periods.0.garden") == district.olgas_lawn
    expect shown.json_at("study.suggested_height") == "2.49"

    move_clock(day * 21 - 1m)
    expect district.ann.get("/projects?status=in_review").int_at("items.size") == 0
    move_clock(1m)
    expect district.ann.get("/projects?status=in_review").int_at("items.size") == 1
  })
}

test "a revision that takes a little from another garden opens a period for its owner" {
  with_server(() => {
    district = set_up_district()
    path = district.submit([wall(1)])
    expect district.ann.get(path).text_at("status") == "in_review"

    revised = district.ann.post("{path}/revisions", design([wall(1), wall(1, x: 20)]))
    expect revised.text_at("status") == "commenting" and revised.json_at("study.passes") == "true"
    expect revised.int_at("comment_periods.size") == 1
    expect revised.text_at("comment_periods.0.owner") == scenes.id_of(district.pat)

    history = district.pat.get("{path}/history")
    expect history.int_at("items.0.action.blocks.size") == 1
    expect history.text_at("items.1.action.type") == "revised"
  })
}

test "only the applicant revises or withdraws, and a withdrawal is final" {
  with_server(() => {
    district = set_up_district()
    path = district.submit([wall(5)])
    for other in [district.olga, district.office] {
      expect other.post("{path}/revisions", design([wall(1)])).status() == 403
      expect other.post("{path}/withdrawal", "").status() == 403
    }

    expect district.ann.post("{path}/withdrawal", "").text_at("status") == "withdrawn"
    expect district.ann.post("{path}/revisions", design([wall(1)])).text_at("error")
      == "wrong_stage"
  })
}

test "a garden that's saved before a project is in its study, however close together they come" {
  with_server(() => {
    district = set_up_district()
    body = lawn(district.pat, 40)
    (garden, submitted) = simulate(
      only: [],
      () => tasks.all(
        () => create(district.office, "/gardens", body),
        () => district.ann.post("/projects", named([wall(5, x: 40)])),
      ),
    )

    // Ids are in the order of the changes that made them.
    expect submitted.int_at("comment_periods.size")
      == if garden < submitted.text_at("id") { 1 } else { 0 }
  })
}

test "whatever fails, a revision that's retried is saved once, with its period and its history" {
  with_server(() => {
    district = set_up_district()
    path = district.submit([wall(1)])
    ann = district.ann.with_header("idempotency-key", "second")
    first_try = simulate(() => ann.post("{path}/revisions", design([wall(1, x: 20)])))
    if first_try.end is :status(200) { expect ann.get(path).int_at("revision") == 2 }

    expect ann.post("{path}/revisions", design([wall(1, x: 20)])).int_at("revision") == 2
    expect ann.get(path).int_at("comment_periods.size") == 1
    expect ann.get("{path}/history").int_at("items.size") == 2
  })
}

test "only someone who's been admitted applies, and their project stays theirs afterwards" {
  with_server(() => {
    district = set_up_district()
    (anns, bob, body) = (district.submit([wall(1)]), scenes.sign_up("bob"), named([wall(2)]))
    for refused in [bob.post("/projects", body), bob.post("/studies", design([wall(2)]))] {
      expect refused.status() == 403 and refused.text_at("error") == "not_admitted"
    }

    scenes.appoint(district.office, bob, "applicant")
    path = "/projects/{create(bob, "/projects", body)}"
    meddling = bob.post("{anns}/reassessment", "")
    expect meddling.status() == 403 and meddling.text_at("error") == "not_applicant"

    scenes.appoint(district.office, bob, "member")
    expect bob.post("/projects", body).status() == 403
    expect bob.post("{path}/revisions", design([wall(1)])).int_at("revision") == 2
    expect bob.post("{path}/reassessment", "").status() == 200
    expect bob.post("{path}/withdrawal", "").text_at("status") == "withdrawn"
  })
}

test "a project and its history show which revisions are minor, and small steps don't add up" {
  with_server(() => {
    district = set_up_district()
    path = district.submit([wall(6.2)])
    expect district.ann.get(path).json_at("minor") == "false"

    steps: List<(shapes.Length, Str)> = [
      (5.9, "true"),
      (5.6, "false"),
      (6.1, "true"),
      (5.1, "true"),
    ]
    for at, (height, minor) in steps {
      expect district.ann.post("{path}/revisions", design([wall(height)])).json_at("minor") == minor
      expect district.ann.get("{path}/history").json_at("items.{at + 1}.action.minor") == minor
      kill()
      start([])
    }
  })
}
