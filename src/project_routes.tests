import tasks
import server/scenarios { day, kill, move_clock, start }
import ./samples { noon, square, wall }
import ./scenes {
  District, NewException, comment_on, create, design, exception, garden, id_of, lawn, named,
  set_up_district, sign_up, with_server,
}
import ./shapes { Length, Plot }
import ./sun { Position }

with scenarios

test "a significant loss is open for comment for 21 days, and outlasts a crash" {
  with_server(() => {
    district = set_up_district()
    path = district.submit([wall(5)])

    kill()
    start([])
    shown = district.olga.get(path)
    expect shown.text_at("status") == "commenting"
    expect shown.text_at("comment_periods.0.garden") == district.olgas_lawn
    expect shown.json_at("study.suggested_height") == "2.49"

    move_clock(day * 21 - 1m)
    expect district.ann.get("/projects?status=in_review").int_at("items.size") == 0
    move_clock(1m)
    expect district.ann.get("/projects?status=in_review").int_at("items.size") == 1
  })
}

test "a playground inside a garden is judged by itself, and both owners get a period" {
  with_server(() => {
    (district, bob) = (set_up_district(), sign_up("bob"))
    _ = create(district.office, "/gardens", garden(bob, [Plot { ..square, depth: 4 }]))
    shown = district.ann.get(district.submit([wall(2)]))

    for at, (owner, percent_lost, significant) in [
      (district.olga, "20.00", "false"),
      (bob, "50.00", "true"),
    ] {
      expect shown.int_at("study.losses.{at}.new_shade") == 1_200
      expect shown.json_at("study.losses.{at}.percent_lost") == percent_lost
      expect shown.json_at("study.losses.{at}.significant") == significant
      expect shown.text_at("comment_periods.{at}.owner") == id_of(owner)
    }

    expect shown.json_at("study.suggested_height") == "0.49"
  })
}

test "a revision that takes a little from another garden opens a period for its owner" {
  with_server(() => {
    district = set_up_district()
    path = district.submit([wall(1)])
    expect district.ann.get(path).text_at("status") == "in_review"

    revised = district.ann.post("{path}/revisions", design([wall(1), wall(1, x: 20)]))
    expect revised.text_at("status") == "commenting" and revised.json_at("study.passes") == "true"
    expect revised.int_at("comment_periods.size") == 1
    expect revised.text_at("comment_periods.0.owner") == id_of(district.pat)

    history = district.pat.get("{path}/history")
    expect history.int_at("items.0.action.blocks.size") == 1
    expect history.text_at("items.1.action.type") == "revised"
  })
}

test "only the applicant revises or withdraws, and a withdrawal is final" {
  with_server(() => {
    district = set_up_district()
    path = district.submit([wall(5)])
    for other in [district.olga, district.office] {
      expect other.post("{path}/revisions", design([wall(1)])).status() == 403
      expect other.post("{path}/withdrawal", "").status() == 403
    }

    expect district.ann.post("{path}/withdrawal", "").text_at("status") == "withdrawn"
    expect district.ann.post("{path}/revisions", design([wall(1)])).text_at("error")
      == "wrong_stage"
  })
}

test "a garden that's saved before a project is in its study, however close together they come" {
  with_server(() => {
    district = set_up_district()
    body = lawn(district.pat, 40)
    (garden, submitted) = simulate(
      only: [],
      () => tasks.all(
        () => create(district.office, "/gardens", body),
        () => district.ann.post("/projects", named([wall(5, x: 40)])),
      ),
    )

    // Ids are in the order of the changes that made them.
    expect submitted.int_at("comment_periods.size")
      == if garden < submitted.text_at("id") { 1 } else { 0 }
  })
}

test "whatever fails, a revision that's retried is saved once, with its period and its history" {
  with_server(() => {
    district = set_up_district()
    path = district.submit([wall(1)])
    ann = district.ann.with_header("idempotency-key", "second")
    first_try = simulate(() => ann.post("{path}/revisions", design([wall(1, x: 20)])))
    if first_try.end is :status(200) { expect ann.get(path).int_at("revision") == 2 }

    expect ann.post("{path}/revisions", design([wall(1, x: 20)])).int_at("revision") == 2
    expect ann.get(path).int_at("comment_periods.size") == 1
    expect ann.get("{path}/history").int_at("items.size") == 2
  })
}

test "only someone who's been admitted applies, and their project stays theirs afterwards" {
  with_server(() => {
    district = set_up_district()
    (anns, bob, body) = (district.submit([wall(1)]), sign_up("bob"), named([wall(2)]))
    for refused in [bob.post("/projects", body), bob.post("/studies", design([wall(2)]))] {
      expect refused.status() == 403 and refused.text_at("error") == "not_admitted"
    }

    scenes.appoint(district.office, bob, "applicant")
    path = "/projects/{create(bob, "/projects", body)}"
    meddling = bob.post("{anns}/reassessment", "")
    expect meddling.status() == 403 and meddling.text_at("error") == "not_applicant"

    scenes.appoint(district.office, bob, "member")
    expect bob.post("/projects", body).status() == 403
    expect bob.post("{path}/revisions", design([wall(1)])).int_at("revision") == 2
    expect bob.post("{path}/reassessment", "").status() == 200
    expect bob.post("{path}/withdrawal", "").text_at("status") == "withdrawn"
  })
}

test "a project and its history show which revisions are minor, and small steps don't add up" {
  with_server(() => {
    district = set_up_district()
    path = district.submit([wall(6.2)])
    expect district.ann.get(path).json_at("minor") == "false"

    steps: List<(Length, Str)> = [(5.9, "true"), (5.6, "false"), (6.1, "true"), (5.1, "true")]
    for at, (height, minor) in steps {
      expect district.ann.post("{path}/revisions", design([wall(height)])).json_at("minor") == minor
      expect district.ann.get("{path}/history").json_at("items.{at + 1}.action.minor") == minor
      kill()
      start([])
    }
  })
}

test "the history has each action's type, sender and revision, in order" {
  with_server(() => {
    district = set_up_district()
    District { office, ann, rae, pam, olga, olgas_lawn, .. } = district
    steps: List<(Str, Text, Int)> = [
      ("submitted", id_of(ann), 1),
      ("commented", id_of(olga), 1),
      ("returned", id_of(rae), 1),
      ("revised", id_of(ann), 2),
      ("reassessed", id_of(rae), 2),
      ("recommended", id_of(rae), 2),
      ("granted", id_of(pam), 2),
      ("built", id_of(office), 2),
    ]

    path = district.submit([wall(7)])
    expect olga.post("{path}/comments", comment_on(olgas_lawn)).status() == 200
    expect district.review_after_period(path, "return").status() == 200
    expect ann.post("{path}/revisions", design([wall(6.6)])).status() == 200
    district.set_sun([Position { ..noon, minutes: 120 }])
    for _ in 0..2 {
      expect rae.post("{path}/reassessment", "").int_at("version") == 3
    }

    expect district.review(path, "recommend").status() == 200
    limits = NewException { ..exception(7, olgas_lawn, 70), version: 3 }
    expect district.grant(path, limits).status() == 200
    expect office.post("{path}/completion", "").status() == 200

    history = ann.get("{path}/history")
    expect history.int_at("items.size") == steps.size
    for at, (action, sender, revision) in steps {
      expect history.text_at("items.{at}.action.type") == action
      expect history.text_at("items.{at}.by") == sender
      expect history.int_at("items.{at}.revision") == revision
    }
  })
}
