// A study sees only what has reached the disk, and a write sees every change before it. So with a
// slow disk, these scenes can change the district between the two.
import tasks
import server/scenarios { Reply, day, move_clock, set_disk_fault, stored_rows, wait }
import ./samples { wall }
import ./scenes {
  District, advice, create, design, exception, named, refusal, set_up_district, with_server,
}

with scenarios

// Makes a call while the office registers `count` buildings, one after another. The nth of them
// is the wall at x, n meters tall.
fn District.while_building(self, count: Int, x: Int, call: concurrent fn() -> Reply) -> Reply {
  set_disk_fault(:slow(1s))
  (_, reply) = tasks.all(
    () => tasks.map_index(count, i => {
      wait(900ms * i)
      create(@office, "/buildings", named([wall(shapes.Meters.units(100 * (i + 1)), x)]))
    }),
    () => {
      wait(500ms)
      call()
    },
  )

  set_disk_fault(:ok)
  reply
}

test "a study is made again if the district changes before it's saved, up to three times in all" {
  count = each(1..=3)
  with_server(() => {
    district = set_up_district()
    reply =
      district.while_building(count, 0, () => district.ann.post("/projects", named([wall(10)])))
    if count < 3 {
      expect reply.int_at("study.losses.0.existing_shade") == 600 * count
    } else {
      expect reply.text_at("error") == "district_changed"
    }

    expect stored_rows("projects").size == if count < 3 { 1 } else { 0 }
  })
}

test "an applicant who's dismissed during their study submits nothing" {
  with_server(() => {
    district = set_up_district()
    set_disk_fault(:slow(1s))
    (_, reply) = tasks.all(
      () => scenes.appoint(district.office, district.ann, "member"),
      () => {
        wait(500ms)
        expect district.ann.post("/studies", design([wall(1)])).status() == 200
        district.ann.post("/projects", named([wall(1)]))
      },
    )

    expect reply.text_at("error") == "not_admitted" and stored_rows("projects").is_empty()
  })
}

type Change = submit | revise | reassess | review | grant | refuse

// Brings a project to where this change can be made, and returns the call that makes it.
fn District.prepare(self, change: Change) -> scenarios.Call {
  path = @submit([wall(5)])
  move_clock(day * 21)
  if change is :grant | :refuse { expect @review(path, "recommend").status() == 200 }
  if change is :reassess { _ = create(@office, "/buildings", named([wall(1)])) }

  (client, target, body) = match change {
    :submit => (@ann, Text("/projects"), named([wall(1)]))
    :revise => (@ann, "{path}/revisions", design([wall(1, x: 20)]))
    :reassess => (@ann, "{path}/reassessment", "")
    :review => (@rae, "{path}/review", advice("recommend"))
    :grant => (@pam, "{path}/exception", exception(5, @olgas_lawn, 50).body())
    :refuse => (@pam, "{path}/refusal", refusal())
  }

  client.with_header("idempotency-key", "once").new_request("POST", target, body)
}

test "while the district keeps changing, a request saves nothing, and can be sent again later" {
  change = each(Change.all)
  with_server(() => {
    district = set_up_district()
    call = district.prepare(change)
    (projects, history) = (stored_rows("projects"), stored_rows("history"))

    refused = district.while_building(10, 500, () => call.send())
    expect refused.status() == 409 and refused.text_at("error") == "district_changed"
    expect stored_rows("projects") == projects and stored_rows("history") == history

    expect call.send().status() == if change is :submit { 201 } else { 200 }
    expect stored_rows("projects") != projects and stored_rows("history").size == history.size + 1
  })
}

test "a repeat gets the first reply, whatever has happened since" {
  change = each(Change.all)
  with_server(() => {
    district = set_up_district()
    call = district.prepare(change)
    first = call.send()
    expect first.status() == if change is :submit { 201 } else { 200 }

    // Take away everything that the request could have relied on.
    _ = district.ann.post("/projects/{first.text_at("id")}/withdrawal", "")
    for sender in [district.ann, district.rae, district.pam] {
      scenes.appoint(district.office, sender, "member")
    }

    for garden in [district.olgas_lawn, district.pats_lawn] {
      expect district.office.delete("/gardens/{garden}").status() == 204
    }

    history = stored_rows("history")
    repeat = call.send()
    expect (repeat.status(), repeat.body) == (first.status(), first.body)
    expect stored_rows("history") == history
  })
}
