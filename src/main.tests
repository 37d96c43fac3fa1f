// Tests of the whole server, which find each route by themselves.
import server/access_test { Customer }
import server/request_search
import server/scenarios { wait }
import ./samples { wall }
import ./scenes { District, appoint, create, design, lawn, log_in, named, sign_up }
import ./sun { Position }

with scenarios

// Periods are short here, so that the set-up and the search can get past them.
fn with_server(scene: fn()) {
  settings = ["OFFICE_NAME=office", "OFFICE_PASSWORD=office password", "COMMENT_PERIOD=2s"]
  scenarios.run(main, settings: settings, scene)
}

// Sends each route a request that works. Each customer's garden is far from the others'.
fn set_up_customer(name: Str) -> Customer {
  (member, office) = (sign_up(name), log_in("office"))
  (reviewer, panel) = (sign_up("{name}-reviewer"), sign_up("{name}-panel"))
  appoint(office, member, "applicant")
  appoint(office, reviewer, "reviewer")
  appoint(office, panel, "panel")
  march = scenes.seasons[0]
  expect office.put("/sun", scenes.sun_table([march, Position { ..march, day: "June" }])).status()
    == 200

  x = 100 * office.get("/gardens").int_at("items.size")
  standards = `{"March":{"minutes":60,"percent":10},"June":{"minutes":1,"percent":10}}`
  one_plot = scenes.with_standards(lawn(member, x), standards)
  garden = create(office, "/gardens", one_plot)
  two_plots = one_plot.replace("[", `[{"x":-50,"y":0,"width":1,"depth":1},`)
  expect office.put("/gardens/{garden}", two_plots).status() == 200
  _ = create(office, "/buildings", named([wall(1, x)]))

  paths = List.filled_by(4, _ => "/projects/{create(member, "/projects", named([wall(5, x)]))}")
  comment = `{"text":"Our beans!","garden":"ID"}`.replace("ID", garden)
  expect member.post("{paths[0]}/comments", comment).status() == 200
  wait(2s)
  for path in paths[..3] {
    body = `{"version":1,"decision":"recommend","reason":"Fine."}`
    expect reviewer.post("{path}/review", body).status() == 200
  }

  expect panel.post("{paths[0]}/refusal", `{"version":1,"reason":"Too dark."}`).status() == 200
  expect panel.post("{paths[1]}/exception", scenes.exception(5, garden, 50)).status() == 200
  expect office.post("{paths[1]}/completion", "").status() == 200
  expect member.post("{paths[3]}/revisions", design([wall(9, x)])).status() == 200

  // That approval has outdated the other studies, so the panel needs new projects to decide on.
  later = List.filled_by(2, _ => "/projects/{create(member, "/projects", named([wall(7, x)]))}")
  wait(2s)
  for path in later {
    body = `{"version":1,"decision":"recommend","reason":"Fine."}`
    expect reviewer.post("{path}/review", body).status() == 200
  }

  areas = `,"min_sunlit":{"ID":{"March":5,"June":5}}}`.replace("ID", garden)
  limits = scenes.exception(6, garden, 30).trim_suffix("}") + areas
  expect panel.post("{later[0]}/exception", limits).status() == 200

  stranger = sign_up("{name}-stranger")
  Customer {
    people: [member, stranger],
    refused: [(stranger, "POST /projects"), (stranger, "POST /studies")],
    staff: [office, reviewer, panel],
    staff_only: [
      "PUT /sun",
      "PUT /members/*",
      "POST PUT DELETE /gardens/*",
      "POST DELETE /buildings/*",
      "/projects/:id/review",
      "/projects/:id/exception",
      "/projects/:id/refusal",
      "/projects/:id/completion",
    ],
  }
}

// The register is open to every member, so this is about guests and roles.
test "each route refuses those who may not use it" {
  set_time_limit(5m)
  access_test.run(with_server, set_up_customer, [:shared("/*")])
}

test "no sequence of requests breaks a rule or gets a 500" (seed: request_search.Seed) {
  set_time_limit(5m)
  request_search.run(with_server, seed, set_up_customer)
}
