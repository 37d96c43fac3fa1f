// Tests of the whole server, which find each route by themselves.
import server/access_test { Customer }
import server/request_search
import server/scenarios { wait }
import ./district { Standard }
import ./samples { wall }
import ./scenes {
  advice, appoint, comment_on, create, design, exception, log_in, named, refusal, sign_up,
}
import ./shapes { Plot }
import ./sun { Position }

with scenarios

// Periods are short here, so that the set-up and the search can get past them.
fn with_server(scene: fn()) {
  settings = ["OFFICE_NAME=office", "OFFICE_PASSWORD=office password", "COMMENT_PERIOD=2s"]
  scenarios.run(main, settings: settings, scene)
}

// Sends each route a request that works. Each customer's garden is far from the others'.
fn set_up_customer(name: Str) -> Customer {
  (member, office) = (sign_up(name), log_in("office"))
  (reviewer, panel) = (sign_up("{name}-reviewer"), sign_up("{name}-panel"))
  appoint(office, member, "applicant")
  appoint(office, reviewer, "reviewer")
  appoint(office, panel, "panel")
  march = scenes.seasons[0]
  expect office.put("/sun", scenes.sun_table([march, Position { ..march, day: "June" }])).status()
    == 200

  x = 100 * office.get("/gardens").int_at("items.size")
  standards: List<Standard> = [
    Standard { day: "March", minutes: 60, percent: 10 },
    Standard { day: "June", minutes: 1, percent: 10 },
  ]

  (plot, corner) = (Plot { ..samples.square, x }, Plot { x: -50, y: 0, width: 1, depth: 1 })
  garden = create(office, "/gardens", scenes.garden(member, [plot], standards: standards))
  two_plots = scenes.garden(member, [corner, plot], standards: standards)
  expect office.put("/gardens/{garden}", two_plots).status() == 200
  _ = create(office, "/buildings", named([wall(1, x)]))

  paths = List.filled_by(4, _ => "/projects/{create(member, "/projects", named([wall(5, x)]))}")
  expect member.post("{paths[0]}/comments", comment_on(garden)).status() == 200
  wait(2s)
  for path in paths[..3] {
    expect reviewer.post("{path}/review", advice("recommend")).status() == 200
  }

  expect panel.post("{paths[0]}/refusal", refusal()).status() == 200
  expect panel.post("{paths[1]}/exception", exception(5, garden, 50).body()).status() == 200
  expect office.post("{paths[1]}/completion", "").status() == 200
  expect member.post("{paths[3]}/revisions", design([wall(9, x)])).status() == 200

  // That approval has outdated the other studies, so the panel needs new projects to decide on.
  later = List.filled_by(2, _ => "/projects/{create(member, "/projects", named([wall(7, x)]))}")
  wait(2s)
  for path in later {
    expect reviewer.post("{path}/review", advice("recommend")).status() == 200
  }

  limits = exception(6, garden, 30).with_areas(garden, [("March", 5), ("June", 5)])
  expect panel.post("{later[0]}/exception", limits.body()).status() == 200

  stranger = sign_up("{name}-stranger")
  Customer {
    people: [member, stranger],
    refused: [(stranger, "POST /projects"), (stranger, "POST /studies")],
    staff: [office, reviewer, panel],
    staff_only: [
      "PUT /sun",
      "PUT /members/*",
      "POST PUT DELETE /gardens/*",
      "POST DELETE /buildings/*",
      "/projects/:id/review",
      "/projects/:id/exception",
      "/projects/:id/refusal",
      "/projects/:id/completion",
    ],
  }
}

// The register is open to every member, so this is about guests and roles.
test "each route refuses those who may not use it" {
  set_time_limit(5m)
  access_test.run(with_server, set_up_customer, [:shared("/*")])
}

test "no sequence of requests breaks a rule or gets a 500" (seed: request_search.Seed) {
  set_time_limit(5m)
  request_search.run(with_server, seed, set_up_customer)
}
