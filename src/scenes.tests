// What the scenario tests share. They run the real server on a simulated network, disk and clock.
import json
import server/scenarios { Reply, TestClient, anonymous, as_user }
import ./samples { noon, square }
import ./shapes { Block, Length, Plot }
import ./main
import ./sun { Position }

pub fn with_server(scene: fn()) {
  scenarios.run(
    main.main,
    settings: ["OFFICE_NAME=office", "OFFICE_PASSWORD=office password"],
    scene,
  )
}

pub fn sign_up(name: Str) -> TestClient {
  as_user(name).with_login(anonymous().post("/join", "name={name}&password={name}+password", :form))
}

pub fn log_in(name: Str) -> TestClient {
  as_user(name)
    .with_login(anonymous().post("/login", "name={name}&password={name}+password", :form))
}

// The body for a sun table of just `samples.noon`.
pub const noon_sun = `{"positions":[{"azimuth":180,"altitude":45,"minutes":60}]}`

// Only March's first hour casts a shadow beyond a block's footprint.
pub const seasons: List<Position> = [
  Position { ..noon, day: "March" },
  Position { azimuth: 180, altitude: 90, minutes: 60, day: "March" },
  Position { azimuth: 180, altitude: 90, minutes: 480, day: "June" },
]

pub fn sun_table(positions: List<Position>) -> Text {
  json.object().put("positions", positions).finish()
}

pub fn id_of(member: TestClient) -> Text { member.get("/me").text_at("id") }

// A garden of 10 by 10 meters, whose southwest corner is at (x, 0).
pub fn lawn(owner: TestClient, x: Int) -> Text {
  plots: List<Plot> = [Plot { ..square, x }]
  json.object().put("name", "Lawn").put("owner", id_of(owner)).put("plots", plots).finish()
}

// The same garden, with these standards.
pub fn with_standards(garden: Str, standards: Str) -> Text {
  "{garden.trim_suffix("}")},\"standards\":{standards}}"
}

// Under `seasons`, a cell misses this if it's in any shade at all.
pub const half_in_march = `{"March":{"minutes":120,"percent":50}}`

// The body for a building or a project.
pub fn named(blocks: List<Block>) -> Text {
  json.object().put("name", "Mill House").put("blocks", blocks).finish()
}

// The body for a study or a revision.
pub fn design(blocks: List<Block>) -> Text { json.object().put("blocks", blocks).finish() }

// Posts something new, and returns its id.
pub fn create(client: TestClient, path: Str, body: Str) -> Text {
  reply = client.post(path, body)
  expect reply.status() == 201
  reply.text_at("id")
}

pub fn appoint(office: TestClient, member: TestClient, role: Str) {
  expect office.put("/members/{id_of(member)}/role", json.object().put("role", role).finish())
      .status()
    == 200
}

// Ann is an applicant, Rae is a reviewer and Pam is on the panel. Olga's lawn is at x = 0, and
// Pat's is at x = 20.
pub data District {
  office: TestClient,
  ann: TestClient,
  rae: TestClient,
  pam: TestClient,
  olga: TestClient,
  pat: TestClient,
  olgas_lawn: Text,
  pats_lawn: Text,
}

pub fn set_up_district() -> District {
  (office, olga, pat) = (log_in("office"), sign_up("olga"), sign_up("pat"))
  expect office.put("/sun", noon_sun).status() == 200
  (ann, rae, pam) = (sign_up("ann"), sign_up("rae"), sign_up("pam"))
  appoint(office, ann, "applicant")
  appoint(office, pam, "panel")
  appoint(office, rae, "reviewer")
  District {
    office,
    rae,
    pam,
    ann,
    olga,
    pat,
    olgas_lawn: create(office, "/gardens", lawn(olga, 0)),
    pats_lawn: create(office, "/gardens", lawn(pat, 20)),
  }
}

pub fn District.set_sun(self, positions: List<Position>) {
  expect @office.put("/sun", sun_table(positions)).status() == 200
}

// Has Ann submit a project, and returns its path.
pub fn District.submit(self, blocks: List<Block>) -> Text {
  "/projects/{create(@ann, "/projects", named(blocks))}"
}

// Has Rae read the project and review it.
pub fn District.review(self, path: Str, decision: Str) -> Reply {
  body = json.object().put("version", @rae.get(path).int_at("version")).put("decision", decision)
  @rae.post("{path}/review", body.put("reason", "See my notes.").finish())
}

// The body for an exception to the first version of a project.
pub fn exception(max_height: Length, garden: Str, max_percent_lost: Int) -> Text {
  json.object()
    .put("version", 1)
    .put("reason", "It's a school.")
    .put("max_height", max_height)
    .object("max_percent_lost", json.object().put(garden, max_percent_lost))
    .finish()
}
