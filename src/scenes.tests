// What the scenario tests share. They run the real server on a simulated network, disk and clock.
import json { Json }
import server/scenarios { Reply, TestClient, anonymous, as_user, day, move_clock }
import ./district { Percent, Standard }
import ./main
import ./samples { noon, square, wall }
import ./shapes { Block, Length, Plot }
import ./sun { Position }

pub fn with_server(scene: fn()) {
  scenarios.run(
    main.main,
    settings: ["OFFICE_NAME=office", "OFFICE_PASSWORD=office password"],
    scene,
  )
}

pub fn sign_up(name: Str) -> TestClient {
  as_user(name).with_login(anonymous().post("/join", "name={name}&password={name}+password", :form))
}

pub fn log_in(name: Str) -> TestClient {
  as_user(name)
    .with_login(anonymous().post("/login", "name={name}&password={name}+password", :form))
}

// The body for a sun table of just `samples.noon`.
pub const noon_sun = `{"positions":[{"azimuth":180,"altitude":45,"minutes":60}]}`

// Only March's first hour casts a shadow beyond a block's footprint.
pub const seasons: List<Position> = [
  Position { ..noon, day: "March" },
  Position { azimuth: 180, altitude: 90, minutes: 60, day: "March" },
  Position { azimuth: 180, altitude: 90, minutes: 480, day: "June" },
]

pub fn sun_table(positions: List<Position>) -> Text {
  json.object().put("positions", positions).finish()
}

pub fn id_of(member: TestClient) -> Text { member.get("/me").text_at("id") }

// The body for a garden.
pub fn garden(
  owner: TestClient,
  plots: List<Plot> = [square],
  name: Str = "Lawn",
  allowance: Percent? = none,
  standards: List<Standard> = [],
) -> Text {
  var body = json.object().put("name", name).put("owner", id_of(owner)).put("plots", plots)
  if allowance is some(percent) { body = body.put("allowance", percent) }
  if standards.is_empty() { return body.finish() }

  var days = json.object()
  for standard in standards {
    target = json.object().put("minutes", standard.minutes).put("percent", standard.percent)
    days = days.object(standard.day, target)
  }

  body.object("standards", days).finish()
}

// The body for a garden of 10 by 10 meters, whose southwest corner is at (x, 0).
pub fn lawn(owner: TestClient, x: Int) -> Text { garden(owner, [Plot { ..square, x }]) }

// The body for a building or a project.
pub fn named(blocks: List<Block>) -> Text {
  json.object().put("name", "Mill House").put("blocks", blocks).finish()
}

// The body for a study or a revision.
pub fn design(blocks: List<Block>) -> Text { json.object().put("blocks", blocks).finish() }

// The body for a comment.
pub fn comment_on(garden_id: Str) -> Text {
  json.object().put("garden", garden_id).put("text", "Our beans!").finish()
}

// The body for a review.
pub fn advice(decision: Str, version: Int = 1) -> Text {
  body = json.object().put("version", version).put("decision", decision)
  body.put("reason", "See my notes.").finish()
}

// The body for a refusal.
pub fn refusal(version: Int = 1) -> Text {
  json.object().put("version", version).put("reason", "Too dark.").finish()
}

// What the panel sends for an exception. A field that's none is left out, and `some(none)` is null.
pub data NewException {
  version: Int = 1,
  reason: Text = "It's a school.",
  max_height: Length,
  max_percent_lost: Map<Text, Percent>,
  min_sunlit: Map<Text, Map<Text, Int>>? = none,
  lapses_at: Moment?? = none,
}

pub NewException is Json

// An exception to the first version of a project, which names one garden.
pub fn exception(max_height: Length, garden_id: Str, max_percent_lost: Percent) -> NewException {
  NewException { max_height, max_percent_lost: Map() }.with_share(garden_id, max_percent_lost)
}

pub fn NewException.with_share(take self, garden_id: Str, percent: Percent) -> NewException {
  @max_percent_lost[garden_id] = percent
  self
}

// Names a garden in `min_sunlit`, with the cells that have to stay sunlit on each of these days.
pub fn NewException.with_areas(take self, garden_id: Str, days: [(Str, Int)]) -> NewException {
  var gardens = @min_sunlit else Map()
  gardens[garden_id] = Map.of(days, ((name, cells)) => (Text(name), cells))
  NewException { ..self, min_sunlit: gardens }
}

pub fn NewException.body(self) -> Text { json.encode(self) }

// Posts something new, and returns its id.
pub fn create(client: TestClient, path: Str, body: Str) -> Text {
  reply = client.post(path, body)
  expect reply.status() == 201
  reply.text_at("id")
}

pub fn appoint(office: TestClient, member: TestClient, role: Str) {
  expect office.put("/members/{id_of(member)}/role", json.object().put("role", role).finish())
      .status()
    == 200
}

// Ann is an applicant, Rae is a reviewer and Pam is on the panel. Olga's lawn is at x = 0, and
// Pat's is at x = 20.
pub data District {
  office: TestClient,
  ann: TestClient,
  rae: TestClient,
  pam: TestClient,
  olga: TestClient,
  pat: TestClient,
  olgas_lawn: Text,
  pats_lawn: Text,
}

pub fn set_up_district() -> District {
  (office, olga, pat) = (log_in("office"), sign_up("olga"), sign_up("pat"))
  expect office.put("/sun", noon_sun).status() == 200
  (ann, rae, pam) = (sign_up("ann"), sign_up("rae"), sign_up("pam"))
  appoint(office, ann, "applicant")
  appoint(office, pam, "panel")
  appoint(office, rae, "reviewer")
  District {
    office,
    rae,
    pam,
    ann,
    olga,
    pat,
    olgas_lawn: create(office, "/gardens", lawn(olga, 0)),
    pats_lawn: create(office, "/gardens", lawn(pat, 20)),
  }
}

pub fn District.set_sun(self, positions: List<Position>) {
  expect @office.put("/sun", sun_table(positions)).status() == 200
}

pub fn District.save_garden(self, id: Str, body: Str) {
  expect @office.put("/gardens/{id}", body).status() == 200
}

// Has the office save Olga's lawn. Whatever isn't given is as it was at first.
pub fn District.save_lawn(
  self,
  owner: TestClient? = none,
  plots: List<Plot> = [square],
  name: Str = "Lawn",
  allowance: Percent? = none,
  standards: List<Standard> = [],
) {
  @save_garden(@olgas_lawn, garden(owner else @olga, plots, name, allowance, standards))
}

// Has Ann submit a project, and returns its path.
pub fn District.submit(self, blocks: List<Block>) -> Text {
  "/projects/{create(@ann, "/projects", named(blocks))}"
}

// Has Rae read the project and review it.
pub fn District.review(self, path: Str, decision: Str) -> Reply {
  @rae.post("{path}/review", advice(decision, @rae.get(path).int_at("version")))
}

// The same, once 21 days have passed. A session doesn't last for two periods, so Rae logs in again.
pub fn District.review_after_period(self, path: Str, decision: Str) -> Reply {
  move_clock(day * 21)
  District { ..self, rae: log_in("rae") }.review(path, decision)
}

// Submits a wall that passes, has it approved, and returns its path.
pub fn District.approved(self, height: Length) -> Text {
  path = @submit([wall(height)])
  expect @review(path, "recommend").text_at("status") == "approved"
  path
}

// Submits a wall beside Olga's lawn, has it sent to the panel, and returns its path.
pub fn District.before_panel(self, height: Length = 5) -> Text {
  path = @submit([wall(height)])
  expect @review_after_period(path, "recommend").text_at("status") == "before_panel"
  path
}

// Has Pam send an exception.
pub fn District.grant(self, path: Str, limits: NewException) -> Reply {
  @pam.post("{path}/exception", limits.body())
}

// The existing shade that a new study finds on Olga's lawn, in rows of 10 cells.
pub fn rows_in_shade() -> Int {
  log_in("ann").post("/studies", design([wall(10)])).int_at("losses.0.existing_shade") / 600
}

// A district, with the path of one of Ann's projects.
pub data Case { district: District, path: Text }

pub fn Case.shown(self) -> Reply { @district.ann.get(@path) }

pub fn Case.revise(self, blocks: List<Block>) -> Reply {
  @district.ann.post("{@path}/revisions", design(blocks))
}

pub fn Case.recommend(self) -> Reply { @district.review(@path, "recommend") }
