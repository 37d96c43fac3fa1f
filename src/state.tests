// These tests break each rule in `State.rules` on purpose. The routes never do, so nothing else
// would notice if a rule were weakened or removed.
import settings
import ./district { Percent, Standard }
import ./history { Comment, RevisedDrawing }
import ./losses { Loss }
import ./project { Design, Hearing }
import ./exception { Exception }
import ./samples { day, leaving, square, wall }
import ./study { Study }
import ./shapes { Block, Plot }
import ./standards { Finding }
import ./sun { Position }
import ./terms { Terms }

with settings.Given = settings.give(Terms { comment_period: 24h * 21, approval_term: 24h * 100 })

// Returns the name of the first rule that this user's edit to `before` breaks.
fn broken_rule(
  before: State,
  user_id: Str,
  now: Moment,
  role: Int = 0,
  make_edit: fn(edit State),
) -> Text? {
  var after = copy before, tx = saved_state.fake_tx(user_id, now, role)
  make_edit(edit after)
  saved_state.run_rules(before, after, edit tx)
  tx.broken_rule.map(rule => "{rule.text()}")
}

// Returns whether the rules let this user make this edit to `before`.
fn is_allowed(before: State, user_id: Str, role: Int, make_edit: fn(edit State)) -> Bool {
  broken_rule(before, user_id, Moment.epoch(), role, make_edit) is none
}

const noon = SunTable { positions: [samples.noon] }
const lawn = Garden { name: "Lawn", owner: "olga", plots: [square], allowance: 20 }

test "only the office changes the district, or gives roles" {
  role = each(0, office_role)
  table = each(0..4)
  allowed = is_allowed(State {}, "olga", role, state => match table {
    0 => state.sun.put(sun_key, noon)
    1 => state.gardens.put("lawn", lawn)
    2 => state.roles.put("olga", :panel)
    else => state.buildings.put("wall", Building { name: "Wall", blocks: [wall(5)] })
  })

  expect allowed == (role == office_role)
}

test "each change of a garden's owner is counted, and nothing else is" {
  (owner, handovers) = (each("olga", "bo"), each(0..=2))
  var before = State {}
  before.gardens.put("lawn", lawn)
  allowed = is_allowed(before, "office", office_role, state => {
    state.gardens.put("lawn", Garden { ..lawn, name: "Elm Lawn", owner, handovers })
  })

  expect allowed == (handovers == if owner == "olga" { 0 } else { 1 })
}

test "a standard's day is in the sun table with enough minutes, whichever of them changes" {
  (day_name, minutes) = (each("March", "May"), each(60, 61))
  table = SunTable { positions: [Position { ..noon.positions[0], day: "March" }] }
  garden = Garden { ..lawn, standards: [Standard { day: day_name, minutes, percent: 50 }] }
  var with_table = State {}, with_garden = State {}
  with_table.sun.put(sun_key, table)
  with_garden.gardens.put("lawn", garden)

  has_sun = day_name == "March" and minutes == 60
  expect is_allowed(with_table, "office", office_role, state => state.gardens.put("lawn", garden))
    == has_sun
  expect is_allowed(with_garden, "office", office_role, state => state.sun.put(sun_key, table))
    == has_sun
}

fn design(block: Block) -> Design {
  Design { blocks: [block], study: Study { losses: [], suggested_height: block.height } }
}

fn State.save(edit self, id: Str, project: Project) {
  @save_project(saved_state.fake_tx("", Moment.epoch()), id, project, :withdrawn)
}

fn project_of(applicant: Str) -> Project {
  Project.submit("Mill House", applicant, design(wall(5)), Moment.epoch())
}

fn with_ann_admitted() -> State {
  var state = State {}
  state.roles.put("ann", :applicant)
  state
}

test "a plain member can't add a project, or add to the history of anyone else's" {
  (role, rank) = (each(Role.all), each(0, office_role))
  var before = with_anns_project()
  before.roles.put("bo", role)
  (id, applicant) = each(("barn", "bo"), ("mill", "ann"))
  expect is_allowed(before, "bo", rank, state => state.save(id, project_of(applicant)))
    == (role != :member or rank == office_role)
}

fn with_anns_project() -> State {
  var state = State {}
  state.save("mill", project_of("ann"))
  state
}

test "a project stays its applicant's, and only they change its design" {
  var revised = project_of("ann")
  revised.revise(design(wall(9)), Moment.epoch())
  expect is_allowed(with_anns_project(), "ann", 0, state => state.save("mill", revised))
  expect not is_allowed(with_anns_project(), "bo", 0, state => state.save("mill", revised))
  expect not is_allowed(with_anns_project(), "bo", 0, state => state.save("mill", project_of("bo")))
  expect not is_allowed(State {}, "bo", office_role, state => state.save("mill", project_of("ann")))
}

test "every change to a project is added to its history, for good" {
  expect not is_allowed(
    with_ann_admitted(),
    "ann",
    0,
    state => state.projects.put("mill", project_of("ann")),
  )
  expect not is_allowed(with_anns_project(), "ann", 0, state => state.history.remove(("mill", 0)))
}

test "an applicant has at most 1,000 projects" {
  count = each(1_000, 1_001)
  allowed = is_allowed(
    with_ann_admitted(),
    "ann",
    0,
    state => for i in 0..count { state.save("{i}", project_of("ann")) },
  )
  expect allowed == (count == 1_000)
}

test "only a reviewer or the panel approves a project" {
  var before = with_anns_project(), approved = project_of("ann")
  before.roles.put("rae", :reviewer)
  before.roles.put("ann", each(:member, :applicant))
  now = Moment.epoch()
  approved.recommend(hearing("rae", approved, now), day(100))
  expect is_allowed(before, "rae", 0, state => state.save("mill", approved))
  expect broken_by(before, "ann", now, approved) == unfair
}

// A wall that takes this share of Olga's sunlight.
fn shading(percent: Int, standards: List<Finding> = []) -> Design {
  loss = Loss { ..samples.loss("olga", percent), garden: "lawn", standards }
  Design { blocks: [wall(5)], study: Study { losses: [loss], suggested_height: none } }
}

const lawns_plots: PlotsByGarden = Map.of_pairs([("lawn", lawn.plots)])

fn hearing(member: Str, project: Project, now: Moment) -> Hearing {
  Hearing { member, version: project.version, study: project.design.study, plots: lawns_plots, now }
}

// A district with Olga's lawn and this project, in which each of `members` has `role`.
fn district_with(project: Project, members: [Str] = [], role: Role = :member) -> State {
  var state = State {}
  state.gardens.put("lawn", lawn)
  state.save("mill", project)
  for member in members { state.roles.put(member, role) }
  state
}

// The rule that a member breaks by saving `project` in the place of the one in `before`.
fn broken_by(before: State, member: Str, now: Moment, project: Project) -> Text? {
  broken_rule(before, member, now, make_edit: state => state.save("mill", project))
}

const unfair = "a project is only decided at a fair hearing"

test "only a reviewer with no stake returns a design, once every period has closed" {
  submitted = Project.submit("Mill House", "ann", shading(50), day(21))
  var returned = copy submitted
  returned.return_to_applicant(hearing("rae", submitted, day(21)))

  before = district_with(submitted, ["rae", "ann", "olga"], :reviewer)
  expect broken_by(before, "rae", day(21), returned) is none
  expect broken_by(before, "rae", day(21) - 1ms, returned) == unfair
  expect broken_by(before, each("ann", "olga", "bo"), day(21), returned) == unfair
  expect broken_by(district_with(submitted, ["rae"], :panel), "rae", day(21), returned) == unfair
}

test "only the panel grants an exception, on someone else's recommendation" {
  submitted = Project.submit("Mill House", "ann", shading(50), day(21))
  var recommended = copy submitted
  recommended.recommend(hearing("rae", submitted, day(21)), day(500))
  reviewers = district_with(submitted, ["rae", "bo"], :reviewer)
  expect broken_by(reviewers, "rae", day(21), recommended) is none
  expect broken_by(reviewers, "bo", day(21), recommended) == unfair

  var granted = copy recommended
  limits = Map.of_pairs([(Text("lawn"), Percent(50))])
  granted.grant(
    hearing("pam", recommended, day(21)),
    Exception {
      max_height: each(4, 5),
      max_percent_lost: limits,
      lapses_at: day(121),
      plots: lawns_plots,
    },
    latest: day(121),
  )

  panel = district_with(recommended, ["pam", "rae"], :panel)
  expect broken_by(panel, "pam", day(21), granted) is none
  expect broken_by(panel, "rae", day(21), granted) == unfair
  expect broken_by(district_with(recommended, ["pam"], :reviewer), "pam", day(21), granted)
    == unfair
  expect broken_by(district_with(submitted, ["pam"], :panel), "pam", day(21), granted) == unfair
  expect broken_by(reviewers, "rae", day(21), granted) == unfair

  // The panel doesn't do a reviewer's part either.
  var returned = copy submitted
  returned.return_to_applicant(hearing("pam", submitted, day(21)))
  expect broken_by(panel, "pam", day(21), returned) == unfair

  // An exception can't come with a revision.
  if granted.stage is :over_limits {
    granted.revise(shading(50), day(42))
    expect broken_by(panel, "ann", day(21), granted) == unfair
  }
}

test "an exception is granted for its study's gardens and one term, but an older one stands" {
  lapses_at = each(day(121), day(121) + 1ms)
  var recommended = Project.submit("Mill House", "ann", shading(50), day(21))
  recommended.recommend(hearing("rae", recommended, day(21)), day(121))

  var granted = copy recommended
  limits = Map.of_pairs([(Text("lawn"), Percent(50))])
  exception = Exception { max_height: 4, max_percent_lost: limits, lapses_at, plots: lawns_plots }
  granted.grant(hearing("pam", recommended, day(21)), exception, latest: lapses_at)
  expect broken_by(district_with(recommended, ["pam"], :panel), "pam", day(21), granted)
    == if lapses_at == day(121) {
      none
    } else {
      some("an exception is for its study's gardens, and one term")
    }

  // This revision's study doesn't list the lawn, so the exception can be kept but not granted.
  var revised = copy granted
  revised.revise(design(wall(5)), day(42))
  expect broken_by(district_with(granted), "ann", day(21), revised) is none
  expect not procedure.limits_exception(recommended, revised, lapses_at)
}

test "an exception keeps its gardens' plots, and approves nothing once they've been redrawn" {
  off_plots = "an exception applies only to the plots that it's for"
  var recommended = Project.submit("Mill House", "ann", shading(50), day(21))
  recommended.recommend(hearing("rae", recommended, day(21)), day(121))
  limits = Map.of_pairs([(Text("lawn"), Percent(40))])
  plots = each(lawns_plots, Map())
  var granted = copy recommended
  granted.grant(
    hearing("pam", recommended, day(21)),
    Exception { max_height: 5, max_percent_lost: limits, lapses_at: day(121), plots },
    latest: day(121),
  )
  expect broken_by(district_with(recommended, ["pam"], :panel), "pam", day(21), granted)
    == if plots.is_empty() { some(off_plots) } else { none }

  // One that has no plots is from before they were kept, and stands.
  granted.revise(shading(40), day(42))
  var approved = copy granted, before = district_with(granted, ["rae"], :reviewer)
  approved.recommend(hearing("rae", granted, day(21)), day(121))
  expect approved.stage is :approved(_) and broken_by(before, "rae", day(21), approved) is none
  before.gardens.put("lawn", Garden { ..lawn, plots: [Plot { ..lawn.plots[0], width: 100 }] })
  expect broken_by(before, "rae", day(21), approved)
    == if plots.is_empty() { none } else { some(off_plots) }
}

const cut_short = "no comment period is cut short"
const too_short = "a comment period opens for the office's full term"
const not_asked = "an owner who's newly affected gets a comment period"

test "a period that opens is of the length that the office has set" {
  now = each(day(0), day(0) + 1ms)
  expected: Text? = if now == day(0) { none } else { too_short }
  submitted = Project.submit("Mill House", "ann", shading(50), day(21))
  expect broken_by(with_ann_admitted(), "ann", now, submitted) == expected

  // A garden that was affected already is asked again about a significant loss.
  slight = Project.submit("Mill House", "ann", shading(1), day(21))
  expect broken_by(district_with(slight), "ann", now, submitted) == expected
}

test "a newly affected garden can't go without a period, and a period can't be cut short" {
  slight = Project.submit("Mill House", "ann", shading(1), day(21))
  expect broken_by(with_anns_project(), "ann", day(0), slight) == not_asked

  var hidden = shading(1)
  hidden.study = Study { ..hidden.study, losses: [Loss { ..hidden.study.losses[0], new_shade: 0 }] }
  in_shade = district_with(Project.submit("Mill House", "ann", hidden, day(21)))
  expect broken_by(in_shade, "ann", day(0), slight) == not_asked

  var revised = project_of("ann")
  revised.revise(shading(1), day(21))
  expect broken_by(with_anns_project(), "ann", day(0), revised) is none
  expect broken_by(district_with(revised), "ann", day(0), slight) == cut_short

  long = district_with(Project.submit("Mill House", "ann", shading(50), day(22)))
  expect broken_by(long, "ann", day(0), revised) == cut_short
}

test "a new or a worse breach can't go without a period" {
  worse = Project.submit("Mill House", "ann", shading(50, [leaving(40, 45)]), day(21))
  var better = copy worse
  expect better.reassess(
    each(
      shading(50),
      shading(50, [leaving(41, 45)]),
      shading(50, [leaving(40, 46)]),
      shading(50, [leaving(41, 46)]),
    ).study,
    day(22),
  )
  expect better.periods == worse.periods

  expect broken_by(district_with(better), "ann", day(1), worse) == not_asked
  expect broken_by(district_with(worse), "ann", day(1), better) is none
}

test "not even a minor revision reaches a new garden without a period" {
  slight = Project.submit("Mill House", "ann", shading(1), day(21))
  var adjusted = copy slight
  adjusted.revise(shading(2), day(21))
  expect adjusted.is_minor() and adjusted.periods.is_empty()
  expect broken_by(district_with(slight), "ann", day(0), adjusted) is none
  expect broken_by(with_anns_project(), "ann", day(0), adjusted) == not_asked
}

// Ann's project, after revisions to these heights. Its first design is 5 m tall.
fn revised_to(heights: [shapes.Length]) -> Project {
  var project = project_of("ann")
  for height in heights { project.revise(design(wall(height)), day(21)) }
  project
}

test "a revision is minor just if it's near the base design" {
  off_base = "a revision is minor just if it's near the base design"
  before = district_with(revised_to([5.4]))
  expect broken_by(before, "ann", day(0), revised_to([5.4, each(5.5, 5.8)])) is none

  // These make 5.8 m minor, 5.5 m a base design, and a change of height no revision.
  expect broken_by(before, "ann", day(0), revised_to([6, 5.8])) == off_base
  expect broken_by(before, "ann", day(0), revised_to([9, 5.5])) == off_base
  expect broken_by(before, "ann", day(0), revised_to([5.3])) == off_base
}

test "the history says truly which revisions were minor" {
  (height, minor): (shapes.Length, Bool) = (each(5.5, 6), each(true, false))
  revised = revised_to([height])
  allowed = is_allowed(with_anns_project(), "ann", 0, state => {
    action = Action.revised(RevisedDrawing { blocks: revised.design.blocks, minor })
    state.save_project(saved_state.fake_tx("ann", day(0)), "mill", revised, action)
  })

  expect allowed == (minor == (height == 5.5))
}

const out_of_term = "an approval stands for its term, and no longer"

fn approved_until(lapses_at: Moment) -> Project {
  var project = project_of("ann")
  project.recommend(hearing("rae", project, day(0)), lapses_at)
  project
}

test "an approval is for the term that the office has set, and can't be changed later" {
  other = approved_until(day(100) + each(-1ms, 1ms))
  before = district_with(project_of("ann"), ["rae"], :reviewer)
  expect broken_by(before, "rae", day(0), other) == out_of_term
  expect broken_by(district_with(other), "ann", day(0), project_of("ann")) == out_of_term
}

test "only a live approval is built, and it leaves a building of the same blocks" {
  approved = approved_until(day(100))
  var built = copy approved
  built.complete(day(0))

  (was, now, height) =
    (each(approved, project_of("ann")), each(day(100) - 1ms, day(100)), each(0, 4, 5))
  broken = broken_rule(district_with(was), "office", now, office_role, state => {
    state.save("mill", built)
    if shapes.Length.of(shapes.Meters.units(height * 100)) is some(tall) {
      state.buildings.put("mill", Building { name: "Mill House", blocks: [wall(tall)] })
    }
  })

  is_valid = was.stage is :approved(_) and now < day(100) and height == 5
  expect broken == if is_valid { none } else { some(out_of_term) }
}

test "only its applicant withdraws a project, and that's final" {
  was = each(project_of("ann"), approved_until(day(100)))
  var withdrawn = copy was
  withdrawn.withdraw(day(0))
  expect broken_by(district_with(was), "ann", day(0), withdrawn) is none
  expect broken_by(district_with(was), "bo", day(0), withdrawn) == out_of_term
  expect broken_by(district_with(withdrawn), "ann", day(0), project_of("ann")) == out_of_term
}

test "only a garden's present owner comments, under their own name, in a period of their own" {
  (member, author, owner) = (each("olga", "bo"), each("olga", "bo"), each("olga", "bo"))
  (handovers, now) = (each(0, 2), each(day(21) - 1ms, day(21)))
  project = Project.submit("Mill House", "ann", shading(50), day(21))
  var before = district_with(project)
  before.gardens.put("lawn", Garden { ..lawn, owner, handovers })

  broken = broken_rule(before, member, now, make_edit: state => {
    comment = Comment { garden: "lawn", text: "Our beans!" }
    state.save_project(saved_state.fake_tx(author, now), "mill", project, :commented(comment))
  })

  expect (broken is none)
    == ((member, author, owner) == ("olga", "olga", "olga") and handovers == 0 and now < day(21))
}

// The proof of `State.site` takes the store's word for how an index orders its keys.
test "an approval stands until the microsecond that it lapses, however far off that is" {
  lapses_at = Moment.epoch() + each(-1h, 1h, 1h + 500us, 24h * 365 * 8_000)
  var state = State {}, approved = project_of("ann")
  approved.recommend(hearing("rae", approved, Moment.epoch()), lapses_at)
  state.sun.put(sun_key, noon)
  state.save("mill", approved)
  expect state.site(lapses_at - 1us).approved == [wall(5)]
  expect state.site(lapses_at).approved == []
}

test "an exception is granted only for standards that its study shows" {
  var recommended = Project.submit("Mill House", "ann", shading(50, [leaving(40, 40)]), day(21))
  recommended.recommend(hearing("rae", recommended, day(21)), day(121))
  var exception = Exception { max_height: 4, max_percent_lost: Map(), lapses_at: day(121) }
  exception.max_percent_lost["lawn"] = 50
  exception.min_sunlit["lawn"] = Map.of_pairs([("March", 40)])
  var granted = copy recommended
  granted.grant(hearing("pam", recommended, day(21)), exception, latest: day(121))
  expect procedure.limits_exception(recommended, granted, day(121))

  // This revision's study lists the lawn, with no standard.
  granted.revise(shading(50), day(42))
  expect not procedure.limits_exception(recommended, granted, day(121))
}
