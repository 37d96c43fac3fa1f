// Takes the real server and the model in office_model.tests through the same steps. The proofs say
// what the routes never do, and this shows that they do what they're asked.
import json
import server/scenarios { Reply, TestClient, kill, move_clock, start }
import ./district { Percent }
import ./main
import ./office_model {
  Lawn, Layout, Limits, Office, Owner, Quarters, Refused, Rows, Standard, Walls,
}
import ./samples { square, wall }
import ./scenes {
  District, NewException, comment_on, design, lawn, named, refusal, set_up_district,
}
import ./shapes { Block, Meters, Plot }
import ./sun { Position }

with scenarios

type Kind =
  | submit
  | revise
  | adjust
  | reassess
  | send_back
  | recommend
  | grant
  | refuse
  | complete
  | withdraw
  | comment
  | hand_over
  | lend
  | set_standard
  | redraw
  | touch_up
  | pass_time
  | crash

type Hours = Int where 1 <= it <= 4

// In quarters of a meter.
type Nudge = Int where -3 <= it <= 3

// A standard, by the rows that it lets be dark.
data Wish { dark_rows: Rows, is_for_whole_hour: Bool }

// The lawns whose standards an exception names.
type Named = breached | with_standards | one_lawn

// Each kind uses the fields that it needs. Steps taken at random seldom get a project far, so one
// that `follows_on` is whatever its project is waiting for.
data Step {
  kind: Kind,
  follows_on: Bool,
  is_for_latest: Bool,
  walls: Walls,
  nudges: [Nudge; 2],
  is_slight: Bool,  // A revision that follows on only adjusts the walls.
  lawn: Lawn,
  owner: Owner,
  max_height: Rows,
  max_tenths_lost: Rows,
  names_both_lawns: Bool,  // and not just those in the study
  sunlit_lawns: Named,
  max_dark_rows: Rows,
  lapses_in: Hours?,
  wish: Wish?,
  layout: Layout,
}

fn next_for(office: Office, at: Int, is_slight: Bool) -> Kind {
  match office.plans[at].shown_status(office.hour) {
    "commenting" | "approved" => :pass_time
    "in_review" | "before_panel" if office.is_outdated(at) => :reassess
    "in_review" => :recommend
    "before_panel" => :grant
    "returned" | "over_limits" => if is_slight { :adjust } else { :revise }
    else => :submit
  }
}

// A design needs a block, so each has a shed that's far from both lawns.
fn blocks(walls: Walls) -> List<Block> {
  var all: List<Block> = [wall(1, x: 500)]
  for at, height in walls {
    if height > 0 { all.push(wall(Meters.units(25 * height), x: 20 * at)) }
  }

  all
}

type Trial { district: District, office: Office = Office {}, paths: List<Text> = [] }

fn Trial.client(self, owner: Owner) -> TestClient {
  if owner is :olga { @district.olga } else { @district.pat }
}

fn Trial.garden(self, at: Lawn) -> Text {
  if at == 0 { @district.olgas_lawn } else { @district.pats_lawn }
}

fn Trial.submit(edit self, walls: Walls) {
  @paths.push(@district.submit(blocks(walls)))
  @office.submit(walls)
}

// Sends the server a lawn as the model has it. Under a new name, its plots are in another order.
fn Trial.send_lawn(self, at: Lawn, name: Str = "Lawn") {
  whole = Plot { ..square, x: 20 * at }
  var plots: List<Plot> = match @office.layouts[at] {
    :whole => [whole]
    :halved => [Plot { ..whole, depth: 5 }, Plot { ..whole, y: 5, depth: 5 }]
  }

  if name != "Lawn" { plots.reverse() }
  var standards = List<district.Standard>()
  if @office.standards[at] is some(standard) {
    percent = Percent.units(1_000 * standard.rows)
    standards.push(district.Standard { day: "March", minutes: standard.minutes, percent })
  }

  owner = @client(@office.tenures[at].owner)
  @district.save_garden(@garden(at), scenes.garden(owner, plots, name, standards: standards))
}

fn Trial.hand_over(edit self, at: Lawn, owner: Owner) {
  @office.hand_over(at, owner)
  @send_lawn(at)
}

fn Trial.set_standard(edit self, at: Lawn, wish: Wish?) {
  @office.standards[at] = wish.map(it => Standard {
    minutes: if it.is_for_whole_hour { 60 } else { 1 },
    rows: 10 - it.dark_rows,
  })

  @send_lawn(at)
}

const noon = Position { ..samples.noon, day: "March" }

// The office changes the district in ways that leave every figure as it was, so the model does
// nothing.
fn Trial.touch_up(self, step: Step) {
  (office, owner) = (@district.office, @client(@office.tenures[step.lawn].owner))
  @send_lawn(step.lawn, name: "Lawn {step.max_height}")
  @district.set_sun(List.filled(2, Position { ..noon, minutes: 30 }))
  _ = scenes.create(office, "/gardens", lawn(owner, 900))
  _ = scenes.create(office, "/buildings", named([wall(1, x: 900)]))
}

// The server has to accept just what the model does, and refuse the rest for the same reason.
fn expect_same(reply: Reply, in_model: fn() fails Refused) {
  in_model() catch refused {
    expect reply.text_at("error") == refused.code
    return
  }

  expect reply.status() == 200
}

fn Trial.revise(edit self, at: Int, walls: Walls) {
  reply = @district.ann.post("{@paths[at]}/revisions", design(blocks(walls)))
  expect_same(reply, () => @office.revise(at, walls))
}

// It neither adds a wall nor takes one away.
fn nudged(height: Quarters, by: Nudge) -> Quarters {
  if height == 0 { 0 } else { (height + by).clamp(1, 24) }
}

fn Trial.take_step(edit self, step: Step) {
  at = if step.is_for_latest { @paths.size - 1 } else { @paths.size - 2 }
  (path, district) = (@paths[at], @district)
  version = district.pam.get(path).int_at("version")
  match if step.follows_on { next_for(@office, at, step.is_slight) } else { step.kind } {
    :submit => @submit(step.walls)
    :revise => @revise(at, step.walls)
    :adjust => {
      walls = @office.plans[at].walls
      @revise(at, [nudged(walls[0], step.nudges[0]), nudged(walls[1], step.nudges[1])])
    }
    :reassess =>
      expect_same(district.ann.post("{path}/reassessment", ""), () => @office.reassess(at))
    :send_back => expect_same(district.review(path, "return"), () => @office.send_back(at))
    :recommend => expect_same(district.review(path, "recommend"), () => @office.recommend(at))
    :grant => {
      losses = @office.plans[at].losses
      limits = Limits {
        height: step.max_height + 3,
        lawns: if step.names_both_lawns { [0, 1] } else { losses.map(loss => loss.lawn) },
        percent: 10 * step.max_tenths_lost + 30,
        sunlit_lawns: match step.sunlit_lawns {
          :breached => losses.filter(loss => loss.is_breach()).map(loss => loss.lawn)
          :with_standards => losses.filter(loss => loss.standard is not none).map(loss => loss.lawn)
          :one_lawn => [step.lawn]
        },
        rows: 10 - step.max_dark_rows,
        lapses: @office.hour + (step.lapses_in else 3),
        layouts: @office.layouts,
      }

      now = Moment.from_ms(Clock.now().ms())  // A change is timed to the millisecond.
      march = Map.of_pairs([(Text("March"), 10 * limits.rows)])
      percent = Percent.units(100 * limits.percent)
      sent = NewException {
        version,
        max_height: Meters.units(100 * limits.height),
        max_percent_lost: Map.of(limits.lawns, named => (@garden(named), percent)),
        min_sunlit: Map.of(limits.sunlit_lawns, named => (@garden(named), march)),
        lapses_at: some(step.lapses_in.map(hours => now + 1h * hours)),
      }

      expect_same(district.grant(path, sent), () => @office.grant(at, limits))
    }
    :refuse =>
      expect_same(district.pam.post("{path}/refusal", refusal(version)), () => @office.refuse(at))
    :complete =>
      expect_same(district.office.post("{path}/completion", ""), () => @office.complete(at))
    :withdraw => expect_same(district.ann.post("{path}/withdrawal", ""), () => @office.withdraw(at))
    :comment => expect_same(
      @client(step.owner).post("{path}/comments", comment_on(@garden(step.lawn))),
      () => @office.comment(at, step.lawn, step.owner),
    )
    :hand_over => @hand_over(step.lawn, step.owner)
    :lend => {
      lender = @office.tenures[step.lawn].owner
      @hand_over(step.lawn, step.owner)
      @hand_over(step.lawn, lender)
    }
    :set_standard => @set_standard(step.lawn, step.wish)
    :redraw => {
      @office.layouts[step.lawn] = step.layout
      @send_lawn(step.lawn)
    }
    :touch_up => @touch_up(step)
    :pass_time => {
      move_clock(1h)
      @office.hour += 1
    }
    :crash => {
      kill()
      start([])
    }
  }
}

fn expect_losses(reply: Reply, at: Str, losses: [office_model.Loss]) {
  expect reply.int_at("{at}.size") == losses.size
  for i, loss in losses {
    expect reply.int_at("{at}.{i}.existing_shade") == 600 * loss.beside_all.dark
    expect reply.int_at("{at}.{i}.new_shade") == 600 * loss.beside_all.taken
    expect reply.json_at("{at}.{i}.percent_lost") == "{Percent.units(loss.beside_all.share())}"
    expect reply.json_at("{at}.{i}.percent_lost_alone") == "{Percent.units(loss.alone.share())}"
    for name in ["sunlight_before", "new_shade", "percent_lost", "percent_lost_alone"] {
      expect reply.json_at("{at}.{i}.days.March.{name}") == reply.json_at("{at}.{i}.{name}")
    }

    expect reply.json_at("{at}.{i}.standards") == shown_standards(loss)
  }
}

fn shown_standards(loss: office_model.Loss) -> Text {
  standard = loss.standard else return `{}`
  finding = json.object()
    .put("minutes", standard.minutes)
    .put("percent", Percent.units(1_000 * standard.rows))
    .put("needed", 10 * standard.rows)
    .put("before", 10 * loss.beside_all.before())
    .put("after", 10 * loss.beside_all.after())
    .put("before_alone", 10 * loss.alone.before())
    .put("after_alone", 10 * loss.alone.after())
    .put("breached", loss.is_breach())
  json.object().object("March", finding).finish()
}

fn Trial.compare(self) {
  for at in @paths.size - 2..@paths.size {
    (shown, plan) = (@district.ann.get(@paths[at]), @office.plans[at])
    expect shown.text_at("status") == plan.shown_status(@office.hour)
    expect shown.json_at("blocks") == json.encode(blocks(plan.walls))
    expect shown.json_at("minor") == "{plan.base != plan.revision}"
    expect_losses(shown, "study.losses", plan.losses)

    periods = plan.periods.filter_map(slot => slot)
    expect shown.int_at("comment_periods.size") == periods.size
    for i in 0..periods.size {
      garden = shown.text_at("comment_periods.{i}.garden")
      expect periods.first_where(period => @garden(period.about.lawn) == garden)?.revision
        == shown.int_at("comment_periods.{i}.revision")
    }
  }

  tallest = @district.ann.post("/studies", design(blocks([24, 24])))
  expect_losses(tallest, "losses", @office.losses([24, 24]))

  for owner in Owner.all {
    notices = @client(owner).get("/notices")
    for at, path in @paths {
      expect notices.contains(path.trim_prefix("/projects/"))
        == (@office.may_comment(at, 0, owner) or @office.may_comment(at, 1, owner))
    }
  }
}

fn expect_agreement(wishes: [Wish?; 2], first: Walls, second: Walls, steps: [Step]) {
  settings = [
    "OFFICE_NAME=office",
    "OFFICE_PASSWORD=office password",
    "COMMENT_PERIOD=1h",
    "APPROVAL_TERM=3h",
  ]
  scenarios.run(main.main, settings: settings, () => {
    var trial = Trial { district: set_up_district() }
    trial.district.set_sun([noon])
    for at, wish in wishes { trial.set_standard(at, wish) }
    trial.submit(first)
    trial.submit(second)
    for step in steps {
      trial.take_step(step)
      trial.compare()
    }
  })
}

test "the server agrees with a plain model of the review" (
  wishes: [Wish?; 2],
  first: Walls,
  second: Walls,
  steps: [Step; 30],
) {
  set_time_limit(120s)
  expect_agreement(wishes, first, second, steps)
}

test "the server and the model both run out of comments, even across a minor revision" {
  comment = Step {
    kind: :comment,
    follows_on: false,
    is_for_latest: false,
    walls: [0, 0],
    nudges: [0, 0],
    is_slight: false,
    lawn: 1,
    owner: :pat,
    max_height: 0,
    max_tenths_lost: 0,
    names_both_lawns: false,
    sunlit_lawns: :breached,
    max_dark_rows: 0,
    lapses_in: none,
    wish: none,
    layout: :whole,
  }

  var steps = List.filled(21, comment)
  steps.insert(10, Step { ..comment, kind: :adjust })
  expect_agreement([none, none], [0, 10], [0, 0], steps)
}
