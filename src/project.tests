import bytes
import codec
import ./district { Cells, Percent, Standard }
import ./losses { Loss }
import ./samples { day, half_in_march, leaving, loss }
import ./shapes { Block, Length, Plot }
import ./standards { Finding, Sunlit }
import ./history

const period_length = 21 * 24h

const olgas_first = Tenure { owner: "olga", handovers: 0 }
const olgas_second = Tenure { owner: "olga", handovers: 2 }
const pats_first = Tenure { owner: "pat", handovers: 0 }

fn design(losses: List<Loss>, height: Length = 10) -> Design {
  Design {
    blocks: [Block { x: 0, y: 0, width: 1, depth: 1, height }],
    study: Study { losses, suggested_height: none },
  }
}

fn submitted(losses: List<Loss>) -> Project {
  Project.submit("Mill House", "ann", design(losses), day(0) + period_length)
}

// The block is a meter from where it was, so it's not a minor revision.
fn Project.redesigned(self, losses: List<Loss>, height: Length = 10) -> Design {
  var moved = design(losses, height)
  moved.blocks[0].x = @design.blocks[0].x + 1
  moved
}

fn Project.revise_on(edit self, number: Int, losses: List<Loss>, height: Length = 10) {
  @revise(@redesigned(losses, height), day(number) + period_length)
}

// Makes a minor revision.
fn Project.adjust_on(edit self, number: Int, losses: List<Loss>) {
  @revise(Design { ..design(losses), blocks: @design.blocks }, day(number) + period_length)
  expect @is_minor()
}

// The owners whose periods are open on that day.
fn Project.commenters(self, number: Int) -> List<Text> {
  @periods.values().filter(period => period.is_open(day(number))).map(period => period.owner)
}

test "small losses open no period, and one significant loss opens one for every affected owner" {
  expect submitted([loss("olga", 20), loss("pat", 1)]).commenters(0) == []
  project = submitted([loss("olga", 21), loss("pat", 1)])
  expect project.commenters(20) == ["olga", "pat"]
  expect project.commenters(21) == []
}

test "a revision that reaches a new garden opens a period, however little it takes" {
  var project = submitted([loss("olga", 5)])
  project.revise_on(30, [loss("olga", 6), loss("pat", 1)])
  expect project.commenters(50) == ["pat"]
}

test "a revision that comes back to a garden that the last one spared opens a period" {
  var project = submitted([loss("olga", 50)])
  project.revise_on(30, [])
  project.revise_on(31, [loss("olga", 1)])
  expect project.commenters(51) == ["olga"]
}

test "new shade where there was none opens a period, and a loss in an approval's shade doesn't" {
  hidden = Loss { ..loss("olga", 5), new_shade: 0 }
  var project = submitted([hidden])
  project.revise_on(1, [Loss { ..hidden, percent_lost_alone: 20 }])
  expect project.commenters(1) == []
  expect project.reassess(design([loss("olga", 1)]).study, day(22))
  expect project.commenters(21) == ["olga"]
}

test "a second revision doesn't end the period that the first one opened" {
  var project = submitted([])
  project.revise_on(1, [loss("pat", 1)])
  project.revise_on(2, each([], [loss("pat", 1)]))
  expect project.commenters(21) == ["pat"] and project.commenters(22) == []
}

test "each new base design with a significant loss is commented on afresh" {
  var project = submitted([loss("olga", 50)])
  project.revise_on(30, [loss("olga", 40)])
  expect project.commenters(50) == ["olga"]
}

test "a period isn't cut short when the office shortens new ones" {
  var project = submitted([loss("olga", 50)])
  project.revise(project.redesigned([loss("olga", 40)]), day(2))
  expect project.commenters(20) == ["olga"]
}

test "only the owner comments, in time, and not without end" {
  var project = submitted([loss("olga", 50)])
  expect project.count_comment("olga's lawn", pats_first, day(1)) fails :no_comment_period
  expect project.count_comment("pat's lawn", pats_first, day(1)) fails :no_comment_period
  expect project.count_comment("olga's lawn", olgas_first, day(21)) fails :no_comment_period
  expect project.count_comment("olga's lawn", olgas_second, day(1)) fails :no_comment_period
  for _ in 0..20 {
    project.count_comment("olga's lawn", olgas_first, day(21) - 1ms)
  }

  expect project.count_comment("olga's lawn", olgas_first, day(1)) fails :too_many_comments
}

test "a project has at most 100 revisions, and none once it's withdrawn" {
  var project = submitted([])
  for _ in 2..=100 { project.revise_on(1, []) }
  expect project.revise_on(1, []) fails :too_many_revisions
  project.withdraw(day(1))
  expect project.revise_on(1, []) fails :wrong_stage
}

// A hearing on that day, in a district that hasn't changed.
fn Project.heard_by(self, member: Str, number: Int) -> Hearing {
  Hearing { member, version: @version, study: @design.study, plots: Map(), now: day(number) }
}

fn Project.recommend_on(edit self, number: Int) {
  @recommend(@heard_by("rae", number), lapses_at: day(number + 100))
}

test "a recommendation approves a design that passes, until the approval lapses" {
  var project = submitted([loss("olga", 20)])
  expect not project.has_live_approval(day(0))
  project.recommend_on(0)
  expect project.has_live_approval(day(100) - 1ms) and not project.has_live_approval(day(100))
  expect project.revise_on(1, []) fails :wrong_stage
  expect project.complete(day(100)) fails :wrong_stage

  project.complete(day(99))
  expect project.withdraw(day(99)) fails :wrong_stage
}

test "a significant loss waits for comments, and then goes to the panel" {
  var project = submitted([loss("olga", 21)])
  expect project.recommend_on(20) fails :comments_open
  expect project.return_to_applicant(project.heard_by("rae", 20)) fails :comments_open
  project.recommend_on(21)
  expect project.stage == :before_panel("rae")
}

test "a returned design is reviewed again only once it's revised" {
  var project = submitted([])
  project.return_to_applicant(project.heard_by("rae", 0))
  expect project.recommend_on(0) fails :wrong_stage
  expect project.reassess(design([loss("olga", 1)]).study, day(21)) fails :wrong_stage
  project.revise_on(1, [])
  project.recommend_on(1)
}

test "neither the applicant nor an affected owner decides" {
  var project = submitted([loss("olga", 1)])
  expect project.recommend(project.heard_by(each("ann", "olga"), 0), day(9)) fails :has_interest
}

test "a reviewer can't approve a revision that they haven't read" {
  var project = submitted([])
  hearing = project.heard_by("rae", 0)
  project.revise_on(0, [], height: 900)
  expect project.recommend(hearing, day(9)) fails :wrong_version
}

test "an owner is asked again if a new study shows a larger share, and not for a smaller one" {
  var project = submitted([loss("olga", 50), loss("pat", 5)])
  project.recommend_on(21)
  expect not project.reassess(project.design.study, day(50))
  expect project.stage is :before_panel(_)

  expect project.reassess(design([loss("olga", 40), loss("pat", 6)]).study, day(50))
  expect project.stage == :submitted and project.commenters(49) == ["pat"]
}

test "a garden's new owner gets a period of their own" {
  var project = submitted([loss("olga", 50)])
  expect project.reassess(design([Loss { ..loss("olga", 50), owner: "pat" }]).study, day(50))
  expect project.commenters(49) == ["pat"]
}

test "an owner who has their garden back gets a new period, however little the design takes" {
  first = loss("olga", each(1, 50))
  var project = submitted([first])
  again = project.redesigned([Loss { ..first, handovers: 2 }])
  if each(true, false) {
    project.revise(again, day(50))
  } else {
    expect project.reassess(again.study, day(50))
  }

  project.count_comment("olga's lawn", olgas_second, day(49))
}

fn olgas_loss(found: List<Finding>) -> Loss { Loss { ..loss("olga", 50), standards: found } }

test "an owner is asked again about a new or a worse breach, and their neighbor isn't" {
  dark_before = Finding { ..leaving(40, 45), before: Sunlit { with_approvals: 40, alone: 45 } }
  june = Standard { ..half_in_march, day: "June" }
  cases: List<(Finding, List<Finding>, Bool)> = [
    (leaving(40, 45), [leaving(39, 46)], true),
    (leaving(40, 45), [leaving(41, 44)], true),
    (leaving(40, 45), [leaving(40, 45, june), leaving(40, 45)], true),
    (leaving(40, 45), [leaving(40, 45, Standard { ..half_in_march, minutes: 119 })], true),
    (leaving(40, 45), [leaving(40, 45, Standard { ..half_in_march, percent: 49.99 })], true),
    (dark_before, [leaving(40, 45)], true),
    (leaving(40, 45), [leaving(40, 46)], false),
    (leaving(40, 45), [leaving(50, 50, june), leaving(40, 45)], false),
    (leaving(40, 45), [], false),
    (leaving(60, 60), [leaving(50, 50)], false),
  ]

  for (earlier, current, is_asked) in cases {
    var project = submitted([olgas_loss([earlier]), loss("pat", 5)])
    expect project.reassess(design([olgas_loss(current), loss("pat", 5)]).study, day(50))
    expected: List<Text> = if is_asked { ["olga"] } else { [] }
    expect project.commenters(49) == expected
  }
}

test "a minor revision leaves a period as it was, open or closed, up to the share that it's for" {
  var project = submitted([loss("olga", 50), loss("pat", 5)])
  project.count_comment("olga's lawn", olgas_first, day(1))
  periods = project.periods
  project.adjust_on(each(2, 30), each([], [loss("olga", each(10, 50)), loss("pat", each(4, 5))]))
  expect project.periods == periods
}

test "a minor revision opens a period for each larger share, if any loss is significant" {
  olgas_percent = each(20, 21)
  larger = each(loss("pat", 6), Loss { ..loss("pat", 5), percent_lost_alone: 5.01 })
  var project = submitted([loss("olga", 50), loss("pat", 5)])
  project.adjust_on(30, [loss("olga", olgas_percent), larger])
  expected: List<Text> = if olgas_percent == 21 { ["pat"] } else { [] }
  expect project.commenters(50) == expected
}

test "a minor revision opens a period for a garden that gets shade where it had none" {
  hidden = Loss { ..loss("pat", 5), new_shade: 0 }
  var project = submitted(each([loss("olga", 50)], [loss("olga", 50), hidden]))
  project.adjust_on(30, [loss("olga", 50), loss("pat", 1)])
  expect project.commenters(50) == ["pat"]
}

test "a minor revision with a significant loss asks each owner not asked since the base design" {
  var project = submitted([loss("olga", each(20, 50)), loss("pat", 5)])
  project.revise_on(30, [loss("olga", 20), loss("pat", 5)])
  project.adjust_on(31, [loss("olga", 21), loss("pat", 5)])
  expect project.commenters(51) == ["olga", "pat"]

  project.adjust_on(60, [loss("olga", 21), loss("pat", 5)])
  expect project.commenters(60) == []
}

test "a minor revision opens a period for a new owner, however small their loss" {
  first = loss("olga", each(1, 21))
  var project = submitted([first])
  project.adjust_on(30, [Loss { ..first, owner: each("olga", "pat"), handovers: 2 }])
  expect project.is_open_for_comment(day(50))
}

test "a minor revision opens a period for a breach that's worse than its owner was asked about" {
  (found, is_asked) = each(
    (leaving(40, 45), false),
    (leaving(39, 45), true),
    (leaving(40, 44), true),
    (leaving(40, 45, Standard { ..half_in_march, day: "June" }), true),
  )

  var project = submitted([olgas_loss([leaving(40, 45)])])
  project.adjust_on(30, [olgas_loss([each(leaving(40, 45), leaving(45, 48), leaving(60, 60))])])
  project.adjust_on(31, [olgas_loss([found])])
  expect project.is_open_for_comment(day(50)) == is_asked
}

test "a breach is known from the last study, if the period didn't record it" {
  var project = submitted([olgas_loss([leaving(40, 45)])])
  project.periods["olga's lawn"].standards = []
  project.adjust_on(30, [olgas_loss([leaving(41, 45)])])
  expect project.commenters(30) == []
}

test "in a reassessment, the base design's period counts for a minor one, up to its share" {
  percent = each(49, 50, 51)
  var project = submitted([loss("olga", 50)])
  project.adjust_on(30, [loss("olga", 45)])
  expect not project.reassess(project.design.study, day(60))
  expect project.reassess(design([loss("olga", percent)]).study, day(60))
  expect project.is_minor() and project.is_open_for_comment(day(59)) == (percent == 51)
}

fn limits(max_height: Length, olgas_percent: Percent) -> Exception {
  Exception {
    max_height,
    max_percent_lost: Map.of_pairs([("olga's lawn", olgas_percent)]),
    lapses_at: day(500),
  }
}

// It's 10 meters tall, and takes half of Olga's sunlight.
fn before_panel() -> Project {
  var project = submitted([loss("olga", 50)])
  project.recommend_on(21)
  project
}

test "an exception approves a design only if it's within every limit" {
  (height, percent): (Length, Percent) = (each(9.99, 10), each(49.99, 50))
  var project = before_panel()
  project.grant(project.heard_by("pam", 22), limits(height, percent), day(500))
  approved = Stage.approved(Approval { at: day(22), lapses_at: day(500) })
  expect project.stage == if height == 10 and percent == 50 { approved } else { :over_limits }
}

test "a revision needs the panel again unless it fits an exception that hasn't lapsed" {
  cases: List<(List<Loss>, Length, Int, Bool)> = [
    ([loss("olga", 30)], 8, 499, true),
    ([loss("olga", 30)], 8, 500, false),
    ([loss("olga", 31)], 8, 60, false),
    ([loss("olga", 30)], 9, 60, false),
    ([loss("olga", 30), loss("pat", 20)], 8, 60, true),
    ([loss("olga", 30), loss("pat", 21)], 8, 60, false),
  ]

  for (losses, height, review_day, fits) in cases {
    var project = before_panel()
    project.grant(project.heard_by("pam", 22), limits(8, 30), day(500))
    project.revise_on(30, losses, height)
    project.recommend_on(review_day)
    expect project.has_live_approval(day(review_day)) == fits
    expect (project.stage is :before_panel(_)) == not fits
  }
}

test "a redrawing undoes an exception only if it names the garden, and the study lists it" {
  (west, east) = (Plot { x: 0, y: 0, width: 5, depth: 5 }, Plot { x: 5, y: 0, width: 5, depth: 5 })
  var granted = limits(8, 30), project = submitted([loss("olga", 50), loss("pat", 5)])
  granted.plots = Map.of_pairs([("olga's lawn", [west]), ("pat's lawn", [west, east])])
  (naming, is_listed) = (each("none", "share", "area"), each(true, false))
  if naming == "share" { granted.max_percent_lost["pat's lawn"] = 20 }
  if naming == "area" { granted.min_sunlit["pat's lawn"] = Map() }
  project.recommend_on(21)
  project.grant(project.heard_by("pam", 22), granted, day(500))

  project.revise_on(
    30,
    if is_listed { [loss("olga", 30), loss("pat", 5)] } else { [loss("olga", 30)] },
    8,
  )
  var hearing = Hearing { ..project.heard_by("rae", 60), plots: granted.plots }
  hearing.plots["pat's lawn"] = each([east], [west, east, Plot { ..east, y: 5 }])
  project.recommend(hearing, day(500))
  expect project.has_live_approval(day(60)) == (naming == "none" or not is_listed)
}

test "the panel needs a recommendation from someone else, and has to name its limits" {
  var project = before_panel()
  expect project.grant(
    project.heard_by("rae", 22),
    limits(10, 50),
    day(500),
  ) fails :own_recommendation
  expect project.refuse(project.heard_by("olga", 22)) fails :has_interest
  expect project.grant(project.heard_by("pam", 500), limits(10, 50), day(500)) fails :already_lapsed
  blank = Exception { ..limits(10, 50), max_percent_lost: Map() }
  expect project.grant(project.heard_by("pam", 22), blank, day(500)) fails :missing_limit

  project.revise_on(22, [loss("olga", 50)])
  expect project.grant(project.heard_by("pam", 60), limits(10, 50), day(500)) fails :wrong_stage
}

test "an exception is for the study's gardens, and for one term at most" {
  var project = before_panel()
  (hearing, granted) = (project.heard_by("pam", 22), limits(10, 50))
  expect project.grant(hearing, granted, latest: day(500) - 1us) fails :too_long

  var wider = copy granted
  wider.max_percent_lost["pam's lawn"] = each(0, 100)
  expect project.grant(hearing, wider, day(500)) fails :unknown_garden
}

test "an exception's area holds with the approvals and without, even above what's needed" {
  (with_approvals, alone, limit): (Cells, Cells, Cells) =
    (each(40, 60), each(40, 60), each(40, 60, 61))
  var project = submitted([olgas_loss([leaving(with_approvals, alone)])])
  project.recommend_on(21)
  var granted = limits(10, 50)
  granted.min_sunlit["olga's lawn"] = Map.of_pairs([("March", limit)])
  project.grant(project.heard_by("pam", 22), granted, day(500))
  expect project.has_live_approval(day(22)) == (min(with_approvals, alone) >= limit)
}

// These rows were written before there were minor revisions. A block of 6.2 m had been revised to
// 6 m on day 21, which gave Olga a second period.
const older_project = "iI4OdxLlGd8w/j7tnY655uhiS29sZ2EncyBsYXduhvFVUYqOubO5N9t09hlwFwACRG9sZ2EAHQDA"
  + "VeVMA8D2+kNhbm5KTWlsbCBIb3VzZYLOt6TroQWfYP9ui634spj7GGQZWAIAABhkgnKG5OngoQwAAK0QQRMbJKAs3zAV"
  + "YaNvLXorqLO5N9sCGXAXGDxgAERMYXduYEtvbGdhJ3MgbGF3bhnQBxhkRG9sZ2EA4AIC"

const older_action = "wc1Hgc63oQWfYP9ui634spj7GGQZWAIAABhk"

test "an older revision isn't minor, so it's the base design" {
  action = bytes.read_row<history.Action>(codec.from_base64(older_action) else panic("it's base64"))
  expect action is some(:revised(drawing)) and not drawing.minor

  row = codec.from_base64(older_project) else panic("it's base64")
  var project = bytes.read_row<Project>(row) else panic("the row is readable")
  expect project.revision == 2 and not project.is_minor()

  project.revise(design([loss("olga", 60)], height: 5.6), day(42) + period_length)
  expect project.is_minor() and project.commenters(42) == []
}

test "an owner who was passed over before is asked at the next revision, or change of a figure" {
  var passed_over = submitted([loss("olga", 80)])
  passed_over.adjust_on(30, [loss("olga", 80)])
  passed_over.periods["olga's lawn"].share = 33.34
  var row = List<u8>()
  bytes.write_row(passed_over, edit row)
  var project = bytes.read_row<Project>(row) else panic("it still opens")
  expect not project.reassess(project.design.study, day(81))
  expect procedure.passes_no_owner_over(passed_over, project)

  if each(true, false) {
    project.adjust_on(60, [loss("olga", 70)])
  } else {
    expect project.reassess(design([loss("olga", 70)]).study, day(81))
  }

  expect project.commenters(80) == ["olga"]
}

test "a change can't leave an owner unasked, unless it's to the same version of such a project" {
  asked = submitted([loss("olga", 80)])
  var unasked = copy asked
  unasked.adjust_on(30, [loss("olga", 80)])
  unasked.periods["olga's lawn"].share = 79.99
  expect not procedure.passes_no_owner_over(each(none, asked), unasked)
  expect not procedure.passes_no_owner_over(Project { ..asked, version: 2 }, unasked)
  expect not procedure.passes_no_owner_over(unasked, Project { ..unasked, version: 3 })
}
