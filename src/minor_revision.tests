// Takes the real server through minor revisions of a wall beside Olga's lawn.
import json
import tasks
import server/scenarios { Reply, TestClient, day, kill, move_clock, start }
import ./district { Standard }
import ./samples { wall }
import ./scenes { Case, District, advice, comment_on, design, exception, lawn, log_in, with_server }
import ./shapes { Block, Length }
import ./sun { Position }

with scenarios

// Ann has submitted a wall, and any period is still open.
fn with_wall(height: Length, scene: fn(Case)) {
  with_server(() => {
    district = scenes.set_up_district()
    scene(Case { district, path: district.submit([wall(height)]) })
  })
}

// The wall is 6.2 m tall, and Olga's period has closed.
fn after_comment(scene: fn(Case)) {
  with_wall(6.2, case => {
    expect summary(case.shown()) == ("commenting", false, "60.00")
    move_clock(day * 21)
    scene(case)
  })
}

fn Case.comment(self) -> Reply {
  @district.olga.post("{@path}/comments", comment_on(@district.olgas_lawn))
}

// A project's status, whether it's minor, and the share that it takes of Olga's sunlight.
fn summary(project: Reply) -> (Text, Bool, Text) {
  is_minor = json.decode<Bool>(project.json_at("minor"))
  (project.text_at("status"), is_minor, project.json_at("study.losses.0.percent_lost"))
}

// Olga's period is for this revision, and lasts 21 days from now. It has closed when this returns.
fn Case.expect_full_period(self, revision: Int) {
  expect @shown().int_at("comment_periods.0.revision") == revision
  move_clock(day * 21 - 1m)
  expect log_in("olga").get("/notices").int_at("items.size") == 1
  move_clock(1m)
  expect log_in("ann").get(@path).text_at("status") == "in_review"
}

test "a minor revision goes straight back to review, as a new version" {
  after_comment(case => {
    periods = case.shown().json_at("comment_periods")
    revised = case.revise([wall(5.7)])
    expect summary(revised) == ("in_review", true, "60.00")
    expect revised.int_at("revision") == 2 and revised.int_at("version") == 2
    expect revised.json_at("comment_periods") == periods
    expect revised.int_at("comment_periods.0.revision") == 1
    expect case.district.olga.get("/notices").int_at("items.size") == 0
    expect case.district.olga.get("{case.path}/history").json_at("items.1.action.minor") == "true"

    refused = case.district.rae.post("{case.path}/review", advice("recommend", version: 1))
    expect refused.status() == 409 and refused.text_at("error") == "wrong_version"
    expect case.recommend().text_at("status") == "before_panel"
  })
}

test "a centimeter more, or another number of blocks, starts consultation again" {
  half = Block { ..wall(6.2), width: 5 }
  designs: List<List<Block>> = [
    [wall(5.69)],
    [Block { ..wall(6.2), y: -5.51 }],
    [half, Block { ..half, x: 5 }],
  ]
  blocks = designs[each(0..3)]
  after_comment(case => {
    expect summary(case.revise(blocks)) == ("commenting", false, "60.00")
    case.expect_full_period(revision: 2)
  })
}

test "a minor revision may change every measure at once" {
  after_comment(case => {
    changed = Block { x: -0.4, y: -5.5, width: 10.5, depth: 5.5, height: 5.7 }
    expect summary(case.revise([changed])) == ("in_review", true, "60.00")
  })
}

test "a revision is compared with the base design, even after a restart" {
  after_comment(case => {
    expect summary(case.revise([wall(5.9)])) == ("in_review", true, "60.00")
    kill()
    start([])
    expect summary(case.revise([wall(5.6)])) == ("commenting", false, "60.00")
    case.expect_full_period(revision: 3)

    revised = log_in("ann").post("{case.path}/revisions", design([wall(5.2)]))
    expect summary(revised) == ("in_review", true, "50.00")
  })
}

test "an open period keeps its end, its revision and its count of comments" {
  with_wall(6.2, case => {
    for _ in 0..19 { expect case.comment().status() == 200 }
    periods = case.shown().json_at("comment_periods")
    move_clock(day * 5)

    revised = case.revise([wall(6)])
    expect summary(revised) == ("commenting", true, "60.00")
    expect revised.json_at("comment_periods") == periods
    expect case.recommend().text_at("error") == "comments_open"
    expect case.comment().status() == 200
    expect case.comment().text_at("error") == "too_many_comments"
  })
}

test "a design that's trimmed to the panel's limits is approved without waiting" {
  (height, status): (Length, Str) = each((6, "approved"), (6.1, "before_panel"))
  after_comment(case => {
    expect case.recommend().text_at("status") == "before_panel"
    granted = case.district.grant(case.path, exception(6, case.district.olgas_lawn, 60))
    expect granted.text_at("status") == "over_limits"

    expect summary(case.revise([wall(height)])) == ("in_review", true, "60.00")
    decided = case.recommend()
    expect decided.text_at("status") == status
    if status == "approved" {
      expect decided.text_at("lapses_at") == granted.text_at("exception.lapses_at")
    }
  })
}

test "a reassessment of a minor revision counts the base design's period" {
  after_comment(case => {
    periods = case.revise([wall(6)]).json_at("comment_periods")
    case.district.set_sun([Position { ..samples.noon, minutes: 120 }])
    expect case.recommend().text_at("error") == "study_outdated"

    reassessed = case.district.ann.post("{case.path}/reassessment", "")
    expect summary(reassessed) == ("in_review", true, "60.00")
    expect reassessed.int_at("version") == 3 and reassessed.json_at("comment_periods") == periods
  })
}

test "a returned design that's sent again is minor" {
  after_comment(case => {
    expect case.district.review(case.path, "return").text_at("status") == "returned"
    revised = case.revise([wall(6.2)])
    expect summary(revised) == ("in_review", true, "60.00") and revised.int_at("revision") == 2
  })
}

// The same case, with everyone logged in again, since a session doesn't last for two periods.
fn Case.refreshed(self) -> Case {
  Case { ..self, district: District { ..@district, ann: log_in("ann"), olga: log_in("olga") } }
}

test "a minor revision opens a period for a larger share than its owner was asked about" {
  after_comment(case => {
    expect summary(case.revise([wall(6.7)])) == ("commenting", true, "70.00")
    case.expect_full_period(revision: 2)

    later = case.refreshed()
    periods = later.shown().json_at("comment_periods")
    expect summary(later.revise([wall(5.7)])) == ("in_review", true, "60.00")
    expect summary(later.revise([wall(6.6)])) == ("in_review", true, "70.00")
    expect later.shown().json_at("comment_periods") == periods
  })
}

test "the same blocks open a period again, once the building that they hid behind has gone" {
  with_server(() => {
    district = scenes.set_up_district()
    neighbor = scenes.create(district.office, "/buildings", scenes.named([wall(7)]))
    case = Case { district, path: district.submit([wall(8)]) }
    expect summary(case.shown()) == ("commenting", false, "33.34")
    move_clock(day * 21)

    expect district.office.delete("/buildings/{neighbor}").status() == 204
    expect summary(case.revise([wall(8)])) == ("commenting", true, "80.00")
    expect district.olga.get("/notices").int_at("items.size") == 1
    refused = case.recommend()
    expect refused.status() == 409 and refused.text_at("error") == "comments_open"
  })
}

// It takes 20% of Pat's lawn.
const shed = wall(2, x: 20)

// The revision that each of a project's periods is for.
fn revisions_asked(project: Reply) -> List<Int> {
  count = project.int_at("comment_periods.size")
  List.filled_by(count, i => project.int_at("comment_periods.{i}.revision"))
}

fn Case.comment_on_pats_lawn(self, owner: TestClient) -> Reply {
  owner.post("{@path}/comments", comment_on(@district.pats_lawn))
}

test "the neighbors are asked too, when a minor revision makes a loss significant" {
  with_server(() => {
    district = scenes.set_up_district()
    case = Case { district, path: district.submit([wall(2.4), shed]) }
    expect summary(case.shown()) == ("in_review", false, "20.00")
    expect revisions_asked(case.revise([wall(2.3), shed])) == []

    revised = case.revise([wall(2.6), shed])
    expect summary(revised) == ("commenting", true, "30.00")
    expect revisions_asked(revised) == [3, 3]
    expect case.comment_on_pats_lawn(district.pat).status() == 200
    case.expect_full_period(revision: 3)
  })
}

test "a new owner with a small loss gets a period, and their neighbor's stays as it was" {
  with_server(() => {
    (district, cy) = (scenes.set_up_district(), scenes.sign_up("cy"))
    case = Case { district, path: district.submit([wall(6.2), shed]) }
    olgas_period = case.shown().json_at("comment_periods.0")
    move_clock(day * 5)
    district.save_garden(district.pats_lawn, lawn(cy, 20))

    revised = case.revise([wall(6.2), shed])
    expect revisions_asked(revised) == [1, 2]
    expect revised.json_at("comment_periods.0") == olgas_period
    move_clock(day * 21 - 1m)
    expect case.comment_on_pats_lawn(cy).status() == 200
  })
}

test "a new owner gets a period even if the design passes" {
  with_wall(1.2, case => {
    district = case.district
    district.save_lawn(owner: district.pat)
    expect summary(case.revise([wall(1.2)])) == ("commenting", true, "10.00")
    expect district.pat.get("/notices").int_at("items.0.comment_periods.0.revision") == 2
  })
}

test "an owner who has never been asked gets a period, even for a minor revision" {
  (first, second, share): (Length, Length, Str) = each((0.4, 0.6, "10.00"), (2.4, 2.6, "30.00"))
  with_wall(first, case => {
    expect case.shown().int_at("comment_periods.size") == 0
    expect summary(case.revise([wall(second)])) == ("commenting", true, share)
    case.expect_full_period(revision: 2)
  })
}

test "a minor revision is no way around a new owner, or a new standard" {
  after_comment(case => {
    (district, march) = (case.district, scenes.seasons[0])
    district.set_sun([march])
    standard = Standard { day: "March", minutes: 60, percent: 50 }
    (owner, standards): (TestClient, List<Standard>) = if each(true, false) {
      (district.pat, [])
    } else {
      (district.olga, [standard])
    }

    district.save_lawn(owner, standards: standards)
    expect summary(case.revise([wall(6.2)])) == ("commenting", true, "60.00")
    expect owner.get("/notices").int_at("items.0.comment_periods.0.revision") == 2
  })
}

test "of two revisions at once, the second is compared with the base that the first one leaves" {
  after_comment(case => {
    heights: List<Length> = [5.9, 5.6]
    replies = simulate(only: [], () => tasks.map_index(2, i => case.revise([wall(heights[i])])))

    // 5.6 m is never minor. 5.9 m is, whether the base is 6.2 m or 5.6 m.
    expect replies.map(reply => summary(reply).1) == [true, false]
    expect case.shown().int_at("comment_periods.0.revision") == replies[1].int_at("revision")
  })
}
