// The panel's exceptions and refusals. Redrawn gardens are in exception.tests.
import tasks
import time
import server/scenarios { day, move_clock }
import ./district { Percent }
import ./samples { wall }
import ./scenes {
  Case, NewException, appoint, create, design, exception, lawn, refusal, rows_in_shade,
  set_up_district, with_server,
}
import ./shapes { Block, Length }

with scenarios

test "the panel sets limits, and a revision that meets them is approved after comment" {
  with_server(() => {
    district = set_up_district()
    path = district.before_panel()
    limits = exception(4, district.olgas_lawn, 40)
    expect district.rae.post("{path}/exception", limits.body()).status() == 403
    mistyped = limits.with_share("lawn", 0)
    expect district.grant(path, mistyped).text_at("error") == "unknown_garden"
    expect district.grant(path, limits).text_at("status") == "over_limits"
    expect rows_in_shade() == 0

    expect district.ann.post("{path}/revisions", design([wall(4)])).text_at("status")
      == "commenting"
    approved = district.review_after_period(path, "recommend")
    expect approved.text_at("status") == "approved"
    expect approved.text_at("lapses_at") == approved.text_at("exception.lapses_at")
    expect rows_in_shade() == 4
  })
}

test "an exception is saved as the panel gave it, and lapses when they say" {
  with_server(() => {
    district = set_up_district()
    path = district.before_panel()
    limits = exception(6, district.olgas_lawn, 55)
    past = district.grant(path, NewException {
      ..limits,
      lapses_at: some(time.parse("2027-03-22T00:00:00Z")),
    })

    expect past.text_at("error") == "already_lapsed"

    granted = district.grant(path, NewException {
      ..limits,
      lapses_at: some(time.parse("2027-03-23T09:00:00Z")),
    })

    expect granted.json_at("exception.max_height") == "6.00"
    expect granted.json_at("exception.max_percent_lost.{district.olgas_lawn}") == "55.00"
    expect district.ann.get("{path}/history").json_at("items.2.action.exception")
      == granted.json_at("exception")

    move_clock(day - 1m)
    expect rows_in_shade() == 5
    move_clock(1m)
    expect rows_in_shade() == 0
  })
}

test "a design is held back by either of the panel's limits alone" {
  (height, percent): (Length, Percent) = (each(4.99, 5), each(49, 50))
  with_server(() => {
    district = set_up_district()
    limits = exception(height, district.olgas_lawn, percent)
    expect district.grant(district.before_panel(), limits).text_at("status")
      == if height == 5 and percent == 50 { "approved" } else { "over_limits" }
  })
}

test "a revision that passes is free of its exception, even if it's taller than the panel allowed" {
  with_server(() => {
    district = set_up_district()
    case = Case { district, path: district.before_panel(7) }
    granted = district.grant(case.path, exception(6, district.olgas_lawn, 60))
    expect granted.text_at("status") == "over_limits"

    revised = case.revise([Block { ..wall(9), width: 2 }])
    expect revised.json_at("study.losses.0.percent_lost") == "18.00"
    expect revised.json_at("minor") == "false" and revised.text_at("status") == "in_review"
    for unchanged in ["comment_periods", "exception"] {
      expect revised.json_at(unchanged) == granted.json_at(unchanged)
    }

    approved = case.recommend()
    expect approved.text_at("status") == "approved" and approved.json_at("exception") == "null"
  })
}

test "an exception can't name a garden that the study doesn't list, or outlast an approval term" {
  with_server(() => {
    district = set_up_district()
    far_lawn = create(district.office, "/gardens", lawn(district.pam, 100))
    path = district.before_panel()
    history = district.ann.get("{path}/history").body
    limits = exception(5, district.olgas_lawn, 50)

    too_wide = district.grant(path, limits.with_share(far_lawn, 100))
    expect too_wide.status() == 400 and too_wide.text_at("error") == "unknown_garden"
    too_long = district.grant(path, NewException { ..limits, lapses_at: Clock.now() + day * 1_096 })
    expect too_long.status() == 400 and too_long.text_at("error") == "too_long"
    expect district.ann.get(path).text_at("status") == "before_panel"
    expect district.ann.get("{path}/history").body == history

    expect district.grant(path, NewException { ..limits, lapses_at: Clock.now() + day * 1_094 })
        .text_at("status")
      == "approved"
  })
}

test "the panel is told whether an id isn't a garden's, or is one that the study doesn't list" {
  with_server(() => {
    district = set_up_district()
    (path, limits) = (district.before_panel(7), exception(6, district.olgas_lawn, 60))
    for (id, message) in [
      (Text("nowhere"), "max_percent_lost has an id that isn't a garden's."),
      (district.pats_lawn, "An exception can only name gardens that the project's study lists."),
    ] {
      refused = district.grant(path, limits.with_share(id, 60))
      expect refused.status() == 400 and refused.text_at("error") == "unknown_garden"
      expect refused.text_at("message") == message
    }
  })
}

test "an exception can't name a garden that has been removed, though the study still lists it" {
  with_server(() => {
    district = set_up_district()
    path = district.before_panel()
    expect district.office.delete("/gardens/{district.olgas_lawn}").status() == 204
    refused = district.grant(path, exception(5, district.olgas_lawn, 50))
    expect refused.status() == 400 and refused.text_at("error") == "unknown_garden"
  })
}

test "the panel can't amend an exception, or refuse the project, while it's over the limits" {
  with_server(() => {
    district = set_up_district()
    (path, limits) = (district.before_panel(7), exception(6, district.olgas_lawn, 60))
    expect district.grant(path, limits).text_at("status") == "over_limits"
    for refused in [district.grant(path, limits), district.pam.post("{path}/refusal", refusal())] {
      expect refused.status() == 409 and refused.text_at("error") == "wrong_stage"
    }
  })
}

test "an exception that's sent again is still reported as granted once its garden has gone" {
  with_server(() => {
    district = set_up_district()
    (path, limits) = (district.before_panel(), exception(5, district.olgas_lawn, 50).body())
    pam = district.pam.with_header("idempotency-key", "school")
    expect pam.post("{path}/exception", limits).status() == 200
    expect district.office.delete("/gardens/{district.olgas_lawn}").status() == 204
    expect pam.post("{path}/exception", limits).status() == 200
  })
}

test "a refusal is final" {
  with_server(() => {
    district = set_up_district()
    path = district.before_panel()
    expect district.pam.post("{path}/refusal", refusal()).text_at("status") == "refused"
    expect district.ann.post("{path}/revisions", design([wall(1)])).text_at("error")
      == "wrong_stage"
  })
}

test "when the panel's members grant and refuse at once, only one decision stands" {
  with_server(() => {
    district = set_up_district()
    appoint(district.office, district.pat, "panel")
    path = district.before_panel()
    (granted, refused) = simulate(
      only: [],
      () => tasks.all(
        () => district.grant(path, exception(5, district.olgas_lawn, 50)),
        () => district.pat.post("{path}/refusal", refusal()),
      ),
    )

    outcome = (granted.status(), refused.status(), district.ann.get(path).text_at("status"))
    expect outcome == (200, 409, "approved") or outcome == (409, 200, "refused")
  })
}
