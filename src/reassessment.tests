// Which changes to the district outdate a study, and what a reassessment then does.
import server/scenarios { day, move_clock }
import ./samples { wall }
import ./scenes {
  comment_on, create, design, exception, lawn, log_in, named, set_up_district, with_server,
}
import ./shapes { Block }

with scenarios

test "a design that hid in a building's shade is measured again when that's pulled down" {
  with_server(() => {
    district = set_up_district()
    neighbor = create(district.office, "/buildings", named([wall(2)]))
    path = district.submit([wall(3)])
    expect district.ann.get(path).json_at("study.passes") == "true"

    expect district.office.delete("/buildings/{neighbor}").status() == 204
    expect district.review(path, "recommend").text_at("error") == "study_outdated"
    expect district.pat.post("{path}/reassessment", "").status() == 403
    expect district.rae.post("{path}/reassessment", "").text_at("status") == "commenting"
    expect district.ann.post("{path}/reassessment", "").int_at("version") == 2
  })
}

test "a reassessment corrects the suggested height, even if the losses add up as before" {
  with_server(() => {
    district = set_up_district()
    south = create(district.office, "/buildings", named([wall(2)]))
    path = district.submit([wall(10)])
    expect district.ann.get(path).json_at("study.suggested_height") == "3.49"

    // Two rows of the lawn are still dark, but a low design can't hide in these.
    expect district.office.delete("/buildings/{south}").status() == 204
    _ = create(district.office, "/buildings", named([Block { ..wall(1), y: 8, depth: 1 }]))
    reassessed = district.ann.post("{path}/reassessment", "")
    expect reassessed.json_at("study.suggested_height") == "1.49"
    expect district.ann.post("{path}/revisions", design([wall(1.49)])).json_at("study.passes")
      == "true"
  })
}

test "a study is outdated when a day's figures change, and not by the order of the rows" {
  with_server(() => {
    district = set_up_district()
    district.set_sun(scenes.seasons)
    path = district.submit([wall(6)])
    district.set_sun(scenes.seasons.reversed())
    expect district.ann.post("{path}/reassessment", "").int_at("version") == 1

    // The totals stay as they were.
    var moved = copy scenes.seasons
    moved[1].day = "June"
    district.set_sun(moved)
    expect district.review(path, "recommend").text_at("error") == "study_outdated"
    reassessed = district.ann.post("{path}/reassessment", "")
    expect reassessed.json_at("study.losses.0.days.March.percent_lost") == "60.00"
    expect district.review(path, "recommend").text_at("status") == "approved"
  })
}

test "a garden that's registered late still gets its say" {
  with_server(() => {
    district = set_up_district()
    path = district.submit([wall(1, x: 40)])
    _ = create(district.office, "/gardens", lawn(district.pat, 40))
    expect district.review(path, "recommend").text_at("error") == "study_outdated"
    expect district.ann.post("{path}/reassessment", "").status() == 200
    expect district.pat.get("/notices").int_at("items.size") == 1
  })
}

test "a removed garden's period holds a project up, though nobody can comment in it" {
  with_server(() => {
    district = set_up_district()
    (path, olga, removed) = (district.submit([wall(6)]), district.olga, district.olgas_lawn)
    expect district.office.delete("/gardens/{removed}").status() == 204
    reassessed = district.ann.post("{path}/reassessment", "")
    expect reassessed.int_at("version") == 2 and reassessed.int_at("study.losses.size") == 0
    expect reassessed.text_at("status") == "commenting"

    expect olga.get("/notices").int_at("items.size") == 0
    comment = olga.post("{path}/comments", comment_on(removed))
    expect comment.status() == 403 and comment.text_at("error") == "not_owner"
    expect olga.get("{path}/shade/{removed}").status() == 404

    move_clock(day * 21 - 1m)
    refused = district.review(path, "recommend")
    expect refused.status() == 409 and refused.text_at("error") == "comments_open"
    move_clock(1m)
    expect district.review(path, "recommend").text_at("status") == "approved"
  })
}

test "a garden's new name doesn't cost a project its recommendation" {
  with_server(() => {
    district = set_up_district()
    path = district.before_panel()
    district.save_lawn(name: "Elm Lawn")

    expect district.ann.post("{path}/reassessment", "").text_at("status") == "before_panel"
    expect district.grant(path, exception(5, district.olgas_lawn, 50)).text_at("status")
      == "approved"
  })
}

test "an owner who gets their garden back gets a full new period" {
  with_server(() => {
    district = set_up_district()
    path = district.submit([wall(5)])
    district.save_lawn(owner: district.pat)
    move_clock(day * 21)
    district.save_lawn(owner: district.olga)
    refused = district.review(path, "recommend")
    expect refused.status() == 409 and refused.text_at("error") == "study_outdated"

    reassessed = district.ann.post("{path}/reassessment", "")
    expect reassessed.text_at("status") == "commenting"
    move_clock(day * 21 - 1m)
    expect log_in("ann").post("{path}/reassessment", "").body == reassessed.body
    comment = comment_on(district.olgas_lawn)
    expect log_in("olga").post("{path}/comments", comment).text_at("status") == "commenting"
  })
}

test "saving a garden with its present owner is no handover" {
  with_server(() => {
    district = set_up_district()
    district.save_lawn(owner: district.pat)
    path = district.submit([wall(5)])
    district.save_lawn(owner: district.pat)
    move_clock(day * 21)
    expect district.review(path, "recommend").text_at("status") == "before_panel"
  })
}
