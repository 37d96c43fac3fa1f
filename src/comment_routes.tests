import server/scenarios { Reply, TestClient, day, move_clock }
import ./samples { wall }
import ./scenes { comment_on, design, lawn, set_up_district, with_server }

with scenarios

fn comment(owner: TestClient, path: Str, garden: Str) -> Reply {
  owner.post("{path}/comments", comment_on(garden))
}

test "an affected owner is told, and can comment until the period closes" {
  with_server(() => {
    district = set_up_district()
    path = district.submit([wall(5)])
    expect path.ends_with(district.olga.get("/notices").text_at("items.0.project"))
    expect comment(district.olga, path, district.olgas_lawn).status() == 200
    expect district.ann.get("{path}/history").text_at("items.1.action.text") == "Our beans!"

    move_clock(day * 21)
    expect district.olga.get("/notices").int_at("items.size") == 0
    expect comment(district.olga, path, district.olgas_lawn).text_at("error") == "no_comment_period"
  })
}

test "an unaffected owner has no say until a revision reaches their garden" {
  with_server(() => {
    district = set_up_district()
    path = district.submit([wall(5)])
    expect district.pat.get("/notices").int_at("items.size") == 0
    expect comment(district.pat, path, district.olgas_lawn).status() == 403
    expect comment(district.pat, path, district.pats_lawn).status() == 409

    expect district.ann.post("{path}/revisions", design([wall(1, x: 20)])).status() == 200
    expect district.pat.get("/notices").int_at("items.size") == 1
    expect comment(district.pat, path, district.pats_lawn).status() == 200
  })
}

test "a former owner can't comment" {
  with_server(() => {
    district = set_up_district()
    path = district.submit([wall(5)])
    district.save_lawn(owner: district.pat)
    expect district.olga.get("/notices").int_at("items.size") == 0
    expect comment(district.olga, path, district.olgas_lawn).status() == 403
  })
}

test "an owner of two affected gardens gets one notice, with both periods" {
  with_server(() => {
    district = set_up_district()
    _ = scenes.create(district.office, "/gardens", lawn(district.olga, 40))
    _ = district.submit([wall(5), wall(5, x: 20), wall(5, x: 40)])
    notices = district.olga.get("/notices")
    expect notices.int_at("items.size") == 1 and notices.int_at("items.0.comment_periods.size") == 2
  })
}
