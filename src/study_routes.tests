import json
import server/scenarios
import ./samples { wall }
import ./scenes { create, design, lawn, log_in, named, noon_sun, sign_up, with_server }

with scenarios

test "a study lists the gardens that lose light, beside the shade that they have already" {
  with_server(() => {
    (office, olga) = (log_in("office"), sign_up("olga"))
    expect office.put("/sun", noon_sun).status() == 200
    shaded = create(office, "/gardens", lawn(olga, 0))
    _ = create(office, "/gardens", lawn(olga, 20))
    _ = create(office, "/buildings", named([wall(2)]))

    report = office.post("/studies", design([wall(5), wall(4)]))
    expect report.body
      == """
        \{"passes":false,"suggested_height":3.49,"losses":[\{
          "garden":"{shaded}","name":"Lawn","owner":"{scenes.id_of(olga)}",
          "existing_shade":1200,"sunlight_before":4800,"new_shade":1800,"sunlight_after":3000,
          "percent_lost":37.50,"percent_lost_alone":37.50,
          "allowance":20.00,"significant":true,"days":\{},"standards":\{}}]}
        """
        .replace("\n", "")
        .replace(" ", "")
  })
}

test "nothing is studied until there's a sun table" {
  with_server(() => {
    expect log_in("office").post("/studies", design([wall(5)])).text_at("error") == "no_sun_table"
  })
}

test "the office and every role but a plain member's may study and submit" {
  with_server(() => {
    district = scenes.set_up_district()
    for client in [district.ann, district.rae, district.pam, district.office] {
      expect client.post("/studies", design([wall(1)])).status() == 200
      expect client.post("/projects", named([wall(1)])).status() == 201
    }
  })
}

test "a map shows each cell's shade, and a project is never its own existing shade" {
  steps = each(0..=2)
  with_server(() => {
    district = scenes.set_up_district()
    _ = create(district.office, "/buildings", named([shapes.Block { ..wall(1), width: 2 }]))
    path = district.submit([shapes.Block { ..wall(2), width: 3 }])
    if steps >= 1 { expect district.review(path, "recommend").status() == 200 }
    if steps == 2 {
      expect district.office.post("{path}/completion", "").status() == 200
    }

    map = district.olga.get("{path}/shade/{district.olgas_lawn}")
    expect map.json_at("plots.0.existing_shade.0") == "[60,60,0,0,0,0,0,0,0,0]"
    expect map.json_at("plots.0.new_shade.0") == "[0,0,60,0,0,0,0,0,0,0]"
    expect map.json_at("plots.0.new_shade.1") == "[60,60,60,0,0,0,0,0,0,0]"
    expect map.json_at("plots.0.new_shade.2") == "[0,0,0,0,0,0,0,0,0,0]"
  })
}

test "a map for a day uses only that day's rows" {
  with_server(() => {
    district = scenes.set_up_district()
    district.set_sun(scenes.seasons)
    map = "{district.submit([wall(6)])}/shade/{district.olgas_lawn}"
    for (query, minutes, shaded_rows) in [
      ("", 600, 6),
      ("?day=March", 120, 6),
      ("?day=June", 480, 0),
    ] {
      shown = district.olga.get(map + query)
      expect shown.int_at("minutes_of_sun") == minutes
      rows = List.filled_by(10, y => List.filled(10, if y < shaded_rows { 60 } else { 0 }))
      expect shown.json_at("plots.0.new_shade") == json.encode(rows)
    }

    for day in ["May", "march", ""] {
      refused = district.olga.get("{map}?day={day}")
      expect refused.status() == 400 and refused.text_at("error") == "unknown_day"
    }
  })
}

test "a loss shows each day's figures, which aren't judged" {
  with_server(() => {
    district = scenes.set_up_district()
    district.set_sun(scenes.seasons)
    report = district.ann.post("/studies", design([wall(6)]))
    expect report.json_at("losses.0.percent_lost") == "6.00" and report.json_at("passes") == "true"
    expect report.json_at("losses.0.days.March")
      == `{"sunlight_before":12000,"new_shade":3600,"percent_lost":30.00,"percent_lost_alone":30.00}`
    expect report.json_at("losses.0.days.June")
      == `{"sunlight_before":48000,"new_shade":0,"percent_lost":0.00,"percent_lost_alone":0.00}`
  })
}
