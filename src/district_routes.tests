import tasks
import server/scenarios { anonymous, kill, start }
import ./samples { half_in_march, wall }
import ./scenes { create, lawn, log_in, named, noon_sun, seasons, sign_up, sun_table, with_server }
import ./sun { Minutes, Position }

with scenarios

test "the office sets the sun table, which members can read after a crash" {
  with_server(() => {
    ann = sign_up("ann")
    expect ann.get("/sun").status() == 404
    expect ann.put("/sun", noon_sun).status() == 403
    expect log_in("office").put("/sun", noon_sun).status() == 200

    kill()
    start([])
    expect ann.get("/sun").int_at("positions.0.minutes") == 60
    expect anonymous().get("/sun").status() == 401
  })
}

test "a sun table that's empty, or has a sun that isn't up, is refused" {
  with_server(() => {
    office = log_in("office")
    for table in [`{"positions":[]}`, noon_sun.replace("45", "0"), noon_sun.replace("60", "0")] {
      expect office.put("/sun", table).status() == 400
    }
  })
}

fn row(day: Name?, minutes: Minutes) -> Position {
  Position { azimuth: 180, altitude: 45, minutes, day }
}

test "a sun table has at most 12 days, each of at most 1,440 minutes" {
  twelve = List.filled_by(12, i => row("Day {i}", 1_439))
  with_server(() => {
    office = log_in("office")
    expect office.put("/sun", sun_table(seasons)).status() == 200
    for refused in [
      twelve + [row("day 0", 1)],
      twelve + [row("Day 0", 2)],
      seasons + [row("June", 961)],
    ] {
      expect office.put("/sun", sun_table(refused)).status() == 400
    }

    expect office.put("/sun", sun_table(seasons).replace("June", " ")).status() == 400
    expect office.get("/sun").body == sun_table(seasons)

    // A row with no day is in none of those counts.
    fullest = sun_table(twelve + [row("Day 0", 1), row(none, 525_600)])
    expect office.put("/sun", fullest).body == fullest
    expect not office.put("/sun", noon_sun).contains("day")
  })
}

test "every row of the longest table can have the longest name" {
  table = sun_table(List.filled(500, row("NAME", 2))).replace("NAME", `\ud83c\udf1e`.repeat(120))
  with_server(() => { expect log_in("office").put("/sun", table).status() == 200 })
}

test "the office adds a garden, hands it to another owner and removes it" {
  with_server(() => {
    (office, ann, bo) = (log_in("office"), sign_up("ann"), sign_up("bo"))
    path = "/gardens/{create(office, "/gardens", lawn(ann, 0))}"
    expect bo.get(path).json_at("allowance") == "20.00"
    expect ann.put(path, lawn(ann, 50)).status() == 403

    expect office.put(path, lawn(bo, 0)).status() == 200
    expect ann.get("/gardens").text_at("items.0.owner") == scenes.id_of(bo)

    expect office.delete(path).status() == 204
    expect ann.get(path).status() == 404
    expect office.put(path, lawn(bo, 0)).status() == 404
  })
}

test "a garden needs a real owner, and plots that are apart and not too large" {
  with_server(() => {
    (office, ann) = (log_in("office"), sign_up("ann"))
    garden = lawn(ann, 0)
    expect office.post("/gardens", garden.replace(scenes.id_of(ann), "ann")).status() == 400
    for (plot, status) in [
      (`{"x":10,"y":0,"width":999,"depth":100}`, 201),
      (`{"x":10,"y":0,"width":1000,"depth":100}`, 400),
      (`{"x":9,"y":9,"width":1,"depth":1}`, 400),
    ] {
      expect office.post("/gardens", garden.replace("[", "[{plot},")).status() == status
    }
  })
}

// It takes the standards as they're written, so they can be ones that no `Standard` could hold.
fn with_standards(garden: Str, standards: Str) -> Text {
  "{garden.trim_suffix("}")},\"standards\":{standards}}"
}

test "a garden shows its standards, until it's saved without them" {
  with_server(() => {
    (office, olga) = (log_in("office"), sign_up("olga"))
    expect office.put("/sun", sun_table(seasons)).status() == 200
    both = `{"March":{"minutes":120,"percent":0.01},"June":{"minutes":1,"percent":100}}`
    path = "/gardens/{create(office, "/gardens", with_standards(lawn(olga, 0), both))}"
    expect olga.get(path).json_at("standards")
      == `{"June":{"minutes":1,"percent":100.00},"March":{"minutes":120,"percent":0.01}}`

    expect office.put(path, lawn(olga, 0)).json_at("standards") == `{}`
    expect office.put("/sun", noon_sun).status() == 200
  })
}

test "a garden has at most four standards, each of some minutes for some of its area" {
  with_server(() => {
    office = log_in("office")
    expect office.put("/sun", sun_table(List.filled_by(5, i => row("{i}", 1_440)))).status() == 200
    for (count, minutes, percent, status) in [
      (4, 1_440, "100", 201),
      (5, 1_440, "100", 400),
      (1, 1_441, "100", 400),
      (1, 0, "100", 400),
      (1, 1, "0", 400),
      (1, 1, "100.01", 400),
      (1, 1, "50.001", 400),
    ] {
      days = List.filled_by(count, i => "\"{i}\":\{\"minutes\":{minutes},\"percent\":{percent}}")
      garden = with_standards(lawn(office, 0), "\{{days.join(",")}}")
      expect office.post("/gardens", garden).status() == status
    }
  })
}

test "a standard needs its day and its minutes in the sun table, which then has to keep them" {
  with_server(() => {
    office = log_in("office")
    garden = scenes.garden(office, standards: [half_in_march])
    expect office.post("/gardens", garden).text_at("error") == "bad_standard"
    expect office.put("/sun", sun_table(seasons)).status() == 200
    path = "/gardens/{create(office, "/gardens", garden)}"
    gardens = office.get("/gardens").body

    for (right, wrong) in [("March", "May"), ("March", "march"), ("March", ""), (":120", ":121")] {
      body = garden.replace(right, wrong)
      for refused in [office.post("/gardens", body), office.put(path, body)] {
        expect refused.status() == 400 and refused.text_at("error") == "bad_standard"
      }
    }

    for first in [1, 2] {
      refused = office.put("/sun", sun_table(seasons[first..]))
      expect refused.status() == 409 and refused.text_at("error") == "day_in_use"
    }

    expect office.put("/sun", sun_table([row("June", 1_441)])).status() == 400
    expect office.get("/gardens").body == gardens and office.get("/sun").body == sun_table(seasons)

    expect office.put("/sun", sun_table([row("March", 120)])).status() == 200
    expect office.delete(path).status() == 204
    expect office.put("/sun", noon_sun).status() == 200
  })
}

test "a standard and a table without its day are never both saved" {
  with_server(() => {
    office = log_in("office")
    expect office.put("/sun", sun_table(seasons)).status() == 200
    garden = scenes.garden(office, standards: [half_in_march])
    (added, replaced) = simulate(
      only: [],
      () => tasks.all(() => office.post("/gardens", garden), () => office.put("/sun", noon_sun)),
    )

    expect (added.status(), replaced.status()) is (201, 409) | (400, 200)
  })
}

test "buildings are listed in pages until they're pulled down" {
  with_server(() => {
    office = log_in("office")
    first = create(office, "/buildings", named([wall(3)]))
    second = create(office, "/buildings", named([wall(3, x: 20)]))
    next = office.get("/buildings?limit=1").text_at("next")
    expect office.get("/buildings?from={next}").text_at("items.0.id") == second

    expect office.delete("/buildings/{first}").status() == 204
    expect office.delete("/buildings/{first}").status() == 404
    expect office.get("/buildings").int_at("items.size") == 1
  })
}
