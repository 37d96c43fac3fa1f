import server/scenarios { anonymous, kill, start }
import ./scenes { log_in, noon_sun, sign_up, with_server }

with scenarios

test "the office sets the sun table, which members can read after a crash" {
  with_server(() => {
    ann = sign_up("ann")
    expect ann.get("/sun").status() == 404
    expect ann.put("/sun", noon_sun).status() == 403
    expect log_in("office").put("/sun", noon_sun).status() == 200

    kill()
    start([])
    expect ann.get("/sun").int_at("positions.0.minutes") == 60
    expect anonymous().get("/sun").status() == 401
  })
}

test "a sun table that's empty, or has a sun that isn't up, is refused" {
  with_server(() => {
    office = log_in("office")
    for table in [`{"positions":[]}`, noon_sun.replace("45", "0"), noon_sun.replace("60", "0")] {
      expect office.put("/sun", table).status() == 400
    }
  })
}
