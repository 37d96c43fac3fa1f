// Tests of the whole server, which find each route by themselves.
import server/access_test { Customer }
import server/request_search
import server/scenarios
import ./scenes { create, lawn, log_in, named, wall, noon_sun, sign_up, with_server }

with scenarios

fn set_up_customer(name: Str) -> Customer {
  (member, office) = (sign_up(name), log_in("office"))
  expect office.put("/sun", noon_sun).status() == 200
  _ = create(office, "/gardens", lawn(member, 0))
  _ = create(office, "/buildings", named([wall(0, 1)]))
  _ = create(member, "/projects", named([wall(0, 5)]))
  Customer {
    people: [member],
    staff: [office],
    staff_only: [
      "PUT /sun",
      "PUT /members/*",
      "POST PUT DELETE /gardens/*",
      "POST DELETE /buildings/*",
    ],
  }
}

// The register is open to every member, so this is about guests and roles.
test "each route refuses those who may not use it" {
  set_time_limit(5m)
  access_test.run(with_server, set_up_customer, [:shared("/*")])
}

test "no sequence of requests breaks a rule or gets a 500" (seed: request_search.Seed) {
  request_search.run(with_server, seed, set_up_customer)
}
