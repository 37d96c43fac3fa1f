import server/scenarios { start }
import ./scenes { create, design, id_of, named, sign_up, wall, with_server }

with scenarios

test "only the office appoints and dismisses, and anyone can see who holds a role" {
  with_server(() => {
    (office, rae) = (scenes.log_in("office"), sign_up("rae"))
    path = "/members/{id_of(rae)}"
    expect rae.put("{path}/role", `{"role":"panel"}`).status() == 403
    expect rae.get("/me").text_at("role") == "member"

    expect office.put("{path}/role", `{"role":"reviewer"}`).status() == 200
    expect sign_up("ann").get(path).text_at("role") == "reviewer"

    expect office.put("{path}/role", `{"role":"member"}`).status() == 200
    expect rae.get("/me").text_at("role") == "member"
    expect office.put("/members/nobody/role", `{"role":"panel"}`).status() == 404
  })
}

// Restarts the server with this `OFFICE_NAME`, which is unset if it's empty.
fn restart_as(name: Str, password: Str) {
  start(["OFFICE_NAME={name}", "OFFICE_PASSWORD={password}"])
}

test "a new office takes the place of the old one, which keeps none of its powers" {
  with_server(() => {
    first = scenes.log_in("office")
    garden = "/gardens/{create(first, "/gardens", scenes.lawn(first, 0))}"
    role = "/members/{id_of(first)}/role"
    appointed = first.put(role, `{"role":"reviewer"}`)

    restart_as("office2", "office2 password")
    expect first.get("/me").status() == 401
    expect appointed.json_at("office") == "true"
    (former, second) = (scenes.log_in("office"), scenes.log_in("office2"))
    expect former.get("/me").json_at("office") == "false"
    expect former.get("/me").text_at("role") == "member"
    expect former.delete(garden).status() == 403
    expect former.put(role, `{"role":"reviewer"}`).status() == 403
    expect former.post("/studies", design([wall(0, 1)])).status() == 403
    expect second.get("/me").json_at("office") == "true"
    expect second.get(garden).status() == 200
    _ = create(second, "/buildings", named([wall(0, 1)]))

    for name in ["office", ""] {
      restart_as(name, "another password")
      expect scenes.log_in("office").get("/me").json_at("office") == "false"
      expect second.get("/me").json_at("office") == "true"
    }
  })
}
