import server/scenarios
import ./scenes { id_of, sign_up, with_server }

with scenarios

test "only the office appoints and dismisses, and anyone can see who holds a role" {
  with_server(() => {
    (office, rae) = (scenes.log_in("office"), sign_up("rae"))
    path = "/members/{id_of(rae)}"
    expect rae.put("{path}/role", `{"role":"panel"}`).status() == 403
    expect rae.get("/me").text_at("role") == "member"

    expect office.put("{path}/role", `{"role":"reviewer"}`).status() == 200
    expect sign_up("ann").get(path).text_at("role") == "reviewer"

    expect office.put("{path}/role", `{"role":"member"}`).status() == 200
    expect rae.get("/me").text_at("role") == "member"
    expect office.put("/members/nobody/role", `{"role":"panel"}`).status() == 404
  })
}
