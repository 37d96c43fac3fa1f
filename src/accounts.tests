import server/scenarios { TestClient, anonymous, kill, start }
import ./samples { wall }
import ./scenes { create, design, id_of, named, sign_up, with_server }

with scenarios

test "only the office appoints and dismisses, and anyone can see who holds a role" {
  with_server(() => {
    (office, rae) = (scenes.log_in("office"), sign_up("rae"))
    path = "/members/{id_of(rae)}"
    expect rae.put("{path}/role", `{"role":"panel"}`).status() == 403
    expect rae.get("/me").text_at("role") == "member"

    expect office.put("{path}/role", `{"role":"reviewer"}`).status() == 200
    expect sign_up("ann").get(path).text_at("role") == "reviewer"

    expect office.put("{path}/role", `{"role":"member"}`).status() == 200
    expect rae.get("/me").text_at("role") == "member"
    expect office.put("/members/nobody/role", `{"role":"panel"}`).status() == 404
  })
}

// Restarts the server with this `OFFICE_NAME`, which is unset if it's empty.
fn restart_as(name: Str, password: Str) {
  start(["OFFICE_NAME={name}", "OFFICE_PASSWORD={password}"])
}

test "a new office takes the place of the old one, which keeps none of its powers" {
  with_server(() => {
    first = scenes.log_in("office")
    garden = "/gardens/{create(first, "/gardens", scenes.lawn(first, 0))}"
    role = "/members/{id_of(first)}/role"
    appointed = first.put(role, `{"role":"reviewer"}`)

    restart_as("office2", "office2 password")
    expect first.get("/me").status() == 401
    expect appointed.json_at("office") == "true"
    (former, second) = (scenes.log_in("office"), scenes.log_in("office2"))
    expect former.get("/me").json_at("office") == "false"
    expect former.get("/me").text_at("role") == "member"
    expect former.delete(garden).status() == 403
    expect former.put(role, `{"role":"reviewer"}`).status() == 403
    expect former.post("/studies", design([wall(1)])).status() == 403
    expect second.get("/me").json_at("office") == "true"
    expect second.get(garden).status() == 200
    _ = create(second, "/buildings", named([wall(1)]))

    for name in ["office", ""] {
      restart_as(name, "another password")
      expect scenes.log_in("office").get("/me").json_at("office") == "false"
      expect second.get("/me").json_at("office") == "true"
    }
  })
}

test "a short password replaces no office, and one that's replaced keeps its own projects" {
  with_server(() => {
    first = scenes.set_up_district().office
    path = "/projects/{create(first, "/projects", named([wall(1)]))}"

    restart_as("office2", "short")
    expect first.get("/me").json_at("office") == "true"
    expect anonymous().post("/login", "name=office2&password=short", :form).status() == 401

    restart_as("office2", "office2 password")
    former = scenes.log_in("office")
    refused = former.post("/projects", named([wall(1)]))
    expect refused.status() == 403 and refused.text_at("error") == "not_admitted"
    expect former.post("{path}/revisions", design([wall(2)])).int_at("revision") == 2
    expect former.post("{path}/withdrawal", "").text_at("status") == "withdrawn"
  })
}

// Ann signs up as a plain member, and the others only get an account by being made the office.
type Holder = office | office2 | office3 | ann

type Step = restart(Holder?) | appoint(Holder, Role)

// An account, with a session and the role that it should have.
data Account { session: TestClient, id: Text, role: Role = :member }

fn account_of(holder: Holder) -> Account {
  session = scenes.log_in(holder.name)
  Account { session, id: id_of(session) }
}

// It can do what the office and its role allow, and nothing else, and everyone is told so.
fn Account.expect_powers(self, is_office: Bool, reader: TestClient) {
  for shown in [@session.get("/me"), reader.get("/members/{@id}")] {
    expect shown.json_at("office") == "{is_office}" and shown.text_at("role") == @role.name
  }

  expect @session.put("/sun", scenes.noon_sun).status() == if is_office { 200 } else { 403 }
  expect @session.post("/studies", design([wall(1)])).status()
    == if is_office or @role != :member { 200 } else { 403 }
}

test "whatever the restarts and the roles, the newest office is the only one" (steps: [Step; 8]) {
  set_time_limit(120s)
  with_server(() => {
    ann = sign_up("ann")
    var office = Holder.office, accounts = Map<Holder, Account>()
    for holder in [office, :ann] { accounts[holder] = account_of(holder) }
    expect accounts[office].session.put("/sun", scenes.noon_sun).status() == 200

    for step in steps {
      match step {
        :restart(some(holder)) if not accounts.has(holder) => {
          restart_as(holder.name, "{holder.name} password")
          kill()
          start([])
          expect accounts[office].session.get("/me").status() == 401
          accounts[office] = account_of(office)
          accounts[holder] = account_of(holder)
          office = holder
        }
        :restart(holder) => {
          name = holder.map(it => it.name) else ""
          restart_as(name, "another password")
          login = "name={name}&password=another+password"
          expect name == "" or anonymous().post("/login", login, :form).status() == 401
        }
        :appoint(holder, role) => if accounts.has(holder) {
          path = "/members/{accounts[holder].id}/role"
          reply = accounts[office].session.put(path, json.object().put("role", role.name).finish())
          expect reply.json_at("office") == "{holder == office}"
          accounts[holder].role = role
        }
      }

      for holder, account in accounts { account.expect_powers(holder == office, reader: ann) }
    }
  })
}
