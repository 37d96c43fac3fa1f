// Signing up, logging in and out, and roles.
import error
import json { Json }
import server/http { Anyone, NoLimit, Request, Response, SignedIn, Staff }
import server/members
import server/verbs { Verbs }
import ./state { database, Role }

pub fn add_routes(edit router: http.Router<Text>) {
  router.read("GET /me", show_caller)
  router.read("GET /members/:id", show_member)
  router.write("PUT /members/:id/role", set_role)
  router.write("POST /logout", log_out)

  // These hash a password, so they get a longer time limit.
  router.with(members.slow, group => {
    group.write("POST /join", join)
    group.write("POST /login", log_in)
  })
}

// server/members limits the rate of these two itself.
fn join(_: Anyone<NoLimit>, request: Request) -> Response {
  members.sign_up_by_name(request, database)
}

fn log_in(_: Anyone<NoLimit>, request: Request) -> Response {
  members.log_in_by_name(request, database)
}

fn log_out(caller: SignedIn<Text>, request: Request) -> Response {
  members.log_out(request, caller, database)
}

data MemberView is Json { id: Text, name: Text, role: Role }

fn show_caller(caller: SignedIn<Text>) -> MemberView { show_member(caller, caller.id) }

fn show_member(_: SignedIn<Text>, id: Str) -> MemberView {
  member = error.found(database.members().get(id))
  MemberView { id, name: member.name, role: database.state().role_of(id) }
}

data NewRole is Json { role: Role }

fn set_role(office: Staff<Text>, request: Request, id: Str, new: NewRole) -> Response {
  database.write(request, office, (state, tx) => {
    member = error.found(tx.members.get(id))
    state.roles.put(id, new.role)
    http.json_of(200, MemberView { id, name: member.name, role: new.role })
  })
}
