// Signing up, logging in and out, roles, and the office's account.
import error
import json { Json }
import server/http { Anyone, NoLimit, Request, Response, SignedIn, Staff }
import server/members { Member }
import server/saved_state { Draft }
import server/verbs { Verbs }
import ./state { database, office_role, Role }

pub fn add_routes(edit router: http.Router<Text>) {
  router.read("GET /me", show_caller)
  router.read("GET /members/:id", show_member)
  router.write("PUT /members/:id/role", set_role)
  router.write("POST /logout", log_out)

  // These hash a password, so they get a longer time limit.
  router.with(members.slow, group => {
    group.write("POST /join", join)
    group.write("POST /login", log_in)
  })
}

// server/members limits the rate of these two itself.
fn join(_: Anyone<NoLimit>, request: Request) -> Response {
  members.sign_up_by_name(request, database)
}

fn log_in(_: Anyone<NoLimit>, request: Request) -> Response {
  members.log_in_by_name(request, database)
}

fn log_out(caller: SignedIn<Text>, request: Request) -> Response {
  members.log_out(request, caller, database)
}

data MemberView is Json { id: Text, name: Text, role: Role, office: Bool }

fn member_view(member: Member, role: Role) -> MemberView {
  MemberView { id: member.id, name: member.name, role, office: member.role >= office_role }
}

fn show_caller(caller: SignedIn<Text>) -> MemberView { show_member(caller, caller.id) }

fn show_member(_: SignedIn<Text>, id: Str) -> MemberView {
  member_view(error.found(database.members().get(id)), database.state().role_of(id))
}

data NewRole is Json { role: Role }

fn set_role(office: Staff<Text>, request: Request, id: Str, new: NewRole) -> Response {
  database.write(request, office, (state, tx) => {
    member = error.found(tx.members.get(id))
    state.roles.put(id, new.role)
    http.json_of(200, member_view(member, new.role))
  })
}

// If no account has the name in OFFICE_NAME, this adds one as the only office. Any earlier office
// is shut out in the same change, so a crash can't leave both.
pub fn install_office() {
  members.add_admin_from_env_with(
    "OFFICE_NAME",
    "OFFICE_PASSWORD",
    database,
    role: office_role,
    (Draft { state, tx }, office) => for member in tx.members.list().items {
      if member.role < office_role or member.id == office.id { continue }

      // The two have the same rank, so it's the right to set OFFICE_NAME that allows this.
      members.set_role(edit tx, member.id, 0, members.allowed_by_app(), database)
      members.end_sessions(edit tx, member.id, members.allowed_by_app(), database)
      state.roles.remove(member.id)
    },
  )
}
