// Who may do what. Every member can read the whole register, so this is only about changes and
// studies. The office's routes take a `Staff` caller, and conflicts of interest are in
// project.stet.
import error
import server/saved_state { Tx }
import ./district { Garden }
import ./project { Project }
import ./state { office_role, Role, State }

pub fn check_reviewer(state: State, tx: Tx) { check_role(state, tx, :reviewer) }
pub fn check_panel(state: State, tx: Tx) { check_role(state, tx, :panel) }

// It's called inside the change, so that a role that has just been taken away no longer works.
fn check_role(state: State, tx: Tx, role: Role) {
  if state.role_of(tx.user_id) != role {
    fail error.forbidden("That takes the {role} role.", code: "wrong_role")
  }
}

// `rank` is the role of the member's account, which tells the office from everyone else.
pub fn check_admitted(state: State, member: Str, rank: Int) {
  if rank < office_role and state.role_of(member) == :member {
    fail error.forbidden("The office hasn't admitted you as an applicant.", code: "not_admitted")
  }
}

pub fn check_applicant(project: Project, tx: Tx) {
  if project.applicant != tx.user_id {
    fail error.forbidden("Only the applicant may do that.", code: "not_applicant")
  }
}

pub fn own_garden(state: State, tx: Tx, id: Str) -> Garden {
  if state.gardens.get(id) is some(garden) and garden.owner == tx.user_id { return garden }
  fail error.forbidden("Only the garden's owner may comment.", code: "not_owner")
}

pub fn check_may_reassess(state: State, tx: Tx, id: Str) {
  if state.role_of(tx.user_id) is not (:reviewer | :panel) {
    check_applicant(error.found(state.projects.get(id)), tx)
  }
}
