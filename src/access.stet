// Who may do what. Handlers don't test the caller themselves.
import error
import ./investigation { Case }
import ./people { Duty, Role, may }
import ./state { State }

// Someone whose role has been checked for a duty.
pub check Actor { pub readonly id: Text, pub readonly role: Role }

pub fn permit(state: State, user_id: Str, duty: Duty) -> Actor {
  claim succeeds == (state.roles.row(user_id) is some(role) and may(role, duty))
  claim if succeeds {
    result.id == user_id and state.roles.row(user_id) == some(result.role)
  }

  if state.roles.get(user_id) is some(role) and may(role, duty) {
    return Actor { id: user_id, role }
  }

  fail error.forbidden("your role may not do that", code: "not_allowed")
}

// For a duty that only clerks have.
pub fn Actor.own_depot(self) -> Text { @role.depot() else panic("only a clerk has this duty") }

// A clerk sees only the cases that their depot is a party to.
pub fn Actor.may_see(self, case: Case) -> Bool {
  if @role is :clerk(depot) { case.party(depot) is not none } else { true }
}

// A case that the caller may not see gets 404, as if it didn't exist.
pub fn permit_on_case(state: State, user_id: Str, duty: Duty, id: Str) -> Actor {
  actor = permit(state, user_id, duty)
  if not actor.may_see(error.found(state.cases.get(id))) { fail error.not_found() }
  actor
}
