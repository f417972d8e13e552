// People's accounts. The admin adds and dismisses people, and nobody signs up by themselves.
import error
import json { Json }
import server/account { Password }
import server/http { Anyone, Created, NoLimit, Reply, Request, Response, SignedIn, Staff }
import server/members
import server/verbs { Verbs }
import ./names { Code }
import ./people { Role }
import ./state { admin_role, database, State }

pub fn add_routes(edit router: http.Router<Text>) {
  router.write("POST /logout", log_out)
  router.write("DELETE /people/:name", dismiss)

  // These hash a password, so they get a longer time limit.
  router.with(members.slow, group => {
    group.write("POST /login", log_in)
    group.write("POST /password", change_password)
    group.write("POST /people", add_person)
  })
}

// Adds the admin in the settings, if that name is new. Staff can dismiss only those whose role is
// lower, so each admin's is above all the earlier ones'.
pub fn add_admin() {
  highest = database.members().list().items.map(member => member.role).max()
  role = if highest is some(earlier) { earlier + 1 } else { admin_role }
  members.add_admin_from_env("ADMIN_NAME", "ADMIN_PASSWORD", database, role)
}

// server/members limits this itself.
fn log_in(_: Anyone<NoLimit>, request: Request) -> Response {
  members.log_in_by_name(request, database)
}

fn log_out(caller: SignedIn<Text>, request: Request) -> Response {
  members.log_out(request, caller, database)
}

data NewPassword is Json { old_password: Password, password: Password }

// The response gets a new token, since the caller's sessions end.
fn change_password(caller: SignedIn<Text>, request: Request, new: NewPassword) -> Response {
  members.new_password(request, caller, new.old_password, new.password, database, (_, member) => {
    member.to_response()
  })
}

type RoleName = clerk | agent | supervisor
data NewPerson is Json { name: Text, password: Text, role: RoleName, depot: Code? }
data PersonReply is Json { name: Text, role: RoleName, depot: Code? }

fn role_for(state: State, name: RoleName, depot: Code?) -> Role {
  match (name, depot) {
    (:clerk, some(code)) if state.depots.has(code) => :clerk(code)
    (:agent, none) => :agent
    (:supervisor, none) => :supervisor
    (:clerk, _) => fail error.bad_request("a clerk needs a depot that exists")
    (_, some(_)) => fail error.bad_request("only a clerk has a depot")
  }
}

fn add_person(admin: Staff<Text>, request: Request, new: NewPerson) -> Response {
  password = members.hash_password(new.password, database)
  database.write(request, admin, (state, tx) => {
    role = role_for(state, new.role, new.depot)
    member = members.add_account(edit tx, new.name, password, database)
    state.roles.insert(member.id, role)
    Created(PersonReply { name: member.name, role: new.role, depot: new.depot }).respond()
  })
}

// The account is disabled and not removed, so that its name stays with what that person did.
fn dismiss(admin: Staff<Text>, request: Request, name: Str) -> Response {
  database.write(request, admin, (_, tx) => {
    // `by_name` would miss a name that's an e-mail address, since none is ever confirmed here.
    member = error.found(tx.members.any_by_name(name))
    members.disable(edit tx, member.id, members.as_staff(admin), database)
    http.empty(204)
  })
}
