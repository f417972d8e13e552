// The routes for the network's depots.
import error
import json { Json }
import server/http { Created, Reply, Request, Response, Staff }
import server/verbs { Verbs }
import ./names { Code, Title }
import ./state { database, Depot }

pub fn add_routes(edit router: http.Router<Text>) { router.write("POST /depots", add_depot) }

data NamedDepot is Json { code: Code, name: Title }

fn add_depot(admin: Staff<Text>, request: Request, new: NamedDepot) -> Response {
  database.write(request, admin, (state, _) => {
    if state.depots.has(new.code) { fail error.conflict("that code is in use", code: "taken") }
    state.depots.insert(new.code, Depot { name: new.name })
    Created(new).respond()
  })
}
