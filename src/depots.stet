// The routes for the network's depots.
import error
import json { Json }
import server/http { Created, Reply, Request, Response, SignedIn, Staff }
import server/verbs { Verbs }
import ./names { Code, Title }
import ./paging { Listing, Wanted, listing }
import ./state { database, Depot }

pub fn add_routes(edit router: http.Router<Text>) {
  router.write("POST /depots", add_depot)
  router.read("GET /depots", list_depots)
}

data NamedDepot is Json { code: Code, name: Title }

fn add_depot(admin: Staff<Text>, request: Request, new: NamedDepot) -> Response {
  database.write(request, admin, (state, _) => {
    if state.depots.has(new.code) { fail error.conflict("that code is in use", code: "taken") }
    state.depots.insert(new.code, Depot { name: new.name })
    Created(new).respond()
  })
}

fn list_depots(_: SignedIn<Text>, request: Request, wanted: Wanted) -> Listing<NamedDepot> {
  database.read(request, state => {
    listing(state.depots.all()
      .page(wanted.from, wanted.limit, (code, depot) => { NamedDepot { code, name: depot.name } }))
  })
}
