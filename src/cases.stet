// The routes that open, find and show cases.
import json { Json }
import server/http { Created, Reply, Request, Response, SignedIn }
import server/verbs { Verbs }
import ./access
import ./case_views { CaseView, view_of }
import ./casework
import ./names { Code, Note }
import ./state { database }

pub fn add_routes(edit router: http.Router<Text>) {
  router.write("POST /cases", open_case)
  router.read("GET /cases/:id", show_case)
}

data NewCase is Json { parcel: Code, description: Note }

fn open_case(caller: SignedIn<Text>, request: Request, new: NewCase) -> Response {
  database.write(request, caller, (state, tx) => {
    _ = access.permit(state, tx.user_id, :investigate)
    id = casework.open_case(edit state, edit tx, new.parcel, new.description)
    Created(view_of(state, id)).respond()
  })
}

fn show_case(caller: SignedIn<Text>, request: Request, id: Str) -> CaseView {
  database.read(request, state => {
    _ = access.permit_on_case(state, caller.id, :read_cases, id)
    view_of(state, id)
  })
}
