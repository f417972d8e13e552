// The routes that open, find and show cases.
import json { Json }
import server/http { Created, Reply, Request, Response, SignedIn }
import server/verbs { Verbs }
import ./access
import ./case_views {
  CaseView, EntryView, SearchView, Summary, summary_of, view_of, view_of_entry, view_of_search,
}
import ./casework
import ./investigation { Status }
import ./names { Code, Note }
import ./paging { Listing, Wanted, listing }
import ./state { database, State }

pub fn add_routes(edit router: http.Router<Text>) {
  router.write("POST /cases", open_case)
  router.read("GET /cases/:id", show_case)
  router.read("GET /cases/:id/history", list_history)
  router.read("GET /cases", list_cases)
  router.read("GET /parcels/:label/cases", list_cases_of_parcel)
  router.read("GET /searches", list_searches)
}

data NewCase is Json { parcel: Code, description: Note }

fn open_case(caller: SignedIn<Text>, request: Request, new: NewCase) -> Response {
  database.write(request, caller, (state, tx) => {
    actor = access.permit(state, tx.user_id, :investigate)
    id = casework.open_case(edit state, edit tx, new.parcel, new.description)
    Created(view_of(state, actor, id)).respond()
  })
}

pub fn case_shown_to(state: State, user_id: Str, id: Str) -> CaseView {
  actor = access.permit_on_case(state, user_id, :read_cases, id)
  view_of(state, actor, id)
}

fn show_case(caller: SignedIn<Text>, request: Request, id: Str) -> CaseView {
  database.read(request, state => case_shown_to(state, caller.id, id))
}

// Oldest first.
fn list_history(
  caller: SignedIn<Text>,
  request: Request,
  id: Str,
  wanted: Wanted,
) -> Listing<EntryView> {
  database.read(request, state => {
    _ = access.permit_on_case(state, caller.id, :read_cases, id)
    rows = state.history.all().under(id)
    listing(rows.page(wanted.from, wanted.limit, (_, entry) => view_of_entry(entry)))
  })
}

data Filter is http.Query { status: Status? }

// Newest first.
fn list_cases(
  caller: SignedIn<Text>,
  request: Request,
  filter: Filter,
  wanted: Wanted,
) -> Listing<Summary> {
  database.read(request, state => {
    depot = access.permit(state, caller.id, :read_cases).role.depot()
    rows = state.cases.all_with_key(it => it.listed, (depot else "", filter.status?.name else ""))
    listing(rows.reversed().page(wanted.from, wanted.limit, (id, case) => summary_of(id, case)))
  })
}

fn list_cases_of_parcel(
  caller: SignedIn<Text>,
  request: Request,
  label: Code,
  wanted: Wanted,
) -> Listing<Summary> {
  database.read(request, state => {
    _ = access.permit(state, caller.id, :investigate)
    rows = state.cases.all_with_key(it => it.parcel, label)
    listing(rows.reversed().page(wanted.from, wanted.limit, (id, case) => summary_of(id, case)))
  })
}

// The cases in which the caller's depot still has to search, oldest first.
fn list_searches(caller: SignedIn<Text>, request: Request, wanted: Wanted) -> Listing<SearchView> {
  database.read(request, state => {
    actor = access.permit(state, caller.id, :answer)
    rows = state.cases.all_with_key(it => it.searching, actor.own_depot())
    listing(
      rows.page(wanted.from, wanted.limit, (id, case) => view_of_search(state, actor, id, case))
    )
  })
}
