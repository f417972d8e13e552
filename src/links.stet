// Cases whose parcels were in the same container at the same time. Links are worked out when
// they're read, so they're always as current as the journeys.
import format
import json { Json }
import server/http { Request, SignedIn }
import server/verbs { Verbs }
import ./access
import ./case_views { Summary, summary_of }
import ./casework { case_of, journey_of }
import ./journey { Stay }
import ./paging { Listing, Wanted }
import ./state { database, State }

pub fn add_routes(edit router: http.Router<Text>) {
  router.read("GET /cases/:id/links", list_links)
}

fn is_shared(a: Stay, b: Stay) -> Bool {
  a.container == b.container and max(a.from, b.from) < min(a.until, b.until)
}

// Returns the containers that this case shares with each other one, by that one's id.
fn shared_containers(state: State, id: Str) -> Map<Text, List<Text>> {
  var shared = Map<Text, List<Text>>()
  for stay in journey_of(state, id).stays() {
    container = "{stay.container}"

    // No stay is longer than an assumption lasts, so one that ends later began after this one.
    ending = state.journeys
      .all_by(it => it.held_by)
      .after((container, stay.from))
      .before((container, stay.until + journey.longest_assumption))

    for row in ending {
      if row.key() != id and row.read(it => it.stays().any(other => is_shared(stay, other))) {
        shared.get_or_insert(row.key(), []).push_unique(container)
      }
    }
  }

  shared
}

data Link is Json { case: format.Flat<Summary>, shared: List<Text> }

// Oldest first. A clerk sees only the linked cases that their depot is a party to.
fn list_links(caller: SignedIn<Text>, request: Request, id: Str, wanted: Wanted) -> Listing<Link> {
  database.read(request, state => {
    actor = access.permit_on_case(state, caller.id, :read_cases, id)
    shared = shared_containers(state, id)
    var links = List<Link>()
    for other in shared.keys().filter(it => it >= wanted.from).sorted() {
      case = case_of(state, other)
      if not actor.may_see(case) { continue }
      if links.size == wanted.limit { return Listing { items: links, next: other } }
      containers = shared.get(other) else panic("it's one of the keys")
      links.push(Link { case: format.Flat(summary_of(other, case)), shared: containers })
    }

    Listing { items: links, next: none }
  })
}
