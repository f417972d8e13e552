// Cases whose parcels were in the same container at the same time. Links are worked out when
// they're read, so they're always as current as the journeys.
import format
import json { Json }
import server/http { Request, SignedIn }
import server/verbs { Verbs }
import ./access
import ./case_views { Summary, summary_of }
import ./casework { case_of, journey_of }
import ./journey { Stay }
import ./paging { Listing, Wanted }
import ./state { database, State }

pub fn add_routes(edit router: http.Router<Text>) {
  router.read("GET /cases/:id/links", list_links)
}

// One parcel's stays in each container. Those in one container are in order, and don't overlap.
type StaysByContainer = Map<Text, List<Stay>>

fn by_container(stays: [Stay]) -> StaysByContainer {
  var grouped = StaysByContainer()
  for stay in stays { grouped.get_or_insert("{stay.container}", []).push(stay) }
  grouped
}

// Returns, in order, the ids of the cases that were in one of these containers at about that time.
fn nearby_cases(state: State, own: StaysByContainer) -> List<Text> {
  var ids = Set<Text>()
  for container, stays in own {
    // No stay outlasts an assumption, so one that ends any later began after these.
    latest_end = stays[stays.size - 1].until + journey.longest_assumption
    ending = state.journeys.all_by(it => it.held_by).after((container, stays[0].from))
    ids.extend(ending.before((container, latest_end)).keys())
  }

  ids.keys().sorted()
}

fn shared_containers(own: StaysByContainer, others: [Stay]) -> List<Text> {
  var shared = Set<Text>()
  for other in others {
    container = "{other.container}"
    stays = own.get(container) else continue
    first_not_over = stays.get(stays.partition_point(stay => stay.until <= other.from))
    if first_not_over is some(stay) and stay.from < other.until { shared.add(container) }
  }

  shared.keys()
}

pub data Link is Json { case: format.Flat<Summary>, shared: List<Text> }

// Oldest first. A clerk sees only the linked cases that their depot is a party to.
pub fn links_of(state: State, user_id: Str, id: Str, wanted: Wanted) -> Listing<Link> {
  actor = access.permit_on_case(state, user_id, :read_cases, id)
  own = by_container(journey_of(state, id).stays())
  var links = List<Link>()
  for other in nearby_cases(state, own) {
    if other == id or other < wanted.from { continue }
    case = case_of(state, other)
    shared = shared_containers(own, journey_of(state, other).stays())
    if shared.is_empty() or not actor.may_see(case) { continue }
    if links.size == wanted.limit { return Listing { items: links, next: other } }
    links.push(Link { case: format.Flat(summary_of(other, case)), shared })
  }

  Listing { items: links, next: none }
}

fn list_links(caller: SignedIn<Text>, request: Request, id: Str, wanted: Wanted) -> Listing<Link> {
  database.read(request, state => links_of(state, caller.id, id, wanted))
}
