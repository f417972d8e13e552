// The route that lists a case's links.
import format
import json { Json }
import server/http { Request, SignedIn }
import server/verbs { Verbs }
import ./access
import ./case_views { Summary, summary_of }
import ./casework { case_of, journey_of }
import ./linking { by_container, is_open_link, nearby_cases, shared_containers }
import ./paging { Listing, Wanted }
import ./state { database, State }

pub fn add_routes(edit router: http.Router<Text>) {
  router.read("GET /cases/:id/links", list_links)
}

pub data Link is Json { case: format.Flat<Summary>, shared: List<Text> }

spec fn Link.is_open_case(self, id: Text) -> Bool {
  @case.value.id == id and @case.value.status is :searching | :lost
}

// Oldest first. A clerk sees only the linked cases that their depot is a party to.
pub fn links_of(state: State, user_id: Str, id: Str, wanted: Wanted) -> Listing<Link> {
  // Within its range of ids, a page's open cases are just those that `open_links` counts.
  claim if succeeds and access.permit(state, user_id, :read_cases) returns viewer {
    every other: Text {
      (any link in result.items { link.is_open_case(other) })
        == (is_open_link(state, viewer, id, other)
          and wanted.from <= other
          and if result.next is some(next) { other < next })
    }
  }

  actor = access.permit_on_case(state, user_id, :read_cases, id)
  traced = journey_of(state, id)
  own = by_container(traced.stays())
  var links = List<Link>()
  nearby = nearby_cases(state, traced.periods()).sorted()
  for done, other in nearby {
    invariant every key: Text {
      (any link in links { link.is_open_case(key) })
        == (is_open_link(state, actor, id, key) and wanted.from <= key and nearby[..done].has(key))
    }

    if other == id or other < wanted.from { continue }
    case = case_of(state, other)
    shared = shared_containers(own, journey_of(state, other).stays())
    if shared.is_empty() or not actor.may_see(case) { continue }
    if links.size == wanted.limit { return Listing { items: links, next: other } }
    links.push(Link { case: format.Flat(summary_of(other, case)), shared })
  }

  Listing { items: links, next: none }
}

fn list_links(caller: SignedIn<Text>, request: Request, id: Str, wanted: Wanted) -> Listing<Link> {
  database.read(request, state => links_of(state, caller.id, id, wanted))
}
