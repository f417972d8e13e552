// Finds the cases whose parcels were in the same container at the same time. Links are worked out
// when they're read, so they're always as current as the journeys.
import ./access { Actor }
import ./journey { Journey, Period, Stay }
import ./scan { Unit }
import ./state { State }

// One parcel's stays in each container. Those in one container are in order, and don't overlap.
pub type StaysByContainer = Map<Unit, List<Stay>>

pub fn by_container(stays: [Stay]) -> StaysByContainer { stays.group_by(stay => stay.container) }

// Returns the ids of the cases that were in one of these containers at about that time.
pub fn nearby_cases(state: State, periods: [Period]) -> List<Text> {
  var ids = Set<Text>()
  for period in periods {
    ids.extend(state.journeys.all_with_key(it => it.periods, period).keys())
  }

  ids.keys()
}

fn overlaps(own: StaysByContainer, other: Stay) -> Bool {
  stays = own.get(other.container) else return false
  first_not_over = stays.get(stays.partition_point(stay => stay.until <= other.from))
  first_not_over is some(stay) and stay.from < other.until
}

pub fn shared_containers(own: StaysByContainer, others: [Stay]) -> List<Text> {
  var shared = Set<Text>()
  for other in others {
    if overlaps(own, other) { shared.add("{other.container}") }
  }

  shared.keys()
}

// This copies nothing, since a journey may have thousands of stays.
fn shares_container(own: StaysByContainer, other: Journey) -> Bool {
  other.legs.any(leg => leg.stays.any(stay => overlaps(own, stay)))
}

// Returns the ids of the linked cases that aren't closed. As in the list of links, a clerk gets
// only those that they may see, or even a count would tell them about other depots' cases.
pub fn open_links(state: State, actor: Actor, id: Str) -> List<Text> {
  (stays, periods) =
    state.journeys.read(id, it => (it.stays(), it.periods())) else panic("each case has a journey")
  own = by_container(stays)
  var ids = nearby_cases(state, periods)
  ids.retain(other => {
    other != id
      and state.cases.read(other, it => not it.is_closed() and actor.may_see(it)) is some(true)
      and state.journeys.read(other, it => shares_container(own, it)) is some(true)
  })

  ids
}
