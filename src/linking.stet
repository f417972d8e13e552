// Finds the cases whose parcels were in the same container at the same time. Links are worked out
// when they're read, so they're always as current as the journeys.
import ./access { Actor }
import ./journey { Journey, Period, Stay }
import ./scan { Unit }
import ./state { State }

// One parcel's stays in each container. Those in one container are in order, and don't overlap.
pub type StaysByContainer = Map<Unit, List<Stay>>

pub fn by_container(stays: [Stay]) -> StaysByContainer { stays.group_by(stay => stay.container) }

spec fn is_nearby(state: State, periods: [Period], id: Text) -> Bool {
  state.journeys.row(id) is some(other) and any period in periods { other.periods().has(period) }
}

fn cases_in(state: State, period: Period) -> List<Text> {
  claim every id: Text {
    result.has(id) == (state.journeys.row(id) is some(other) and other.periods().has(period))
  }

  state.journeys.all_with_key(it => it.periods, period).keys()
}

// Returns the ids of the cases that were in one of these containers at about that time.
pub fn nearby_cases(state: State, periods: [Period]) -> List<Text> {
  claim every id: Text { result.has(id) == is_nearby(state, periods, id) }
  claim result.all_distinct(id => id)

  var ids = Set<Text>()
  for done, period in periods {
    invariant every id: Text { ids.has(id) == is_nearby(state, periods[..done], id) }

    ids.extend(cases_in(state, period))
  }

  ids.keys()
}

fn overlaps(own: StaysByContainer, other: Stay) -> Bool {
  stays = own.get(other.container) else return false
  first_not_over = stays.get(stays.partition_point(stay => stay.until <= other.from))
  first_not_over is some(stay) and stay.from < other.until
}

pub fn shared_containers(own: StaysByContainer, others: [Stay]) -> List<Text> {
  claim result.is_empty() == every other in others { not overlaps(own, other) }

  var shared = Set<Text>()
  for done, other in others {
    invariant (shared.size == 0) == every it in others[..done] { not overlaps(own, it) }

    if overlaps(own, other) { shared.add("{other.container}") }
  }

  shared.keys()
}

// This copies nothing, since a journey may have thousands of stays.
fn shares_container(own: StaysByContainer, other: Journey) -> Bool {
  claim result == other.stays().any(stay => overlaps(own, stay))

  other.legs.any(leg => leg.stays.any(stay => overlaps(own, stay)))
}

// This takes the code's word for which journeys overlap, and linking.tests checks that.
pub spec fn is_open_link(state: State, actor: Actor, id: Str, other: Text) -> Bool {
  other != id
    and state.cases.row(other) is some(case)
    and case.status is :searching | :lost
    and actor.may_see(case)
    and state.journeys.row(id) is some(own)
    and state.journeys.row(other) is some(theirs)
    and is_nearby(state, own.periods(), other)
    and shares_container(by_container(own.stays()), theirs)
}

// Returns the ids of the linked cases that aren't closed. As in the list of links, a clerk gets
// only those that they may see, or even a count would tell them about other depots' cases.
pub fn open_links(state: State, actor: Actor, id: Str) -> List<Text> {
  claim every other: Text { result.has(other) == is_open_link(state, actor, id, other) }
  claim result.all_distinct(other => other)

  (stays, periods) =
    state.journeys.read(id, it => (it.stays(), it.periods())) else panic("each case has a journey")
  own = by_container(stays)
  var ids = nearby_cases(state, periods)
  ids.retain(other => {
    other != id
      and state.cases.read(other, it => not it.is_closed() and actor.may_see(it)) is some(true)
      and state.journeys.read(other, it => shares_container(own, it)) is some(true)
  })

  ids
}
