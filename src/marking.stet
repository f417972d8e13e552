// Decides which cases have to be traced again, after scans, a finding or an upgrade. One truck can
// hold thousands of missing parcels, so this only marks them, and retracing.stet does the work.
import server/rules
import ./companions { Bagged }
import ./journey
import ./scan { Scan, Unit }
import ./state { database, State }

// Marks each case that the new scans may bear on. They have to be in the log already.
pub fn mark_affected(edit state: State, scans: [Scan], now: Moment) {
  claim only_marks(old state, state)

  for scan in scans {
    if scan.unit.kind is :parcel { mark_cases_about(edit state, scan.unit, now) }
  }

  for container, at in affected_containers(state, scans) {
    carried = state.journeys.all_by(it => it.carriers).under(container).from((container, at))
    mark(edit state, cases_held_by(state, container, at) + carried.keys(), now)
  }
}

// Returns each container that the scans bear on, and from when.
fn affected_containers(state: State, scans: [Scan]) -> Map<Text, Moment> {
  var earliest = Map<Text, Moment>()
  for scan in scans {
    if scan.unit.kind is not :parcel { keep_earliest(edit earliest, scan.unit, scan.at) }
    if scan.action is :loaded(container) { keep_earliest(edit earliest, container, scan.at) }
  }

  // A parcel's next scan after a load into a bag bears on the others in that bag.
  sightings = scans.filter(it => it.unit.kind is :parcel).map(it => (it.unit, it.at))
  for (parcel, at) in Set.of(sightings) {
    for earlier in state.scans.scans_leading_to(parcel, at) {
      if earlier.bag() is some(bag) { keep_earliest(edit earliest, bag, at) }
    }
  }

  earliest
}

fn keep_earliest(edit earliest: Map<Text, Moment>, container: Unit, at: Moment) {
  edit time = earliest.get_or_insert("{container}", at)
  time = min(time, at)
}

// Those whose parcels were in the container until this time or later.
fn cases_held_by(state: State, container: Text, at: Moment) -> List<Text> {
  state.journeys.all_by(it => it.held_by).under(container).from((container, at)).keys()
}

pub fn mark_cases_about(edit state: State, parcel: Unit, now: Moment) {
  claim only_marks(old state, state)

  mark(edit state, state.cases.all_with_key(it => it.parcel, parcel.label).keys(), now)
}

// Marks the cases in which a parcel that's being found is a companion. A finding mustn't mark the
// bag's other cases, since their `retracing` would give it away.
pub fn mark_accompanied(edit state: State, parcel: Unit, now: Moment) {
  claim only_marks(old state, state)

  previous = state.scans.scans_leading_to(parcel, now).last()?.at else return
  bagged = Bagged.at(state.scans, parcel, previous) else return
  bag = bagged.load.bag() else panic("it's in a bag")
  var ids = cases_held_by(state, "{bag}", now)
  ids.retain(id => state.journeys.read(id, it => it.has_companion(bagged)) is some(true))
  mark(edit state, ids, now)
}

// Marks the cases that an earlier build traced by other rules. No decision would trace a closed one
// again, and its links have to follow today's rules too.
pub fn mark_outdated_cases() {
  if database.state().journey_version == journey.version { return }
  for ids in database.state().cases.all().keys().chunks(10_000) {
    database.change(rules.no_caller(), (state, tx) => mark(edit state, ids, tx.now))
  }

  database.change(rules.no_caller(), (state, _) => state.journey_version = journey.version)
}

fn mark(edit state: State, ids: [Text], now: Moment) {
  claim only_marks(old state, state)

  for id in ids {
    if state.is_retracing(id) { continue }
    if state.has_final_timeline(id) {
      state.stale_links.put(id, now)
    } else {
      state.stale.put(id, now)
    }
  }
}

spec fn only_marks(before: State, after: State) -> Bool {
  identical(after, State { ..before, stale: after.stale, stale_links: after.stale_links })
}
