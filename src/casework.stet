// The changes to a saved case, which keep it in step with its journey and its history.
import error
import server/saved_state { Tx }
import ./history { Remark }
import ./investigation { Case }
import ./journey
import ./marking
import ./names { Code, Note }
import ./scan { Scan, parcel_unit }
import ./state { State }

// Returns the new case's id.
pub fn open_case(edit state: State, edit tx: Tx, parcel: Code, description: Note) -> Text {
  if state.cases.count_by(it => it.missing, parcel) > 0 {
    fail error.conflict("that parcel already has a case", code: "has_case")
  }

  traced = journey.trace(state.scans, parcel_unit(parcel)) else fail error.conflict(
    "that parcel was never scanned, so there's nowhere to search",
    code: "no_scans",
  )

  id = tx.new_id()
  if state.cases.has(id) { panic("that id is new") }
  case = Case(parcel, description, tx.now, traced.leads())
  save(edit state, edit tx, id, case, remark_by(tx, none))
  state.journeys.insert(id, traced)
  id
}

pub fn journey_of(state: State, id: Str) -> journey.Journey {
  state.journeys.get(id) else panic("each case has a journey")
}

// The journey that the case's timeline shows.
pub fn shown_journey_of(state: State, id: Str) -> journey.Journey {
  state.closing_journeys.get(id) else journey_of(state, id)
}

pub fn case_of(state: State, id: Str) -> Case {
  state.cases.get(id) else panic("the caller has found this case")
}

// Makes a change that the caller asked for.
pub fn change_case(
  edit state: State,
  edit tx: Tx,
  id: Str,
  note: Note?,
  change: fn(edit Case) fails error.Error,
) {
  var case = case_of(state, id)
  change(edit case)
  save(edit state, edit tx, id, case, remark_by(tx, note))
}

fn remark_by(tx: Tx, note: Note?) -> Remark {
  member = tx.members.get(tx.user_id) else panic("accounts are never removed")
  Remark { by: member.name, note }
}

// Every change to a case goes through here, so that it's in the history.
fn save(edit state: State, edit tx: Tx, id: Str, case: Case, remark: Remark?) {
  before = state.cases.get(id)
  if history.entry_for(before, case, tx.now, remark) is some(entry) {
    state.history.insert((id, tx.new_id()), entry)
  }

  if before != some(case) { state.cases.put(id, case) }
}

// Finding the parcel is a direct sighting, which is where any later case about it has to start.
pub fn record_finding(edit state: State, edit tx: Tx, id: Str, depot: Str) {
  claim if (old state).cases.row(id) is some(case) and case.is_closed() {
    every key: Text { identical(state.cases.row(key), (old state).cases.row(key)) }
  }

  unit = parcel_unit(case_of(state, id).parcel)

  // This comes first, since the finding ends the parcel's time in its bag.
  marking.mark_accompanied(edit state, unit, tx.now)

  // A scanner's reference can't have a colon. This one doesn't name the case, since a later case
  // shows it to other depots.
  scan = Scan { depot, reference: "found:{tx.new_id()}", unit, action: :seen, at: tx.now }
  if state.scans.record(scan) is not :added { panic("that reference is new") }
  state.stale.put(id, tx.now)  // The case is closed, but its timeline has to show this scan.
  marking.mark_cases_about(edit state, unit, tx.now)
  retrace(edit state, edit tx, id)
}

// Marks each case that the new scans may bear on, and closes those whose parcels have turned up.
pub fn notice_scans(edit state: State, edit tx: Tx, scans: [Scan]) {
  claim only_finds(old state, state)

  // This comes first, so that a case which a scan closes gets that scan in its timeline.
  marking.mark_affected(edit state, scans, tx.now)
  for scan in scans {
    if scan.unit.kind is :parcel { notice_sighting(edit state, edit tx, scan) }
  }
}

// Apart from marking cases, the change only closes open ones as found, and adds to the history.
// It saves no journey, since those have no limit on their size and could get the scans refused.
spec fn only_finds(before: State, after: State) -> Bool {
  identical(after, State {
    ..before,
    cases: after.cases,
    history: after.history,
    stale: after.stale,
    stale_links: after.stale_links,
  })
    and (every id: Text {
      identical(after.cases.row(id), before.cases.row(id))
        or (before.cases.row(id) is some(was)
          and after.cases.row(id) is some(case)
          and not was.is_closed()
          and case.status is :found
          and case.parcel == was.parcel
          and case.says_no_more_than(was))
    })
    and every key: (Text, Text) {
      before.history.row(key) is none or identical(after.history.row(key), before.history.row(key))
    }
}

fn notice_sighting(edit state: State, edit tx: Tx, scan: Scan) {
  claim only_finds(old state, state)

  (id, missing) = state.cases.find(it => it.missing, scan.unit.label) else return
  if missing.is_closed() { return }
  var case = missing
  case.notice_sighting(scan.at)
  save(edit state, edit tx, id, case, none)
}

pub fn retrace(edit state: State, edit tx: Tx, id: Str) {
  claim state.cases.row(id) is some(now)
    and state.journeys.row(id) == journey.trace(state.scans, parcel_unit(now.parcel))

  // It speaks for nobody, and leaves a closed case as it is.
  claim (old state).cases.row(id) is some(was)
    and state.cases.row(id) is some(now)
    and now.says_no_more_than(was)
    and if was.is_closed() { now == was }
  claim state.cases.differs_only_at((old state).cases, id)

  // What undoes a search or a ruling is judged against the journey that the case had until now.
  claim if (old state).cases.row(id) is some(was)
      and not was.is_closed()
      and (old state).journeys.row(id) is some(before) {
    state.cases.row(id) is some(now)
      and state.journeys.row(id) is some(after)
      and now.has_reviewed_searches(was, before.leads(), after.leads())
      and now.has_reviewed_rulings(was, before.leads(), after.leads())
  }

  // Whatever a depot said before, it's asked about a delivery that the case didn't have, and the
  // parcel can't be paid for meanwhile. Nor does it stay excused from such an emptying.
  claim if (old state).cases.row(id) is some(was)
      and not was.is_closed()
      and (old state).journeys.row(id) is some(before)
      and state.cases.row(id) is some(now)
      and state.journeys.row(id) is some(after) {
    every depot: Text {
      every at: Moment {
        (if after.has_delivery(depot, at) and not before.has_delivery(depot, at) {
          now.status is :searching
            and any party in now.parties { party.depot == depot and party.search is :open }
        })
          and if after.has_emptying(depot, at) and not before.has_emptying(depot, at) {
            every party in now.parties {
              party.depot != depot or party.responsibility is not :upheld
            }
          }
      }
    }
  }

  var case = case_of(state, id)
  traced =
    journey.trace(state.scans, parcel_unit(case.parcel)) else panic("scans are never removed")
  known = journey_of(state, id)
  proof journey.leads_show_handling(traced)
  proof journey.leads_show_handling(known)
  if not case.is_closed() { case.follow(traced.leads(), known.leads()) }
  save(edit state, edit tx, id, case, none)
  if traced != known {
    if state.has_final_timeline(id) and not state.closing_journeys.has(id) {
      state.closing_journeys.insert(id, known)
    }

    state.journeys.put(id, traced)
  }

  state.stale.remove(id)
  state.stale_links.remove(id)
}
