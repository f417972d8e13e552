// The changes that keep a case in step with the scans and the other tables.
import error
import server/saved_state { Tx }
import ./investigation { Case }
import ./journey
import ./names { Code, Note }
import ./scan { Unit }
import ./state { State }

// Returns the new case's id.
pub fn open_case(edit state: State, edit tx: Tx, parcel: Code, description: Note) -> Text {
  if state.cases.count_by(it => it.missing, parcel) > 0 {
    fail error.conflict("that parcel already has a case", code: "has_case")
  }

  traced = journey.trace(state.scans, Unit { kind: :parcel, label: parcel })
    else fail error.conflict(
      "that parcel was never scanned, so there's nowhere to search",
      code: "no_scans",
    )

  id = tx.new_id()
  state.cases.insert(id, Case(parcel, description, tx.now, traced.leads()))
  state.journeys.insert(id, traced)
  id
}

pub fn journey_of(state: State, id: Str) -> journey.Journey {
  state.journeys.get(id) else panic("each case has a journey")
}
