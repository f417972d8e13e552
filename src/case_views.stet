// Cases, as they're sent to callers.
import format
import json { Json }
import ./casework
import ./investigation { Case, Search, Status }
import ./journey { Evidence }
import ./state { State }
import ./timeline { Timeline, timeline_of }

pub data Summary is Json {
  id: Text,
  parcel: Text,
  description: Text,
  status: Status,
  opened_at: Moment,
}

pub fn summary_of(id: Str, case: Case) -> Summary {
  Summary {
    id,
    parcel: case.parcel,
    description: case.description,
    status: case.status,
    opened_at: case.opened_at,
  }
}

// A depot has no `evidence` once a direct scan has cleared it.
data PartyView { depot: Text, evidence: Evidence?, search: Search }

// `retracing` is true for the moment between new scans and their effect on the case.
pub data CaseView is Json {
  summary: format.Flat<Summary>,
  retracing: Bool,
  depots: List<PartyView>,
  timeline: Timeline,
}

pub fn view_of(state: State, id: Str) -> CaseView {
  case = casework.case_of(state, id)
  CaseView {
    summary: format.Flat(summary_of(id, case)),
    retracing: state.stale.has(id),
    depots: case.parties.map(it => PartyView {
      depot: it.depot,
      evidence: it.evidence,
      search: it.search,
    }),
    timeline: timeline_of(casework.journey_of(state, id)),
  }
}
