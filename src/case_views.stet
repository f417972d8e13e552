// Cases, as they're sent to callers.
import format
import json { Json }
import ./access { Actor }
import ./casework
import ./compensation { Money, Share }
import ./history { Entry, Standing, standing_of }
import ./investigation { Case, Search, Status }
import ./linking
import ./state { State }
import ./timeline { Step, Timeline, last_step_at, timeline_of }

pub data Summary is Json {
  id: Text,
  parcel: Text,
  description: Text,
  status: Status,
  opened_at: Moment,
}

pub fn summary_of(id: Str, case: Case) -> Summary {
  Summary {
    id,
    parcel: case.parcel,
    description: case.description,
    status: case.status,
    opened_at: case.opened_at,
  }
}

// An open search. `step` is why the depot is asked.
pub data SearchView is Json { summary: format.Flat<Summary>, open_links: Int, step: Step }

pub fn view_of_search(state: State, actor: Actor, id: Str, case: Case) -> SearchView {
  depot = actor.own_depot()
  step =
    state.journeys.read(id, it => last_step_at(it, depot)) else panic("each case has a journey")
  open_links = linking.open_links(state, actor, id).size
  SearchView { summary: format.Flat(summary_of(id, case)), open_links, step }
}

data CompensationView { amount: Money, shares: List<Share> }

// `retracing` is true for the moment between new scans and their effect on the case.
pub data CaseView is Json {
  summary: format.Flat<Summary>,
  retracing: Bool,
  open_links: Int,
  depots: List<Standing>,
  compensation: CompensationView?,
  timeline: Timeline,
}

pub fn view_of(state: State, actor: Actor, id: Str) -> CaseView {
  case = casework.case_of(state, id)
  CaseView {
    summary: format.Flat(summary_of(id, case)),
    retracing: state.is_retracing(id),
    open_links: linking.open_links(state, actor, id).size,
    depots: case.parties.map(standing_of),
    compensation: case.compensation.map(it => CompensationView {
      amount: it.amount,
      shares: it.shares,
    }),
    timeline: timeline_of(casework.shown_journey_of(state, id)),
  }
}

pub data EntryView is Json {
  at: Moment,
  by: Text?,
  note: Text?,
  status: Status,
  depots: List<Standing>,
}

pub fn view_of_entry(entry: Entry) -> EntryView {
  Entry { at, remark, status, depots } = entry
  EntryView { at, by: remark?.by, note: remark?.note, status, depots }
}
