// The routes that take depots' scans, and show the journeys that they add up to.
import error
import json { Json }
import server/http { Request, Response, SignedIn }
import server/verbs { Verbs }
import ./access
import ./casework
import ./journey
import ./names { Code }
import ./scan { Action, ActionName, Scan, Unit, parcel_unit }
import ./scan_log { ScanLog }
import ./state { database }
import ./timeline { Timeline, timeline_of }

pub fn add_routes(edit router: http.Router<Text>) {
  router.with(http.Options { max_body: 1 << 20 }, group => group.write("POST /scans", add_scans))
  router.read("GET /parcels/:label/journey", show_journey)
}

// A scanner's clock may be a little fast. A scan from further ahead would outweigh every true one
// until its time came.
const max_clock_lead = 5m

data NewScan is Json { reference: Code, unit: Unit, action: ActionName, into: Unit?, at: Moment }

type Batch = List<NewScan> where 1 <= it.size <= 1_000, "must have 1 to 1000 scans"
data NewScans is Json { scans: Batch }

data Receipt is Json { added: Int, repeated: Int }

fn NewScan.checked(self, position: Int, depot: Str, now: Moment) -> Scan {
  action: Action = match (@action, @into) {
    (:loaded, some(container)) => :loaded(container)
    (:seen, none) => :seen
    (:emptied, none) => :emptied
    (:delivered, none) => :delivered
    (:loaded, none) | (_, some(_)) =>
      fail error.bad_request("scans[{position}]: send `into` with `loaded`, and only with that")
  }

  if not action.suits(@unit) {
    fail error.bad_request("scans[{position}]: that can't be done to a {@unit.kind}")
  }

  if @at > now + max_clock_lead {
    fail error.bad_request("scans[{position}]: it's in the future")
  }

  Scan { depot, reference: @reference, unit: @unit, action, at: @at }
}

// Returns the scans that are new.
fn record_batch(edit log: ScanLog, batch: [NewScan], depot: Str, now: Moment) -> List<Scan> {
  claim only_adds(old log, log, depot)

  var added = List<Scan>()
  for position, sent in batch {
    scan = sent.checked(position, depot, now)
    match log.record(scan) {
      :added => added.push(scan)
      :repeated => {}
      :clashed =>
        fail error.conflict("scans[{position}]: another scan has that reference", code: "taken")
    }
  }

  added
}

spec fn only_adds(before: ScanLog, after: ScanLog, depot: Str) -> Bool {
  every key: (Text, Text) {
    identical(after.rows.row(key), before.rows.row(key))
      or (before.rows.row(key) is none
        and after.rows.row(key) is some(scan)
        and scan.depot == depot)
  }
}

// Saves all of the batch, or none of it.
fn add_scans(caller: SignedIn<Text>, request: Request, new: NewScans) -> Response {
  database.write(request, caller, (state, tx) => {
    depot = access.permit(state, tx.user_id, :scan).own_depot()
    added = record_batch(edit state.scans, new.scans, depot, tx.now)
    casework.notice_scans(edit state, edit tx, added)
    http.json_of(200, Receipt { added: added.size, repeated: new.scans.size - added.size })
  })
}

fn show_journey(caller: SignedIn<Text>, request: Request, label: Code) -> Timeline {
  database.read(request, state => {
    _ = access.permit(state, caller.id, :investigate)
    timeline_of(error.found(journey.trace(state.scans, parcel_unit(label))))
  })
}
