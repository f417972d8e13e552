// The route that lists a parcel's companions, so that the office can spot others that are missing.
import error
import json { Json }
import server/http { Request, SignedIn }
import server/verbs { Verbs }
import ./access
import ./companions { Bagged, companions_of }
import ./journey { Leg }
import ./names { Code }
import ./paging { Listing, Wanted }
import ./scan { parcel_unit }
import ./scan_log { ScanLog }
import ./state { database }

pub fn add_routes(edit router: http.Router<Text>) {
  router.read("GET /parcels/:label/companions", list_companions)
}

// `depot` and `at` are where it turned up, if it has.
pub data Companion is Json { parcel: Text, depot: Text?, at: Moment? }

// In order of label. A parcel that was a companion twice goes by its later load.
pub fn companions_on(log: ScanLog, leg: Leg) -> List<Companion> {
  stay = leg.stays.first() else return []
  var latest = Map<Text, Bagged>()
  for it in companions_of(log, leg.sighting, stay.until) { latest[it.load.unit.label] = it }

  latest.values()
    .filter(it => it.next is none or it.turns_up())
    .map(it => Companion { parcel: it.load.unit.label, depot: it.next?.depot, at: it.next?.at })
    .sorted_by(it => it.parcel[..])
}

fn list_companions(
  caller: SignedIn<Text>,
  request: Request,
  label: Code,
  wanted: Wanted,
) -> Listing<Companion> {
  database.read(request, state => {
    _ = access.permit(state, caller.id, :investigate)
    traced = error.found(journey.trace(state.scans, parcel_unit(label)))
    rest = companions_on(state.scans, traced.last_leg()).filter(it => it.parcel >= wanted.from)
    Listing { items: rest.first_items(wanted.limit), next: rest.get(wanted.limit)?.parcel }
  })
}
