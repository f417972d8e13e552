// The record of how a case has changed, and who changed it.
import ./investigation { Case, Party, Responsibility, Search, Status, changed_parties }
import ./journey { Evidence }
import ./names { Note }

// Where a depot stands in a case. It has no `evidence` once a direct scan has cleared it.
pub data Standing {
  depot: Text,
  evidence: Evidence?,
  search: Search,
  responsibility: Responsibility,
}

pub fn standing_of(party: Party) -> Standing {
  Party { depot, evidence, search, responsibility, .. } = party
  Standing { depot, evidence, search, responsibility }
}

// Whoever made a change, by name, and what they said about it.
pub data Remark { by: Text, note: Note? }

// `remark` is none for what the service worked out from scans. `status` is the case's afterward,
// and `depots` has just those that changed.
pub data Entry { at: Moment, remark: Remark?, status: Status, depots: List<Standing> }

// Returns none if there's nothing to tell.
pub fn entry_for(before: Case?, after: Case, at: Moment, remark: Remark?) -> Entry? {
  depots = changed_parties(before, after).filter_map(((was, party)) => {
    standing = standing_of(party)
    if was.map(standing_of) == some(standing) { none } else { standing }
  })

  if remark is none and depots.is_empty() and before?.status == some(after.status) { return none }
  Entry { at, remark, status: after.status, depots }
}
