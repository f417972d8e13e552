// A case about one missing parcel, and the ways in which it can change.
import server/store
import ./journey { Evidence, Lead }
import ./names { Code, Note }

pub type Status = searching

pub type Search = open

// A depot's part in a case. `evidence` is the best that puts the parcel there.
pub data Party { depot: Text, evidence: Evidence, search: Search }

pub type Case {
  pub readonly parcel: Code,
  pub readonly description: Note,
  pub readonly opened_at: Moment,
  pub readonly status: Status = :searching,
  pub readonly parties: List<Party> = [],  // in the order that the trail reached them
}

pub Case is store.Row
pub Case is Equal

pub fn Case.new(parcel: Code, description: Note, opened_at: Moment, leads: [Lead]) -> Case {
  var parties = List<Party>()
  for lead in leads {
    if not parties.any(party => party.depot == lead.depot) {
      parties.push(Party { depot: lead.depot, evidence: lead.evidence, search: :open })
    }
  }

  Case { parcel, description, opened_at, parties }
}

pub fn Case.party(self, depot: Str) -> Party? { @parties.first_where(it => it.depot == depot) }
