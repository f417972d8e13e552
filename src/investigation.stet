// A case about one missing parcel, and the ways in which it can change.
import error
import server/store
import ./journey { Evidence, Lead }
import ./names { Code, Note }

pub type Status = searching | found

// A search is `withdrawn` once there's no reason to make it.
pub type Search = open | not_found | found | withdrawn

// A depot's part in a case. `evidence` is the best that puts the parcel there.
pub data Party { depot: Text, evidence: Evidence, search: Search }

pub type Case {
  pub readonly parcel: Code,
  pub readonly description: Note,
  pub readonly opened_at: Moment,
  pub readonly status: Status = :searching,
  pub readonly parties: List<Party> = [],  // in the order that the trail reached them
}

pub Case is store.Row
pub Case is Equal

pub fn Case.new(parcel: Code, description: Note, opened_at: Moment, leads: [Lead]) -> Case {
  var parties = List<Party>()
  for lead in leads {
    if not parties.any(party => party.depot == lead.depot) {
      parties.push(Party { depot: lead.depot, evidence: lead.evidence, search: :open })
    }
  }

  Case { parcel, description, opened_at, parties }
}

pub fn Case.party(self, depot: Str) -> Party? { @parties.first_where(it => it.depot == depot) }

pub fn Case.is_closed(self) -> Bool { @status is :found }

fn Case.refuse_if_closed(self) {
  if @is_closed() {
    fail error.conflict("the case is closed as {@status}", code: "closed")
  }
}

fn Case.position_of(self, depot: Str) -> Size {
  @parties.find_where(it => it.depot == depot)
    else fail error.not_found("that depot isn't in this case")
}

pub fn Case.answer_not_found(edit self, depot: Str) {
  @refuse_if_closed()
  edit party = @parties[@position_of(depot)]
  if party.search is not :open {
    fail error.conflict("that search isn't open", code: "not_open")
  }

  party.search = :not_found
}

// A depot may come across the parcel after its search has ended.
pub fn Case.answer_found(edit self, depot: Str) {
  @refuse_if_closed()
  @parties[@position_of(depot)].search = :found
  @close_as_found()
}

fn Case.close_as_found(edit self) {
  @status = :found
  for edit party in @parties {
    if party.search is :open { party.search = :withdrawn }
  }
}

// Each party that differs between two versions of a case, as it was and as it is.
pub fn changed_parties(before: Case?, after: Case?) -> List<(Party?, Party)> {
  case = after else return []
  case.parties.filter_map(party => {
    was = before?.party(party.depot)
    if was == some(party) { none } else { (was, party) }
  })
}
