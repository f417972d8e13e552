// A case about one missing parcel, and the ways in which it can change.
part case_terms

import error
import server/store
import ./compensation { Amount, Compensation, Stake }
import ./journey { Evidence, Lead, has_handling }
import ./names { Code, Note }

pub type Status = searching | found | lost | paid

// A search is `withdrawn` once there's no reason to make it.
pub type Search = open | not_found | found | withdrawn | overridden

// `upheld` and `dismissed` are a supervisor's rulings on a contest.
pub type Responsibility = unanswered | accepted | contested | upheld | dismissed

pub type Ruling = upheld | dismissed

// A depot's part in a case.
pub data Party {
  depot: Text,
  evidence: Evidence? = none,  // the best that puts the parcel there, or none once it's outweighed
  search: Search = :withdrawn,
  responsibility: Responsibility = :unanswered,
  covered_until: Moment,  // A search that has ended deals with the leads up to this time.
}

fn Party.follow(edit self, leads: [Lead], known: [Lead]) {
  claim @has_followed(old self, leads)
  claim @has_reviewed_search(old self, known, leads)
  claim @has_reviewed_ruling(old self, known, leads)

  own = leads.filter(lead => lead.depot == @depot)
  latest = own.max_by(lead => lead.at) else {
    @evidence = none
    if @search is :open { @search = :withdrawn }
    return
  }

  @evidence = if own.any(lead => lead.evidence is :direct) { :direct } else { :assumed }

  // A ruling that was made without this direct scan or emptying has to be made again.
  has_new_sighting = @gains(own, known, lead => lead.evidence is :direct)
  has_new_emptying = @gains(own, known, lead => lead.handling is some(:emptied))
  if @responsibility is :upheld and (has_new_sighting or has_new_emptying) {
    @responsibility = :contested
  }

  // A depot can't have found a parcel that only got there after it looked, or have checked a
  // delivery that the case didn't show.
  has_new_delivery = @gains(own, known, lead => lead.handling is some(:delivered))
  if @search is :withdrawn or latest.at > @covered_until or has_new_delivery { @search = :open }
  @covered_until = max(@covered_until, latest.at)
}

// Whether the depot's `own` leads have one of that sort, at an instant for which it had none.
fn Party.gains(self, own: [Lead], known: [Lead], is_sort: fn(Lead) -> Bool) -> Bool {
  had = known.filter(lead => lead.depot == @depot and is_sort(lead))
  own.any(lead => is_sort(lead) and had.all(it => it.at != lead.at))
}

fn Party.end_search(edit self, ending: Search, now: Moment) {
  @search = ending
  @covered_until = max(@covered_until, now)
}

pub type Case {
  pub readonly parcel: Code,
  pub readonly description: Note,
  pub readonly opened_at: Moment,
  pub readonly status: Status = :searching,
  pub readonly parties: List<Party> = [],  // in the order that they joined the case
  pub readonly compensation: Compensation? = none,
}
  claim (@compensation is not none) == (@status is :paid)
  claim @status is :searching or every party in @parties { party.search is not :open }
  // allow(slow-guard): a case has a few depots, and never more than the admin has added.
  claim every i in 0..@parties.size {
    every j in 0..i { @parties[i].depot != @parties[j].depot }
  }
  // allow(slow-guard): the same.
  claim if @compensation is some(paid) {
    every share in paid.shares {
      any party in @parties { party.depot == share.depot and party.is_liable() }
    }
  }

pub Case is store.Row
pub Case is Equal

pub fn Case.new(parcel: Code, description: Note, opened_at: Moment, leads: [Lead]) -> Case {
  var case = Case { parcel, description, opened_at }
  case.follow(leads)
  case
}

// Brings the searches into line with the parcel's leads. If that opens one, the parcel can't stay
// declared lost. `known` is the leads that the case was following until now.
pub fn Case.follow(edit self, leads: [Lead], known: [Lead] = []) {
  require not @is_closed()

  // Each lead's depot is searching, unless it had already dealt with that lead.
  claim every lead in leads {
    (any party in @parties { party.depot == lead.depot and party.search is :open })
      or any party in old @parties { party.has_covered(lead) }
  }

  // No depot has dealt with a delivery that wasn't known.
  claim every depot: Text {
    every at: Moment {
      if has_handling(leads, :delivered, depot, at)
          and not has_handling(known, :delivered, depot, at) {
        @status is :searching
          and any party in @parties { party.depot == depot and party.search is :open }
      }
    }
  }

  // No other depot is searching, or is held to have had the parcel.
  claim every party in @parties {
    (party.evidence is not none) == leads.any(lead => lead.depot == party.depot)
      and if party.search is :open { party.evidence is not none }
  }

  // A depot's evidence is direct exactly when one of its leads is.
  claim every party in @parties {
    (party.evidence is some(:direct))
      == leads.any(lead => lead.depot == party.depot and lead.evidence is :direct)
  }

  // Scans never speak for a depot or a supervisor.
  claim @says_no_more_than(old self)
  claim @has_reviewed_searches(old self, known, leads)
  claim @has_reviewed_rulings(old self, known, leads)
  claim @status == old @status or @status is :searching

  // However a search then ends, it covers its depot's leads.
  claim every lead in leads {
    any party in @parties { party.is_assigned(lead) }
  }

  for done, lead in leads {
    invariant every i in 0..done {
      any party in @parties { party.depot == leads[i].depot }
    }

    if not @parties.any(party => party.depot == lead.depot) {
      @parties.push(Party { depot: lead.depot, covered_until: lead.at })
    }
  }

  for edit party in @parties { party.follow(leads, known) }

  if @parties.any(party => party.search is :open) { @status = :searching }
}

// Whether each lead has a search that's open or has dealt with it, and no depot is held to more or
// less than the leads show. This checks `follow`, so it mustn't share any code with it.
pub fn Case.is_following(self, leads: [Lead]) -> Bool {
  leads.all(lead => @parties.any(party => party.depot == lead.depot))
    and @parties.all(party => party.is_following(leads))
}

fn Party.is_following(self, leads: [Lead]) -> Bool {
  (@evidence is not none) == leads.any(lead => lead.depot == @depot)
    and (@evidence is some(:direct))
      == leads.any(lead => lead.depot == @depot and lead.evidence is :direct)
    and (@search is not :open or @evidence is not none)
    and leads.all(lead => {
      lead.depot != @depot or (@search is not :withdrawn and lead.at <= @covered_until)
    })
}

pub fn Case.has_depots_of(self, earlier: Case) -> Bool {
  earlier.parties.all(was => @parties.any(party => party.depot == was.depot))
}

pub fn Case.party(self, depot: Str) -> Party? { @parties.first_where(it => it.depot == depot) }

pub fn Case.is_closed(self) -> Bool { @status is :found | :paid }

fn Case.refuse_if_closed(self) {
  if @is_closed() {
    fail error.conflict("the case is closed as {@status}", code: "closed")
  }
}

fn Case.position_of(self, depot: Str) -> Size {
  @parties.find_where(it => it.depot == depot)
    else fail error.not_found("that depot isn't in this case")
}

pub fn Case.answer_not_found(edit self, depot: Str, now: Moment) {
  // It ends that depot's search as of now, and changes nothing else about a depot.
  claim if succeeds {
    @parties.size == (old @parties).size and every i, was in old @parties {
      @parties[i]
        == if was.depot == depot {
          Party { ..was, search: :not_found, covered_until: max(was.covered_until, now) }
        } else {
          was
        }
    }
  }

  @refuse_if_closed()
  edit party = @parties[@position_of(depot)]
  if party.search is not :open {
    fail error.conflict("that search isn't open", code: "not_open")
  }

  party.end_search(:not_found, now)
}

// A depot may come across the parcel after its search has ended.
pub fn Case.answer_found(edit self, depot: Str) {
  // It closes the case, and neither overrides a search nor rules on a contest.
  claim if succeeds {
    @status is :found and @parties.size == (old @parties).size and every i, party in @parties {
      party == Party { ..(old @parties)[i], search: party.search }
        and (party.search is :found | :withdrawn or party.search == (old @parties)[i].search)
    }
  }

  @refuse_if_closed()
  @parties[@position_of(depot)].search = :found
  @close_as_found()
}

// A scan from before the case was opened only says more about where the parcel went missing.
pub fn Case.notice_sighting(edit self, at: Moment) {
  claim @says_no_more_than(old self) and @parcel == old @parcel
  claim if at < @opened_at or (old self).is_closed() { self == old self } else { @status is :found }

  if not @is_closed() and at >= @opened_at { @close_as_found() }
}

fn Case.close_as_found(edit self) {
  require not @is_closed()
  claim @says_no_more_than(old self)

  @status = :found
  for edit party in @parties {
    if party.search is :open { party.search = :withdrawn }
  }
}

// Each party that differs between two versions of a case, as it was and as it is.
pub fn changed_parties(before: Case?, after: Case?) -> List<(Party?, Party)> {
  claim every pair in result {
    after is some(case) and case.parties.has(pair.1) and match pair.0 {
      some(was) =>
        before is some(earlier) and earlier.parties.has(was) and was.depot == pair.1.depot
      none => if before is some(earlier) {
        every it in earlier.parties { it.depot != pair.1.depot }
      } else {
        true
      }
    }
  }

  case = after else return []
  var changed = List<(Party?, Party)>()
  for party in case.parties {
    was = before?.party(party.depot)
    if was != some(party) { changed.push((was, party)) }
  }

  changed
}

fn Case.refuse_unless_searching(self) {
  if @status is not :searching {
    fail error.conflict("the case is already {@status}", code: "not_searching")
  }
}

pub fn Case.declare_lost(edit self) {
  claim succeeds
    == (old @status is :searching and every party in old @parties { party.search is not :open })
  claim @parties == old @parties
  claim @status == if succeeds { :lost } else { old @status }

  @refuse_unless_searching()
  if @parties.any(party => party.search is :open) {
    fail error.conflict("a depot is still searching", code: "search_open")
  }

  @status = :lost
}

// Declares the parcel lost without waiting for the searches that are open.
pub fn Case.override_searches(edit self, now: Moment) {
  claim succeeds == (old @status is :searching)

  // It ends the open searches, and changes nothing else about a depot.
  claim if succeeds {
    @status is :lost and @parties.size == (old @parties).size and every i, was in old @parties {
      @parties[i]
        == if was.search is :open {
          Party { ..was, search: :overridden, covered_until: max(was.covered_until, now) }
        } else {
          was
        }
    }
  }

  @refuse_unless_searching()
  for edit party in @parties {
    if party.search is :open { party.end_search(:overridden, now) }
  }

  @status = :lost
}

// This also gives up a contest that hasn't been ruled on.
pub fn Case.accept_responsibility(edit self, depot: Str) {
  @refuse_if_closed()
  edit party = @parties[@position_of(depot)]
  if party.responsibility is not :unanswered | :contested { fail party.already_answered() }
  party.responsibility = :accepted
}

pub fn Case.contest_responsibility(edit self, depot: Str) {
  @refuse_if_closed()
  edit party = @parties[@position_of(depot)]
  if party.responsibility is not :unanswered { fail party.already_answered() }
  party.responsibility = :contested
}

fn Party.already_answered(self) -> error.Error {
  error.conflict(
    "your depot has answered, and its answer stands as {@responsibility}",
    code: "answered",
  )
}

// A ruling can be changed for as long as the case is open.
pub fn Case.rule_on_contest(edit self, depot: Str, ruling: Ruling) {
  @refuse_if_closed()
  edit party = @parties[@position_of(depot)]
  if not party.responsibility.has_contested() {
    fail error.conflict("that depot has no contest", code: "no_contest")
  }

  party.responsibility = match ruling {
    :upheld => :upheld
    :dismissed => :dismissed
  }
}

pub fn Responsibility.has_contested(self) -> Bool { self is :contested | :upheld | :dismissed }

// A direct scan counts for twice as much as an assumption. Staying silent doesn't excuse a depot.
fn Party.stake(self) -> Stake? {
  evidence = try @evidence
  if @responsibility is :upheld { return none }
  Stake { depot: @depot, weight: if evidence is :direct { 2 } else { 1 } }
}

pub fn Case.pay(edit self, amount: Amount) {
  claim succeeds
    == (old @status is :lost
      and (every party in old @parties {
        party.evidence is none or party.responsibility is not :contested
      })
      and any party in old @parties { party.is_liable() })
  claim if fails { self == old self }

  claim @parties == old @parties

  // Every depot that's liable has a share, and no other does.
  claim if succeeds {
    @compensation is some(paid)
      and paid.amount == amount
      and (every share in paid.shares {
        any party in @parties { party.depot == share.depot and party.is_liable() }
      })
      and every party in @parties {
        if party.is_liable() {
          any share in paid.shares { share.depot == party.depot }
        }
      }
  }

  // No depot is charged twice.
  claim if succeeds and @compensation is some(paid) {
    every i in 0..paid.shares.size {
      every j in 0..i { paid.shares[i].depot != paid.shares[j].depot }
    }
  }

  // Each share is less than a cent from that depot's exact part.
  spec whole = (old @parties).sum(party => party.due_weight())
  claim if succeeds and @compensation is some(paid) {
    every share in paid.shares {
      every party in @parties {
        if party.depot == share.depot {
          -whole < share.amount.units * whole - amount.units * party.due_weight() < whole
        }
      }
    }
  }

  @refuse_if_closed()
  if @status is not :lost {
    fail error.conflict("the parcel isn't declared lost", code: "not_lost")
  }

  if @parties.any(party => party.evidence is not none and party.responsibility is :contested) {
    fail error.conflict("a depot's contest needs a ruling first", code: "contested")
  }

  stakes = @parties.filter_map(party => party.stake())
  if stakes.is_empty() {
    fail error.conflict(
      "every contest is upheld, so no depot is left to pay",
      code: "nobody_liable",
    )
  }

  prove stakes.sum(stake => stake.weight) == whole
  prove every stake in stakes {
    every party in @parties {
      if party.depot == stake.depot { stake.weight == party.due_weight() }
    }
  }

  @compensation = Compensation.split(amount, stakes)
  @status = :paid
}
