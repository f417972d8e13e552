// The stored data, and the rules that it follows. Rows are kept in memory, and each change is
// synced to a log on disk before its response is sent.
import server/saved_state { Tx }
import server/store
import ./history { Entry }
import ./investigation { Case, Party, changed_parties }
import ./journey { Journey, Period }
import ./names { Title }
import ./people { Role }
import ./scan { parcel_unit }
import ./scan_log { ScanLog }

// An admin adds depots and people, and has no Role of their own. This is the first one's role as a
// member, and later ones have higher roles.
pub const admin_role = 1

pub data Depot { name: Title }

pub data CaseIndexes {
  parcel: store.Index<Text>,
  missing: store.Index<Text>,         // the parcel, unless it was found
  listed: store.Index<(Text, Text)>,  // a depot and a status, where "" stands for any
  searching: store.Index<Text>,       // each depot whose search is open
}

pub CaseIndexes is store.Indexes<Text, Case> {
  fn add_keys(edit self, _id: Text, case: Case) {
    @parcel.add(case.parcel)
    if case.status is not :found { @missing.add_unique(case.parcel) }
    for status in ["", case.status.name] {
      @listed.add(("", status))
      for party in case.parties { @listed.add((party.depot, status)) }
    }

    for party in case.parties {
      if party.search is :open { @searching.add(party.depot) }
    }
  }
}

pub data JourneyIndexes {
  held_by: store.Index<(Text, Moment)>,   // each container that held the parcel, and until when
  carriers: store.Index<(Text, Moment)>,  // each carrier, and until when its scans may matter
  periods: store.Index<Period>,           // each container that held it, and roughly when
}

pub JourneyIndexes is store.Indexes<Text, Journey> {
  fn add_keys(edit self, _id: Text, journey: Journey) {
    claim every period: Period {
      @periods.has(period) == ((old @periods).has(period) or journey.periods().has(period))
    }

    for stay in journey.stays() { @held_by.add(("{stay.container}", stay.until)) }
    for carrier in journey.carriers { @carriers.add(("{carrier}", journey.horizon())) }
    periods = journey.periods()
    for done, period in periods {
      invariant every key: Period {
        @periods.has(key) == ((old @periods).has(key) or periods[..done].has(key))
      }

      @periods.add(period)
    }
  }
}

// These two are alike on purpose. The compiler tells due indexes apart by their types, so only with
// a type for each table can it check that retracing.stet has a job for both.
pub data StaleIndexes { since: store.Due }

pub StaleIndexes is store.Indexes<Text, Moment> {
  fn add_keys(edit self, _id: Text, since: Moment) { @since.add(since) }
}

pub data StaleLinkIndexes { since: store.Due }

pub StaleLinkIndexes is store.Indexes<Text, Moment> {
  fn add_keys(edit self, _id: Text, since: Moment) { @since.add(since) }
}

pub type State {
  pub depots: store.Table<Text, Depot> = store.Table(),  // by code
  pub roles: store.Table<Text, Role> = store.Table(),    // by member id
  pub scans: ScanLog = ScanLog(),

  // These are all by the case's id.
  pub cases: store.Table<Text, Case, store.InMemory, CaseIndexes> = store.Table(),
  pub journeys: store.Table<Text, Journey, store.InMemory, JourneyIndexes> = store.Table(),
  pub history: store.Table<(Text, Text), Entry> = store.Table(),  // and then in order

  // Links need even a closed case's journey to follow the scans. This keeps the one that it closed
  // with, once new scans have changed it.
  pub closing_journeys: store.Table<Text, Journey> = store.Table(),

  // The cases whose journeys have to be traced again, because of new scans.
  pub stale: store.Table<Text, Moment, store.InMemory, StaleIndexes> = store.Table(),

  // The same for those whose timelines are final, so that only their links can change.
  pub stale_links: store.Table<Text, Moment, store.InMemory, StaleLinkIndexes> = store.Table(),

  // Each journey was traced by this `journey.version`, or is marked to be traced again.
  pub journey_version: Int = 0,
}

pub State is store.Tables

pub const database = saved_state.Database<State>.new()

pub State is saved_state.Stored {
  keeps_members = true

  // This runs after every change, whichever route or job made it. If a rule is broken, nothing is
  // saved.
  fn rules(before: State, after: State, edit tx: Tx) {
    // A new table won't compile until it's listed here.
    State {
      depots,
      roles,
      scans,
      cases,
      journeys,
      history,
      closing_journeys,
      stale,
      stale_links: _,
      journey_version: _,
    } = after

    depots_are_fixed = depots.all_old_rows(before.depots, _ => false)
    kept_depots = tx.keeps_rule("a depot is never changed", depots_are_fixed)
    proved require kept_depots

    by_admin = roles.all_changes(before.roles, (_, old_role, _) => {
      old_role is none and tx.role >= admin_role
    })

    kept_roles = tx.keeps_rule("only the admin gives a role, and it never changes", by_admin)
    proved require kept_roles

    scans_are_kept = scans.rows.all_old_rows(before.scans.rows, _ => false)
    kept_scans = tx.keeps_rule("a scan is never changed or removed", scans_are_kept)
    proved require kept_scans

    role = before.roles.get(tx.user_id)
    own_depot = role?.depot()
    own_scans = scans.rows.all_new_values(
      before.scans.rows,
      scan => scan.depot,
      depot => { own_depot == some(depot) },
    )
    kept_own_scans = tx.keeps_rule("only a depot's clerks scan there", own_scans)
    proved require kept_own_scans

    cases_are_kept = cases.all_changes(before.cases, (_, old_case, case) => {
      old_case is none or case?.parcel == old_case?.parcel
    })

    kept_cases =
      tx.keeps_rule("a case is never removed, or moved to another parcel", cases_are_kept)
    proved require kept_cases

    closed_is_final = cases.all_old_rows(before.cases, case => not case.is_closed())
    kept_closed = tx.keeps_rule("a closed case never changes", closed_is_final)
    proved require kept_closed

    own_answers = cases.all_changes(before.cases, (_, old_case, case) => {
      changed_parties(old_case, case).all(((was, party)) => {
        own_depot == some(party.depot) or not is_depots_word(was, party)
      })
    })

    tx.guard_rule("only a depot speaks for itself", own_answers)

    history_is_fixed = history.all_old_rows(before.history, _ => false)
    kept_history = tx.keeps_rule("history is never rewritten", history_is_fixed)
    proved require kept_history

    supervised = role == some(:supervisor)
      or cases.all_changes(before.cases, (_, old_case, case) => {
        not has_supervisors_word(old_case, case)
      })

    kept_supervised =
      tx.keeps_rule("only a supervisor overrides a search or rules on a contest", supervised)
    proved require kept_supervised

    caught_up = cases.all_changes(before.cases, (id, old_case, case) => {
      case?.status is not some(:lost | :paid)
        or case?.status == old_case?.status
        or not stale.has(id)
    })

    kept_caught_up = tx.keeps_rule("a case is decided on all of the scans so far", caught_up)
    proved require kept_caught_up

    // This doesn't trust `stale`. It's only proved, since a check would trace the parcel again.
    if not tx.skips_proof {
      proved require every id: Text {
        if cases.row(id) is some(case)
            and case.status is :lost | :paid
            and before.cases.row(id)?.status != some(case.status) {
          after.has_searched_trail(id, case)
        }
      }
    }

    approved = cases.all_changes(before.cases, (_, old_case, case) => {
      case?.status is not some(:paid)
        or (role == some(:supervisor) and old_case?.status is some(:lost))
    })

    kept_approved =
      tx.keeps_rule("only a supervisor pays, and only for a parcel that's declared lost", approved)
    proved require kept_approved

    timeline_is_kept = journeys.all_changes(before.journeys, (id, _, _) => {
      closing_journeys.has(id) or not before.has_final_timeline(id)
    })
      and closing_journeys.all_changes(before.closing_journeys, (id, was, kept) => {
        was is none and kept == before.journeys.get(id) and before.has_final_timeline(id)
      })
      and stale.all_changes(before.stale, (id, _, since) => {
        since is none or not before.has_final_timeline(id)
      })

    tx.guard_rule("the timeline that a case closed with never changes", timeline_is_kept)

    depots_are_kept = cases.all_changes(before.cases, (_, old_case, case) => {
      if old_case is some(was) and case is some(new) { new.has_depots_of(was) } else { true }
    })

    kept_parties = tx.keeps_rule("a depot is never dropped from a case", depots_are_kept)
    proved require kept_parties

    on_trail = cases.all_changes(before.cases, (id, _, _) => after.is_on_trail(id))
      and journeys.all_changes(before.journeys, (id, _, _) => after.is_on_trail(id))

    tx.guard_rule("a case's depots and searches are those of its own journey", on_trail)

    really_found = cases.all_changes(before.cases, (_, _, case) => {
      if case is some(found) and found.status is :found {
        has_turned_up(found, scans)
      } else {
        true
      }
    })

    tx.guard_rule("a case is closed as found only if its parcel has turned up", really_found)

    now = tx.now
    covers_what_is_known = cases.all_changes(before.cases, (id, old_case, case) => {
      changed_parties(old_case, case).all(((was, party)) => {
        party.covered_until <= now
          or was?.covered_until == some(party.covered_until)
          or after.has_lead(id, party.depot, party.covered_until)
      })
    })

    tx.guard_rule("a search never covers a step that's still to come", covers_what_is_known)
  }
}

pub fn State.is_retracing(self, id: Str) -> Bool { @stale.has(id) or @stale_links.has(id) }

// A case that a scan closes is traced once more, so that its timeline shows that scan.
pub fn State.has_final_timeline(self, id: Str) -> Bool {
  status = @cases.get(id)?.status
  status is some(:paid) or (status is some(:found) and not @stale.has(id))
}

spec fn State.has_searched_trail(self, id: Text, case: Case) -> Bool {
  journey.trace(@scans, parcel_unit(case.parcel)) is some(traced)
    and @journeys.row(id) == some(traced)
    and case.has_searched(traced.leads())
}

// A closed case keeps the depots that it closed with, while its journey goes on.
fn State.is_on_trail(self, id: Str) -> Bool {
  case = @cases.get(id) else return false
  traced = @journeys.get(id) else return false
  traced.last_leg().sighting.unit == parcel_unit(case.parcel)
    and (case.status is :found or @closing_journeys.has(id) or case.is_following(traced.leads()))
}

// A step may be dated ahead of the server's clock, if a scanner's is fast.
fn State.has_lead(self, id: Str, depot: Str, at: Moment) -> Bool {
  traced = @journeys.get(id) else return false
  traced.leads().any(lead => lead.depot == depot and lead.at == at)
}

fn has_turned_up(case: Case, scans: ScanLog) -> Bool {
  case.parties.any(party => party.search is :found)
    or scans.scans_of(parcel_unit(case.parcel)).any(scan => scan.at >= case.opened_at)
}

// Making a search that has ended cover a later time is the same as ending it again.
fn changes_search(was: Party?, party: Party) -> Bool {
  was?.search != some(party.search) or was?.covered_until != some(party.covered_until)
}

// Whether a change to a party is one that only its depot may make.
fn is_depots_word(was: Party?, party: Party) -> Bool {
  answers_search = party.search is :found | :not_found and changes_search(was, party)
  earlier = was?.responsibility else :unanswered
  keeps_contest = earlier.has_contested() and party.responsibility.has_contested()
  answers_search or (party.responsibility != earlier and not keeps_contest)
}

fn has_supervisors_word(before: Case?, after: Case?) -> Bool {
  // This pairs the parties by depot, but a case's own claims pair them by position.
  claim if result and before is some(was) and after is some(case) {
    case.parties.size < was.parties.size or any i, party in case.parties {
      is_supervisors_word(was.parties.get(i), party)
        or (i < was.parties.size and was.parties[i].depot != party.depot)
    }
  }

  changed_parties(before, after).any(((was, party)) => is_supervisors_word(was, party))
}

fn is_supervisors_word(was: Party?, party: Party) -> Bool {
  overrides = party.search is :overridden and changes_search(was, party)
  rules = party.responsibility is :upheld | :dismissed
    and was?.responsibility != some(party.responsibility)
  overrides or rules
}
