// These tests break each rule in `State.rules` on purpose. The routes never do, so nothing else
// would notice if a rule were weakened or removed.
import error
import ./journey { Lead }
import ./names { Code }
import ./sample { hour }
import ./scan { Scan, Unit }

// Each person's id says what they are.
fn staffed() -> State {
  var state = State {}
  for code in ["A", "B"] {
    state.depots.put(code, Depot { name: code })
    state.roles.put("clerk {code}", :clerk(code))
  }

  state.roles.put("agent", :agent)
  state.roles.put("supervisor", :supervisor)
  state
}

const allowed = "allowed"

// Returns the first rule that the change breaks, so that a test can't pass by breaking another.
fn verdict(before: State, user_id: Str, make_edit: fn(edit State)) -> Text {
  rank = if user_id == "admin" { admin_role } else { 0 }
  var after = copy before, tx = saved_state.fake_tx(user_id, Moment.epoch(), rank)
  make_edit(edit after)
  saved_state.run_rules(before, after, edit tx)
  tx.broken_rule.map(it => "{it.text()}") else allowed
}

fn allowed_if(is_allowed: Bool, rule: Str) -> Text {
  if is_allowed { allowed } else { rule }
}

test "a depot is never changed" {
  expect verdict(staffed(), "admin", state => state.depots.put("C", Depot { name: "C" })) == allowed
  expect verdict(staffed(), "admin", state => state.depots.remove("A"))
    == "a depot is never changed"
}

test "only the admin gives a role, and it never changes" {
  rule = "only the admin gives a role, and it never changes"
  expect verdict(staffed(), "admin", state => state.roles.put("new", :supervisor)) == allowed
  expect verdict(staffed(), "supervisor", state => state.roles.put("new", :supervisor)) == rule
  expect verdict(staffed(), "admin", state => state.roles.put("agent", :supervisor)) == rule
}

fn sighting(depot: Str, parcel: Code = "P1") -> Scan {
  unit = Unit { kind: :parcel, label: parcel }
  Scan { depot, reference: parcel, unit, action: :seen, at: Moment.epoch() }
}

test "only a depot's clerks scan there" {
  person = each("clerk A", "clerk B", "supervisor", "")
  expect verdict(staffed(), person, state => _ = state.scans.record(sighting("A")))
    == allowed_if(person == "clerk A", "only a depot's clerks scan there")
}

// These depots all scanned the parcel at one instant.
fn seen_at(depots: [Str], parcel: Code = "P1") -> Journey {
  Journey {
    legs: depots.map(depot => {
      journey.Leg { sighting: sighting(depot, parcel), stays: [], assumed: [] }
    }),
  }
}

// A case in which A and B are searching.
fn new_case(parcel: Code) -> Case {
  Case(parcel, "A box", Moment.epoch(), seen_at(["A", "B"], parcel).leads())
}

fn add_case(edit state: State, id: Str, case: Case) {
  state.cases.put(id, case)
  state.journeys.put(id, seen_at(["A", "B"], case.parcel))
}

fn with_case(case: Case) -> State {
  var state = staffed()
  for depot in ["A", "B"] { _ = state.scans.record(sighting(depot, case.parcel)) }
  add_case(edit state, "case", case)
  state
}

test "a case is never removed, or moved to another parcel" {
  rule = "a case is never removed, or moved to another parcel"
  before = with_case(new_case("P1"))
  expect verdict(before, "agent", state => add_case(edit state, "other", new_case("P2"))) == allowed
  expect verdict(before, "supervisor", state => state.cases.remove("case")) == rule
  expect verdict(before, "supervisor", state => state.cases.put("case", new_case("P2"))) == rule
}

fn edit_case(edit state: State, change: fn(edit Case) fails error.Error) {
  expect state.cases.update("case", change) catch _ { false }
}

// The verdict on a change that edits just the case.
fn verdict_on_case(before: State, user_id: Str, change: fn(edit Case) fails error.Error) -> Text {
  verdict(before, user_id, state => edit_case(edit state, change))
}

test "a closed case never changes" {
  var found = new_case("P1")
  found.answer_found("A")
  expect verdict_on_case(with_case(found), "agent", it => it = new_case("P1"))
    == "a closed case never changes"
}

test "a parcel has a second case only if the first was closed as found" {
  var found = new_case("P1"), lost = new_case("P1")
  found.answer_found("A")
  lost.override_searches(Moment.epoch())
  var paid = copy lost
  paid.pay(10.00)

  expect with_case(each(new_case("P1"), lost, paid)).cases.has_conflict("second", new_case("P1"))
  expect not with_case(found).cases.has_conflict("second", new_case("P1"))
}

const own_word = "only a depot speaks for itself"
const supervisors_word = "only a supervisor overrides a search or rules on a contest"

test "only a depot answers its search" {
  (before, person) = (with_case(new_case("P1")), each("clerk A", "clerk B", "supervisor", ""))
  expected = allowed_if(person == "clerk A", own_word)
  expect verdict_on_case(before, person, it => it.answer_found("A")) == expected
  expect verdict_on_case(before, person, it => it.answer_not_found("A", Moment.epoch())) == expected
}

test "history is never rewritten" {
  var before = staffed()
  entry = Entry { at: Moment.epoch(), remark: none, status: :searching, depots: [] }
  before.history.put(("case", "1"), entry)
  expect verdict(before, "agent", state => state.history.put(("case", "2"), entry)) == allowed
  expect verdict(before, "supervisor", state => state.history.remove(("case", "1")))
    == "history is never rewritten"
}

fn override(edit state: State) {
  edit_case(edit state, it => it.override_searches(Moment.epoch()))
}

test "only a supervisor overrides a search" {
  person = each("supervisor", "agent", "clerk A", "admin", "")
  expect verdict(with_case(new_case("P1")), person, override)
    == allowed_if(person == "supervisor", supervisors_word)
}

const caught_up = "a case is decided on all of the scans so far"

test "a case is decided on all of the scans so far" {
  var before = with_case(new_case("P1"))
  before.stale.put("case", Moment.epoch())
  expect verdict(before, "supervisor", override) == caught_up
}

test "only a depot accepts or contests, and only a supervisor rules" {
  person = each("supervisor", "agent", "clerk A", "clerk B", "")
  var state = with_case(new_case("P1"))
  expected = allowed_if(person == "clerk A", own_word)
  expect verdict_on_case(state, person, it => it.accept_responsibility("A")) == expected
  expect verdict_on_case(state, person, it => it.contest_responsibility("A")) == expected

  edit_case(edit state, it => it.contest_responsibility("A"))
  expect verdict_on_case(state, person, it => it.rule_on_contest("A", :dismissed))
    == allowed_if(person == "supervisor", supervisors_word)
  expect verdict_on_case(state, "supervisor", it => it = new_case("P1")) == own_word
}

fn pay(edit state: State) { edit_case(edit state, it => it.pay(10.00)) }

test "only a supervisor pays, and only for a parcel that's declared lost" {
  rule = "only a supervisor pays, and only for a parcel that's declared lost"
  var state = with_case(new_case("P1"))
  expect rule == verdict(state, "supervisor", next => {
    override(edit next)
    pay(edit next)
  })

  override(edit state)
  person = each("supervisor", "agent", "clerk A", "admin", "")
  expect verdict(state, person, pay) == allowed_if(person == "supervisor", rule)

  state.stale.put("case", Moment.epoch())
  expect verdict(state, "supervisor", pay) == caught_up
}

const final_timeline = "the timeline that a case closed with never changes"

test "the timeline that a payment was approved on never changes" {
  var state = with_case(new_case("P1"))
  traced = seen_at(["B", "A"])
  override(edit state)
  expect verdict(state, "", next => next.journeys.put("case", traced)) == allowed
  pay(edit state)
  expect verdict(state, "", next => next.journeys.put("case", traced)) == final_timeline
}

test "a closed case is traced again only once its timeline is put aside" {
  var found = new_case("P1")
  found.answer_found("A")
  var state = with_case(found)
  (closing, later) = (seen_at(["A", "B"]), seen_at(["B"]))
  expect verdict(state, "", next => next.journeys.put("case", later)) == final_timeline
  expect verdict(state, "", next => next.closing_journeys.put("case", later)) == final_timeline
  expect verdict(state, "", next => next.closing_journeys.put("case", closing)) == allowed

  // `stale` would make its timeline follow the scans again.
  expect verdict(state, "", next => next.stale.put("case", hour(1))) == final_timeline
  expect verdict(state, "", next => next.stale_links.put("case", hour(1))) == allowed

  state.closing_journeys.put("case", closing)
  expect verdict(state, "", next => next.journeys.put("case", later)) == allowed
  expect verdict(state, "", next => next.closing_journeys.put("case", later)) == final_timeline
  expect verdict(state, "", next => next.closing_journeys.remove("case")) == final_timeline
}

const own_trail = "a case's depots and searches are those of its own journey"

test "a search is withdrawn only when its depot drops off the trail" {
  (before, only_a) = (with_case(new_case("P1")), seen_at(["A"]))
  person = each("supervisor", "agent", "clerk B", "")
  expect verdict_on_case(before, person, it => it.follow(only_a.leads())) == own_trail
  expect allowed == verdict(before, person, state => {
    edit_case(edit state, it => it.follow(only_a.leads()))
    state.journeys.put("case", only_a)
  })
}

test "withdrawing the searches is no way to a loss without a supervisor" {
  expect own_trail == verdict_on_case(with_case(new_case("P1")), "agent", case => {
    case.follow([])
    case.declare_lost()
  })
}

test "a depot is never dropped from a case, even once it's off the trail" {
  only_a = seen_at(["A"])
  expect "a depot is never dropped from a case" == verdict(with_case(new_case("P1")), "", state => {
    state.cases.put("case", Case("P1", "A box", Moment.epoch(), only_a.leads()))
    state.journeys.put("case", only_a)
  })
}

test "a case has its own parcel's journey" {
  expect verdict(staffed(), "agent", state => state.cases.put("case", new_case("P1"))) == own_trail

  before = with_case(new_case("P1"))
  expect verdict(before, "", state => state.journeys.remove("case")) == own_trail
  other = each(seen_at(["A"]), seen_at(["A", "B", "C"]), seen_at(["A", "B"], "P2"))
  expect verdict(before, "", state => state.journeys.put("case", other)) == own_trail
}

fn leads_with_b(at: Moment, evidence: journey.Evidence) -> List<Lead> {
  seen_at(["A"]).leads() + [Lead { depot: "B", at, evidence }]
}

test "a depot is held to just the evidence in the journey" {
  leads = each(leads_with_b(Moment.epoch(), :assumed), seen_at(["A", "B", "C"]).leads())
  expect verdict_on_case(with_case(new_case("P1")), "", it => it.follow(leads)) == own_trail
}

test "a search that has ended doesn't deal with a later lead" {
  var case = new_case("P1")
  is_overridden = each(false, true)
  if is_overridden { case.override_searches(hour(1)) } else { case.answer_not_found("B", hour(1)) }

  var later = seen_at(["A", "B"])
  for edit leg in later.legs { leg.sighting.at = hour(2) }
  expect verdict(with_case(case), "", state => state.journeys.put("case", later)) == own_trail

  // Nor can anyone but the one who ended it stretch it to cover that lead.
  expected = if is_overridden { supervisors_word } else { own_word }
  expect expected == verdict_on_case(with_case(case), "agent", it => {
    it.follow(leads_with_b(hour(2), :direct))
    if is_overridden { it.override_searches(hour(3)) } else { it.answer_not_found("B", hour(3)) }
  })
}

const no_later_step = "a search never covers a step that's still to come"

test "a search ends no later than the change that ends it" {
  (before, end) = (with_case(new_case("P1")), Moment.epoch() + each(0s, 1us, 1s, 5m))
  expected = allowed_if(end == Moment.epoch(), no_later_step)
  expect verdict_on_case(before, "clerk B", it => it.answer_not_found("B", end)) == expected
  expect verdict_on_case(before, "supervisor", it => it.override_searches(end)) == expected
}

test "a search covers a later time only for a step that its case has" {
  var ahead = seen_at(["A", "B"])
  for edit leg in ahead.legs { leg.sighting.at += 4m }
  slip = each(0s, 1s)
  expect allowed_if(slip == 0s, no_later_step) == verdict(with_case(new_case("P1")), "", state => {
    edit_case(edit state, it => it.follow(ahead.leads()
      .map(lead => Lead { ..lead, at: lead.at + slip })))
    state.journeys.put("case", ahead)
  })
}

test "a case is closed as found only if its parcel has turned up" {
  var state = with_case(Case("P1", "A box", hour(5), seen_at(["A", "B"]).leads()))
  scanned = each(4, 5)
  _ = state.scans.record(Scan { ..sighting("A"), reference: "later", at: hour(scanned) })
  expect verdict_on_case(state, "clerk A", it => it.notice_sighting(hour(5)))
    == allowed_if(scanned == 5, "a case is closed as found only if its parcel has turned up")
}
