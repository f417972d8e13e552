// These tests break each rule in `State.rules` on purpose. The routes never do, so nothing else
// would notice if a rule were weakened or removed.
import error
import ./journey { Lead }
import ./names { Code }
import ./scan { Scan, Unit }

// Each person's id says what they are.
fn staffed() -> State {
  var state = State {}
  for code in ["A", "B"] {
    state.depots.put(code, Depot { name: code })
    state.roles.put("clerk {code}", :clerk(code))
  }

  state.roles.put("agent", :agent)
  state.roles.put("supervisor", :supervisor)
  state
}

fn is_allowed(before: State, user_id: Str, make_edit: fn(edit State)) -> Bool {
  rank = if user_id == "admin" { admin_role } else { 0 }
  var after = copy before, tx = saved_state.fake_tx(user_id, Moment.epoch(), rank)
  make_edit(edit after)
  saved_state.run_rules(before, after, edit tx)
  tx.broken_rule is none
}

test "a depot is never changed" {
  expect is_allowed(staffed(), "admin", state => state.depots.put("C", Depot { name: "C" }))
  expect not is_allowed(staffed(), "admin", state => state.depots.remove("A"))
}

test "only the admin gives a role, and it never changes" {
  expect is_allowed(staffed(), "admin", state => state.roles.put("new", :supervisor))
  expect not is_allowed(staffed(), "supervisor", state => state.roles.put("new", :supervisor))
  expect not is_allowed(staffed(), "admin", state => state.roles.put("agent", :supervisor))
}

fn sighting(depot: Str) -> Scan {
  unit = Unit { kind: :parcel, label: "P1" }
  Scan { depot, reference: "s1", unit, action: :seen, at: Moment.epoch() }
}

test "only a depot's clerks scan there" {
  expect is_allowed(staffed(), "clerk A", state => _ = state.scans.record(sighting("A")))
  other = each("clerk B", "supervisor", "")
  expect not is_allowed(staffed(), other, state => _ = state.scans.record(sighting("A")))
}

// A case in which A and B are searching.
fn new_case(parcel: Code) -> Case {
  Case(
    parcel,
    "A box",
    Moment.epoch(),
    ["A", "B"].map(depot => { Lead { depot, at: Moment.epoch(), evidence: :direct } }),
  )
}

fn with_case(case: Case) -> State {
  var state = staffed()
  state.cases.put("case", case)
  state
}

test "a case is never removed, or moved to another parcel" {
  before = with_case(new_case("P1"))
  expect is_allowed(before, "agent", state => state.cases.put("other", new_case("P2")))
  expect not is_allowed(before, "supervisor", state => state.cases.remove("case"))
  expect not is_allowed(before, "supervisor", state => state.cases.put("case", new_case("P2")))
}

fn edit_case(edit state: State, change: fn(edit Case) fails error.Error) {
  expect state.cases.update("case", change) catch _ { false }
}

test "a closed case never changes" {
  var found = new_case("P1")
  found.answer_found("A")
  expect not is_allowed(with_case(found), "agent", state => state.cases.put("case", new_case("P1")))
}

test "a parcel has a second case only if the first was closed as found" {
  var found = new_case("P1"), lost = new_case("P1")
  found.answer_found("A")
  lost.override_searches(Moment.epoch())
  var paid = copy lost
  paid.pay(10.00)

  expect with_case(each(new_case("P1"), lost, paid)).cases.has_conflict("second", new_case("P1"))
  expect not with_case(found).cases.has_conflict("second", new_case("P1"))
}

test "only a depot answers its search" {
  (before, person) = (with_case(new_case("P1")), each("clerk A", "clerk B", "supervisor", ""))
  is_own = person == "clerk A"
  expect is_own
    == is_allowed(before, person, state => edit_case(edit state, it => it.answer_found("A")))
  expect is_own == is_allowed(
    before,
    person,
    state => edit_case(edit state, it => it.answer_not_found("A", Moment.epoch())),
  )
}

test "history is never rewritten" {
  var before = staffed()
  entry = Entry { at: Moment.epoch(), remark: none, status: :searching, depots: [] }
  before.history.put(("case", "1"), entry)
  expect is_allowed(before, "agent", state => state.history.put(("case", "2"), entry))
  expect not is_allowed(before, "supervisor", state => state.history.remove(("case", "1")))
}

fn override(edit state: State) {
  edit_case(edit state, it => it.override_searches(Moment.epoch()))
}

test "only a supervisor overrides a search" {
  person = each("supervisor", "agent", "clerk A", "admin", "")
  expect is_allowed(with_case(new_case("P1")), person, override) == (person == "supervisor")
}

test "a case is decided on all of the scans so far" {
  var before = with_case(new_case("P1"))
  before.stale.put("case", Moment.epoch())
  expect not is_allowed(before, "supervisor", override)
}

test "only a depot accepts or contests, and only a supervisor rules" {
  person = each("supervisor", "agent", "clerk A", "clerk B", "")
  var state = with_case(new_case("P1"))
  accept =
    is_allowed(state, person, next => edit_case(edit next, it => it.accept_responsibility("A")))
  contest =
    is_allowed(state, person, next => edit_case(edit next, it => it.contest_responsibility("A")))
  expect accept == (person == "clerk A") and contest == accept

  edit_case(edit state, it => it.contest_responsibility("A"))
  rule = is_allowed(
    state,
    person,
    next => edit_case(edit next, it => it.rule_on_contest("A", :dismissed)),
  )
  expect rule == (person == "supervisor")
  expect not is_allowed(state, "supervisor", next => next.cases.put("case", new_case("P1")))
}

fn pay(edit state: State) { edit_case(edit state, it => it.pay(10.00)) }

test "only a supervisor pays, and only for a parcel that's declared lost" {
  var state = with_case(new_case("P1"))
  expect not is_allowed(state, "supervisor", next => {
    override(edit next)
    pay(edit next)
  })

  override(edit state)
  person = each("supervisor", "agent", "clerk A", "admin", "")
  expect is_allowed(state, person, pay) == (person == "supervisor")

  state.stale.put("case", Moment.epoch())
  expect not is_allowed(state, "supervisor", pay)
}

fn seen_at(depot: Str) -> Journey {
  Journey { legs: [journey.Leg { sighting: sighting(depot), stays: [], assumed: [] }] }
}

test "the timeline that a payment was approved on never changes" {
  var state = with_case(new_case("P1"))
  traced = seen_at("A")
  override(edit state)
  expect is_allowed(state, "", next => next.journeys.put("case", traced))
  pay(edit state)
  expect not is_allowed(state, "", next => next.journeys.put("case", traced))
}

test "a closed case is traced again only once its timeline is put aside" {
  var found = new_case("P1")
  found.answer_found("A")
  var state = with_case(found)
  (closing, later) = (seen_at("A"), seen_at("B"))
  state.journeys.put("case", closing)
  expect not is_allowed(state, "", next => next.journeys.put("case", later))
  expect not is_allowed(state, "", next => next.closing_journeys.put("case", later))
  expect is_allowed(state, "", next => next.closing_journeys.put("case", closing))

  state.closing_journeys.put("case", closing)
  expect is_allowed(state, "", next => next.journeys.put("case", later))
  expect not is_allowed(state, "", next => next.closing_journeys.put("case", later))
  expect not is_allowed(state, "", next => next.closing_journeys.remove("case"))
}
