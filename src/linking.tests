import random
import ./investigation { Case }
import ./links
import ./paging { Wanted }
import ./sample { Span, hour, log_of, random_scan, random_unpacking, unit }

test "the shared containers are those found by comparing every pair of stays" (seed: u32) {
  var rng = random.new(seed)
  span = each(Span.all)
  lines: List<Text> = List.filled_by(40, _ => random_scan(edit rng, span))
  log = log_of(lines)
  own = journey.trace(log, unit("parcel:P"))?.stays() else []
  others = journey.trace(log, unit("parcel:Q"))?.stays() else []
  shared = others.filter(a => own.any(b => {
    a.container == b.container and a.from < b.until and b.from < a.until
  }))

  expect Set.of(shared_containers(by_container(own), others))
    == Set.of(shared.map(it => "{it.container}"))
}

// Each parcel that random scans name has a case, whose id is its label.
fn random_cases(edit rng: random.Rng, span: Span) -> State {
  // This moves the scans across the periods' edges, and to either side of 1970.
  began = hour(rng.below(2_000) - 1_000)
  lines: List<Text> = List.filled_by(40, _ => random_unpacking(edit rng, span))
  var state = State { scans: log_of(lines, began) }
  for label in ["P", "Q0", "Q1", "Q2", "Q3", "Q4"] {
    parcel = unit("parcel:{label}")
    traced = journey.trace(state.scans, parcel) else continue
    var case = Case(parcel.label, "A box", hour(3_000), traced.leads())
    fate = rng.below(4)
    if fate == 1 { case.notice_sighting(hour(3_000)) }
    if fate >= 2 { case.override_searches(hour(3_000)) }
    if fate == 3 { case.pay(10.00) }
    state.cases.insert(label, case)
    state.journeys.insert(label, traced)
  }

  state
}

// Compares every stay of every other case with each of this one's.
fn plain_links(state: State, depot: Text?, id: Str) -> List<(Text, Case)> {
  own = state.journeys.get(id)?.stays() else []
  state.cases.all().to_list().filter(((other, case)) => {
    others = state.journeys.get(other)?.stays() else []
    other != id
      and (depot is none or case.parties.any(party => depot == some(party.depot)))
      and others.any(a => own.any(b => {
        a.container == b.container and a.from < b.until and b.from < a.until
      }))
  })
}

test "each caller's links and open links are those of a plain model" (seed: u32) {
  var rng = random.new(seed)
  var state = random_cases(edit rng, each(Span.all))
  state.roles.insert("ann", :agent)
  for depot in ["D0", "D1", "D2"] { state.roles.insert(depot, :clerk(depot)) }

  for (user, role) in state.roles.all().to_list() {
    actor = access.permit(state, user, :read_cases)
    for (id, case) in state.cases.all().to_list() {
      if not actor.may_see(case) { continue }
      linked = plain_links(state, role.depot(), id)
      listed = links.links_of(state, user, id, Wanted {}).items
      expect listed.map(link => link.case.value.id) == linked.map(it => it.0)
      expect open_links(state, actor, id).sorted()
        == linked.filter(it => it.1.status is :searching | :lost).map(it => it.0)
    }
  }
}
