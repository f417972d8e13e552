import random
import server/scenarios { wait }
import ./links { links_of }
import ./paging { Wanted }
import ./sample { Span, hour, log_of, random_scan, scan_of, unit }
import ./scene { answer, depots, post_scans, with_team }

test "searches follow the scans that come after a case is opened" with scenarios {
  with_team(team => {
    team.ship()
    case = team.report("P1")
    team.send(["5 C truck:T1 seen"])
    expect team.searches(case) == "A open, B open, C open"

    // This shows that the bag was off the truck by then.
    team.send(["4 B bag:B1 seen"])
    expect team.searches(case) == "A open, B open, C withdrawn"

    team.send(["6 C parcel:P9 loaded bag:B1"])
    expect team.searches(case) == "A open, B open, C open"

    team.send(["7 B parcel:P1 seen"])
    seen = team.shown(case)
    expect depots(seen, "search") == "A withdrawn, B open, C withdrawn"
    expect seen.text_at("status") == "searching" and seen.text_at("depots.1.evidence") == "direct"
  })
}

test "a depot searches again only if the parcel may have strayed there since it looked"
    with scenarios {
  with_team(team => {
    team.ship()
    team.send_dated(Clock.now() + 4m, "B truck:T1 seen")  // This scanner's clock is fast.
    case = team.report("P1")
    _ = answer(team.b, case, "not_found")
    team.send(["8 B truck:T1 seen"])
    expect team.searches(case) == "A open, B not_found"

    wait(1h)
    team.send_now("B bag:B1 emptied")
    expect team.searches(case) == "A open, B open"
  })
}

test "a parcel that's scanned after it was reported is found" with scenarios {
  with_team(team => {
    team.ship()
    (case, other) = (team.report("P1"), team.report("P2"))
    team.send_now("C parcel:P1 seen")
    expect team.agent.get(case).text_at("status") == "found"
    found = team.shown(case)
    expect depots(found, "search") == "A withdrawn, B withdrawn"
    expect found.text_at("timeline.last_seen.depot") == "C"
    expect team.shown(other).text_at("status") == "searching"
  })
}

test "whatever fails, an acknowledged scan leads to its search" with scenarios {
  with_team(team => {
    team.ship()
    case = team.report("P1")
    late = team.prepare("8 C truck:T1 seen")
    reply = simulate(() => {
      sent = post_scans(team.c, [late])
      wait(1s)
      sent
    })

    if reply.end is not :status(200) { expect post_scans(team.c, [late]).status() == 200 }
    expect team.searches(case) == "A open, B open, C open"
  })
}

// The same changes as the routes make, with nobody's name in the history.
fn open_unsigned(edit state: State, edit tx: Tx, parcel: Code, at: Moment) {
  if state.cases.count_by(it => it.missing, parcel) > 0 { return }
  traced = journey.trace(state.scans, parcel_unit(parcel)) else return
  id = tx.new_id()
  save(edit state, edit tx, id, Case(parcel, "A box", at, traced.leads()), none)
  state.journeys.insert(id, traced)
}

fn close_unsigned(edit state: State, edit tx: Tx, id: Str, is_found: Bool) {
  if not is_found { retrace(edit state, edit tx, id) }
  var case = case_of(state, id)
  depot = case.parties[0].depot
  if is_found {
    case.answer_found(depot)
  } else {
    case.override_searches(tx.now)
    case.pay(1.00)
  }

  save(edit state, edit tx, id, case, none)
  if is_found { record_finding(edit state, edit tx, id, depot) }
}

// Goes by the scans alone, and compares every pair of stays.
fn have_met(state: State, id: Str, other: Str) -> Bool {
  stays = [id, other].map(it => {
    journey.trace(state.scans, parcel_unit(case_of(state, it).parcel))?.stays() else []
  })

  stays[0].any(a => stays[1].any(b => {
    a.container == b.container and a.from < b.until and b.from < a.until
  }))
}

test "links depend on the scans, and not on when they came or a case closed" (seed: u32) {
  var rng = random.new(seed)
  span = each(Span.all)
  var state = State { scans: log_of(["0 D0 parcel:P loaded bag:B", "1 D0 bag:B loaded cage:C"]) }
  state.roles.put("agent", :agent)
  var tx = saved_state.fake_tx("", hour(span.hours()[8]))
  var closed_with = Map<Text, journey.Journey>()

  for step in 0..30 {
    open = state.cases.all().keys().filter(id => not case_of(state, id).is_closed())
    match rng.below(6) {
      0 => open_unsigned(edit state, edit tx, if rng.below(2) == 0 { "P" } else { "Q" }, tx.now)
      1 if not open.is_empty() =>
        close_unsigned(edit state, edit tx, open[rng.below(open.size)], rng.below(3) > 0)
      else => {
        scans = List.filled_by(1 + rng.below(2), i => {
          scan_of(random_scan(edit rng, span), "late-{step}-{i}")
        })

        for late in scans { expect state.scans.record(late) == :added }
        notice_scans(edit state, edit tx, scans)
      }
    }

    if rng.below(3) == 0 { continue }  // The background hasn't had its turn.
    ids = state.cases.all().keys()
    for id in ids.filter(it => state.is_retracing(it)) { retrace(edit state, edit tx, id) }

    for id in ids {
      parcel = parcel_unit(case_of(state, id).parcel)
      expect journey.trace(state.scans, parcel) == some(journey_of(state, id))

      linked = links_of(state, "agent", id, Wanted {}).items.map(it => it.case.value.id)
      expect linked == ids.filter(other => other != id and have_met(state, id, other))

      shown = shown_journey_of(state, id)
      if case_of(state, id).is_closed() { expect closed_with.get_or_insert(id, shown) == shown }
    }
  }
}

test "a case that an earlier build paid keeps its repeats" {
  var tx = saved_state.fake_tx("", hour(99))
  sightings: List<Text> = List.filled_by(5, n => "{n + 1} B truck:T seen")
  lines = sightings + ["0 A parcel:P loaded truck:T"]
  var state = State { scans: log_of(lines) }
  open_unsigned(edit state, edit tx, "P", tx.now)
  id = state.cases.all().keys()[0]
  close_unsigned(edit state, edit tx, id, false)

  var saved = journey_of(state, id)
  container = unit("truck:T")
  saved.legs[0].assumed =
    state.scans.scans_of(container).map(it => journey.Inference { container, scan: it })
  state.journeys.put(id, saved)

  paid = case_of(state, id)
  marking.mark_cases_about(edit state, unit("parcel:P"), tx.now)
  retrace(edit state, edit tx, id)
  expect shown_journey_of(state, id) == saved and case_of(state, id) == paid
  expect (saved.leads().size, journey_of(state, id).leads().size) == (6, 3)
}
