import random
import server/scenarios { wait }
import ./sample { Span, hour, log_of, random_scan, scan_of, unit }
import ./scene { answer, depots, report, scan, scan_json, send, settled, with_team }

test "searches follow the scans that come after a case is opened" with scenarios {
  with_team(team => {
    team.ship()
    case = report(team.agent, "P1")
    scan(team.c, "truck:T1 seen", -4h)
    expect depots(settled(team.agent, case), "search") == "A open, B open, C open"

    // This shows that the bag was off the truck by then.
    scan(team.b, "bag:B1 seen", -5h)
    expect depots(settled(team.agent, case), "search") == "A open, B open, C withdrawn"

    scan(team.c, "parcel:P9 loaded bag:B1", -3h)
    expect depots(settled(team.agent, case), "search") == "A open, B open, C open"

    scan(team.b, "parcel:P1 seen", -2h)
    seen = settled(team.agent, case)
    expect depots(seen, "search") == "A withdrawn, B open, C withdrawn"
    expect seen.text_at("status") == "searching" and seen.text_at("depots.1.evidence") == "direct"
  })
}

test "a depot searches again only if the parcel may have strayed there since it looked"
    with scenarios {
  with_team(team => {
    team.ship()
    scan(team.b, "truck:T1 seen", 4m)  // This scanner's clock is fast.
    case = report(team.agent, "P1")
    _ = answer(team.b, case, "not_found")
    scan(team.b, "truck:T1 seen", -1h)
    expect depots(settled(team.agent, case), "search") == "A open, B not_found"

    wait(1h)
    scan(team.b, "bag:B1 emptied", 0s)
    expect depots(settled(team.agent, case), "search") == "A open, B open"
  })
}

test "a parcel that's scanned after it was reported is found" with scenarios {
  with_team(team => {
    team.ship()
    (case, other) = (report(team.agent, "P1"), report(team.agent, "P2"))
    scan(team.c, "parcel:P1 seen", 0s)
    expect team.agent.get(case).text_at("status") == "found"
    found = settled(team.agent, case)
    expect depots(found, "search") == "A withdrawn, B withdrawn"
    expect found.text_at("timeline.last_seen.depot") == "C"
    expect settled(team.agent, other).text_at("status") == "searching"
  })
}

test "whatever fails, an acknowledged scan leads to its search" with scenarios {
  with_team(team => {
    team.ship()
    case = report(team.agent, "P1")
    late = scan_json("late", "truck:T1 seen", -1h)
    reply = simulate(() => {
      sent = send(team.c, [late])
      wait(1s)
      sent
    })

    if reply.end is not :status(200) { expect send(team.c, [late]).status() == 200 }
    expect depots(settled(team.agent, case), "search") == "A open, B open, C open"
  })
}

test "a case that isn't marked stale has missed no scan" (seed: u32) {
  var rng = random.new(seed), tx = saved_state.fake_tx("", hour(9_999))
  span = each(Span.all)
  var state = State {
    scans: log_of([
      "0 D0 parcel:P loaded bag:B",
      "1 D0 bag:B loaded cage:C",
      "2 D0 cage:C loaded truck:T",
    ]),
  }

  trace_now = journey.trace(state.scans, unit("parcel:P")) else panic("it was scanned")
  state.cases.put("case", Case("P", "A box", tx.now, trace_now.leads()))
  state.journeys.put("case", trace_now)

  for batch in 0..12 {
    scans = List.filled_by(
      1 + rng.below(3),
      i => scan_of(random_scan(edit rng, span), "late-{batch}-{i}"),
    )
    for late in scans { expect state.scans.record(late) == :added }
    notice_scans(edit state, edit tx, scans)
    if state.stale.has("case") { retrace(edit state, edit tx, "case") }

    traced = journey.trace(state.scans, unit("parcel:P")) else panic("it was scanned")
    expect journey_of(state, "case") == traced
    searching = case_of(state, "case").parties.filter(it => it.search is :open).map(it => it.depot)
    expect searching.sorted() == Set.of(traced.leads().map(it => it.depot)).keys().sorted()
  }
}
