import server/scenarios { wait }
import ./scene { answer, depots, report, scan, scan_json, send, settled, with_team }

with scenarios

test "searches follow the scans that come after a case is opened" {
  with_team(team => {
    team.ship()
    case = report(team.agent, "P1")
    scan(team.c, "truck:T1 seen", -4h)
    expect depots(settled(team.agent, case), "search") == "A open, B open, C open"

    // This shows that the bag was off the truck by then.
    scan(team.b, "bag:B1 seen", -5h)
    expect depots(settled(team.agent, case), "search") == "A open, B open, C withdrawn"

    scan(team.c, "parcel:P9 loaded bag:B1", -3h)
    expect depots(settled(team.agent, case), "search") == "A open, B open, C open"

    scan(team.b, "parcel:P1 seen", -2h)
    seen = settled(team.agent, case)
    expect depots(seen, "search") == "A withdrawn, B open, C withdrawn"
    expect seen.text_at("status") == "searching" and seen.text_at("depots.1.evidence") == "direct"
  })
}

test "a depot searches again only if the parcel may have strayed there since it looked" {
  with_team(team => {
    team.ship()
    scan(team.b, "truck:T1 seen", 4m)  // This scanner's clock is fast.
    case = report(team.agent, "P1")
    _ = answer(team.b, case, "not_found")
    scan(team.b, "truck:T1 seen", -1h)
    expect depots(settled(team.agent, case), "search") == "A open, B not_found"

    wait(1h)
    scan(team.b, "bag:B1 emptied", 0s)
    expect depots(settled(team.agent, case), "search") == "A open, B open"
  })
}

test "a parcel that's scanned after it was reported is found" {
  with_team(team => {
    team.ship()
    (case, other) = (report(team.agent, "P1"), report(team.agent, "P2"))
    scan(team.c, "parcel:P1 seen", 0s)
    expect team.agent.get(case).text_at("status") == "found"
    found = settled(team.agent, case)
    expect depots(found, "search") == "A withdrawn, B withdrawn"
    expect found.text_at("timeline.last_seen.depot") == "C"
    expect settled(team.agent, other).text_at("status") == "searching"
  })
}

test "whatever fails, an acknowledged scan leads to its search" {
  with_team(team => {
    team.ship()
    case = report(team.agent, "P1")
    late = scan_json("late", "truck:T1 seen", -1h)
    reply = simulate(() => {
      sent = send(team.c, [late])
      wait(1s)
      sent
    })

    if reply.end is not :status(200) { expect send(team.c, [late]).status() == 200 }
    expect depots(settled(team.agent, case), "search") == "A open, B open, C open"
  })
}
