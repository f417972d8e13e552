import server/scenarios
import ./scene { answer, approve, override, parcels, with_team }

test "cases are linked by a container that they shared at the same time" with scenarios {
  with_team(team => {
    team.ship()
    team.send(["2 A parcel:P3 loaded truck:T1"])

    // P4 goes into the same bag, at the instant that it's emptied.
    team.send(["4 B bag:B1 emptied", "4 B parcel:P4 loaded bag:B1"])
    cases = ["P1", "P2", "P3", "P4"].map(parcel => team.report(parcel))

    links = team.agent.get("{cases[0]}/links")
    expect parcels(links) == "P2 P3"
    expect links.json_at("items.0.shared") == `["bag:B1","truck:T1"]`
    expect links.json_at("items.1.shared") == `["truck:T1"]`
    expect parcels(team.agent.get("{cases[2]}/links")) == "P1 P2"
    expect parcels(team.agent.get("{cases[3]}/links")) == ""

    first = team.agent.get("{cases[0]}/links?limit=1")
    expect parcels(first) == "P2"
    second = team.agent.get("{cases[0]}/links?limit=1&from={first.text_at("next")}")
    expect parcels(second) == "P3" and second.json_at("next") == "null"

    // A late scan shows that the bag was off the truck before P3 was put on it.
    team.send(["1.5 A bag:B1 seen"])
    _ = team.shown(cases[0])
    expect parcels(team.agent.get("{cases[0]}/links")) == "P2"
  })
}

type Closing = found_by_depot | found_by_scan | paid

test "a closed case's links follow late scans, and its timeline doesn't" with scenarios {
  with_team(team => {
    team.ship()
    team.send(["4 C parcel:P3 loaded truck:T2"])
    (case, other) = (team.report("P1"), team.report("P3"))
    match each(Closing.all) {
      :found_by_depot => _ = answer(team.b, case, "found")
      :found_by_scan => team.send_now("B parcel:P1 seen")
      :paid => {
        _ = override(team.supervisor, case)
        _ = approve(team.supervisor, case, "10")
      }
    }

    closed = team.shown(case)
    expect closed.text_at("status") != "searching"
    expect parcels(team.agent.get("{other}/links")) == ""

    team.send(["5 C bag:B1 loaded truck:T2"])
    expect team.shown(case).body == closed.body.replace(`"open_links":0`, `"open_links":1`)
    expect parcels(team.agent.get("{case}/links")) == "P3"
    expect parcels(team.agent.get("{other}/links")) == "P1"

    // The parcel was out of its bag by then.
    team.send(["4 B parcel:P1 seen"])
    expect team.shown(case).body == closed.body
    expect parcels(team.agent.get("{other}/links")) == ""
  })
}

test "a link doesn't show a depot another's case" with scenarios {
  with_team(team => {
    team.ship()
    team.send(["4 B bag:B1 emptied"])  // Otherwise P2 would bring C into P1's case.
    team.send(["8 C parcel:P2 seen"])
    (case, _) = (team.report("P1"), team.report("P2"))
    expect parcels(team.agent.get("{case}/links")) == "P2"
    expect parcels(team.a.get("{case}/links")) == ""
    expect team.c.get("{case}/links").status() == 404
  })
}
