// Late scans that undo a search or a ruling, on the running server.
import server/scenarios
import ./network { with_depots }
import ./scene { answer, approve, depots }

with scenarios

const bag_seen_at_b: List<Text> = ["0 A parcel:P loaded bag:B1", "2 B bag:B1 seen"]

test "a late delivery reopens a search that was answered, and only once" {
  with_depots("", 24h, network => {
    team = network.team
    network.send(bag_seen_at_b)
    case = network.report("P")
    network.declare_lost(case, "A B")

    network.send(["-1 B parcel:P delivered"])  // This isn't on the trail.
    expect network.shown(case).text_at("status") == "lost"

    network.send(["5 B parcel:P seen"])
    seen = network.shown(case)
    expect seen.text_at("status") == "lost" and seen.text_at("depots.1.evidence") == "direct"

    network.send(["5 B parcel:P delivered"])
    expect network.shown(case).text_at("status") == "searching"
    expect network.searches(case) == "A not_found, B open"
    refused = team.agent.post("{case}/loss", "\{}")
    expect refused.status() == 409 and refused.text_at("error") == "search_open"

    expect answer(team.b, case, "not_found").status() == 200
    network.send(["5 B parcel:P delivered"])
    expect network.searches(case) == "A not_found, B not_found"
    network.declare_lost(case, "")
    expect network.pay(case) == `[{"depot":"B","amount":100.00}]`
  })
}

test "a late delivery reopens a search that was overridden, and no payment gets ahead of it" {
  with_depots("", 24h, network => {
    team = network.team
    network.send(bag_seen_at_b)
    case = network.report("P")
    lost = team.supervisor.post("{case}/override", `{"note":"No time"}`)
    expect depots(lost, "search") == "A overridden, B overridden"

    refused = simulate(only: [], () => {
      network.send(["5 B parcel:P delivered"])
      approve(team.supervisor, case, "100")
    })

    expect refused.status() == 409 and refused.text_at("error") == "not_lost"
    expect network.searches(case) == "A overridden, B open"
    expect team.b.get("/searches").text_at("items.0.step.scan.action") == "delivered"
    expect answer(team.b, case, "found").text_at("status") == "found"
  })
}
