import server/scenarios
import ./scene { with_team }

with scenarios

test "a case's history says who changed what" {
  with_team(team => {
    team.ship()
    case = team.report("P1")
    _ = team.b.post("{case}/search", `{"result":"not_found","note":"Swept bay 4"}`)
    team.send(["4 A truck:T1 seen"])  // A is already searching, so this changes nothing.
    _ = team.shown(case)
    team.send(["5 C truck:T1 seen"])
    _ = team.shown(case)

    history = team.a.get("{case}/history")
    expect history.int_at("items.size") == 3
    expect history.text_at("items.0.by") == "ann" and history.int_at("items.0.depots.size") == 2
    expect history.text_at("items.1.by") == "clerk-b"
    expect history.text_at("items.1.note") == "Swept bay 4"
    expect history.int_at("items.1.depots.size") == 1
    expect history.text_at("items.1.depots.0.search") == "not_found"
    expect history.text_at("items.2.depots.0.depot") == "C"
    expect not history.json_at("items.2").contains(`"by"`)
  })
}
