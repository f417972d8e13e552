import server/scenarios
import ./scene { answer, depots, parcels, report, with_team }

with scenarios

test "a depot answers its own search, once" {
  with_team(team => {
    team.ship()
    case = report(team.agent, "P1")
    expect answer(team.c, case, "not_found").status() == 404
    expect answer(team.supervisor, case, "not_found").status() == 403
    expect depots(answer(team.a, case, "not_found"), "search") == "A not_found, B open"
    expect answer(team.a, case, "not_found").text_at("error") == "not_open"
    expect parcels(team.a.get("/searches")) == "" and parcels(team.b.get("/searches")) == "P1"
  })
}

test "finding the parcel closes its case, and a later case starts from there" {
  with_team(team => {
    team.ship()
    case = report(team.agent, "P1")
    _ = answer(team.b, case, "not_found")
    found = answer(team.b, case, "found")
    expect found.text_at("status") == "found" and found.text_at("timeline.last_seen.depot") == "B"
    expect depots(found, "search") == "A withdrawn, B found"
    expect answer(team.a, case, each("found", "not_found")).text_at("error") == "closed"
    expect parcels(team.agent.get("/cases?status=searching")) == ""

    expect depots(team.agent.get(report(team.agent, "P1")), "search") == "B open"
    expect parcels(team.agent.get("/parcels/P1/cases")) == "P1 P1"
  })
}
