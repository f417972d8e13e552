import server/scenarios
import ./scene { answer, depots, parcels, plead, rule, with_team }

with scenarios

test "a depot answers its own search, once" {
  with_team(team => {
    team.ship()
    case = team.report("P1")
    expect answer(team.c, case, "not_found").status() == 404
    expect answer(team.supervisor, case, "not_found").status() == 403
    expect depots(answer(team.a, case, "not_found"), "search") == "A not_found, B open"
    expect answer(team.a, case, "not_found").text_at("error") == "not_open"
    expect parcels(team.a.get("/searches")) == "" and parcels(team.b.get("/searches")) == "P1"
  })
}

test "finding the parcel closes its case, and a later case starts from there" {
  with_team(team => {
    team.ship()
    case = team.report("P1")
    _ = answer(team.b, case, "not_found")
    found = answer(team.b, case, "found")
    expect found.text_at("status") == "found" and found.text_at("timeline.last_seen.depot") == "B"
    expect depots(found, "search") == "A withdrawn, B found"
    expect answer(team.a, case, each("found", "not_found")).text_at("error") == "closed"
    expect parcels(team.agent.get("/cases?status=searching")) == ""

    expect depots(team.agent.get(team.report("P1")), "search") == "B open"
    expect parcels(team.agent.get("/parcels/P1/cases")) == "P1 P1"
  })
}

test "a depot accepts or contests responsibility, and a supervisor rules on a contest" {
  with_team(team => {
    team.ship()
    case = team.report("P1")
    expect plead(team.c, case, "contest").status() == 404
    expect team.b.post("{case}/responsibility", `{"answer":"contest"}`).text_at("field") == "note"
    expect rule(team.supervisor, case, "B", "upheld").text_at("error") == "no_contest"
    expect rule(team.supervisor, case, "C", "upheld").status() == 404

    for clerk in [team.a, team.b] { _ = plead(clerk, case, "contest") }
    expect depots(plead(team.a, case, "accept"), "responsibility") == "A accepted, B contested"
    expect plead(team.a, case, "contest").text_at("error") == "answered"

    expect rule(each(team.agent, team.b), case, "B", "upheld").status() == 403
    dismissed = rule(team.supervisor, case, "B", "dismissed")
    expect depots(dismissed, "responsibility") == "A accepted, B dismissed"
    expect plead(team.b, case, "contest").text_at("error") == "answered"
  })
}

test "a direct scan at a depot sends its upheld contest back to the supervisor" {
  with_team(team => {
    team.ship()
    case = team.report("P1")
    _ = plead(team.b, case, "contest")
    _ = rule(team.supervisor, case, "B", "upheld")
    team.send(["4 B bag:B1 seen"])
    expect depots(team.shown(case), "responsibility") == "A unanswered, B upheld"

    team.send(["5 B parcel:P1 seen"])
    expect depots(team.shown(case), "responsibility") == "A unanswered, B contested"
  })
}
