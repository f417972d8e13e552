import tasks
import server/scenarios { wait }
import ./scene { answer, depots, parcels, report, scan, settled, with_team }

with scenarios

const reason = `{"note":"B is flooded"}`

test "a parcel is declared lost only once every search is answered" {
  with_team(team => {
    team.ship()
    case = report(team.agent, "P1")
    _ = answer(team.a, case, "not_found")
    expect each(team.agent, team.supervisor).post("{case}/loss", "\{}").text_at("error")
      == "search_open"

    _ = answer(team.b, case, "not_found")
    expect team.b.post("{case}/loss", "\{}").status() == 403
    expect team.agent.post("{case}/loss", "\{}").text_at("status") == "lost"
    expect team.agent.post("{case}/loss", "\{}").text_at("error") == "not_searching"
    expect answer(team.b, case, "found").text_at("status") == "found"
  })
}

test "only a supervisor overrides an open search, and has to say why" {
  with_team(team => {
    team.ship()
    case = report(team.agent, "P1")
    _ = answer(team.a, case, "not_found")
    expect each(team.agent, team.b).post("{case}/override", reason).status() == 403
    expect team.supervisor.post("{case}/override", "\{}").status() == 400

    lost = team.supervisor.post("{case}/override", reason)
    expect lost.text_at("status") == "lost"
      and depots(lost, "search") == "A not_found, B overridden"
    expect parcels(team.b.get("/searches")) == ""
    expect team.agent.get("{case}/history").text_at("items.2.note") == "B is flooded"
  })
}

test "a new lead reopens a lost case, and old news doesn't" {
  with_team(team => {
    team.ship()
    case = report(team.agent, "P1")
    _ = team.supervisor.post("{case}/override", reason)
    scan(team.b, "truck:T1 seen", -5h)
    expect settled(team.agent, case).text_at("status") == "lost"

    scan(team.c, "truck:T1 seen", -4h)
    reopened = settled(team.agent, case)
    expect reopened.text_at("status") == "searching"
    expect depots(reopened, "search") == "A overridden, B overridden, C open"
  })
}

test "a loss doesn't get ahead of a scan that was acknowledged" {
  with_team(team => {
    team.ship()
    case = report(team.agent, "P1")
    for clerk in [team.a, team.b] { _ = answer(clerk, case, "not_found") }
    refused = simulate(only: [], () => {
      scan(team.c, "truck:T1 seen", -1h)
      team.agent.post("{case}/loss", "\{}")
    })

    expect refused.text_at("error") == "search_open"
  })
}
