import tasks
import server/scenarios { kill, start }
import ./scene { depots, parcels, with_team }

with scenarios

const missing = `{"parcel":"P1","description":"A red box"}`

test "a new case asks each depot on the trail to search, and only they can see it" {
  with_team(team => {
    expect team.agent.post("/cases", missing).text_at("error") == "no_scans"
    team.ship()
    expect team.a.post("/cases", missing).status() == 403
    path = team.report("P1")

    kill()
    start([])
    case = team.b.get(path)
    expect case.text_at("status") == "searching" and case.text_at("parcel") == "P1"
    expect depots(case, "evidence") == "A direct, B assumed"
    expect depots(case, "search") == "A open, B open"
    expect case.text_at("timeline.trail_ended.depot") == "B"
    expect team.c.get(path).status() == 404
    expect team.agent.get("/cases/nothing").status() == 404
  })
}

test "when two people report the same parcel, it gets one case" {
  with_team(team => {
    team.ship()
    people = [team.agent, team.supervisor]
    statuses = simulate(only: [], () => {
      tasks.map_index(2, i => people[i].post("/cases", missing).status())
    })

    expect statuses.has(201) and statuses.has(409)
  })
}

test "the claims office lists every case, and a depot lists its own" {
  with_team(team => {
    team.ship()
    team.send(["8 C parcel:P3 seen"])
    for parcel in ["P1", "P2", "P3"] { _ = team.report(parcel) }

    expect parcels(team.agent.get("/cases?status=searching")) == "P3 P2 P1"
    expect parcels(team.agent.get("/parcels/P2/cases")) == "P2"
    expect parcels(team.b.get("/cases")) == "P2 P1"
    expect parcels(team.b.get("/searches")) == "P1 P2"
    expect parcels(team.c.get("/searches")) == "P3"

    first = team.agent.get("/cases?limit=2")
    expect parcels(team.agent.get("/cases?from={first.text_at("next")}")) == "P1"
  })
}

test "a search shows its depot's last step on the trail" {
  with_team(team => {
    team.send([
      "-3 C parcel:P1 loaded truck:T9",
      "-2 C truck:T9 seen",
      "0 C parcel:P1 seen",
      "0 A parcel:P1 loaded truck:T1",
      "1 B truck:T1 seen",
      "2 B truck:T1 seen",
    ])

    case = team.agent.get(team.report("P1"))
    for (clerk, step) in [(team.c, 2), (team.a, 3), (team.b, 5)] {
      expect clerk.get("/searches").json_at("items.0.step") == case.json_at("timeline.steps.{step}")
    }
  })
}
