// What becomes of a journey when a container is seen again and again at one depot.
import server/scenarios { wait }
import ./scene { answer, step_times, with_team }

with scenarios

test "a run of sightings keeps just its ends, and a late scan can split it" {
  with_team(team => {
    team.send(["0 A parcel:P loaded truck:T", "2.5 B parcel:Q loaded truck:T"])
    team.send(List.filled_by(5, n => "{n + 1} B truck:T seen"))
    case = team.report("P")
    expect team.has_steps_at(team.shown(case), [0, 1, 5])
    expect team.agent.get("/parcels/P/journey").json_at("steps")
      == team.shown(case).json_at("timeline.steps")

    team.send(["3.5 C truck:T seen"])
    split = [0m, 60m, 180m, 210m, 240m, 300m].map(it => "{team.began + it}")
    expect step_times(team.shown(case)) == split

    for clerk in [team.a, team.b, team.c] { _ = answer(clerk, case, "not_found") }
    wait(1s)
    now = Clock.now()
    team.send_now("B truck:T seen")
    expect step_times(team.shown(case)) == split[..5] + ["{now}"]
    expect team.searches(case) == "A not_found, B open, C not_found"
  })
}

test "a sighting of a parked truck reopens that depot's search, and a load into it doesn't" {
  with_team(team => {
    team.send(["0 A parcel:P loaded truck:T", "2 B truck:T seen"])
    case = team.report("P")
    _ = answer(team.b, case, "not_found")

    wait(1s)
    team.send_now("B parcel:Q loaded truck:T")
    expect team.has_steps_at(team.shown(case), [0, 2])
    expect team.searches(case) == "A open, B not_found"

    team.send_now("B truck:T seen")
    expect step_times(team.shown(case)).size == 3
    expect team.searches(case) == "A open, B open"
  })
}
