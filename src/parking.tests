// What becomes of a journey when a container is seen again and again at one depot.
import server/scenarios { wait }
import ./network { step_times, with_depots }
import ./scene { answer, scan }

with scenarios

test "a run of sightings keeps just its ends, and a late scan can split it" {
  with_depots("", 24h, network => {
    team = network.team
    network.send(["0 A parcel:P loaded truck:T", "2.5 B parcel:Q loaded truck:T"])
    network.send(List.filled_by(5, n => "{n + 1} B truck:T seen"))
    case = network.report("P")
    expect network.has_steps_at(network.shown(case), [0, 1, 5])
    expect team.agent.get("/parcels/P/journey").json_at("steps")
      == network.shown(case).json_at("timeline.steps")

    network.send(["3.5 C truck:T seen"])
    split = [0m, 60m, 180m, 210m, 240m, 300m].map(it => "{network.began + it}")
    expect step_times(network.shown(case)) == split

    for clerk in [team.a, team.b, team.c] { _ = answer(clerk, case, "not_found") }
    wait(1s)
    now = Clock.now()
    scan(team.b, "truck:T seen", 0s)
    expect step_times(network.shown(case)) == split[..5] + ["{now}"]
    expect network.searches(case) == "A not_found, B open, C not_found"
  })
}

test "a sighting of a parked truck reopens that depot's search, and a load into it doesn't" {
  with_depots("", 24h, network => {
    team = network.team
    network.send(["0 A parcel:P loaded truck:T", "2 B truck:T seen"])
    case = network.report("P")
    _ = answer(team.b, case, "not_found")

    wait(1s)
    scan(team.b, "parcel:Q loaded truck:T", 0s)
    expect network.has_steps_at(network.shown(case), [0, 2])
    expect network.searches(case) == "A open, B not_found"

    scan(team.b, "truck:T seen", 0s)
    expect step_times(network.shown(case)).size == 3
    expect network.searches(case) == "A open, B open"
  })
}
