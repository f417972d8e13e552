// Starts the server on cases whose journeys were traced by an earlier build's rules.
import server/rules
import server/saved_state
import server/scenarios { kill, start }
import ./journey
import ./main
import ./sample { unit }
import ./scan_log { ScanLog }
import ./scene { answer, depots, hire_team, parcels, report, scan, settled }
import ./state { State, database }

// That build didn't notice a trip, so it's as if B had sent no scans.
fn forget_trips(edit state: State) {
  var log = ScanLog()
  for sent in state.scans.rows.all().values().filter(it => it.depot != "B") { _ = log.record(sent) }

  for (id, case) in state.cases.all().to_list() {
    traced = journey.trace(log, unit("parcel:{case.parcel}")) else panic("A scanned it")
    if case.is_closed() {
      state.closing_journeys.put(id, state.journeys.get(id) else panic("each case has a journey"))
    } else {
      _ = state.cases.update(id, it => it.follow(traced.leads()))
    }

    state.journeys.put(id, journey.Journey { legs: traced.legs })
  }

  state.journey_version = 0
}

fn write_as_earlier_build() {
  with saved_state.Store = database.open() {
    database.change(rules.no_caller(), (state, _) => forget_trips(edit state))
  }
}

fn main_on_earlier_data() -> u8 {
  write_as_earlier_build() catch e { panic("the data wasn't written: {e}") }
  main.main()
}

test "saved cases follow today's rules, and a closed one changes only its links" with scenarios {
  settings = ["ADMIN_NAME=root", "ADMIN_PASSWORD=root password"]
  scenarios.run(main_on_earlier_data, settings: settings, () => {
    team = hire_team()
    scan(team.a, "bag:B1 loaded truck:T1", -9h)
    scan(team.b, "truck:T1 seen", -8h)
    for words in ["P1 loaded bag:B1", "P2 loaded bag:B1", "P3 loaded truck:T1"] {
      scan(team.a, "parcel:{words}", -7h)
    }

    scan(team.c, "truck:T1 seen", -6h)
    (open, closed) = (report(team.agent, "P1"), report(team.agent, "P2"))
    on_truck = report(team.agent, "P3")
    found = answer(team.a, closed, "found")

    kill()
    start([])
    expect depots(settled(team.agent, open), "search") == "A open, C withdrawn"
    expect settled(team.agent, closed).body == found.body
    expect parcels(team.agent.get("{on_truck}/links")) == ""
  })
}
