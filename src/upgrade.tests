// Starts the server on cases whose journeys were traced by an earlier build's rules.
import server/members
import server/rules
import server/saved_state
import server/scenarios { kill, start }
import ./journey
import ./main
import ./sample { unit }
import ./scan_log { ScanLog }
import ./scene { answer, depots, hire_team, parcels, plead, restart_with_admin, rule, signed_in }
import ./state { State, database }

// That build didn't notice a trip or a companion, so it's as if B had sent no scans.
fn trace_as_of(edit state: State, version: Int) {
  var log = ScanLog()
  for sent in state.scans.rows.all().values().filter(it => it.depot != "B") { _ = log.record(sent) }

  for (id, case) in state.cases.all().to_list() {
    traced = journey.trace(log, unit("parcel:{case.parcel}")) else panic("A scanned it")
    if case.is_closed() {
      state.closing_journeys.put(id, state.journeys.get(id) else panic("each case has a journey"))
    } else {
      _ = state.cases.update(id, it => it.follow(traced.leads()))
    }

    state.journeys.put(id, journey.Journey { legs: traced.legs })
  }

  state.journey_version = version
}

fn write_as_earlier_build(rewrite: fn(edit State)) {
  with saved_state.Store = database.open() {
    database.change(rules.no_caller(), (state, _) => rewrite(edit state))
  }
}

fn main_after(rewrite: fn(edit State)) -> u8 {
  write_as_earlier_build(rewrite) catch e { panic("the data wasn't written: {e}") }
  main.main()
}

fn main_before_trips() -> u8 { main_after(state => trace_as_of(edit state, 0)) }
fn main_before_companions() -> u8 { main_after(state => trace_as_of(edit state, 1)) }

test "saved cases follow today's rules, and a closed one changes only its links" with scenarios {
  settings = ["ADMIN_NAME=root", "ADMIN_PASSWORD=root password"]
  scenarios.run(main_before_trips, settings: settings, () => {
    team = hire_team()
    team.send([
      "0 A bag:B1 loaded truck:T1",
      "1 B truck:T1 seen",
      "2 A parcel:P1 loaded bag:B1",
      "2 A parcel:P2 loaded bag:B1",
      "2 A parcel:P3 loaded truck:T1",
      "3 C truck:T1 seen",
    ])

    (open, closed) = (team.report("P1"), team.report("P2"))
    on_truck = team.report("P3")
    found = answer(team.a, closed, "found")

    kill()
    start([])
    expect team.searches(open) == "A open, C withdrawn"
    expect team.shown(closed).body == found.body
    expect parcels(team.agent.get("{on_truck}/links")) == ""
  })
}

test "saved cases follow their companions" with scenarios {
  settings = ["ADMIN_NAME=root", "ADMIN_PASSWORD=root password"]
  scenarios.run(main_before_companions, settings: settings, () => {
    team = hire_team()
    for n in 1..=5 { team.send(["0 A parcel:P{n} loaded bag:B1"]) }
    for n in 3..=5 { team.send(["1 B parcel:P{n} seen"]) }
    team.send(["2 C parcel:Q1 loaded bag:B1"])
    (open, closed) = (team.report("P1"), team.report("P2"))
    in_reused_bag = team.report("Q1")
    found = answer(team.a, closed, "found")

    kill()
    start([])
    expect team.searches(open) == "A open, B open, C withdrawn"
    expect team.shown(closed).body == found.body
    expect parcels(team.agent.get("{in_reused_bag}/links")) == ""
  })
}

// That build kept every scan of a container as a step. These parcels are each in just one.
fn keep_repeats(edit state: State) {
  for (id, traced) in state.journeys.all().to_list() {
    leg = traced.legs[0]
    container = leg.stays[0].container
    assumed = state.scans.scans_of(container).map(it => journey.Inference { container, scan: it })
    state.journeys.put(id, journey.Journey {
      legs: [journey.Leg { ..leg, assumed }] + traced.legs[1..],
    })
  }

  state.journey_version = 2
}

fn main_before_runs() -> u8 { main_after(keep_repeats) }

test "saved cases drop their repeats, and what they already show undoes nothing" with scenarios {
  settings = ["ADMIN_NAME=root", "ADMIN_PASSWORD=root password"]
  scenarios.run(main_before_runs, settings: settings, () => {
    team = hire_team()
    for parcel in ["P", "D", "E"] {
      team.send(["0 A parcel:{parcel} loaded truck:{parcel}"])
      team.send(List.filled_by(5, n => "{n + 1} B truck:{parcel} seen"))
    }

    team.send(["2.5 B parcel:Q loaded truck:P", "6 B parcel:D delivered", "6 B truck:E emptied"])
    (open, delivered, emptied) = (team.report("P"), team.report("D"), team.report("E"))
    team.declare_lost(delivered, "B")
    _ = plead(team.b, emptied, "contest")
    _ = rule(team.supervisor, emptied, "B", "upheld")

    kill()
    start([])
    expect team.has_steps_at(team.shown(open), [0, 1, 5])
    for case in [delivered, emptied] { expect team.has_steps_at(team.shown(case), [0, 1, 5, 6]) }

    expect team.shown(delivered).text_at("status") == "lost"
    expect depots(team.shown(emptied), "responsibility") == "A unanswered, B upheld"
  })
}

// An earlier build gave each admin role 1.
fn add_admins_as_earlier_build() {
  with saved_state.Store = database.open() {
    members.add_admin_from_env("FIRST_NAME", "FIRST_PASSWORD", database, 1)
    members.add_admin_from_env("SECOND_NAME", "SECOND_PASSWORD", database, 1)
  }
}

fn main_with_saved_admins() -> u8 {
  add_admins_as_earlier_build() catch e { panic("the admins weren't added: {e}") }
  main.main()
}

test "saved admins are equally old, so only a new one can dismiss them" with scenarios {
  settings = [
    "FIRST_NAME=root",
    "FIRST_PASSWORD=root password",
    "SECOND_NAME=second",
    "SECOND_PASSWORD=second password",
  ]

  scenarios.run(main_with_saved_admins, settings: settings, () => {
    for (name, other) in [("root", "second"), ("second", "root")] {
      restart_with_admin(name)
      expect signed_in(name).delete("/people/{other}").status() == 403
    }

    restart_with_admin("third")
    third = signed_in("third")
    for name in ["root", "second"] { expect third.delete("/people/{name}").status() == 204 }
  })
}
