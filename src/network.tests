// Helpers for scenes with more depots, whose scans are written as a ticket writes them.
import server/scenarios { Reply, TestClient }
import ./scene {
  Team, answer, approve, depots, open_depot, report, scan_at, settled, signed_in, with_team,
}

// `clerks` is by depot, and `began` is hour 0.
pub data Network { team: Team, clerks: Map<Text, TestClient>, began: Moment }

pub fn Network.new(team: Team, age: Duration) -> Network {
  clerks: Map<Text, TestClient> = Map.of_pairs([("A", team.a), ("B", team.b), ("C", team.c)])
  Network { team, clerks, began: Clock.now() - age }
}

// `more_depots` has the codes of those that the team lacks, as in "D E".
pub fn with_depots(more_depots: Str, age: Duration, scene: fn(Network)) {
  with_team(team => {
    var network = Network(team, age)
    admin = signed_in("root")
    for code in more_depots.words() { network.clerks[code] = open_depot(admin, code) }
    scene(network)
  })
}

pub fn Network.clerk(self, depot: Str) -> TestClient {
  @clerks.get(depot) else panic("that depot isn't open")
}

// A line is an hour, a depot and what happened there.
pub fn Network.send(self, lines: [Text]) {
  for line in lines {
    words = line.words().list()
    minutes = (words[0].to_float() else panic("that isn't an hour")) * 60.0
    at = @began + 1m * (minutes.to_int() else panic("that isn't an hour"))
    scan_at(@clerk(words[1]), words[2..].join(" "), at)
  }
}

pub fn Network.report(self, parcel: Str) -> Text { report(@team.agent, parcel) }

pub fn Network.shown(self, case: Str) -> Reply { settled(@team.agent, case) }

pub fn Network.searches(self, case: Str) -> Text { depots(@shown(case), "search") }

pub fn Network.hour(self, n: Int) -> Text { "{@began + 1h * n}" }

pub fn step_times(shown: Reply) -> List<Text> {
  List.filled_by(shown.int_at("timeline.steps.size"), i => shown.text_at("timeline.steps.{i}.at"))
}

pub fn Network.has_steps_at(self, shown: Reply, hours: [Int]) -> Bool {
  step_times(shown) == hours.map(n => @hour(n))
}

pub fn Network.declare_lost(self, case: Str, searchers: Str) {
  for depot in searchers.words() {
    expect answer(@clerk(depot), case, "not_found").status() == 200
  }

  expect @team.agent.post("{case}/loss", "\{}").status() == 200
}

pub fn Network.override(self, case: Str) -> Reply {
  @team.supervisor.post("{case}/override", `{"note":"No time"}`)
}

// Pays 100.00, and returns the shares as JSON.
pub fn Network.pay(self, case: Str) -> Text {
  approve(@team.supervisor, case, "100").json_at("compensation.shares")
}
