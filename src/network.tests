// Helpers for scenes with more depots, whose scans are written as a ticket writes them.
import server/scenarios { TestClient }
import ./scene { Team, depots, open_depot, report, scan_at, settled, signed_in, with_team }

// `clerks` is by depot, and `began` is hour 0.
pub data Network { team: Team, clerks: Map<Text, TestClient>, began: Moment }

// `more_depots` has the codes of those that the team lacks, as in "D E".
pub fn with_depots(more_depots: Str, age: Duration, scene: fn(Network)) {
  with_team(team => {
    var clerks: Map<Text, TestClient> = Map.of_pairs([("A", team.a), ("B", team.b), ("C", team.c)])
    admin = signed_in("root")
    for code in more_depots.words() { clerks[code] = open_depot(admin, code) }
    scene(Network { team, clerks, began: Clock.now() - age })
  })
}

pub fn Network.clerk(self, depot: Str) -> TestClient {
  @clerks.get(depot) else panic("that depot isn't open")
}

// A line is an hour, a depot and what happened there.
pub fn Network.send(self, lines: [Text]) {
  for line in lines {
    words = line.words().list()
    minutes = (words[0].to_float() else panic("that isn't an hour")) * 60.0
    at = @began + 1m * (minutes.to_int() else panic("that isn't an hour"))
    scan_at(@clerk(words[1]), words[2..].join(" "), at)
  }
}

pub fn Network.report(self, parcel: Str) -> Text { report(@team.agent, parcel) }

pub fn Network.searches(self, case: Str) -> Text { depots(settled(@team.agent, case), "search") }
