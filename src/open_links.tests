// How many of a case's links are still open, as the running server shows it.
import tasks
import server/scenarios { TestClient, kill, start }
import ./scene { Team, answer, approve, override, parcels, plead, post_loss, rule, with_team }

with scenarios

// Sends the scans, and opens a case for each of P1 to P`count`.
fn with_cases(lines: [Text], count: Size, scene: fn(Team, List<Text>)) {
  with_team(team => {
    team.send(lines)
    scene(team, List.filled_by(count, i => team.report("P{i + 1}")))
  })
}

fn Team.catch_up(self, lines: [Text], cases: [Text]) {
  @send(lines)
  for case in cases { _ = @shown(case) }
}

fn counts(client: TestClient, cases: [Text]) -> List<Int> {
  cases.map(case => client.get(case).int_at("open_links"))
}

// The clerk's searches, as in "P1 2, P2 0".
fn search_counts(clerk: TestClient) -> Text {
  list = clerk.get("/searches")
  List
    .filled_by(list.int_at("items.size"), i => {
      "{list.text_at("items.{i}.parcel")} {list.int_at("items.{i}.open_links")}"
    })
    .join(", ")
}

const bagged: List<Text> = ["0 A parcel:P1 loaded bag:B1", "0 A parcel:P2 loaded bag:B1"]

const shipped: List<Text> =
  bagged + ["0 A parcel:P3 loaded bag:B1", "1 A bag:B1 loaded truck:T1", "3 B truck:T1 seen"]

test "a linked case counts once, as soon as it's opened, and leaves no mark on the other" {
  with_cases(shipped, 0, (team, _) => {
    agent = team.agent
    var cases = List<Text>(), histories = List<Text>()
    for i in 0..3 {
      opened = agent.post("/cases", "\{\"parcel\":\"P{i + 1}\",\"description\":\"A box\"}")
      expect opened.int_at("open_links") == i
      cases.push("/cases/{opened.text_at("id")}")
      expect agent.get(cases[0]).json_at("retracing") == "false"
      histories.push(agent.get("{cases[0]}/history").body)
    }

    expect counts(agent, cases) == [2, 2, 2]
    expect search_counts(team.b) == "P1 2, P2 2, P3 2"
    expect histories.all(history => history == histories[0])
  })
}

test "a lost case is an open link, and a paid or a found one isn't" {
  with_cases(shipped, 3, (team, cases) => {
    for clerk in [team.a, team.b] {
      expect answer(clerk, cases[1], "not_found").int_at("open_links") == 2
    }

    expect post_loss(team.agent, cases[1]).int_at("open_links") == 2
    expect counts(team.agent, cases) == [2, 2, 2]
    expect search_counts(team.b) == "P1 2, P3 2"
    expect approve(team.supervisor, cases[1], "10").int_at("open_links") == 2
    expect counts(team.agent, cases) == [1, 2, 1]
    expect answer(team.b, cases[2], "found").int_at("open_links") == 1
    expect counts(team.agent, cases) == [0, 1, 1]
    expect search_counts(team.b) == "P1 0"
    expect parcels(team.agent.get("{cases[0]}/links")) == "P2 P3"
  })
}

test "a link's own links aren't open links" {
  lines: List<Text> = [
    "0 A parcel:P1 loaded truck:T1",
    "0 A parcel:P2 loaded truck:T1",
    "2 A parcel:P1 seen",
    "2 A parcel:P3 loaded truck:T1",
  ]

  with_cases(lines, 3, (team, cases) => { expect counts(team.agent, cases) == [1, 2, 1] })
}

test "open links follow late scans, and outlast a restart" {
  lines: List<Text> = [
    "0 A parcel:P1 loaded bag:B1",
    "0 A parcel:P2 loaded bag:B2",
    "2 A bag:B1 loaded cage:C1",
  ]
  with_cases(lines, 2, (team, cases) => {
    agent = team.agent
    expect counts(agent, cases) == [0, 0]
    team.catch_up(["2 A bag:B2 loaded cage:C1"], cases)
    expect counts(agent, cases) == [1, 1]
    kill()
    start([])
    expect counts(agent, cases) == [1, 1]
    team.catch_up(["1 A bag:B2 emptied"], cases)
    expect counts(agent, cases) == [0, 0]
  })
}

test "of a parcel's two cases, only the second is an open link" {
  with_cases(bagged, 2, (team, cases) => {
    _ = answer(team.a, cases[1], "found")
    expect counts(team.agent, cases) == [0, 1]
    second = team.report("P2")
    expect counts(team.agent, cases + [second]) == [1, 2, 1]
    expect parcels(team.agent.get("{cases[0]}/links")) == "P2 P2"
  })
}

test "a case that a scan closes stops being an open link at once" {
  with_cases(bagged, 2, (team, cases) => {
    team.send_now("C parcel:P2 seen")
    expect counts(team.agent, cases) == [0, 1]
  })
}

test "a clerk's open links are only the cases that they may see" {
  lines: List<Text> = shipped + ["4 B bag:B1 emptied", "5 C parcel:P3 seen"]
  with_cases(lines, 3, (team, cases) => {
    expect counts(team.agent, cases) == [2, 2, 2]
    expect counts(team.a, cases[..2]) == [1, 1] and counts(team.c, cases[2..]) == [0]
    expect search_counts(team.a) == "P1 1, P2 1" and search_counts(team.c) == "P3 0"
    expect answer(team.a, cases[0], "not_found").int_at("open_links") == 1
    expect plead(team.a, cases[0], "contest").int_at("open_links") == 1
    expect rule(team.supervisor, cases[0], "A", "upheld").int_at("open_links") == 2
    overridden = override(team.supervisor, cases[0])
    expect overridden.int_at("open_links") == 2

    // A joins P3's case, and still sees it once its search is withdrawn.
    for line in ["6 A parcel:P3 seen", "7 C parcel:P3 seen"] {
      team.catch_up([line], cases)
      expect counts(team.a, cases) == [2, 2, 2]
    }
  })
}

test "of linked cases that are found at the same time, each reply counts those still left" {
  with_cases(shipped, 3, (team, cases) => {
    left = simulate(only: [], () => {
      tasks.map_index(3, i => answer(team.b, cases[i], "found").int_at("open_links"))
    })

    expect left.sorted() == [0, 1, 2]
    expect counts(team.agent, cases) == [0, 0, 0]
  })
}
