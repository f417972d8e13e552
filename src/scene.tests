// Helpers for the tests that run the real server on a simulated network, disk and clock.
import json
import uuid
import server/scenarios { Reply, TestClient, anonymous, as_user, becomes_true, start }
import ./main
import ./sample { scan_dated, scan_of }
import ./scan { Scan }

pub fn with_server(scene: fn()) {
  settings = ["ADMIN_NAME=root", "ADMIN_PASSWORD=root password"]
  scenarios.run(main.main, settings: settings, scene)
}

pub fn signed_in(name: Str) -> TestClient {
  as_user(name)
    .with_login(anonymous().post("/login", "name={name}&password={name}+password", :form))
}

// Restarts the server with that `ADMIN_NAME`.
pub fn restart_with_admin(name: Str) {
  start(["ADMIN_NAME={name}", "ADMIN_PASSWORD={name} password"])
}

pub fn hire(admin: TestClient, name: Str, role: Str, depot: Str? = none) -> TestClient {
  var person = json.object().put("name", name).put("password", "{name} password").put("role", role)
  if depot is some(code) { person = person.put("depot", code) }
  expect admin.post("/people", person.finish()).status() == 201
  signed_in(name)
}

// Adds a depot, and returns its clerk.
pub fn open_depot(admin: TestClient, code: Str) -> TestClient {
  depot = json.object().put("code", code).put("name", "Depot {code}").finish()
  expect admin.post("/depots", depot).status() == 201
  hire(admin, "clerk-{code.lower_ascii()}", "clerk", code)
}

// The claims office and the depots' clerks. `began` is hour 0 of the scene's scans.
pub data Team {
  a: TestClient,
  b: TestClient,
  c: TestClient,
  other_clerks: Map<Text, TestClient>,  // by depot
  agent: TestClient,
  supervisor: TestClient,
  began: Moment,
}

// Opens depots A, B and C, and any `other_depots`. Hour 0 is `age` ago.
pub fn hire_team(other_depots: [Text] = [], age: Duration = 24h) -> Team {
  admin = signed_in("root")
  Team {
    a: open_depot(admin, "A"),
    b: open_depot(admin, "B"),
    c: open_depot(admin, "C"),
    other_clerks: Map.of(other_depots, code => (code, open_depot(admin, code))),
    agent: hire(admin, "ann", "agent"),
    supervisor: hire(admin, "sue", "supervisor"),
    began: Clock.now() - age,
  }
}

pub fn with_team(scene: fn(Team)) { with_server(() => scene(hire_team())) }

pub fn Team.clerk(self, depot: Str) -> TestClient {
  match depot {
    "A" => @a
    "B" => @b
    "C" => @c
    else => @other_clerks.get(depot) else panic("that depot isn't open")
  }
}

pub fn Team.hour(self, n: Int) -> Moment { @began + 1h * n }

// A scan as it's sent, which needn't be a possible one.
pub data SentScan is json.Json {
  reference: Text,
  unit: Text,
  action: Text,
  into: Text?,
  at: Moment,
}

pub fn as_sent(scan: Scan) -> SentScan {
  (action, into): (Text, Text?) = match scan.action {
    :loaded(container) => ("loaded", "{container}")
    :seen | :emptied | :delivered => ("{scan.action}", none)
  }

  SentScan { reference: scan.reference, unit: "{scan.unit}", action, into, at: scan.at }
}

// For a test that posts the scan itself.
pub fn Team.prepare(self, line: Str) -> SentScan { as_sent(scan_of(line, new_reference(), @began)) }

pub fn batch_of(scans: [SentScan]) -> Text { json.object().put("scans", scans).finish() }

pub fn post_scans(clerk: TestClient, scans: [SentScan]) -> Reply {
  clerk.post("/scans", batch_of(scans))
}

fn new_reference() -> Text { "{uuid.v4(Random.bytes(16))}" }

fn Team.record(self, scan: Scan) {
  expect post_scans(@clerk(scan.depot), [as_sent(scan)]).status() == 200
}

// Has each line's depot send it. A line is like "3 A bag:B1 loaded cage:C1".
pub fn Team.send(self, lines: [Text]) {
  for line in lines { @record(scan_of(line, new_reference(), @began)) }
}

// For a scan that's dated by what has happened in the scene, and so has no hour.
pub fn Team.send_dated(self, at: Moment, text: Str) {
  @record(scan_dated(at, text, new_reference()))
}

pub fn Team.send_now(self, text: Str) { @send_dated(Clock.now(), text) }

// A packs parcels P1 and P2 in one bag, and sends it to B.
pub fn Team.ship(self) {
  @send([
    "0 A parcel:P1 loaded bag:B1",
    "0 A parcel:P2 loaded bag:B1",
    "1 A bag:B1 loaded truck:T1",
    "3 B truck:T1 seen",
  ])
}

// Opens a case, and returns its path.
pub fn report(agent: TestClient, parcel: Str) -> Text {
  body = json.object().put("parcel", parcel).put("description", "The box of {parcel}").finish()
  "/cases/{agent.post("/cases", body).text_at("id")}"
}

pub fn Team.report(self, parcel: Str) -> Text { report(@agent, parcel) }

// One field of each of a case's depots, as in "A open, B not_found".
pub fn depots(case: Reply, field: Str) -> Text {
  List
    .filled_by(case.int_at("depots.size"), i => {
      "{case.text_at("depots.{i}.depot")} {case.text_at("depots.{i}.{field}")}"
    })
    .join(", ")
}

// The parcels in a list of cases, as in "P1 P2".
pub fn parcels(list: Reply) -> Text {
  List.filled_by(list.int_at("items.size"), i => list.text_at("items.{i}.parcel")).join(" ")
}

pub fn answer(clerk: TestClient, case: Str, result: Str) -> Reply {
  clerk.post("{case}/search", json.object().put("result", result).finish())
}

// Returns the case once it has caught up with the scans.
pub fn settled(client: TestClient, case: Str) -> Reply {
  expect becomes_true(2m, () => client.get(case).json_at("retracing") == "false")
  client.get(case)
}

pub fn Team.shown(self, case: Str) -> Reply { settled(@agent, case) }

pub fn Team.searches(self, case: Str) -> Text { depots(@shown(case), "search") }

pub fn step_times(shown: Reply) -> List<Text> {
  List.filled_by(shown.int_at("timeline.steps.size"), i => shown.text_at("timeline.steps.{i}.at"))
}

pub fn Team.has_steps_at(self, shown: Reply, hours: [Int]) -> Bool {
  step_times(shown) == hours.map(n => "{@hour(n)}")
}

pub fn plead(clerk: TestClient, case: Str, stance: Str) -> Reply {
  clerk.post(
    "{case}/responsibility",
    json.object().put("answer", stance).put("note", "See our log").finish(),
  )
}

pub fn rule(supervisor: TestClient, case: Str, depot: Str, ruling: Str) -> Reply {
  body = json.object().put("depot", depot).put("ruling", ruling).put("note", "I've read the log")
  supervisor.post("{case}/rulings", body.finish())
}

pub fn approve(supervisor: TestClient, case: Str, amount: Str) -> Reply {
  supervisor.post("{case}/compensation", "\{\"amount\":{amount}}")
}

pub fn post_loss(client: TestClient, case: Str) -> Reply { client.post("{case}/loss", "\{}") }

pub fn override(supervisor: TestClient, case: Str) -> Reply {
  supervisor.post("{case}/override", `{"note":"No time"}`)
}

// The `searchers`, as in "A B", find nothing, and the agent declares the parcel lost.
pub fn Team.declare_lost(self, case: Str, searchers: Str) {
  for depot in searchers.words() {
    expect answer(@clerk(depot), case, "not_found").status() == 200
  }

  expect post_loss(@agent, case).status() == 200
}

// Pays 100.00, and returns the shares as JSON.
pub fn Team.pay(self, case: Str) -> Text {
  approve(@supervisor, case, "100").json_at("compensation.shares")
}
