// Helpers for the tests that run the real server on a simulated network, disk and clock.
import json
import uuid
import server/scenarios { Reply, TestClient, anonymous, as_user, becomes_true, start }
import ./main

pub fn with_server(scene: fn()) {
  settings = ["ADMIN_NAME=root", "ADMIN_PASSWORD=root password"]
  scenarios.run(main.main, settings: settings, scene)
}

pub fn signed_in(name: Str) -> TestClient {
  as_user(name)
    .with_login(anonymous().post("/login", "name={name}&password={name}+password", :form))
}

// Restarts the server with that `ADMIN_NAME`.
pub fn restart_with_admin(name: Str) {
  start(["ADMIN_NAME={name}", "ADMIN_PASSWORD={name} password"])
}

pub fn hire(admin: TestClient, name: Str, role: Str, depot: Str? = none) -> TestClient {
  var person = json.object().put("name", name).put("password", "{name} password").put("role", role)
  if depot is some(code) { person = person.put("depot", code) }
  expect admin.post("/people", person.finish()).status() == 201
  signed_in(name)
}

// Adds a depot, and returns its clerk.
pub fn open_depot(admin: TestClient, code: Str) -> TestClient {
  depot = json.object().put("code", code).put("name", "Depot {code}").finish()
  expect admin.post("/depots", depot).status() == 201
  hire(admin, "clerk-{code.lower_ascii()}", "clerk", code)
}

// `words` is like "bag:B1 loaded cage:C1", and `offset` is the scan's time from now.
pub fn scan_json(reference: Str, words: Str, offset: Duration) -> Text {
  var scan = json.object().put("reference", reference).put("at", "{Clock.now() + offset}")
  fields = ["unit", "action", "into"]
  for i, word in words.words().list() { scan = scan.put(fields[i], word) }
  scan.finish()
}

pub fn send(clerk: TestClient, scans: [Text]) -> Reply {
  clerk.post("/scans", `{"scans":[` + scans.join(",") + "]}")
}

pub fn scan(clerk: TestClient, words: Str, offset: Duration) {
  expect send(clerk, [scan_json("{uuid.v4(Random.bytes(16))}", words, offset)]).status() == 200
}

pub fn scan_at(clerk: TestClient, words: Str, at: Moment) { scan(clerk, words, at - Clock.now()) }

// The clerks of depots A, B and C, and the claims office.
pub data Team {
  a: TestClient,
  b: TestClient,
  c: TestClient,
  agent: TestClient,
  supervisor: TestClient,
}

pub fn hire_team() -> Team {
  admin = signed_in("root")
  Team {
    a: open_depot(admin, "A"),
    b: open_depot(admin, "B"),
    c: open_depot(admin, "C"),
    agent: hire(admin, "ann", "agent"),
    supervisor: hire(admin, "sue", "supervisor"),
  }
}

pub fn with_team(scene: fn(Team)) { with_server(() => scene(hire_team())) }

// A packs parcels P1 and P2 in one bag, and sends it to B.
pub fn Team.ship(self) {
  scan(@a, "parcel:P1 loaded bag:B1", -9h)
  scan(@a, "parcel:P2 loaded bag:B1", -9h)
  scan(@a, "bag:B1 loaded truck:T1", -8h)
  scan(@b, "truck:T1 seen", -6h)
}

// Opens a case, and returns its path.
pub fn report(agent: TestClient, parcel: Str) -> Text {
  body = json.object().put("parcel", parcel).put("description", "The box of {parcel}").finish()
  "/cases/{agent.post("/cases", body).text_at("id")}"
}

// One field of each of a case's depots, as in "A open, B not_found".
pub fn depots(case: Reply, field: Str) -> Text {
  List
    .filled_by(case.int_at("depots.size"), i => {
      "{case.text_at("depots.{i}.depot")} {case.text_at("depots.{i}.{field}")}"
    })
    .join(", ")
}

// The parcels in a list of cases, as in "P1 P2".
pub fn parcels(list: Reply) -> Text {
  List.filled_by(list.int_at("items.size"), i => list.text_at("items.{i}.parcel")).join(" ")
}

pub fn answer(clerk: TestClient, case: Str, result: Str) -> Reply {
  clerk.post("{case}/search", json.object().put("result", result).finish())
}

// Returns the case once it has caught up with the scans.
pub fn settled(client: TestClient, case: Str) -> Reply {
  expect becomes_true(2m, () => client.get(case).json_at("retracing") == "false")
  client.get(case)
}

pub fn plead(clerk: TestClient, case: Str, stance: Str) -> Reply {
  clerk.post(
    "{case}/responsibility",
    json.object().put("answer", stance).put("note", "See our log").finish(),
  )
}

pub fn rule(supervisor: TestClient, case: Str, depot: Str, ruling: Str) -> Reply {
  body = json.object().put("depot", depot).put("ruling", ruling).put("note", "I've read the log")
  supervisor.post("{case}/rulings", body.finish())
}

pub fn approve(supervisor: TestClient, case: Str, amount: Str) -> Reply {
  supervisor.post("{case}/compensation", "\{\"amount\":{amount}}")
}
