// Helpers for the tests that run the real server on a simulated network, disk and clock.
import json
import server/scenarios { Reply, TestClient, anonymous, as_user }
import ./main

pub fn with_server(scene: fn()) {
  settings = ["ADMIN_NAME=root", "ADMIN_PASSWORD=root password"]
  scenarios.run(main.main, settings: settings, scene)
}

pub fn signed_in(name: Str) -> TestClient {
  as_user(name)
    .with_login(anonymous().post("/login", "name={name}&password={name}+password", :form))
}

pub fn hire(admin: TestClient, name: Str, role: Str, depot: Str? = none) -> TestClient {
  var person = json.object().put("name", name).put("password", "{name} password").put("role", role)
  if depot is some(code) { person = person.put("depot", code) }
  expect admin.post("/people", person.finish()).status() == 201
  signed_in(name)
}

// Adds a depot, and returns its clerk.
pub fn open_depot(admin: TestClient, code: Str) -> TestClient {
  depot = json.object().put("code", code).put("name", "Depot {code}").finish()
  expect admin.post("/depots", depot).status() == 201
  hire(admin, "clerk-{code.lower_ascii()}", "clerk", code)
}

// `words` is like "bag:B1 loaded cage:C1", and `offset` is the scan's time from now.
pub fn scan_json(reference: Str, words: Str, offset: Duration) -> Text {
  var scan = json.object().put("reference", reference).put("at", "{Clock.now() + offset}")
  fields = ["unit", "action", "into"]
  for i, word in words.words().list() { scan = scan.put(fields[i], word) }
  scan.finish()
}

pub fn send(clerk: TestClient, scans: [Text]) -> Reply {
  clerk.post("/scans", `{"scans":[` + scans.join(",") + "]}")
}
