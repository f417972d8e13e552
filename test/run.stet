// Runs the built server on scenes that are too large for the other tests. It runs in an empty
// folder, with the program's path in PROGRAM and its address in URL.
import exec
import json
import settings
import tasks
import web

const batch_size = 1_000
const reported = 300
const password = "a long password"

// Starts the server, and waits until it says that it's ready.
fn start() -> exec.Child {
  program = settings.program("PROGRAM") else panic("PROGRAM isn't set")
  options = exec.Start {
    output: :pipe,
    error: :inherit,
    overrides: exec.any_environment(),
    settings: [
      exec.EnvVar { name: "ADMIN_NAME", value: "root" },
      exec.EnvVar { name: "ADMIN_PASSWORD", value: password },
    ],
  }

  :started(server) = exec.start(program, options) else panic("the server didn't start")
  if Exec.stream(server, :output)?.next() is none { panic("the server didn't start") }
  server
}

fn log_in(name: Str) -> web.Client {
  url = settings.url("URL") else panic("URL isn't set")
  login = json.object().put("name", name).put("password", password).finish()
  reply = web.Client { site: web.site(url) }.post_json<json.Tree>("/login", login)
  web.Client { site: web.site(url), auth: web.bearer_from_secret(reply.at("token").text(), url) }
}

fn hire(admin: web.Client, name: Str, role: Str, depot: Str? = none) -> web.Client {
  var person = json.object().put("name", name).put("password", password).put("role", role)
  if depot is some(code) {
    _ = admin.post_json<json.Tree>(
      "/depots",
      json.object().put("code", code).put("name", code).finish(),
    )
    person = person.put("depot", code)
  }

  _ = admin.post_json<json.Tree>("/people", person.finish())
  log_in(name)
}

// A code of the greatest length.
fn code(n: Int) -> Text { n.zero_pad(64) }

data Scan is json.Json { reference: Text, unit: Text, action: Text, into: Text? = none, at: Moment }

// The unit gives the reference, so a depot's second load of it needs another.
fn load(unit: Str, into: Str, at: Moment) -> Scan {
  Scan { reference: unit.replace(":", "-"), unit, action: "loaded", into, at }
}

fn sighting(reference: Str, unit: Str, at: Moment) -> Scan {
  Scan { reference, unit, action: "seen", at }
}

// Sends any number of scans, in the largest batches that the server takes.
fn send(clerk: web.Client, scans: [Scan]) {
  for batch in scans.chunks(batch_size) {
    reply = clerk.post_json<json.Tree>("/scans", json.object().put("scans", batch).finish())
    if reply.at("added").int() != batch.size { panic("a scan wasn't added") }
  }
}

// A reader sends the same scan `count` times, `gap` apart.
fn repeat(clerk: web.Client, first: Scan, count: Int, gap: Duration) {
  send(clerk, List.filled_by(count, n => {
    Scan { ..first, reference: "{first.reference}-{n}", at: first.at + gap * n }
  }))
}

data Case is json.Json { id: Text }

// Opens a case, and returns its id.
fn report(supervisor: web.Client, parcel: Str) -> Text {
  new = json.object().put("parcel", parcel).put("description", "x".repeat(4_000)).finish()
  supervisor.post_json<Case>("/cases", new).id
}

// Waits until none of the cases is being traced again.
fn await_cases(supervisor: web.Client, ids: [Text], limit: Duration) {
  deadline = Clock.monotonic() + limit
  for id in ids {
    while supervisor.get_json<json.Tree>("/cases/{id}").at("retracing").bool() {
      if Clock.monotonic() > deadline { panic("the cases didn't catch up") }
      _ = tasks.sleep(50ms)
    }
  }
}

fn count_steps(supervisor: web.Client, id: Str) -> Int {
  await_cases(supervisor, [id], 1m)
  supervisor.get_json<json.Tree>("/cases/{id}").at("timeline").at("steps").items().count()
}

// The depots find nothing, and the parcel is declared lost. Returns their shares of 100.00.
fn settle(supervisor: web.Client, clerks: [web.Client], id: Str) -> Text {
  for clerk in clerks {
    _ = clerk.post_json<Case>("/cases/{id}/search", `{"result":"not_found"}`)
  }

  _ = supervisor.post_json<Case>("/cases/{id}/loss", "\{}")
  paid = supervisor.post_json<json.Tree>("/cases/{id}/compensation", `{"amount":100}`)
  paid.at("compensation").at("shares").json()
}

// A truck with 10,000 parcels goes missing, and 300 of them are reported.
fn lose_truck(edit server: exec.Child, home: web.Client, away: web.Client, supervisor: web.Client) {
  (truck, began) = ("truck:{code(0)}", Clock.now() - 5h)
  send(home, List.filled_by(10_000, n => {
    Scan { ..load("parcel:{code(n)}", truck, began + 1ms * n), reference: code(n) }
  }))

  ids = List.filled_by(reported, n => report(supervisor, code(n)))

  // This scan gives every case a new search, even though the server dies before it has traced them.
  send(away, [sighting("gate", truck, began + 1h)])
  _ = exec.stop(server, :kill, 0s)
  server = start()
  await_cases(supervisor, ids, 2m)
  for id in ids {
    _ = away.post_json<Case>("/cases/{id}/search", `{"result":"not_found"}`)
  }

  links = supervisor.get_json<json.Tree>("/cases/{ids[0]}/links?limit=200")
  if links.at("items").items().count() != 200 { panic("the cases aren't linked") }

  _ = supervisor.post_json<Case>("/cases/{ids[0]}/override", `{"note":"The truck was stolen"}`)
  paid = supervisor.post_json<json.Tree>("/cases/{ids[0]}/compensation", `{"amount":1000000000}`)
  shares = paid.at("compensation").at("shares").json()
  if shares != `[{"depot":"LDS","amount":666666666.67},{"depot":"YRK","amount":333333333.33}]` {
    panic("the shares are wrong")
  }
}

// These cases' journeys add up to more than one change may write, so a scan of their truck would be
// refused if it copied them. Two depots take turns to see the truck, so that no step is dropped as
// a repeat, and the long codes make each step large.
fn scan_truck_of_closed_cases(
  home: web.Client,
  away: web.Client,
  third: web.Client,
  supervisor: web.Client,
) {
  (truck, began) = ("truck:{code(1)}", Clock.now() - 24h)
  parcels: List<Text> = List.filled_by(80, n => "closed-{n}")
  send(home, parcels.map(it => load("parcel:{it}", truck, began)))
  reference = "r".repeat(59)
  repeat(away, sighting(reference, truck, began + 1s), 2_500, 2s)
  repeat(home, sighting(reference, truck, began + 2s), 2_500, 2s)

  ids = parcels.map(it => report(supervisor, it))
  for id in ids {
    _ = home.post_json<Case>("/cases/{id}/search", `{"result":"found"}`)
  }

  send(third, [sighting("late", truck, began + 2h)])
  for id in ids {
    if count_steps(supervisor, id) != 5_002 { panic("a case hasn't the steps that it closed with") }
  }
}

// A stuck scanner loads the same parcel again and again, into a bag that's already in a cage.
fn report_parcel_with_many_scans(clerk: web.Client, supervisor: web.Client) {
  began = Clock.now() - 10h
  send(clerk, [load("bag:B", "cage:C", began)])
  repeat(clerk, load("parcel:stuck", "bag:B", began), 20_000, 1s)
  _ = report(supervisor, "stuck")
}

// A parcel goes through 3,000 bags. They were packed over a year ago in one cage, which then went
// on its truck 3,000 times before that was seen at another depot.
fn report_parcel_in_reused_bags(home: web.Client, away: web.Client, supervisor: web.Client) {
  (count, began, refilled) = (3_000, Clock.now() - 24h * 400, Clock.now() - 10h)
  send(home, List.filled_by(count, n => load("bag:R{n}", "cage:R", began + 1s * n)))
  repeat(home, load("cage:R", "truck:R", began + 1h), count, 1s)
  send(home, List.filled_by(count, n => {
    Scan { ..load("parcel:reused", "bag:R{n}", refilled + 1s * n), reference: "reused-{n}" }
  }))

  send(away, [sighting("trip", "truck:R", began + 3h)])
  case = supervisor.get_json<json.Tree>("/cases/{report(supervisor, "reused")}")
  if case.at("timeline").at("containers").items().count() != count {
    panic("a reused bag followed its old cage")
  }
}

data Companion is json.Json { parcel: Text }
data Companions is json.Json { items: List<Companion>, next: Text? }

fn pages_of_companions(supervisor: web.Client, parcel: Str) -> List<List<Text>> {
  var pages = List<List<Text>>(), from = ""
  loop {
    page = supervisor.get_json<Companions>("/parcels/{parcel}/companions?limit=200&from={from}")
    pages.push(page.items.map(it => it.parcel))
    from = page.next else return pages
  }
}

// Of a bag's 1,000 parcels, 300 are reported, and then the rest turn up at another depot.
fn unpack_large_bag(home: web.Client, away: web.Client, supervisor: web.Client) {
  began = Clock.now() - 72h
  parcels: List<Text> = List.filled_by(batch_size, n => "P{n + 1}")
  send(home, parcels.map(it => load("parcel:{it}", "bag:B1", began)))

  ids = parcels[..reported].map(it => report(supervisor, it))
  send(away, parcels[reported..].map(it => sighting(it, "parcel:{it}", began + 8h)))

  await_cases(supervisor, ids, 10s)
  for id in ids {
    case = supervisor.get_json<json.Tree>("/cases/{id}")
    searches =
      case.at("depots").items().map(it => "{it.at("depot").text()} {it.at("search").text()}")
    if searches != ["LDS open", "YRK open"]
        or case.at("timeline").at("steps").items().count() != 2 {
      panic("a case didn't follow its companions")
    }
  }

  pages = pages_of_companions(supervisor, "P1")
  if pages.size != 5 or pages.flat_map(page => page) != parcels[1..].sorted() {
    panic("the companions aren't listed")
  }
}

data Search is json.Json { parcel: Text, open_links: Int }
data Searches is json.Json { items: List<Search> }

// Each of a truck's 1,000 parcels is reported. The clerk's depot has no other searches.
fn report_whole_truck(clerk: web.Client, supervisor: web.Client) {
  began = Clock.now() - 72h
  parcels: List<Text> = List.filled_by(batch_size, n => "T1-P{n + 1}")
  send(clerk, parcels.map(it => load("parcel:{it}", "truck:T1", began)))

  for parcel in parcels { _ = report(supervisor, parcel) }
  asked = Clock.monotonic()
  searches = clerk.get_json<Searches>("/searches?limit=200")
  if Clock.monotonic() - asked > 10s { panic("the searches took too long to list") }
  if searches.items != parcels[..200].map(parcel => Search { parcel, open_links: 999 }) {
    panic("the searches don't count their open links")
  }
}

// Two hundred depots once used a cage, whose load is then read every minute for a week.
fn report_parcels_in_much_used_cage(admin: web.Client, home: web.Client, supervisor: web.Client) {
  (cage, began) = ("cage:much-used", Clock.now() - 24h * 31)
  for n in 1..=200 {
    used = began - 24h * (240 - n)
    send(hire(admin, "clerk-{n}", "clerk", "D{n}"), [
      load("bag:D{n}", cage, used),
      Scan { reference: "emptied", unit: cage, action: "emptied", at: used + 1h },
    ])
  }

  send(home, [load("parcel:caged-P", cage, began), load("parcel:caged-Q", cage, began)])
  earlier = report(supervisor, "caged-P")
  repeat(home, load(cage, "truck:docked", began + 1h), 10_080, 1m)
  for id in [report(supervisor, "caged-Q"), earlier] {
    if count_steps(supervisor, id) != 10_081 { panic("the cage's loads aren't all steps") }
  }

  if settle(supervisor, [home], earlier) != `[{"depot":"LDS","amount":100.00}]` {
    panic("the shares for the cage are wrong")
  }
}

// A gate's reader sees a truck every 5 seconds for 30 days.
fn report_parcels_on_parked_truck(home: web.Client, away: web.Client, supervisor: web.Client) {
  (truck, began) = ("truck:parked", Clock.now() - 24h * 31)
  send(home, [load("parcel:parked-P", truck, began), load("parcel:parked-Q", truck, began)])
  earlier = report(supervisor, "parked-P")
  repeat(away, sighting("parked", truck, began + 5s), 518_399, 5s)
  for id in [report(supervisor, "parked-Q"), earlier] {
    if count_steps(supervisor, id) != 3 { panic("the truck's repeats weren't dropped") }
  }

  shares = settle(supervisor, [home, away], earlier)
  if shares != `[{"depot":"LDS","amount":66.67},{"depot":"YRK","amount":33.33}]` {
    panic("the shares for the parked truck are wrong")
  }
}

fn main() {
  var server = start()
  admin = log_in("root")
  leeds = hire(admin, "lee", "clerk", "LDS")
  york = hire(admin, "yan", "clerk", "YRK")
  hull = hire(admin, "hal", "clerk", "HUL")
  supervisor = hire(admin, "sue", "supervisor")

  lose_truck(edit server, leeds, york, supervisor)
  scan_truck_of_closed_cases(leeds, york, hull, supervisor)
  report_parcel_with_many_scans(leeds, supervisor)
  report_parcel_in_reused_bags(leeds, york, supervisor)
  unpack_large_bag(leeds, york, supervisor)
  report_whole_truck(hull, supervisor)
  report_parcels_in_much_used_cage(admin, leeds, supervisor)
  report_parcels_on_parked_truck(leeds, york, supervisor)

  if exec.stop(server, :term, 10s) is not :exited(0) { panic("the server didn't stop cleanly") }
}
