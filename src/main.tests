// Tests that find every route by themselves.
import server/access_test { Customer }
import server/request_search
import server/scenarios
import ./sample { scan_of }
import ./scene {
  answer, approve, as_sent, hire, open_depot, override, plead, post_loss, post_scans, report, rule,
  signed_in, with_server,
}

with scenarios

// Depots are what this server keeps apart, so each customer is a depot. One of its cases is paid,
// one is lost and one is still being searched.
fn set_up_depot(name: Str) -> Customer {
  admin = signed_in("root")
  clerk = open_depot(admin, name)
  spare = hire(admin, "spare-{name}", "clerk", name)
  agent = hire(admin, "agent-{name}", "agent")
  supervisor = hire(admin, "boss-{name}", "supervisor")

  packed: List<Text> = List.filled_by(4, i => "0 {name} parcel:{name}-{i} loaded bag:{name}")
  lines = packed + ["0.5 {name} bag:{name} emptied", "0.75 {name} parcel:{name}-2 delivered"]
  began = Clock.now() - 1h

  // Each depot has its own references, so that the search can replay this as another's clerk.
  scans = List.filled_by(lines.size, i => as_sent(scan_of(lines[i], "{name}-s{i}", began)))
  expect post_scans(clerk, scans).status() == 200
  _ = agent.get("/parcels/{name}-0/journey")
  _ = agent.get("/parcels/{name}-0/companions")
  cases = List.filled_by(3, i => report(agent, "{name}-{i}"))

  _ = plead(clerk, cases[0], "contest")
  _ = rule(supervisor, cases[0], name, "dismissed")
  _ = override(supervisor, cases[0])
  _ = approve(supervisor, cases[0], "12.50")
  _ = answer(clerk, cases[1], "not_found")
  _ = post_loss(agent, cases[1])

  Customer {
    people: [clerk],
    staff: [admin, supervisor, agent],
    staff_only: [
      "POST /depots", "/people/*", "/parcels/*", "POST /cases", "/cases/:id/loss",
      "/cases/:id/override", "/cases/:id/rulings", "/cases/:id/compensation",
    ],
    leavers: [(spare, admin.new_request("DELETE", "/people/spare-{name}", ""))],
  }
}

test "each route keeps depots apart" {
  set_time_limit(5m)
  access_test.run(with_server, set_up_depot, [:shared_reply("GET /depots")])
}

// This sends thousands of generated requests, and fails if one breaks a rule in state.stet, causes
// a panic or gets a 500.
test "no sequence of requests breaks a rule" (seed: request_search.Seed) {
  set_time_limit(5m)
  request_search.run(with_server, seed, set_up_depot)
}
