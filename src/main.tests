// Tests that find every route by themselves.
import server/access_test { Customer }
import server/request_search
import server/scenarios
import ./scene {
  answer, hire, open_depot, plead, report, rule, scan_json, send, signed_in, with_server,
}

with scenarios

// Depots are what this server keeps apart, so each customer is a depot.
fn set_up_depot(name: Str) -> Customer {
  admin = signed_in("root")
  clerk = open_depot(admin, name)
  spare = hire(admin, "spare-{name}", "clerk", name)
  _ = send(clerk, [scan_json("s1", "parcel:{name} loaded bag:{name}", -1h)])
  (agent, supervisor) =
    (hire(admin, "agent-{name}", "agent"), hire(admin, "boss-{name}", "supervisor"))
  _ = agent.get("/parcels/{name}/journey")
  case = report(agent, name)
  _ = clerk.get(case)
  _ = answer(clerk, case, "not_found")
  _ = send(clerk, [
    scan_json("s2", "parcel:{name}-2 loaded bag:{name}", -1h),
    scan_json("s4", "parcel:{name}-2 delivered", -30m),
    scan_json("s3", "bag:{name} emptied", -1m),
  ])
  _ = report(agent, "{name}-2")
  _ = plead(clerk, case, "contest")
  _ = rule(supervisor, case, name, "dismissed")
  _ = agent.post("{case}/loss", "\{}")
  Customer {
    people: [clerk],
    staff: [admin, supervisor, agent],
    staff_only: [
      "POST /depots", "/people/*", "/parcels/*", "POST /cases", "/cases/:id/loss",
      "/cases/:id/override", "/cases/:id/rulings",
    ],
    leavers: [(spare, admin.new_request("DELETE", "/people/spare-{name}", ""))],
  }
}

test "each route keeps depots apart" {
  set_time_limit(5m)
  access_test.run(with_server, set_up_depot, [:shared_reply("GET /depots")])
}

// This sends thousands of generated requests, and fails if one breaks a rule in state.stet, causes
// a panic or gets a 500.
test "no sequence of requests breaks a rule" (seed: request_search.Seed) {
  set_time_limit(5m)
  request_search.run(with_server, seed, set_up_depot)
}
