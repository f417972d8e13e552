import tasks
import time
import server/scenarios { wait }
import ./scene {
  Team, answer, approve, depots, override, parcels, plead, post_loss, rule, settled, with_team,
}

with scenarios

test "a parcel is declared lost only once every search is answered" {
  with_team(team => {
    team.ship()
    case = team.report("P1")
    _ = answer(team.a, case, "not_found")
    expect post_loss(each(team.agent, team.supervisor), case).text_at("error") == "search_open"

    _ = answer(team.b, case, "not_found")
    expect post_loss(team.b, case).status() == 403
    expect post_loss(team.agent, case).text_at("status") == "lost"
    expect post_loss(team.agent, case).text_at("error") == "not_searching"
    expect answer(team.b, case, "found").text_at("status") == "found"
  })
}

test "only a supervisor overrides an open search, and has to say why" {
  with_team(team => {
    team.ship()
    case = team.report("P1")
    _ = answer(team.a, case, "not_found")
    expect override(each(team.agent, team.b), case).status() == 403
    expect team.supervisor.post("{case}/override", "\{}").status() == 400

    lost = override(team.supervisor, case)
    expect lost.text_at("status") == "lost"
      and depots(lost, "search") == "A not_found, B overridden"
    expect parcels(team.b.get("/searches")) == ""
    expect team.agent.get("{case}/history").text_at("items.2.note") == "No time"
  })
}

test "a new lead reopens a lost case, and old news doesn't" {
  with_team(team => {
    team.ship()
    case = team.report("P1")
    _ = override(team.supervisor, case)
    team.send(["4 B truck:T1 seen"])
    expect team.shown(case).text_at("status") == "lost"

    team.send(["5 C truck:T1 seen"])
    reopened = team.shown(case)
    expect reopened.text_at("status") == "searching"
    expect depots(reopened, "search") == "A overridden, B overridden, C open"

    wait(1h)
    team.send_now("B truck:T1 seen")
    expect team.searches(case) == "A overridden, B open, C open"
  })
}

// Returns a case in which A has answered its search, and B's is open.
fn case_awaiting_b(team: Team) -> Text {
  team.send(["0 A parcel:P1 loaded bag:B1", "2 B bag:B1 seen"])
  case = team.report("P1")
  _ = answer(team.a, case, "not_found")
  case
}

// B's search has just ended. A scan that's dated at that instant changes nothing, and B then sends
// one that's dated just after it.
fn scan_after_search(team: Team, case: Str) {
  before = team.agent.get(case)
  ended =
    time.parse(team.agent.get("{case}/history").text_at("items.2.at")) else panic("it's a time")
  wait(1s)
  team.send_dated(ended, "B bag:B1 seen")
  expect team.shown(case).json_at("depots") == before.json_at("depots")
  team.send_dated(ended + each(1s, 1ms), "B bag:B1 seen")
}

test "a search opens again if the parcel gets there just after it was answered" {
  with_team(team => {
    case = case_awaiting_b(team)
    expect depots(answer(team.b, case, "not_found"), "search") == "A not_found, B not_found"
    scan_after_search(team, case)
    expect team.searches(case) == "A not_found, B open"

    refused = post_loss(team.agent, case)
    expect refused.status() == 409 and refused.text_at("error") == "search_open"
  })
}

test "a search opens again if the parcel gets there just after it was overridden" {
  with_team(team => {
    case = case_awaiting_b(team)
    expect override(team.supervisor, case).text_at("status") == "lost"
    scan_after_search(team, case)
    reopened = team.shown(case)
    expect reopened.text_at("status") == "searching"
    expect depots(reopened, "search") == "A not_found, B open"

    refused = approve(team.supervisor, case, "100")
    expect refused.status() == 409 and refused.text_at("error") == "not_lost"
  })
}

test "a loss doesn't get ahead of a scan that was acknowledged" {
  with_team(team => {
    team.ship()
    case = team.report("P1")
    for clerk in [team.a, team.b] { _ = answer(clerk, case, "not_found") }
    refused = simulate(only: [], () => {
      team.send(["8 C truck:T1 seen"])
      post_loss(team.agent, case)
    })

    expect refused.text_at("error") == "search_open"
  })
}

fn lost_case(team: Team) -> Text {
  team.ship()
  case = team.report("P1")
  expect override(team.supervisor, case).status() == 200
  case
}

test "a supervisor approves compensation, and then nothing about the case changes" {
  with_team(team => {
    case = lost_case(team)
    expect approve(team.supervisor, team.report("P2"), "100").text_at("error") == "not_lost"
    for person in [team.agent, team.a] { expect approve(person, case, "100").status() == 403 }
    for amount in ["0", "-1", "1.001", "1000000000.01"] {
      expect approve(team.supervisor, case, amount).status() == 400
    }

    paid = approve(team.supervisor, case, "100")
    expect paid.text_at("status") == "paid" and paid.text_at("timeline.trail_ended.depot") == "B"
    expect paid.json_at("compensation")
      == `{"amount":100.00,"shares":[{"depot":"A","amount":66.67},{"depot":"B","amount":33.33}]}`

    team.send(["8 C truck:T1 seen"])
    team.send_now("C parcel:P1 seen")
    expect approve(team.supervisor, case, "100").text_at("error") == "closed"
    expect plead(team.a, case, "contest").text_at("error") == "closed"
    expect answer(team.a, case, "found").text_at("error") == "closed"
    expect team.agent.post("/cases", `{"parcel":"P1","description":"Again"}`).status() == 409
    expect settled(team.a, case).body == paid.body
  })
}

test "a depot isn't charged while its contest is unheard or upheld" {
  with_team(team => {
    case = lost_case(team)
    for clerk in [team.a, team.b] { _ = plead(clerk, case, "contest") }
    _ = rule(team.supervisor, case, "A", "upheld")
    expect approve(team.supervisor, case, "9.99").text_at("error") == "contested"
    _ = rule(team.supervisor, case, "B", "upheld")
    expect approve(team.supervisor, case, "9.99").text_at("error") == "nobody_liable"
    _ = rule(team.supervisor, case, "B", "dismissed")
    shares = approve(team.supervisor, case, "9.99").json_at("compensation.shares")
    expect shares == `[{"depot":"B","amount":9.99}]`
  })
}

test "a ruling doesn't excuse a depot from a direct scan that came after it" {
  with_team(team => {
    case = lost_case(team)
    _ = plead(team.a, case, "contest")
    _ = rule(team.supervisor, case, "A", "upheld")

    // Neither of these changes where the parcel was last seen.
    team.send(["-1 A parcel:P1 seen", "4 A truck:T1 seen"])
    expect depots(team.shown(case), "responsibility") == "A upheld, B unanswered"

    // A still had the parcel after its bag had gone, and sent it to C.
    team.send(["5 A parcel:P1 loaded bag:B2", "6 C bag:B2 seen"])
    _ = override(team.supervisor, case)
    expect approve(team.supervisor, case, "90").text_at("error") == "contested"

    _ = rule(team.supervisor, case, "A", "upheld")
    shares = approve(team.supervisor, case, "90").json_at("compensation.shares")
    expect shares == `[{"depot":"C","amount":90.00}]`
  })
}

test "a depot that a direct scan has cleared pays nothing" {
  with_team(team => {
    case = lost_case(team)
    _ = plead(team.b, case, "contest")
    team.send(["8 A parcel:P1 seen"])
    shares = approve(team.supervisor, case, "5").json_at("compensation.shares")
    expect shares == `[{"depot":"A","amount":5.00}]`
  })
}

test "a depot that accepted responsibility pays nothing once it's off the trail" {
  with_team(team => {
    team.send(["0 A parcel:P loaded bag:B1", "2 B bag:B1 seen"])
    case = team.report("P")
    _ = plead(team.b, case, "accept")
    team.send(["1 A bag:B1 emptied"])
    expect depots(team.shown(case), "responsibility") == "A unanswered, B accepted"
    expect team.searches(case) == "A open, B withdrawn"

    _ = override(team.supervisor, case)
    expect team.pay(case) == `[{"depot":"A","amount":100.00}]`
  })
}

test "of equal shares, a spare cent goes to the depot that joined the case first" {
  with_team(team => {
    team.send(["0 A parcel:P loaded bag:B1", "4 C bag:B1 seen"])
    case = team.report("P")
    team.send(["2 B bag:B1 seen"])
    expect team.searches(case) == "A open, C open, B open"

    _ = override(team.supervisor, case)
    expect approve(team.supervisor, case, "100.02").json_at("compensation.shares")
      == `[{"depot":"A","amount":50.01},{"depot":"C","amount":25.01},{"depot":"B","amount":25.00}]`
  })
}

test "a parcel that's loaded and delivered at one instant follows its bag, and both depots weigh 2" {
  with_team(team => {
    team.send(["0 A parcel:P loaded bag:B1", "0 B parcel:P delivered", "2 C bag:B1 seen"])
    case = team.report("P")
    expect team.searches(case) == "B open, A open, C open"
    expect team.shown(case).text_at("timeline.ending") == "in_container"

    _ = override(team.supervisor, case)
    expect team.pay(case)
      == `[{"depot":"B","amount":40.00},{"depot":"A","amount":40.00},{"depot":"C","amount":20.00}]`
  })
}

test "of two approvals and a finding at the same time, just one succeeds" {
  with_team(team => {
    case = lost_case(team)
    replies = simulate(only: [], () => tasks.map_index(3, i => {
      if i == 2 { answer(team.b, case, "found") } else { approve(team.supervisor, case, "{i + 1}") }
    }))

    winners = replies.filter(reply => reply.status() == 200)
    expect winners.size == 1 and replies.count(reply => reply.status() == 409) == 2
    expect team.shown(case).body == winners[0].body
  })
}

test "whatever fails, an approval that's sent again pays once" {
  with_team(team => {
    case = lost_case(team)
    supervisor = team.supervisor.with_header("idempotency-key", "k")
    first = simulate(() => approve(supervisor, case, "30"))
    if first.end is :status(200) { expect team.agent.get(case).text_at("status") == "paid" }
    expect approve(supervisor, case, "30").json_at("compensation.amount") == "30.00"
    expect team.agent.get("{case}/history").int_at("items.size") == 3
  })
}
