// Late scans that undo a search or a ruling, on the running server.
import random
import server/scenarios { Reply }
import ./scene { Team, answer, approve, depots, override, plead, post_loss, rule, with_team }

with scenarios

const bag_seen_at_b: List<Text> = ["0 A parcel:P loaded bag:B1", "2 B bag:B1 seen"]

test "a late delivery reopens a search that was answered, and only once" {
  with_team(team => {
    team.send(bag_seen_at_b)
    case = team.report("P")
    team.declare_lost(case, "A B")

    team.send(["-1 B parcel:P delivered"])  // This isn't on the trail.
    expect team.shown(case).text_at("status") == "lost"

    team.send(["5 B parcel:P seen"])
    seen = team.shown(case)
    expect seen.text_at("status") == "lost" and seen.text_at("depots.1.evidence") == "direct"

    team.send(["5 B parcel:P delivered"])
    expect team.shown(case).text_at("status") == "searching"
    expect team.searches(case) == "A not_found, B open"
    refused = post_loss(team.agent, case)
    expect refused.status() == 409 and refused.text_at("error") == "search_open"

    expect answer(team.b, case, "not_found").status() == 200
    team.send(["5 B parcel:P delivered"])
    expect team.searches(case) == "A not_found, B not_found"
    team.declare_lost(case, "")
    expect team.pay(case) == `[{"depot":"B","amount":100.00}]`
  })
}

test "a late delivery reopens a search that was overridden, and no payment gets ahead of it" {
  with_team(team => {
    team.send(bag_seen_at_b)
    case = team.report("P")
    lost = override(team.supervisor, case)
    expect depots(lost, "search") == "A overridden, B overridden"

    refused = simulate(only: [], () => {
      team.send(["5 B parcel:P delivered"])
      approve(team.supervisor, case, "100")
    })

    expect refused.status() == 409 and refused.text_at("error") == "not_lost"
    expect team.searches(case) == "A overridden, B open"
    expect team.b.get("/searches").text_at("items.0.step.scan.action") == "delivered"
    expect answer(team.b, case, "found").text_at("status") == "found"
  })
}

// Returns a lost case in which B was excused, when it had only seen the truck.
fn Team.excuse_b(self) -> Text {
  @send(["0 A parcel:P loaded bag:B1", "1 A bag:B1 loaded truck:T", "3 B truck:T seen"])
  case = @report("P")
  _ = plead(@b, case, "contest")
  expect rule(@supervisor, case, "B", "upheld").status() == 200
  @declare_lost(case, "A B")
  case
}

test "an upheld contest needs a new ruling if its depot turns out to have emptied the bag" {
  with_team(team => {
    case = team.excuse_b()
    team.send(["3.5 B truck:T emptied"])
    expect depots(team.shown(case), "responsibility") == "A unanswered, B upheld"

    refused = simulate(only: [], () => {
      team.send(["4 B bag:B1 emptied"])
      approve(team.supervisor, case, "100")
    })

    expect refused.status() == 409 and refused.text_at("error") == "contested"
    shown = team.shown(case)
    expect depots(shown, "responsibility") == "A unanswered, B contested"
    expect shown.text_at("status") == "lost"

    (ruling, shares) = each(
      ("dismissed", `[{"depot":"A","amount":66.67},{"depot":"B","amount":33.33}]`),
      ("upheld", `[{"depot":"A","amount":100.00}]`),
    )

    expect rule(team.supervisor, case, "B", ruling).status() == 200
    expect team.pay(case) == shares
  })
}

test "an upheld contest needs a new ruling if the parcel was directly in the truck that it emptied" {
  with_team(team => {
    team.send(["0 A parcel:P loaded bag:B1", "1 A bag:B1 loaded truck:T", "3 B truck:T emptied"])
    case = team.report("P")
    _ = plead(team.b, case, "contest")
    _ = rule(team.supervisor, case, "B", "upheld")
    expect depots(override(team.supervisor, case), "responsibility") == "A unanswered, B upheld"

    team.send(["2 A parcel:P loaded truck:T"])
    shown = team.shown(case)
    expect depots(shown, "responsibility") == "A unanswered, B contested"
    expect shown.text_at("status") == "lost"
    refused = approve(team.supervisor, case, "100")
    expect refused.status() == 409 and refused.text_at("error") == "contested"
  })
}

// `is_unpacking` means that it empties the container that the parcel was directly in.
data Step { depot: Text, at: Text, is_direct: Bool, action: Text, is_unpacking: Bool }

// The steps from the instant of the parcel's last scan on.
fn steps_on_trail(case: Reply) -> List<Step> {
  last_scan = case.json_at("timeline.last_seen.scan")
  steps = List.filled_by(case.int_at("timeline.steps.size"), i => {
    step = "timeline.steps.{i}"
    (unit, action) = (case.text_at("{step}.scan.unit"), case.text_at("{step}.scan.action"))
    Step {
      depot: case.text_at("{step}.depot"),
      at: case.text_at("{step}.at"),
      is_direct: unit == "parcel:P",
      action,
      is_unpacking: action == "emptied" and last_scan.contains(unit),
    }
  })

  steps.filter(it => it.at >= case.text_at("timeline.last_seen.at"))
}

// There are few hours, so that scans often tie or repeat. All are before the case's opening.
fn random_late_scan(edit rng: random.Rng) -> Text {
  own = ["delivered", "delivered", "seen", "loaded bag:B1", "loaded truck:T"]
  others = ["bag:B1 emptied", "bag:B1 seen", "truck:T emptied", "parcel:Q delivered"]
  depot = ["A", "B", "C"][rng.below(3)]
  if rng.below(2) == 0 {
    return "{rng.below(3) - 1} {depot} parcel:P {own[rng.below(own.size)]}"
  }

  "{1 + rng.below(5)} {depot} {others[rng.below(others.size)]}"
}

// Sends random scans, and calls `decide` before each. `check` is given the case as it was before
// the scan and after it, and the steps that its trail gained.
fn try_late_scans(seed: u32, decide: fn(Team, Str), check: fn(Reply, Reply, [Step])) {
  with_team(team => {
    var rng = random.new(seed)
    team.send([
      "0 A parcel:P loaded bag:B1",
      "0 A parcel:Q loaded bag:B1",
      "1 A bag:B1 loaded truck:T",
      "2 B truck:T seen",
    ])

    case = team.report("P")
    for _ in 0..12 {
      decide(team, case)
      before = team.shown(case)
      team.send([random_late_scan(edit rng)])
      (after, had) = (team.shown(case), steps_on_trail(before))
      check(before, after, steps_on_trail(after).filter(it => not had.has(it)))
    }
  })
}

fn end_searches(team: Team, case: Str) {
  _ = answer(team.b, case, "not_found")
  _ = override(team.supervisor, case)
}

test "of the scans dated before a search ended, just a new delivery reopens it" (seed: u32) {
  set_time_limit(2m)
  try_late_scans(seed, end_searches, (before, after, gained) => {
    expect before.text_at("status") == "lost"
    for i in 0..before.int_at("depots.size") {
      (depot, search) = (before.text_at("depots.{i}.depot"), "depots.{i}.search")
      is_undone = gained.any(it => it.depot == depot and it.is_direct and it.action == "delivered")
      expect after.text_at(search) == if is_undone { "open" } else { before.text_at(search) }
    }

    expect (after.text_at("status") == "searching") == depots(after, "search").contains("open")
  })
}

fn uphold_contests(team: Team, case: Str) {
  for depot in ["A", "B", "C"] {
    _ = plead(team.clerk(depot), case, "contest")
    _ = rule(team.supervisor, case, depot, "upheld")
  }
}

test "a ruling is undone by just a newer sighting, or a new emptying of the parcel's container" (
  seed: u32,
) {
  set_time_limit(2m)
  try_late_scans(seed, uphold_contests, (before, after, gained) => {
    seen = steps_on_trail(before).filter(it => it.is_direct).map(it => (it.depot, it.at))
    for i in 0..before.int_at("depots.size") {
      depot = before.text_at("depots.{i}.depot")
      own = gained.filter(it => it.depot == depot)
      is_undone = own.any(it => it.is_unpacking or (it.is_direct and not seen.has((depot, it.at))))
      expect after.text_at("depots.{i}.responsibility")
        == if is_undone { "contested" } else { "upheld" }
    }
  })
}
