// Takes one case through random steps on the real server. A rule in state.stet that refused a fair
// change would show here as a 500, or as a case that never catches up.
import random
import server/scenarios { Reply, wait }
import ./scene { Team, answer, approve, hire_team, override, plead, post_loss, rule, with_server }

with scenarios

const codes: List<Text> = ["A", "B", "C"]

const events: List<Text> = [
  "truck:T1 seen",
  "truck:T1 emptied",
  "bag:B1 seen",
  "bag:B1 loaded truck:T1",
  "parcel:P1 loaded bag:B1",
  "parcel:P9 loaded bag:B1",
]

// A depot's part in a case, as it's sent. `weight` is 0 if it's off the trail.
data Part { depot: Text, weight: Int, search: Text, responsibility: Text }

fn parts_in(case: Reply) -> List<Part> {
  List.filled_by(case.int_at("depots.size"), i => {
    sent = case.json_at("depots.{i}")
    Part {
      depot: case.text_at("depots.{i}.depot"),
      weight: if sent.contains("direct") { 2 } else if sent.contains("assumed") { 1 } else { 0 },
      search: case.text_at("depots.{i}.search"),
      responsibility: case.text_at("depots.{i}.responsibility"),
    }
  })
}

// 60.00 splits exactly, whatever the weights of three depots.
fn pay_if_due(team: Team, path: Str, case: Reply) {
  on_trail = parts_in(case).filter(it => it.weight > 0)
  liable = on_trail.filter(it => it.responsibility != "upheld")
  is_due = case.text_at("status") == "lost"
    and not liable.is_empty()
    and liable.all(it => it.responsibility != "contested")

  reply = approve(team.supervisor, path, "60")
  expect reply.status() == if is_due { 200 } else { 409 }
  if not is_due { return }

  whole = liable.sum(it => it.weight)
  shares = liable.map(it => "\{\"depot\":\"{it.depot}\",\"amount\":{60 * it.weight / whole}.00}")
  expect reply.json_at("compensation.shares") == "[{shares.join(",")}]"
}

// Each step has to be accepted exactly when NOTES.md allows it.
fn take_step(team: Team, path: Str, case: Reply, edit rng: random.Rng) {
  depot = codes[rng.below(3)]
  clerk = team.clerk(depot)
  part = parts_in(case).first_where(it => it.depot == depot)
  status = case.text_at("status")
  is_open = status is "searching" | "lost"
  refusal = if part is none and is_open { 404 } else { 409 }
  clerks_refusal = if part is none { 404 } else { 409 }

  match rng.below(10) {
    0..=2 => {
      event = events[rng.below(events.size)]
      team.send_dated(Clock.now() - 50m * rng.below(12), "{depot} {event}")
    }
    3 | 4 => expect answer(clerk, path, "not_found").status()
      == if part?.search is some("open") { 200 } else { clerks_refusal }
    5 => expect plead(clerk, path, "contest").status()
      == if is_open and part?.responsibility is some("unanswered") { 200 } else { clerks_refusal }
    6 => {
      has_contest = part?.responsibility is some("contested" | "upheld" | "dismissed")
      ruling = if rng.below(2) == 0 { "upheld" } else { "dismissed" }
      expect rule(team.supervisor, path, depot, ruling).status()
        == if is_open and has_contest { 200 } else { refusal }
    }
    7 => expect post_loss(team.agent, path).status()
      == if status == "searching" and parts_in(case).all(it => it.search != "open") {
        200
      } else {
        409
      }
    8 => expect override(team.supervisor, path).status()
      == if status == "searching" { 200 } else { 409 }
    else => pay_if_due(team, path, case)
  }
}

// The depots of the timeline's last direct step, and of all that come after it.
fn depots_on_trail(case: Reply) -> Set<Text> {
  var trail = Set<Text>()
  for i in 0..case.int_at("timeline.steps.size") {
    if case.text_at("timeline.steps.{i}.evidence") == "direct" { trail = Set() }
    trail.add(case.text_at("timeline.steps.{i}.depot"))
  }

  trail
}

test "whatever happens to a case, its depots are those of its timeline" (seed: u32) {
  set_time_limit(2m)
  with_server(() => {
    team = hire_team(age: 9h)  // So the random scans fall among the shipment's.
    var rng = random.new(seed)
    team.ship()
    path = team.report("P1")
    var case = team.shown(path)
    for _ in 0..25 {
      wait(7m)  // So no two scans are at the same instant.
      take_step(team, path, case, edit rng)
      case = team.shown(path)
      if case.text_at("status") == "found" { continue }

      parts = parts_in(case)
      on_trail = parts.filter(it => it.weight > 0)
      expect Set.of(on_trail.map(it => it.depot)) == depots_on_trail(case)
      expect on_trail.all(it => it.search != "withdrawn")
      expect case.text_at("status") == "searching" or parts.all(it => it.search != "open")
    }
  })
}
