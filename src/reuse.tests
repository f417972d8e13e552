// What becomes of a parcel in a bag that was packed before, and is being used again.
import server/scenarios
import ./scene { Team, answer, approve, hire_team, parcels, post_loss, with_server }

with scenarios

fn with_four_depots(scene: fn(Team)) { with_server(() => scene(hire_team(["D"]))) }

const pack: List<Text> = ["5 A parcel:P1 loaded bag:B1", "7 C truck:T1 seen", "8 D truck:T1 seen"]

fn Team.send_and_pack(self, lines: [Text]) {
  @send(lines)
  @send(pack)
}

test "a bag that's filled after a trip doesn't follow its old truck, however long ago that was" {
  with_four_depots(team => {
    start = each(0, -24 * 365)
    team.send_and_pack(["{start} A bag:B1 loaded truck:T1", "{start + 2} B truck:T1 seen"])
    case = team.report("P1")
    expect team.searches(case) == "A open"

    shown = team.agent.get(case)
    expect shown.int_at("timeline.steps.size") == 1
    expect shown.int_at("timeline.containers.size") == 1
    expect shown.text_at("timeline.containers.0.container") == "bag:B1"
    expect shown.text_at("timeline.ending") == "in_container"

    _ = answer(team.a, case, "not_found")
    expect post_loss(team.agent, case).status() == 200
    expect approve(team.supervisor, case, "100.00").json_at("compensation.shares")
      == `[{"depot":"A","amount":100.00}]`
  })
}

test "a bag that's topped up stays on its truck, until a late scan shows that it had travelled" {
  with_four_depots(team => {
    team.send_and_pack(["0 A bag:B1 loaded truck:T1", "2 A truck:T1 seen"])
    case = team.report("P1")
    expect team.searches(case) == "A open, C open, D open"

    team.send(["3 B parcel:P9 loaded truck:T1"])
    expect team.searches(case) == "A open, C withdrawn, D withdrawn"
  })
}

test "a trip counts though the truck came back, and loading the bag again starts afresh" {
  with_four_depots(team => {
    team.send_and_pack(["0 A bag:B1 loaded truck:T1", "2 B truck:T1 seen", "4 A truck:T1 seen"])
    case = team.report("P1")
    expect team.searches(case) == "A open"

    team.send(["6 A bag:B1 loaded truck:T1"])
    expect team.searches(case) == "A open, C open, D open"
  })
}

test "what was already in the bag leaves the truck with it" {
  with_four_depots(team => {
    team.send_and_pack([
      "-1 A parcel:P0 loaded bag:B1",
      "0 A bag:B1 loaded truck:T1",
      "2 B truck:T1 seen",
    ])

    (earlier, later) = (team.report("P0"), team.report("P1"))
    expect team.searches(earlier) == "A open, B open"
    expect team.searches(later) == "A open"

    shown = team.agent.get(earlier)
    expect shown.text_at("timeline.containers.1.container") == "truck:T1"
    expect shown.text_at("timeline.containers.1.until") == "{team.hour(5)}"

    for (case, other) in [(earlier, "P1"), (later, "P0")] {
      links = team.agent.get("{case}/links")
      expect parcels(links) == other and links.json_at("items.0.shared") == `["bag:B1"]`
    }
  })
}

test "late scans of a truck that the parcel was never in show and disprove its bag's trip" {
  with_four_depots(team => {
    team.send([
      "0 A bag:B1 loaded cage:C1",
      "1 A cage:C1 loaded truck:T1",
      "3 A cage:C1 seen",
      "5 A parcel:P1 loaded bag:B1",
      "6 A cage:C1 loaded truck:T2",
      "7 C truck:T2 seen",
    ])

    case = team.report("P1")
    expect team.searches(case) == "A open, C open"

    team.send(["2 B truck:T1 seen"])
    expect team.searches(case) == "A open, C withdrawn"

    team.send(["1.5 A truck:T1 emptied"])
    expect team.searches(case) == "A open, C open"
  })
}

test "a scan at the instant of the packing or the filling shows no trip" {
  with_four_depots(team => {
    team.send_and_pack(["0 A bag:B1 loaded truck:T1", "0 B truck:T1 seen", "5 B truck:T1 seen"])
    expect team.searches(team.report("P1")) == "A open, C open, D open"
  })
}
