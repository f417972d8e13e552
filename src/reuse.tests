// What becomes of a parcel in a bag that was packed before, and is being used again.
import server/scenarios
import ./network { Network, with_depots }
import ./scene { answer, approve, parcels }

with scenarios

fn with_network(scene: fn(Network)) { with_depots("D", 24h, scene) }

const pack: List<Text> = ["5 A parcel:P1 loaded bag:B1", "7 C truck:T1 seen", "8 D truck:T1 seen"]

fn Network.send_and_pack(self, lines: [Text]) {
  @send(lines)
  @send(pack)
}

test "a bag that's filled after a trip doesn't follow its old truck, however long ago that was" {
  with_network(network => {
    team = network.team
    start = each(0, -24 * 365)
    network.send_and_pack(["{start} A bag:B1 loaded truck:T1", "{start + 2} B truck:T1 seen"])
    case = network.report("P1")
    expect network.searches(case) == "A open"

    shown = team.agent.get(case)
    expect shown.int_at("timeline.steps.size") == 1
    expect shown.int_at("timeline.containers.size") == 1
    expect shown.text_at("timeline.containers.0.container") == "bag:B1"
    expect shown.text_at("timeline.ending") == "in_container"

    _ = answer(team.a, case, "not_found")
    expect team.agent.post("{case}/loss", "\{}").status() == 200
    expect approve(team.supervisor, case, "100.00").json_at("compensation.shares")
      == `[{"depot":"A","amount":100.00}]`
  })
}

test "a bag that's topped up stays on its truck, until a late scan shows that it had travelled" {
  with_network(network => {
    network.send_and_pack(["0 A bag:B1 loaded truck:T1", "2 A truck:T1 seen"])
    case = network.report("P1")
    expect network.searches(case) == "A open, C open, D open"

    network.send(["3 B parcel:P9 loaded truck:T1"])
    expect network.searches(case) == "A open, C withdrawn, D withdrawn"
  })
}

test "a trip counts though the truck came back, and loading the bag again starts afresh" {
  with_network(network => {
    network.send_and_pack(["0 A bag:B1 loaded truck:T1", "2 B truck:T1 seen", "4 A truck:T1 seen"])
    case = network.report("P1")
    expect network.searches(case) == "A open"

    network.send(["6 A bag:B1 loaded truck:T1"])
    expect network.searches(case) == "A open, C open, D open"
  })
}

test "what was already in the bag leaves the truck with it" {
  with_network(network => {
    network.send_and_pack([
      "-1 A parcel:P0 loaded bag:B1",
      "0 A bag:B1 loaded truck:T1",
      "2 B truck:T1 seen",
    ])

    (earlier, later) = (network.report("P0"), network.report("P1"))
    expect network.searches(earlier) == "A open, B open"
    expect network.searches(later) == "A open"

    shown = network.team.agent.get(earlier)
    expect shown.text_at("timeline.containers.1.container") == "truck:T1"
    expect shown.text_at("timeline.containers.1.until") == "{network.began + 5h}"

    for (case, other) in [(earlier, "P1"), (later, "P0")] {
      links = network.team.agent.get("{case}/links")
      expect parcels(links) == other and links.json_at("items.0.shared") == `["bag:B1"]`
    }
  })
}

test "late scans of a truck that the parcel was never in show and disprove its bag's trip" {
  with_network(network => {
    network.send([
      "0 A bag:B1 loaded cage:C1",
      "1 A cage:C1 loaded truck:T1",
      "3 A cage:C1 seen",
      "5 A parcel:P1 loaded bag:B1",
      "6 A cage:C1 loaded truck:T2",
      "7 C truck:T2 seen",
    ])

    case = network.report("P1")
    expect network.searches(case) == "A open, C open"

    network.send(["2 B truck:T1 seen"])
    expect network.searches(case) == "A open, C withdrawn"

    network.send(["1.5 A truck:T1 emptied"])
    expect network.searches(case) == "A open, C open"
  })
}

test "a scan at the instant of the packing or the filling shows no trip" {
  with_network(network => {
    network.send_and_pack(["0 A bag:B1 loaded truck:T1", "0 B truck:T1 seen", "5 B truck:T1 seen"])
    expect network.searches(network.report("P1")) == "A open, C open, D open"
  })
}
