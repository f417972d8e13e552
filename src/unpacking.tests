// What becomes of a parcel whose bag is opened, when only the other parcels in it are scanned.
import tasks
import server/scenarios { Reply, wait }
import ./scene {
  Team, answer, approve, depots, hire_team, parcels, post_scans, settled, with_server,
}

with scenarios

fn with_seven_depots(scene: fn(Team)) {
  with_server(() => scene(hire_team(["D", "E", "F", "G"], 72h)))
}

const filled: List<Text> = [
  "0 A parcel:P1 loaded bag:B1",
  "0 A parcel:P2 loaded bag:B1",
  "0 A parcel:P3 loaded bag:B1",
]

const sent: List<Text> = filled + ["1 A bag:B1 loaded truck:T1", "3 B truck:T1 seen"]
const opened: List<Text> = ["8 D parcel:P2 seen", "9 D parcel:P3 seen"]
const later: List<Text> = ["10 C truck:T1 seen", "30 E parcel:Q1 loaded bag:B1", "32 F bag:B1 seen"]

const all_search = "A open, B open, D open, C open, E open, F open"
const three_search = "A open, B open, D open, C withdrawn, E withdrawn, F withdrawn"

// Sends the scans, and opens P1's case.
fn Team.lose(self, lines: [Text]) -> Text {
  @send(lines)
  @report("P1")
}

fn Team.companions(self) -> Reply { @agent.get("/parcels/P1/companions") }

test "the depot where the rest of the bag turned up searches, and those that reuse it don't" {
  with_seven_depots(team => {
    case = team.lose(sent + opened + later)
    expect team.searches(case) == "A open, B open, D open"

    shown = team.shown(case)
    expect team.has_steps_at(shown, [0, 1, 3, 8])
    search = team.clerk("D").get("/searches")
    expect search.json_at("items.0.step") == shown.json_at("timeline.steps.3")
    expect search.text_at("items.0.step.evidence") == "assumed"
    expect search.text_at("items.0.step.via") == "bag:B1"
    expect search.text_at("items.0.step.scan.unit") == "parcel:P2"

    for i, (container, until) in [("bag:B1", 30), ("truck:T1", 9)] {
      expect shown.text_at("timeline.containers.{i}.container") == container
      expect shown.text_at("timeline.containers.{i}.until") == "{team.hour(until)}"
    }

    expect shown.text_at("timeline.ending") == "container_reused"
    for it in [team.report("Q1"), case] { expect parcels(team.agent.get("{it}/links")) == "" }

    team.declare_lost(case, "A B D")
    expect approve(team.supervisor, case, "100.00").json_at("compensation.shares")
      == `[{"depot":"A","amount":50.00},{"depot":"B","amount":25.00},{"depot":"D","amount":25.00}]`
  })
}

test "it takes a second companion to open the bag, and a direct scan outweighs them both" {
  with_seven_depots(team => {
    case = team.lose(sent + ["8 D parcel:P2 seen"] + later)
    expect team.searches(case) == all_search
    expect team.companions().json_at("items")
      == `[{"parcel":"P2","depot":"D","at":"` + "{team.hour(8)}" + `"},{"parcel":"P3"}]`

    team.send(["9 D parcel:P3 seen"])
    expect team.searches(case) == three_search

    team.send(["20 G parcel:P1 seen"])
    expect team.searches(case) == all_search.replace("open", "withdrawn") + ", G open"
    shown = team.shown(case)
    expect shown.text_at("timeline.steps.3.depot") == "D"
    expect shown.json_at("timeline.steps.3.outweighed") == "true"
    expect parcels(team.companions()) == ""
  })
}

test "those that turned up have to outnumber those still inside" {
  with_seven_depots(team => {
    more: List<Text> = ["0 A parcel:P4 loaded bag:B1", "0 A parcel:P5 loaded bag:B1"]
    case = team.lose(sent + more + opened + later)
    expect team.searches(case) == all_search

    team.send(["2 A parcel:P5 seen"])
    expect team.searches(case) == three_search
    expect parcels(team.companions()) == "P2 P3 P4"
  })
}

test "late scans from before the parcel was loaded add and remove companions" {
  with_seven_depots(team => {
    earlier: List<Text> = [
      "-12 A parcel:P4 loaded bag:B1",
      "-11.5 A parcel:P5 loaded bag:B1",
      "-1 G parcel:P6 loaded bag:B1",
    ]

    case = team.lose(earlier + sent + opened + later)
    expect parcels(team.companions()) == "P2 P3 P5"
    expect team.searches(case) == "A open, B open, D open"

    team.send(["-11 A parcel:P7 loaded bag:B1"])
    expect team.searches(case) == all_search

    team.send(["-5 A bag:B1 emptied"])
    expect team.searches(case) == three_search
    expect parcels(team.companions()) == "P2 P3"
  })
}

test "an opened bag is followed until it's filled again or emptied" {
  with_seven_depots(team => {
    case = team.lose(
      sent + opened + [
        "9 C truck:T1 seen",
        "11 D bag:B1 loaded truck:T2",
        "12 E truck:T2 seen",
        "30 F parcel:Q1 loaded bag:B1",
      ]
    )

    expect team.searches(case) == "A open, B open, D open, E open"

    team.send(["30 F bag:B1 emptied"])
    expect team.searches(case) == "A open, B open, D open, E open, F open"
    expect team.shown(case).text_at("timeline.ending") == "container_emptied"

    team.send(["5 C bag:B1 emptied"])
    expect team.searches(case) == "A open, B open, D withdrawn, E withdrawn, F withdrawn, C open"
    listed = team.companions()
    expect parcels(listed) == "P2 P3"
    expect listed.text_at("items.0.depot") == "D" and listed.text_at("items.1.depot") == "D"
  })
}

const delivered: List<Text> = filled + [
  "4 A parcel:P2 delivered",
  "5 A parcel:P3 delivered",
  "24 A parcel:Q1 loaded bag:B1",
  "26 E bag:B1 seen",
]

test "deliveries open a bag at the depot that packed it" {
  with_seven_depots(team => {
    shown = team.shown(team.lose(delivered))
    expect depots(shown, "search") == "A open" and team.has_steps_at(shown, [0, 4])
    expect shown.text_at("timeline.ending") == "container_reused"
  })
}

test "a cage gives no companions" {
  with_seven_depots(team => {
    case = team.lose(delivered.map(line => line.replace("bag:B1", "cage:C1")))
    expect team.searches(case) == "A open, E open"
    expect parcels(team.companions()) == ""
  })
}

test "finding a companion reopens that depot's search, and the next to turn up there doesn't" {
  with_seven_depots(team => {
    (case, other, clerk) = (team.lose(sent), team.report("P2"), team.clerk("B"))
    team.declare_lost(case, "A B")
    wait(1s)
    _ = answer(clerk, other, "found")
    reopened = team.shown(case)
    expect reopened.text_at("status") == "searching"
    expect depots(reopened, "search") == "A not_found, B open"
    expect depots(reopened, "evidence") == "A direct, B assumed"

    _ = answer(clerk, case, "not_found")
    wait(1s)
    team.send_now("B parcel:P3 seen")
    expect team.searches(case) == "A not_found, B not_found"
    expect team.shown(case).text_at("status") == "searching"
  })
}

test "finding a companion doesn't change a case that's paid" {
  with_seven_depots(team => {
    (case, other) = (team.lose(sent), team.report("P2"))
    team.declare_lost(case, "A B")
    paid = approve(team.supervisor, case, "100.00")
    wait(1s)
    expect answer(team.clerk("B"), other, "found").status() == 200
    expect team.shown(case).body == paid.body.replace(`"open_links":1`, `"open_links":0`)
  })
}

test "a clerk sees a companion's finding, and nothing else of its case" {
  with_seven_depots(team => {
    // P2 goes in after the bag is back from C, so C is only in P1's case.
    case =
      team.lose([filled[0], "1 C bag:B1 seen", "2 A parcel:P2 loaded bag:B1", "3 B bag:B1 seen"])
    other = team.report("P2")
    id = answer(team.clerk("B"), other, "found").text_at("id")
    shown = settled(team.clerk("C"), case)
    expect shown.text_at("timeline.trail_ended.scan.reference").starts_with("found:")
    expect not shown.contains(id) and team.clerk("C").get(other).status() == 404
  })
}

test "companions that two depots scan at the same time both reach the case" {
  with_seven_depots(team => {
    case = team.lose(sent + later)
    clerks = [team.clerk("D"), team.clerk("G")]
    scans = [team.prepare("8 D parcel:P2 seen"), team.prepare("9 G parcel:P3 seen")]
    statuses = simulate(only: [], () => {
      tasks.map_index(2, i => post_scans(clerks[i], [scans[i]]).status())
    })

    expect statuses == [200, 200]
    expect team.searches(case).split_text(", ").list().sorted().join(", ")
      == "A open, B open, C withdrawn, D open, E withdrawn, F withdrawn, G open"
  })
}
