import server/scenarios
import ./sample { hour, log_of, unit }
import ./scene { parcels, with_team }

// The companions of P, which A loaded at hour 0, as in "Q@D8 R".
fn listed(lines: [Text]) -> Text {
  log = log_of(["0 A parcel:P loaded bag:B"] + lines)
  traced = journey.trace(log, unit("parcel:P")) else panic("it was scanned")
  companions_on(log, traced.last_leg())
    .map(it => match (it.depot, it.at) {
      (some(depot), some(at)) => "{it.parcel}@{depot}{(at - hour(0)).seconds() / 3_600}"
      else => it.parcel
    })
    .join(" ")
}

test "companions are loaded into the same bag by the same depot, less than 12 hours apart" {
  expect listed(["{each(-11, 0, 11)} A parcel:Q loaded bag:B"]) == "Q"
  expect listed(["{each(-12, 12)} A parcel:Q loaded bag:B"]) == ""
  expect listed(["0 G parcel:Q loaded bag:B", "0 A parcel:R loaded bag:E"]) == ""
}

test "a companion's time in the bag overlaps the parcel's" {
  ending = each("D parcel:Q seen", "A bag:B emptied")
  expect listed(["-2 A parcel:Q loaded bag:B", "{each(-1, 0)} {ending}"]) == ""
  expect listed(["-2 A parcel:Q loaded bag:B", "{each(-2, 1)} {ending}"]).starts_with("Q")
  expect listed(["2 A parcel:Q loaded bag:B", "{each(1, 2)} A bag:B emptied"]) == ""
  expect listed(["2 A parcel:Q loaded bag:B", "{each(0, 3)} A bag:B emptied"]) == "Q"

  // Of two loads at one instant, the later reference counts.
  expect listed(["1 A parcel:Q loaded bag:B", "1 A parcel:Q loaded bag:E"]) == ""
  expect listed(["1 A parcel:Q loaded bag:E", "1 A parcel:Q loaded bag:B"]) == "Q"
}

test "a companion turns up at its next scan, however late, or else stops being one" {
  load = "0 A parcel:Q loaded bag:B"
  expect listed([load, "8 D parcel:Q seen", "9 E parcel:Q seen"]) == "Q@D8"
  expect listed([load, "8 A parcel:Q delivered"]) == "Q@A8"
  expect listed([load, "5 C bag:B emptied", "900 D parcel:Q loaded cage:C"]) == "Q@D900"
  expect listed([load, "8 A parcel:Q {each("seen", "loaded bag:E")}", "9 E parcel:Q seen"]) == ""
}

test "one that was a companion twice is listed by its later load" {
  twice: List<Text> = [
    "0 A parcel:Q loaded bag:B",
    "1 D parcel:Q seen",
    "2 A parcel:Q loaded bag:B",
  ]
  expect listed(twice) == "Q"
  expect listed(twice + ["3 E parcel:Q seen"]) == "Q@E3"
  expect listed(twice + ["3 A parcel:Q seen"]) == ""
}

test "a parcel that reuses the bag is no companion" {
  packed: List<Text> = ["0 A parcel:Q loaded bag:B", "0 A parcel:R loaded bag:B"]
  opened = packed + ["1 D parcel:Q seen", "2 D parcel:R seen"]
  expect listed(opened + ["2 A parcel:S loaded bag:B", "3 A parcel:T loaded bag:B"])
    == "Q@D1 R@D2 S"
}

test "the list is empty unless the parcel's last scan put it in a bag" {
  last = each("seen", "delivered", "loaded cage:C", "loaded truck:T")
  expect listed(["0 A parcel:Q loaded bag:B", "1 A parcel:P {last}", "1 A parcel:R {last}"]) == ""
  expect listed(["0 A parcel:Q loaded bag:B", "1 A parcel:P loaded bag:B"]) == "Q"
}

test "the office reads the companions in pages, in order of label" with scenarios {
  with_team(team => {
    path = "/parcels/P1/companions?limit=2"
    expect team.agent.get(path).status() == 404
    for n in [3, 1, 2, 10] { team.send(["0 A parcel:P{n} loaded bag:B1"]) }
    team.send(["8 B parcel:P3 seen"])

    first = team.agent.get(path)
    expect parcels(first) == "P10 P2" and first.json_at("items.0") == `{"parcel":"P10"}`
    expect team.agent.get("{path}&from={first.text_at("next")}").body
      == `{"items":[{"parcel":"P3","depot":"B","at":"` + "{team.hour(8)}" + `"}],"next":null}`
  })
}
