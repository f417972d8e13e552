// Examples of journeys. journey_model.tests has the plain model, and journey_work.tests the costs.
import ./sample { hour, log_of, unit }

fn journey_of(lines: [Text]) -> Journey {
  trace(log_of(lines), unit("parcel:P")) else panic("the parcel was scanned")
}

// A direct sighting is its depot, and an assumed one also names the container.
fn route(lines: [Text]) -> Text {
  var steps = List<Text>()
  for leg in journey_of(lines).legs {
    steps.push(leg.sighting.depot)
    for step in leg.assumed { steps.push("{step.scan.depot}({step.container.kind})") }
  }

  steps.join(" ")
}

expect trace(log_of(["1 A bag:B seen"]), unit("parcel:P")) is none

test "a parcel follows its bag, cage and truck, in whatever order the scans come" {
  lines: List<Text> = [
    "1 A parcel:P loaded bag:B",
    "2 A bag:B loaded cage:C",
    "3 A cage:C loaded truck:T",
    "4 B truck:T seen",
    "5 C cage:C seen",
    "6 D truck:T seen",
    "7 C bag:B emptied",
    "8 E bag:B seen",
  ]

  expect route(each(lines, lines.reversed())) == "A A(bag) A(cage) B(truck) C(cage) C(bag)"
}

test "a cage that was already on its truck takes the parcel along" {
  lines: List<Text> = [
    "1 A cage:C loaded truck:T",
    "3 A parcel:P loaded cage:C",
    "4 B truck:T seen",
  ]
  expect route(lines) == "A B(truck)"
  expect route(lines + ["2 A truck:T emptied"]) == "A"
}

test "emptying a truck leaves the parcel in its cage" {
  lines: List<Text> = [
    "1 A parcel:P loaded cage:C",
    "1 A cage:C loaded truck:T",
    "2 B truck:T emptied",
  ]
  expect route(lines + ["3 C truck:T seen", "4 D cage:C seen"]) == "A B(truck) D(cage)"
}

test "a direct scan takes the parcel out of its bag" {
  lines: List<Text> = ["1 A parcel:P loaded bag:B", "2 B bag:B seen", "4 C bag:B seen"]
  expect route(lines + ["3 A parcel:P seen"]) == "A B(bag) A"
}

test "a direct scan wins a tie with its container" {
  other = each("B bag:B seen", "B bag:B emptied", "B parcel:Q loaded bag:B")
  expect route(["1 A parcel:P loaded bag:B", "1 {other}"]) == "A"
  expect route(["1 A parcel:P loaded bag:B", "2 {other}", "2 C parcel:P seen"]) == "A C"
}

test "other loads count only if they show the container somewhere new" {
  expect route([
    "1 A parcel:P loaded truck:T",
    "2 A parcel:Q loaded truck:T",
    "3 B parcel:R loaded truck:T",
    "4 B parcel:S loaded truck:T",
  ]) == "A B(truck)"
}

test "a bag that's filled at another depot has left its cage" {
  lines: List<Text> = ["1 A bag:B loaded cage:C", "3 D cage:C seen"]
  expect route(lines + ["2 A parcel:P loaded bag:B"]) == "A D(cage)"
  expect route(lines + ["1 A parcel:P loaded bag:B", "2 B parcel:Q loaded bag:B"]) == "A B(bag)"
}

test "a container is followed for 30 days" {
  expect route(["0 A parcel:P loaded bag:B", "719 B bag:B seen", "720 C bag:B seen"]) == "A B(bag)"
}

test "the 30 days count from the parcel's own scan, however deep it's packed" {
  lines: List<Text> = [
    "0 A parcel:P loaded bag:B",
    "700 A bag:B loaded cage:C",
    "710 A cage:C loaded truck:T",
    "719 B truck:T seen",
    each("720 C truck:T seen", "720 C cage:C emptied", "720 C parcel:Q loaded truck:T"),
  ]

  expect route(lines) == "A A(bag) A(cage) B(truck)"
  expect route(lines + ["1 A parcel:P loaded bag:B"]).contains("B(truck) C(")
}

test "the leads are the last sighting and what's assumed after it" {
  lines: List<Text> = ["1 A parcel:P loaded bag:B", "2 B bag:B seen", "4 C bag:B seen"]
  expect journey_of(lines).leads() == [
    Lead { depot: "A", at: hour(1), evidence: :direct },
    Lead { depot: "B", at: hour(2), evidence: :assumed },
    Lead { depot: "C", at: hour(4), evidence: :assumed },
  ]

  expect journey_of(lines + ["3 D parcel:P seen"]).leads().map(lead => lead.depot) == ["D"]
  tied = journey_of(lines + ["3 D parcel:P seen", "3 E parcel:P seen"])
  expect tied.leads().map(lead => lead.depot) == ["D", "E"]
}

test "the first companion to turn up at each depot is one step" {
  lines: List<Text> = ["P", "Q", "R", "S"].map(it => "0 A parcel:{it} loaded bag:B")
  packed = lines + ["0 A bag:B loaded truck:T"]
  first = each("seen", "delivered", "loaded bag:B", "loaded truck:T")
  expect route(packed + ["2 D parcel:Q {first}", "3 E parcel:R seen", "4 D parcel:S seen"])
    == "A D(bag) E(bag)"

  expect route(packed + ["2 D parcel:Q seen", "2 C parcel:P seen"]) == "A C"
  expect route(packed + ["2 D parcel:Q seen", "2 C bag:B emptied"]) == "A C(bag)"
  expect route(packed + ["719 D parcel:Q seen", "720 E parcel:R seen"]) == "A D(bag)"
}

const opened_at_2: List<Text> = [
  "0 A parcel:P loaded bag:B",
  "0 A parcel:Q loaded bag:B",
  "0 A parcel:R loaded bag:B",
  "0 A bag:B loaded truck:T",
  "2 A parcel:Q delivered",
  "2 A parcel:R delivered",
  "5 C truck:T seen",
]

fn route_after_opening(lines: [Text]) -> Text { route(opened_at_2 + lines) }

test "a load at the instant of an opening comes after it, and doesn't reuse the bag" {
  expect route_after_opening([]) == "A A(bag)"
  expect route_after_opening(["2 A bag:B loaded truck:T"]) == "A A(bag) A(bag) C(truck)"
  expect route_after_opening(["2 A parcel:S loaded bag:B", "4 E bag:B seen"]) == "A A(bag) E(bag)"
  expect route_after_opening(["3 A parcel:S loaded bag:B", "3 E bag:B seen"]) == "A A(bag)"
}

test "a companion that turns up as the bag is reused is too late" {
  straggler: List<Text> = ["0 A parcel:S loaded bag:B", "3 E parcel:S seen"]
  expect route_after_opening(straggler + ["4 A parcel:U loaded bag:B"]) == "A A(bag) E(bag)"
  expect route_after_opening(straggler + ["3 A parcel:U loaded bag:B"]) == "A A(bag)"
}

test "an opening bears on only one load, and shows no trip" {
  expect route_after_opening(["3 A parcel:P loaded bag:B"]) == "A A(bag) A C(truck)"
}

test "one companion doesn't open a bag by turning up twice" {
  expect route([
    "0 A parcel:P loaded bag:B",
    "0 A parcel:Q loaded bag:B",
    "0 A bag:B loaded truck:T",
    "1 D parcel:Q seen",
    "2 A parcel:Q loaded bag:B",
    "3 D parcel:Q seen",
    "4 C truck:T seen",
  ]) == "A D(bag) A(bag) C(truck)"
}
