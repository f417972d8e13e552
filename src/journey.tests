import ./sample { log_of, unit }

fn journey_of(lines: [Str]) -> Journey {
  trace(log_of(lines), unit("parcel:P")) else panic("the parcel was scanned")
}

// A direct sighting is its depot, and an assumed one also names the container.
fn route(lines: [Str]) -> Text {
  var steps = List<Text>()
  for leg in journey_of(lines).legs {
    steps.push(leg.sighting.depot)
    for step in leg.assumed { steps.push("{step.scan.depot}({step.container.kind})") }
  }

  steps.join(" ")
}

expect trace(log_of(["1 A bag:B seen"]), unit("parcel:P")) is none

test "a parcel follows its bag, cage and truck, in whatever order the scans come" {
  lines: List<Str> = [
    "1 A parcel:P loaded bag:B",
    "2 A bag:B loaded cage:C",
    "3 A cage:C loaded truck:T",
    "4 B truck:T seen",
    "5 C cage:C seen",
    "6 D truck:T seen",
    "7 C bag:B emptied",
    "8 E bag:B seen",
  ]

  expect route(each(lines, lines.reversed())) == "A A(bag) A(cage) B(truck) C(cage) C(bag)"
}

test "a cage that was already on its truck takes the parcel along" {
  lines: List<Str> = ["1 A cage:C loaded truck:T", "3 A parcel:P loaded cage:C", "4 B truck:T seen"]
  expect route(lines) == "A B(truck)"
  expect route(lines + ["2 A truck:T emptied"]) == "A"
}

test "emptying a truck leaves the parcel in its cage" {
  lines: List<Str> = [
    "1 A parcel:P loaded cage:C",
    "1 A cage:C loaded truck:T",
    "2 B truck:T emptied",
  ]
  expect route(lines + ["3 C truck:T seen", "4 D cage:C seen"]) == "A B(truck) D(cage)"
}

test "a direct scan takes the parcel out of its bag" {
  lines: List<Str> = ["1 A parcel:P loaded bag:B", "2 B bag:B seen", "4 C bag:B seen"]
  expect route(lines + ["3 A parcel:P seen"]) == "A B(bag) A"
}

test "a direct scan wins a tie with its container" {
  other = each("B bag:B seen", "B bag:B emptied", "B parcel:Q loaded bag:B")
  expect route(["1 A parcel:P loaded bag:B", "1 {other}"]) == "A"
  expect route(["1 A parcel:P loaded bag:B", "2 {other}", "2 C parcel:P seen"]) == "A C"
}

test "other loads count only if they show the container somewhere new" {
  expect route([
    "1 A parcel:P loaded truck:T",
    "2 A parcel:Q loaded truck:T",
    "3 B parcel:R loaded truck:T",
    "4 B parcel:S loaded truck:T",
  ]) == "A B(truck)"
}

test "a bag that's filled at another depot has left its cage" {
  lines: List<Str> = ["1 A bag:B loaded cage:C", "3 D cage:C seen"]
  expect route(lines + ["2 A parcel:P loaded bag:B"]) == "A D(cage)"
  expect route(lines + ["1 A parcel:P loaded bag:B", "2 B parcel:Q loaded bag:B"]) == "A B(bag)"
}

test "a container is followed for 30 days" {
  expect route(["0 A parcel:P loaded bag:B", "719 B bag:B seen", "720 C bag:B seen"]) == "A B(bag)"
}
