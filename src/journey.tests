import random
import sim
import ./sample {
  Span, hour, log_of, random_bagful, random_reuse, random_scan, random_unpacking, scan_of, unit,
}

fn journey_of(lines: [Text]) -> Journey {
  trace(log_of(lines), unit("parcel:P")) else panic("the parcel was scanned")
}

// A direct sighting is its depot, and an assumed one also names the container.
fn route(lines: [Text]) -> Text {
  var steps = List<Text>()
  for leg in journey_of(lines).legs {
    steps.push(leg.sighting.depot)
    for step in leg.assumed { steps.push("{step.scan.depot}({step.container.kind})") }
  }

  steps.join(" ")
}

expect trace(log_of(["1 A bag:B seen"]), unit("parcel:P")) is none

test "a parcel follows its bag, cage and truck, in whatever order the scans come" {
  lines: List<Text> = [
    "1 A parcel:P loaded bag:B",
    "2 A bag:B loaded cage:C",
    "3 A cage:C loaded truck:T",
    "4 B truck:T seen",
    "5 C cage:C seen",
    "6 D truck:T seen",
    "7 C bag:B emptied",
    "8 E bag:B seen",
  ]

  expect route(each(lines, lines.reversed())) == "A A(bag) A(cage) B(truck) C(cage) C(bag)"
}

test "a cage that was already on its truck takes the parcel along" {
  lines: List<Text> = [
    "1 A cage:C loaded truck:T",
    "3 A parcel:P loaded cage:C",
    "4 B truck:T seen",
  ]
  expect route(lines) == "A B(truck)"
  expect route(lines + ["2 A truck:T emptied"]) == "A"
}

test "emptying a truck leaves the parcel in its cage" {
  lines: List<Text> = [
    "1 A parcel:P loaded cage:C",
    "1 A cage:C loaded truck:T",
    "2 B truck:T emptied",
  ]
  expect route(lines + ["3 C truck:T seen", "4 D cage:C seen"]) == "A B(truck) D(cage)"
}

test "a direct scan takes the parcel out of its bag" {
  lines: List<Text> = ["1 A parcel:P loaded bag:B", "2 B bag:B seen", "4 C bag:B seen"]
  expect route(lines + ["3 A parcel:P seen"]) == "A B(bag) A"
}

test "a direct scan wins a tie with its container" {
  other = each("B bag:B seen", "B bag:B emptied", "B parcel:Q loaded bag:B")
  expect route(["1 A parcel:P loaded bag:B", "1 {other}"]) == "A"
  expect route(["1 A parcel:P loaded bag:B", "2 {other}", "2 C parcel:P seen"]) == "A C"
}

test "other loads count only if they show the container somewhere new" {
  expect route([
    "1 A parcel:P loaded truck:T",
    "2 A parcel:Q loaded truck:T",
    "3 B parcel:R loaded truck:T",
    "4 B parcel:S loaded truck:T",
  ]) == "A B(truck)"
}

test "a bag that's filled at another depot has left its cage" {
  lines: List<Text> = ["1 A bag:B loaded cage:C", "3 D cage:C seen"]
  expect route(lines + ["2 A parcel:P loaded bag:B"]) == "A D(cage)"
  expect route(lines + ["1 A parcel:P loaded bag:B", "2 B parcel:Q loaded bag:B"]) == "A B(bag)"
}

test "a container is followed for 30 days" {
  expect route(["0 A parcel:P loaded bag:B", "719 B bag:B seen", "720 C bag:B seen"]) == "A B(bag)"
}

test "the 30 days count from the parcel's own scan, however deep it's packed" {
  lines: List<Text> = [
    "0 A parcel:P loaded bag:B",
    "700 A bag:B loaded cage:C",
    "710 A cage:C loaded truck:T",
    "719 B truck:T seen",
    each("720 C truck:T seen", "720 C cage:C emptied", "720 C parcel:Q loaded truck:T"),
  ]

  expect route(lines) == "A A(bag) A(cage) B(truck)"
  expect route(lines + ["1 A parcel:P loaded bag:B"]).contains("B(truck) C(")
}

test "the leads are the last sighting and what's assumed after it" {
  lines: List<Text> = ["1 A parcel:P loaded bag:B", "2 B bag:B seen", "4 C bag:B seen"]
  expect journey_of(lines).leads() == [
    Lead { depot: "A", at: hour(1), evidence: :direct },
    Lead { depot: "B", at: hour(2), evidence: :assumed },
    Lead { depot: "C", at: hour(4), evidence: :assumed },
  ]

  expect journey_of(lines + ["3 D parcel:P seen"]).leads().map(lead => lead.depot) == ["D"]
  tied = journey_of(lines + ["3 D parcel:P seen", "3 E parcel:P seen"])
  expect tied.leads().map(lead => lead.depot) == ["D", "E"]
}

test "the first companion to turn up at each depot is one step" {
  lines: List<Text> = ["P", "Q", "R", "S"].map(it => "0 A parcel:{it} loaded bag:B")
  packed = lines + ["0 A bag:B loaded truck:T"]
  first = each("seen", "delivered", "loaded bag:B", "loaded truck:T")
  expect route(packed + ["2 D parcel:Q {first}", "3 E parcel:R seen", "4 D parcel:S seen"])
    == "A D(bag) E(bag)"

  expect route(packed + ["2 D parcel:Q seen", "2 C parcel:P seen"]) == "A C"
  expect route(packed + ["2 D parcel:Q seen", "2 C bag:B emptied"]) == "A C(bag)"
  expect route(packed + ["719 D parcel:Q seen", "720 E parcel:R seen"]) == "A D(bag)"
}

const opened_at_2: List<Text> = [
  "0 A parcel:P loaded bag:B",
  "0 A parcel:Q loaded bag:B",
  "0 A parcel:R loaded bag:B",
  "0 A bag:B loaded truck:T",
  "2 A parcel:Q delivered",
  "2 A parcel:R delivered",
  "5 C truck:T seen",
]

fn route_after_opening(lines: [Text]) -> Text { route(opened_at_2 + lines) }

test "a load at the instant of an opening comes after it, and doesn't reuse the bag" {
  expect route_after_opening([]) == "A A(bag)"
  expect route_after_opening(["2 A bag:B loaded truck:T"]) == "A A(bag) A(bag) C(truck)"
  expect route_after_opening(["2 A parcel:S loaded bag:B", "4 E bag:B seen"]) == "A A(bag) E(bag)"
  expect route_after_opening(["3 A parcel:S loaded bag:B", "3 E bag:B seen"]) == "A A(bag)"
}

test "a companion that turns up as the bag is reused is too late" {
  straggler: List<Text> = ["0 A parcel:S loaded bag:B", "3 E parcel:S seen"]
  expect route_after_opening(straggler + ["4 A parcel:U loaded bag:B"]) == "A A(bag) E(bag)"
  expect route_after_opening(straggler + ["3 A parcel:U loaded bag:B"]) == "A A(bag)"
}

test "an opening bears on only one load, and shows no trip" {
  expect route_after_opening(["3 A parcel:P loaded bag:B"]) == "A A(bag) A C(truck)"
}

test "one companion doesn't open a bag by turning up twice" {
  expect route([
    "0 A parcel:P loaded bag:B",
    "0 A parcel:Q loaded bag:B",
    "0 A bag:B loaded truck:T",
    "1 D parcel:Q seen",
    "2 A parcel:Q loaded bag:B",
    "3 D parcel:Q seen",
    "4 C truck:T seen",
  ]) == "A D(bag) A(bag) C(truck)"
}

// A plain model, which plays all of the scans forward an hour at a time. It keeps the load that put
// each unit where it is, and the units that have travelled since theirs.
type World {
  loads: Map<Text, Scan> = Map(),
  travelled: Set<Text> = Set(),
  turned_up: List<Scan> = [],  // the companions' scans, since the parcel's own
  is_opened: Bool = false,
  undone: Scan? = none,  // the bag's load as it was opened, which still holds for other parcels
}

fn World.holder(self, item: Unit) -> Unit? {
  if @loads.get("{item}")?.action is some(:loaded(container)) { container } else { none }
}

fn World.is_taken_out(self, item: Unit, now: [Scan]) -> Bool {
  loaded_at = @loads.get("{item}")?.depot
  fillings = now.filter(it => it.action == :loaded(item))
  now.any(it => it.unit == item)
    or fillings.any(it => some(it.depot) != loaded_at or @travelled.has("{item}"))
}

fn World.containers(self) -> List<Text> {
  var item = unit("parcel:P"), found = List<Text>()
  while @holder(item) is some(container) and @loads.get("{item}") != @undone {
    found.push("{container}")
    item = container
  }

  found
}

fn World.forget_old_load(edit self, now: Moment) {
  @loads.retain((item, load) => item != "parcel:P" or now - load.at < 24h * 30)
}

// Which of one hour's scans say where a unit is assumed to be.
fn World.evidence(self, innermost: Unit, now: [Scan]) -> List<Scan> {
  var item = innermost, found = List<Scan>()
  while not @is_taken_out(item, now) {
    container = @holder(item) else break
    if innermost == unit("parcel:P") and @loads.get("{item}") == @undone { break }
    emptyings = now.filter(it => it.unit == container and it.action is :emptied)
    if not emptyings.is_empty() { return found + emptyings }
    found.append(now.filter(it => it.unit == container or it.action == :loaded(container)))
    item = container
  }

  found
}

fn World.after(self, now: [Scan]) -> World {
  var next = copy self
  for item, load in @loads {
    if @evidence(load.unit, now).any(it => it.depot != load.depot) { next.travelled.add(item) }
  }

  next.loads.retain((_, load) => {
    is_emptied = now.any(it => it.action is :emptied and load.action == :loaded(it.unit))
    not is_emptied and not @is_taken_out(load.unit, now)
  })

  for scan in now.sorted_by(it => (it.depot[..], it.reference[..])) {
    if scan.action is :loaded(_) {
      next.loads["{scan.unit}"] = scan
      next.travelled.retain(item => item != "{scan.unit}")
    }
  }

  if next.loads.get("parcel:P") == @loads.get("parcel:P") { return next }
  World { loads: next.loads, travelled: next.travelled }
}

// The loads of the companions that are still inside.
fn World.companions(self) -> List<Scan> {
  own = @loads.get("parcel:P") else return []
  if not @containers()[0].starts_with("bag:") { return [] }
  @loads.values().filter(it => {
    it != own and it.action == own.action and it.depot == own.depot and -12h < it.at - own.at < 12h
  })
}

// Takes in what one hour's scans say of the companions, and returns those that are steps.
fn World.watch_companions(edit self, now: [Scan]) -> List<Scan> {
  bag = @holder(unit("parcel:P")) else return []
  next = @after(now)
  if next.loads.get("parcel:P") != @loads.get("parcel:P") { return [] }

  arrivals = @companions().filter_map(load => {
    own = now.filter(it => it.unit == load.unit)
    first = try own.min_by(it => (it.action is :loaded(_), it.depot[..], it.reference[..]))
    if first.depot != load.depot or first.action is :delivered { first } else { none }
  })

  var steps = List<Scan>()
  for scan in arrivals.sorted_by(it => it.reference[..]) {
    if @turned_up.all(it => it.depot != scan.depot) { steps.push(scan) }
    @turned_up.push(scan)
  }

  count = Set.of(@turned_up.map(it => it.unit)).size
  if not @is_opened and count >= 2 and count > next.companions().size {
    (@is_opened, @undone) = (true, @loads.get("{bag}"))
  }

  steps
}

// Returns whether the parcel's time in its bag ends because that's filled again.
fn World.forget_reused_bag(edit self, now: [Scan]) -> Bool {
  bag = @holder(unit("parcel:P")) else return false
  is_reused = @is_opened
    and now.any(it => it.action == :loaded(bag))
    and not now.any(it => it.unit == unit("parcel:P") or (it.unit == bag and it.action is :emptied))
  if is_reused { @loads.retain((item, _) => item != "parcel:P") }
  is_reused
}

// Leaves out each `seen` of a container that has the same just before it and just after.
fn without_repeats(steps: [Scan]) -> List<Scan> {
  steps.chunks_by(it => (it.depot, it.unit, it.action)).flat_map(run => {
    is_parked = run[0].action is :seen and run[0].unit.kind is not :parcel
    if is_parked and run.size > 2 { [run[0], run[run.size - 1]] } else { copy run }
  })
}

fn compare_with_model(log: ScanLog) {
  scans = log.rows.all().values()
  legs = trace(log, unit("parcel:P"))?.legs else []
  expect legs.size == scans.count(it => it.unit == unit("parcel:P"))

  // Nothing happens between these hours.
  moments = Set.of(scans.flat_map(it => [it.at, it.at + 24h * 30])).keys().sorted()
  expect legs.flat_map(it => it.stays).all(it => moments.has(it.from) and moments.has(it.until))

  var world = World {}, places = List<Text>(), steps = List<Scan>()
  for at in moments {
    world.forget_old_load(at)
    now = scans.filter(it => it.at == at).sorted_by(it => (it.depot[..], it.reference[..]))
    if now.any(it => it.unit == unit("parcel:P")) {
      places = [legs.last_where(it => it.sighting.at == at)?.sighting.depot else "no leg"]
    }

    is_reused = world.forget_reused_bag(now)
    expect legs.any(it => it.ends_by_reuse and it.stays[0].until == at) == is_reused

    arrivals = world.watch_companions(now)
    for step in legs.flat_map(it => it.assumed).filter(it => arrivals.has(it.scan)) {
      expect "{step.container}" == world.containers()[0]
    }

    // Each is a step, except another unit's load at the depot where the parcel already is.
    expected = world.evidence(unit("parcel:P"), now) + arrivals
    steps.append(legs.map(it => it.sighting).filter(it => it.at == at))
    for scan in now.filter(it => expected.has(it)) {
      is_news = arrivals.has(scan)
        or world.containers().has("{scan.unit}")
        or places.last() != some(scan.depot)
      if is_news { steps.push(scan) }
      places.push(scan.depot)
    }

    world = world.after(now)
    stays = legs.flat_map(it => it.stays).filter(it => it.from <= at < it.until)
    expect stays.map(it => "{it.container}") == world.containers()
  }

  expect legs.flat_map(leg => [leg.sighting] + leg.assumed.map(it => it.scan))
    == without_repeats(steps)
}

test "a journey agrees with playing every scan forward" (seed: u32) {
  var rng = random.new(seed)
  span = each(Span.all)
  var lines: List<Text> = List.filled_by(rng.below(25), _ => random_scan(edit rng, span))

  // Chance alone would seldom pack the parcel three deep.
  for packing in ["parcel:P loaded bag:B", "bag:B loaded cage:C", "cage:C loaded truck:T"] {
    if rng.below(4) > 0 { lines.push("{rng.below(3)} D0 {packing}") }
  }

  compare_with_model(log_of(lines))
}

test "so does the journey of a parcel whose bags and cages are reused" (seed: u32) {
  var rng = random.new(seed)
  span = each(Span.all)
  for _ in 0..20 {
    var lines: List<Text> = List.filled_by(rng.below(25), _ => random_reuse(edit rng, span))
    for packing in ["bag:B loaded cage:C", "cage:C loaded truck:T"] {
      if rng.below(4) > 0 { lines.push("{rng.below(3)} D0 {packing}") }
    }

    compare_with_model(log_of(lines))
  }
}

test "and that of a parcel whose bag is unpacked without being scanned" (seed: u32) {
  var rng = random.new(seed)
  span = each(Span.all)
  for _ in 0..20 {
    lines =
      random_bagful(edit rng) + List.filled_by(rng.below(30), _ => random_unpacking(edit rng, span))
    compare_with_model(log_of(lines))
  }
}

// A reader sees one container every hour for up to three days, and sometimes twice.
fn random_parking(edit rng: random.Rng) -> List<Text> {
  words = "D{rng.below(2)} {containers[min(rng.below(5), 2)]} seen"
  from = rng.below(100)
  var lines = List<Text>()
  for at in from..from + rng.below(72) {
    for _ in 0..1 + rng.below(8) / 7 { lines.push("{at} {words}") }
  }

  lines
}

test "and that of a parcel whose containers are parked, whatever happens meanwhile" (seed: u32) {
  var rng = random.new(seed)
  draw = each(random_scan, random_reuse, random_unpacking)
  var lines = random_bagful(edit rng)
  if rng.below(2) == 0 { lines.append(packings.map(packing => "3 D0 {packing}")) }
  for _ in 0..=rng.below(3) { lines.append(random_parking(edit rng)) }
  for _ in 0..rng.below(12) {
    words = draw(edit rng, :half_a_day).words().list()
    lines.push("{rng.below(150)} {words[1..].join(" ")}")
  }

  compare_with_model(log_of(lines))
}

const packings: List<Text> = [
  "parcel:P loaded bag:B",
  "bag:B loaded cage:C",
  "cage:C loaded truck:T",
]

// Each scan that's read is allocated, so bytes stand for work, and don't vary with the machine.
fn journey_and_work(lines: [Text]) -> (Journey, Int) {
  log = log_of(lines)
  var traced: Journey? = none
  work = sim.bytes_allocated(() => traced = trace(log, unit("parcel:P")))
  (traced else panic("the parcel was scanned"), work)
}

fn work_to_trace(lines: [Text]) -> Int { journey_and_work(lines).1 }

fn repacked(repacking: Str, other: Str, is_tied: Bool, count: Int) -> List<Text> {
  var lines = packings.map(packing => "0 A {packing}")
  for n in 0..count {
    lines.push("{if is_tied { 0 } else { 2 * n + 1 }} {other}")
    lines.push("{2 * n + 2} A {repacking}")
  }

  lines
}

const containers: List<Text> = ["bag:B", "cage:C", "truck:T"]

fn each_other_scan() -> Text {
  others =
    packings + containers.flat_map(it => ["{it} seen", "{it} emptied", "parcel:Q loaded {it}"])
  "{each("A", "B")} {each(others)}"
}

test "whatever is scanned again and again, a trace's work only grows in proportion" {
  (repacking, other, is_tied) = (each(packings), each_other_scan(), each(false, true))
  expect work_to_trace(repacked(repacking, other, is_tied, 512))
    < 10 * work_to_trace(repacked(repacking, other, is_tied, 64))
}

// Each bag is packed in one cage, which is then scanned as often as there are bags, with or without
// trips in between. The parcel then goes through the bags, in one order or the other.
fn reused(move: Str, other: Str, is_reversed: Bool, count: Int) -> List<Text> {
  var lines: List<Text> = ["0 A cage:C loaded truck:T"]
  for n in 0..count {
    lines.push("{3 * n + 1} A bag:B{n} loaded cage:C")
    lines.push("{3 * n + 2} A {move}")
    lines.push("{3 * n + 3} {other}")
    lines.push(
      "{3 * count + 1 + n} A parcel:P loaded bag:B{if is_reversed { count - 1 - n } else { n }}"
    )
  }

  lines
}

fn each_reuse() -> (Text, Text, Bool) {
  move = each("cage:C seen", "cage:C loaded truck:T", "parcel:Q loaded cage:C")
  (move, "{each("A", "B")} truck:T {each("seen", "emptied")}", each(false, true))
}

test "nor does it read a cage's past again for each of its bags" {
  (move, other, is_reversed) = each_reuse()
  expect work_to_trace(reused(move, other, is_reversed, 512))
    < 10 * work_to_trace(reused(move, other, is_reversed, 64))
}

// Each container is filled and emptied 30 times long before the journey, and as often long after.
fn other_uses(depots: Int) -> List<Text> {
  var lines = List<Text>()
  for n in 0..30 {
    for at in [-2_000 + 2 * n, 4_000 + 2 * n] {
      for container in containers {
        lines.push("{at} D{n % depots} parcel:R{n} loaded {container}")
        lines.push("{at + 1} D{n % depots} {container} emptied")
      }
    }
  }

  lines
}

// `scans` makes a journey with that many repeats. What the depots add to a short one is all that
// they may add to a long one, give or take a twentieth of its work.
fn compare_with_one_user(scans: fn(Int) -> List<Text>) {
  (short, long) = (scans(2 * batch_size), scans(512))
  (one, many) = (journey_and_work(long + other_uses(1)), journey_and_work(long + other_uses(30)))
  expect many.0 == one.0

  added = work_to_trace(short + other_uses(30)) - work_to_trace(short + other_uses(1))
  expect many.1 - one.1 < added + one.1 / 20
}

test "depots that once used a container change no journey, and add nothing to each step's work" {
  (repacking, other) = (each(packings), each_other_scan())
  compare_with_one_user(count => repacked(repacking, other, false, count))
}

test "nor do they when a trace goes back and forth in a cage's past" {
  (move, other, is_reversed) = each_reuse()
  compare_with_one_user(count => reused(move, other, is_reversed, count))
}

// The parcel joins a bag that's already packed, so the trace has to look for trips too. A reader
// then sees a container that many times an hour, and something else is scanned in the middle.
fn work_to_trace_parked(reading: Str, other: Str, count: Int) -> Int {
  lines: List<Text> = ["0 A {packings[1]}", "0 A {packings[2]}", "2 A {packings[0]}", "3 {other}"]
  var log = log_of(lines)
  for n in 0..3 * count {
    _ = log.record(Scan { ..scan_of("0 {reading}", "r{n}"), at: hour(1) + 1h * n / count })
  }

  sim.bytes_allocated(() => expect trace(log, unit("parcel:P")) is not none)
}

test "a parked container is no more work to trace, however often it's seen" {
  (reading, other) = ("{each("A", "B")} {each(containers)} seen", each_other_scan())
  expect work_to_trace_parked(reading, other, 400)
    < work_to_trace_parked(reading, other, 100) * 5 / 4
}

// The parcel is loaded as often as it has companions, all within an hour. Some of those turn up
// after each load, and the rest stay inside.
fn work_to_trace_bagful(count: Int) -> Int {
  var lines: List<Text> = List.filled_by(3 * count, n => "A parcel:Q{n} loaded bag:B")
  for n in 0..count {
    lines.append([
      "A parcel:P loaded bag:B",
      "D parcel:Q{2 * n} seen",
      "D parcel:Q{2 * n + 1} seen",
    ])
  }

  var log = ScanLog()
  for i, line in lines {
    _ = log.record(Scan { ..scan_of("0 {line}", "s{i}"), at: hour(0) + 1s * i })
  }

  sim.bytes_allocated(() => expect trace(log, unit("parcel:P")) is not none)
}

test "nor does it read a whole bag again for each load into it" {
  expect work_to_trace_bagful(512) < 10 * work_to_trace_bagful(64)
}
