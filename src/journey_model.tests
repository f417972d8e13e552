// Compares journeys with a plain model, which mustn't share any code with `trace`.
import random
import ./journey { trace }
import ./sample {
  Span, log_of, packings, random_bagful, random_parking, random_reuse, random_scan,
  random_unpacking, unit,
}
import ./scan { Scan, Unit }
import ./scan_log { ScanLog }

// This plays all of the scans forward an hour at a time. It keeps the load that put each unit where
// it is, and the units that have travelled since theirs.
type World {
  loads: Map<Text, Scan> = Map(),
  travelled: Set<Text> = Set(),
  turned_up: List<Scan> = [],  // the companions' scans, since the parcel's own
  is_opened: Bool = false,
  undone: Scan? = none,  // the bag's load as it was opened, which still holds for other parcels
}

fn World.holder(self, item: Unit) -> Unit? {
  if @loads.get("{item}")?.action is some(:loaded(container)) { container } else { none }
}

fn World.is_taken_out(self, item: Unit, now: [Scan]) -> Bool {
  loaded_at = @loads.get("{item}")?.depot
  fillings = now.filter(it => it.action == :loaded(item))
  now.any(it => it.unit == item)
    or fillings.any(it => some(it.depot) != loaded_at or @travelled.has("{item}"))
}

fn World.containers(self) -> List<Text> {
  var item = unit("parcel:P"), found = List<Text>()
  while @holder(item) is some(container) and @loads.get("{item}") != @undone {
    found.push("{container}")
    item = container
  }

  found
}

fn World.forget_old_load(edit self, now: Moment) {
  @loads.retain((item, load) => item != "parcel:P" or now - load.at < 24h * 30)
}

// Which of one hour's scans say where a unit is assumed to be.
fn World.evidence(self, innermost: Unit, now: [Scan]) -> List<Scan> {
  var item = innermost, found = List<Scan>()
  while not @is_taken_out(item, now) {
    container = @holder(item) else break
    if innermost == unit("parcel:P") and @loads.get("{item}") == @undone { break }
    emptyings = now.filter(it => it.unit == container and it.action is :emptied)
    if not emptyings.is_empty() { return found + emptyings }
    found.append(now.filter(it => it.unit == container or it.action == :loaded(container)))
    item = container
  }

  found
}

fn World.after(self, now: [Scan]) -> World {
  var next = copy self
  for item, load in @loads {
    if @evidence(load.unit, now).any(it => it.depot != load.depot) { next.travelled.add(item) }
  }

  next.loads.retain((_, load) => {
    is_emptied = now.any(it => it.action is :emptied and load.action == :loaded(it.unit))
    not is_emptied and not @is_taken_out(load.unit, now)
  })

  for scan in now.sorted_by(it => (it.depot[..], it.reference[..])) {
    if scan.action is :loaded(_) {
      next.loads["{scan.unit}"] = scan
      next.travelled.retain(item => item != "{scan.unit}")
    }
  }

  if next.loads.get("parcel:P") == @loads.get("parcel:P") { return next }
  World { loads: next.loads, travelled: next.travelled }
}

// The loads of the companions that are still inside.
fn World.companions(self) -> List<Scan> {
  own = @loads.get("parcel:P") else return []
  if not @containers()[0].starts_with("bag:") { return [] }
  @loads.values().filter(it => {
    it != own and it.action == own.action and it.depot == own.depot and -12h < it.at - own.at < 12h
  })
}

// Takes in what one hour's scans say of the companions, and returns those that are steps.
fn World.watch_companions(edit self, now: [Scan]) -> List<Scan> {
  bag = @holder(unit("parcel:P")) else return []
  next = @after(now)
  if next.loads.get("parcel:P") != @loads.get("parcel:P") { return [] }

  arrivals = @companions().filter_map(load => {
    own = now.filter(it => it.unit == load.unit)
    first = try own.min_by(it => (it.action is :loaded(_), it.depot[..], it.reference[..]))
    if first.depot != load.depot or first.action is :delivered { first } else { none }
  })

  var steps = List<Scan>()
  for scan in arrivals.sorted_by(it => it.reference[..]) {
    if @turned_up.all(it => it.depot != scan.depot) { steps.push(scan) }
    @turned_up.push(scan)
  }

  count = Set.of(@turned_up.map(it => it.unit)).size
  if not @is_opened and count >= 2 and count > next.companions().size {
    (@is_opened, @undone) = (true, @loads.get("{bag}"))
  }

  steps
}

// Returns whether the parcel's time in its bag ends because that's filled again.
fn World.forget_reused_bag(edit self, now: [Scan]) -> Bool {
  bag = @holder(unit("parcel:P")) else return false
  is_reused = @is_opened
    and now.any(it => it.action == :loaded(bag))
    and not now.any(it => it.unit == unit("parcel:P") or (it.unit == bag and it.action is :emptied))
  if is_reused { @loads.retain((item, _) => item != "parcel:P") }
  is_reused
}

// Leaves out each `seen` of a container that has the same just before it and just after.
fn without_repeats(steps: [Scan]) -> List<Scan> {
  steps.chunks_by(it => (it.depot, it.unit, it.action)).flat_map(run => {
    is_parked = run[0].action is :seen and run[0].unit.kind is not :parcel
    if is_parked and run.size > 2 { [run[0], run[run.size - 1]] } else { copy run }
  })
}

fn compare_with_model(log: ScanLog) {
  scans = log.rows.all().values()
  legs = trace(log, unit("parcel:P"))?.legs else []
  expect legs.size == scans.count(it => it.unit == unit("parcel:P"))

  // Nothing happens between these hours.
  moments = Set.of(scans.flat_map(it => [it.at, it.at + 24h * 30])).keys().sorted()
  expect legs.flat_map(it => it.stays).all(it => moments.has(it.from) and moments.has(it.until))

  var world = World {}, places = List<Text>(), steps = List<Scan>()
  for at in moments {
    world.forget_old_load(at)
    now = scans.filter(it => it.at == at).sorted_by(it => (it.depot[..], it.reference[..]))
    if now.any(it => it.unit == unit("parcel:P")) {
      places = [legs.last_where(it => it.sighting.at == at)?.sighting.depot else "no leg"]
    }

    is_reused = world.forget_reused_bag(now)
    expect legs.any(it => it.ends_by_reuse and it.stays[0].until == at) == is_reused

    arrivals = world.watch_companions(now)
    for step in legs.flat_map(it => it.assumed).filter(it => arrivals.has(it.scan)) {
      expect "{step.container}" == world.containers()[0]
    }

    // Each is a step, except another unit's load at the depot where the parcel already is.
    expected = world.evidence(unit("parcel:P"), now) + arrivals
    steps.append(legs.map(it => it.sighting).filter(it => it.at == at))
    for scan in now.filter(it => expected.has(it)) {
      is_news = arrivals.has(scan)
        or world.containers().has("{scan.unit}")
        or places.last() != some(scan.depot)
      if is_news { steps.push(scan) }
      places.push(scan.depot)
    }

    world = world.after(now)
    stays = legs.flat_map(it => it.stays).filter(it => it.from <= at < it.until)
    expect stays.map(it => "{it.container}") == world.containers()
  }

  expect legs.flat_map(leg => [leg.sighting] + leg.assumed.map(it => it.scan))
    == without_repeats(steps)
}

test "a journey agrees with the model, on scans that tie and contradict each other" (seed: u32) {
  var rng = random.new(seed)
  span = each(Span.all)
  var lines: List<Text> = List.filled_by(rng.below(25), _ => random_scan(edit rng, span))

  // Chance alone would seldom pack the parcel three deep.
  for packing in packings {
    if rng.below(4) > 0 { lines.push("{rng.below(3)} D0 {packing}") }
  }

  compare_with_model(log_of(lines))
}

test "a journey agrees with the model when its bags and cages are reused" (seed: u32) {
  var rng = random.new(seed)
  span = each(Span.all)
  for _ in 0..20 {
    var lines: List<Text> = List.filled_by(rng.below(25), _ => random_reuse(edit rng, span))
    for packing in packings[1..] {
      if rng.below(4) > 0 { lines.push("{rng.below(3)} D0 {packing}") }
    }

    compare_with_model(log_of(lines))
  }
}

test "a journey agrees with the model when its bag is unpacked without being scanned" (seed: u32) {
  var rng = random.new(seed)
  span = each(Span.all)
  for _ in 0..20 {
    lines =
      random_bagful(edit rng) + List.filled_by(rng.below(30), _ => random_unpacking(edit rng, span))
    compare_with_model(log_of(lines))
  }
}

test "a journey agrees with the model when its containers are parked for days" (seed: u32) {
  var rng = random.new(seed)
  draw = each(random_scan, random_reuse, random_unpacking)
  var lines = random_bagful(edit rng)
  if rng.below(2) == 0 { lines.append(packings.map(packing => "3 D0 {packing}")) }
  for _ in 0..=rng.below(3) { lines.append(random_parking(edit rng)) }
  for _ in 0..rng.below(12) {
    words = draw(edit rng, :half_a_day).words().list()
    lines.push("{rng.below(150)} {words[1..].join(" ")}")
  }

  compare_with_model(log_of(lines))
}
