// Every scan that the depots have sent.
part scan_walks

import server/store
import ./scan { Scan, Unit }

// The two ways in which a scan shows where a container is.
pub type Showing = scanned | filled

pub fn Showing.fits(self, scan: Scan, container: Unit) -> Bool {
  match self {
    :scanned => scan.unit == container and container.kind is not :parcel
    :filled => scan.action == :loaded(container)
  }
}

// Each key is a unit's text and a time. That's in microseconds, since proofs can follow a range of
// numbers but not one of Moments.
pub data ScanIndexes {
  of_unit: store.Index<(Text, Int)>,
  emptied: store.Index<(Text, Int)>,
  loaded: store.Index<(Text, Int)>,  // just for containers
  filled: store.Index<(Text, Int)>,

  // Proofs can't follow a range of keys that have three parts. So each of these pairs stands for an
  // index by container, depot and time: `_by` has a container's depots, and `_at` each one's times.
  scanned_by: store.Index<(Text, Text)>,
  scanned_at: store.Index<(Text, Int)>,
  filled_by: store.Index<(Text, Text)>,
  filled_at: store.Index<(Text, Int)>,
}

fn name_of(unit: Unit) -> Text { "{unit}" }

proof fn name_is_unique(a: Unit, b: Unit) {
  claim if name_of(a) == name_of(b) { a == b }
}

fn key_at(unit: Unit, at: Moment) -> (Text, Int) { (name_of(unit), at.micros()) }

fn just_after(at: Moment) -> Int { at.micros() + 1 }

fn name_with_depot(container: Unit, depot: Text) -> Text { "{container} {depot}" }

proof fn name_with_depot_is_unique(a: Unit, depot_a: Text, b: Unit, depot_b: Text) {
  claim if name_with_depot(a, depot_a) == name_with_depot(b, depot_b) {
    a == b and depot_a == depot_b
  }
}

pub ScanIndexes is store.Indexes<(Text, Text), Scan> {
  fn add_keys(edit self, _key: (Text, Text), scan: Scan) {
    @of_unit.add(key_at(scan.unit, scan.at))
    if scan.unit.kind is not :parcel {
      @scanned_by.add((name_of(scan.unit), scan.depot))
      @scanned_at.add((name_with_depot(scan.unit, scan.depot), scan.at.micros()))
    }

    if scan.action is :emptied { @emptied.add(key_at(scan.unit, scan.at)) }
    if scan.action is :loaded(container) {
      if scan.unit.kind is not :parcel { @loaded.add(key_at(scan.unit, scan.at)) }
      @filled.add(key_at(container, scan.at))
      @filled_by.add((name_of(container), scan.depot))
      @filled_at.add((name_with_depot(container, scan.depot), scan.at.micros()))
    }
  }
}

pub type ScanLog {
  // The key is the depot and its reference.
  pub readonly rows: store.Table<(Text, Text), Scan, store.InMemory, ScanIndexes> = store.Table(),
}

pub ScanLog is store.Tables

pub fn ScanLog.new() -> ScanLog { ScanLog {} }

pub spec fn ScanLog.has(self, scan: Scan) -> Bool {
  any key: (Text, Text) { @rows.row(key) == some(scan) }
}

// Of a unit's loads at one instant, the last is the latest by depot and reference.
pub spec fn ScanLog.is_last_load(self, load: Scan) -> Bool {
  any own: (Text, Text) {
    @rows.row(own) == some(load) and every key: (Text, Text) {
      if @rows.row(key) is some(scan)
          and scan.unit == load.unit
          and scan.at == load.at
          and scan.action is :loaded(_) {
        key <= own
      }
    }
  }
}

// Whether `next` is one of the unit's earliest scans after that time, or none if there's none.
pub spec fn ScanLog.is_next(self, unit: Unit, after: Moment, next: Scan?) -> Bool {
  (if next is some(first) { @has(first) and first.unit == unit and after < first.at })
    and every key: (Text, Text) {
      if @rows.row(key) is some(scan) and scan.unit == unit and after < scan.at {
        next is some(first) and first.at <= scan.at
      }
    }
}

pub type Recorded = added | repeated | clashed

// A scan that's sent again changes nothing, and nor does another under the same reference.
pub fn ScanLog.record(edit self, scan: Scan) -> Recorded {
  key = (scan.depot, scan.reference)
  if @rows.get(key) is some(earlier) {
    return if earlier == scan { :repeated } else { :clashed }
  }

  @rows.insert(key, scan)
  :added
}

// Of a unit's scans at one instant, a load counts as the last, so that its trail goes on.
fn in_order(scans: [Scan]) -> List<Scan> {
  scans.sorted_by(scan => (scan.at, scan.action is :loaded(_)))
}

pub spec fn is_in_order(scans: [Scan]) -> Bool {
  every i in 0..scans.size {
    every j in i..scans.size { scans[i].at <= scans[j].at }
  }
}

// In the questions below, lists of scans are in order of time. `after` and `before` leave out their
// own instant, and `through` includes it. `first_` asks within a range, and `next_` with no end. A
// name that ends in `_at` asks about one instant, and one that ends in `_by` about one depot.

pub fn ScanLog.scans_of(self, unit: Unit) -> List<Scan> {
  claim every key: (Text, Text) {
    if @rows.row(key) is some(scan) and scan.unit == unit { result.has(scan) }
  }

  claim every scan in result { @has(scan) and scan.unit == unit }
  claim is_in_order(result)

  scans = @rows.all_by(it => it.of_unit).under(name_of(unit)).values()
  prove every scan in scans { name_of(scan.unit) == name_of(unit) }
  prove every scan in scans { scan.unit == unit } by { name_is_unique(scan.unit, unit) }
  in_order(scans)
}

pub fn ScanLog.scans_between(self, unit: Unit, after: Moment, before: Moment) -> List<Scan> {
  claim every key: (Text, Text) {
    if @rows.row(key) is some(scan) and scan.unit == unit and after < scan.at < before {
      result.has(scan)
    }
  }

  claim every scan in result {
    @has(scan) and scan.unit == unit and after < scan.at < before
  }

  claim is_in_order(result)

  in_order(@walk_scans(name_of(unit), just_after(after), before.micros()))
}

// Returns the scans that loaded the container into another.
pub fn ScanLog.loads_between(self, container: Unit, after: Moment, before: Moment) -> List<Scan> {
  require container.kind is not :parcel
  claim every key: (Text, Text) {
    if @rows.row(key) is some(scan)
        and scan.unit == container
        and scan.action is :loaded(_)
        and after < scan.at < before {
      result.has(scan)
    }
  }

  claim every scan in result {
    @has(scan) and scan.unit == container and after < scan.at < before
  }

  claim is_in_order(result)

  in_order(@walk_loads(name_of(container), just_after(after), before.micros()))
}

pub fn ScanLog.latest_scan(self, unit: Unit, through: Moment) -> Scan? {
  require unit.kind is not :parcel
  claim every key: (Text, Text) {
    if @rows.row(key) is some(scan) and scan.unit == unit and scan.at <= through {
      result is some(latest) and scan.at <= latest.at
    }
  }

  claim if result is some(scan) { @has(scan) and scan.unit == unit and scan.at <= through }
  claim if result is some(scan) and scan.action is :loaded(_) { @is_last_load(scan) }

  last = try @seek_latest_scan(name_of(unit), just_after(through)).first()
  proof name_is_unique(last.unit, unit)
  if last.unit != unit { return none }

  // As in `in_order`, a load counts as the last. Any number of scans may share its instant.
  loads = @rows.all_with_key(it => it.loaded, key_at(unit, last.at)).reversed().limit(1).to_list()
  (own, load) = loads.first() else return last
  prove @rows.row(own) == some(load)
  prove every key: (Text, Text) {
    if @rows.row(key) is some(scan)
        and scan.unit == unit
        and scan.at == last.at
        and scan.action is :loaded(_) {
      key <= own
    }
  }

  prove name_of(load.unit) == name_of(unit) and load.at == last.at
  proof name_is_unique(load.unit, unit)
  load
}

// Returns the first of the unit's later scans, as `in_order` has them.
pub fn ScanLog.next_scan(self, unit: Unit, after: Moment) -> Scan? {
  claim @is_next(unit, after, result)

  first = try @seek_scan(name_of(unit), just_after(after)).first()
  if first.unit != unit { return none }
  if first.action is not :loaded(_) { return first }

  tied = @rows.all_with_key(it => it.of_unit, key_at(unit, first.at)).values()
  prove every scan in tied { name_of(scan.unit) == name_of(unit) and scan.at == first.at }
  prove every scan in tied { scan.unit == unit } by { name_is_unique(scan.unit, unit) }
  tied.first_where(scan => scan.action is not :loaded(_)) else first
}

// Returns the one that counts of the unit's loads at that instant.
pub fn ScanLog.last_load_at(self, unit: Unit, at: Moment) -> Scan? {
  claim if result is some(load) { @is_last_load(load) }
  claim every load: Scan {
    if load.unit == unit and load.at == at and load.action is :loaded(_) and @is_last_load(load) {
      result == some(load)
    }
  }

  tied = @rows.all_with_key(it => it.of_unit, key_at(unit, at)).to_list()
  prove every it in tied {
    @rows.row(it.0) == some(it.1) and name_of(it.1.unit) == name_of(unit) and it.1.at == at
  }

  prove every it in tied { it.1.unit == unit }
  prove every key: (Text, Text) {
    if @rows.row(key) is some(scan) and scan.unit == unit and scan.at == at {
      tied.has((key, scan))
    }
  }

  (try tied.last_where(it => it.1.action is :loaded(_))).1
}

// Returns the scans that a new one could come straight after: the unit's at that instant, and at
// the last one before it. They're newest first.
pub fn ScanLog.scans_leading_to(self, unit: Unit, at: Moment) -> List<Scan> {
  var scans = List<Scan>()
  for row in @rows.all_by(it => it.of_unit).through(key_at(unit, at)).reversed() {
    scan = row.value()
    if scan.unit != unit or (scans.last() is some(later) and scan.at < later.at < at) { break }
    scans.push(scan)
  }

  scans
}

// A filling is a scan that loads something into the container.
pub fn ScanLog.fillings_between(
  self,
  container: Unit,
  after: Moment,
  before: Moment,
) -> List<Scan> {
  claim every key: (Text, Text) {
    if @rows.row(key) is some(scan)
        and scan.action == :loaded(container)
        and after < scan.at < before {
      result.has(scan)
    }
  }

  claim every scan in result {
    @has(scan) and scan.action == :loaded(container) and after < scan.at < before
  }

  @walk_fillings(name_of(container), just_after(after), before.micros())
}

pub fn ScanLog.fillings_by(
  self,
  container: Unit,
  depot: Text,
  after: Moment,
  before: Moment,
) -> List<Scan> {
  claim every key: (Text, Text) {
    if @rows.row(key) is some(scan)
        and scan.action == :loaded(container)
        and scan.depot == depot
        and after < scan.at < before {
      result.has(scan)
    }
  }

  @walk_fillings_by(name_with_depot(container, depot), just_after(after), before.micros())
}

pub fn ScanLog.first_showing(
  self,
  container: Unit,
  how: Showing,
  after: Moment,
  before: Moment,
) -> Moment? {
  claim if result is some(at) { after < at < before }
  claim every key: (Text, Text) {
    if @rows.row(key) is some(scan) and how.fits(scan, container) and after < scan.at < before {
      result is some(at) and at <= scan.at
    }
  }

  next = try @next_showing(container, how, after)
  if next < before { next } else { none }
}

pub fn ScanLog.next_showing(self, container: Unit, how: Showing, after: Moment) -> Moment? {
  claim if result is some(at) { after < at and @shows(container, how, at) }
  claim every key: (Text, Text) {
    if @rows.row(key) is some(scan) and how.fits(scan, container) and after < scan.at {
      result is some(at) and at <= scan.at
    }
  }

  entries = match how {
    :scanned => @seek_scan(name_of(container), just_after(after))
    :filled => @seek_filling(name_of(container), just_after(after))
  }

  scan = try entries.first()
  if how.fits(scan, container) { scan.at } else { none }
}

pub fn ScanLog.depots_showing(self, container: Unit, how: Showing) -> List<Text> {
  claim every key: (Text, Text) {
    if @rows.row(key) is some(scan) and how.fits(scan, container) { result.has(scan.depot) }
  }

  // This goes from depot to depot in order of code, since each may have any number of scans.
  var depots = List<Text>(), previous: Text? = none
  loop {
    invariant every key: (Text, Text) {
      if @rows.row(key) is some(scan) and how.fits(scan, container) {
        depots.has(scan.depot) or comes_after(previous, scan.depot)
      }
    }

    depot = @next_depot(container, how, previous) else return depots
    depots.push(depot)
    previous = depot
  }
}

spec fn comes_after(previous: Text?, depot: Text) -> Bool {
  if previous is some(code) { code < depot }
}

pub spec fn ScanLog.shows(self, container: Unit, how: Showing, at: Moment) -> Bool {
  any key: (Text, Text) {
    @rows.row(key) is some(scan) and how.fits(scan, container) and scan.at == at
  }
}

pub spec fn ScanLog.shows_at(self, container: Unit, how: Showing, depot: Text, at: Moment) -> Bool {
  any key: (Text, Text) {
    @rows.row(key) is some(scan)
      and how.fits(scan, container)
      and scan.at == at
      and scan.depot == depot
  }
}

pub spec fn ScanLog.shows_elsewhere(
  self,
  container: Unit,
  how: Showing,
  home: Text,
  at: Moment,
) -> Bool {
  any key: (Text, Text) {
    @rows.row(key) is some(scan)
      and how.fits(scan, container)
      and scan.at == at
      and scan.depot != home
  }
}

fn ScanLog.next_depot(self, container: Unit, how: Showing, previous: Text?) -> Text? {
  claim every key: (Text, Text) {
    if @rows.row(key) is some(scan)
        and how.fits(scan, container)
        and comes_after(previous, scan.depot) {
      result is some(depot) and depot <= scan.depot
    }
  }

  entries = match how {
    :scanned => @seek_scanning_depot(name_of(container), previous)
    :filled => @seek_filling_depot(name_of(container), previous)
  }

  scan = try entries.first()
  if how.fits(scan, container) { scan.depot } else { none }
}

pub fn ScanLog.first_showing_by(
  self,
  container: Unit,
  how: Showing,
  depot: Text,
  after: Moment,
  before: Moment,
) -> Moment? {
  claim if result is some(at) { after < at < before and @shows_at(container, how, depot, at) }
  claim every key: (Text, Text) {
    if @rows.row(key) is some(scan)
        and how.fits(scan, container)
        and scan.depot == depot
        and after < scan.at < before {
      result is some(at) and at <= scan.at
    }
  }

  next = try @next_showing_by(container, how, depot, after)
  if next < before { next } else { none }
}

pub fn ScanLog.next_showing_by(
  self,
  container: Unit,
  how: Showing,
  depot: Text,
  after: Moment,
) -> Moment? {
  claim if result is some(at) { after < at and @shows_at(container, how, depot, at) }
  claim every key: (Text, Text) {
    if @rows.row(key) is some(scan)
        and how.fits(scan, container)
        and scan.depot == depot
        and after < scan.at {
      result is some(at) and at <= scan.at
    }
  }

  entries = match how {
    :scanned => @seek_scan_by(name_with_depot(container, depot), just_after(after))
    :filled => @seek_filling_by(name_with_depot(container, depot), just_after(after))
  }

  scan = try entries.first()
  proof name_with_depot_is_unique(scan.unit, scan.depot, container, depot)
  prove if scan.action is :loaded(into)
      and name_with_depot(into, scan.depot) == name_with_depot(container, depot) {
    into == container and scan.depot == depot
  } by {
    if scan.action is :loaded(into) {
      name_with_depot_is_unique(into, scan.depot, container, depot)
    }
  }

  if how.fits(scan, container) and scan.depot == depot { scan.at } else { none }
}

pub fn ScanLog.latest_showing_by(
  self,
  container: Unit,
  how: Showing,
  depot: Text,
  through: Moment,
) -> Moment? {
  claim if result is some(at) { at <= through }
  claim every key: (Text, Text) {
    if @rows.row(key) is some(scan)
        and how.fits(scan, container)
        and scan.depot == depot
        and scan.at <= through {
      result is some(at) and scan.at <= at
    }
  }

  entries = match how {
    :scanned => @seek_latest_scan_by(name_with_depot(container, depot), just_after(through))
    :filled => @seek_latest_filling_by(name_with_depot(container, depot), just_after(through))
  }

  scan = try entries.first()
  proof name_with_depot_is_unique(scan.unit, scan.depot, container, depot)
  prove if scan.action is :loaded(into)
      and name_with_depot(into, scan.depot) == name_with_depot(container, depot) {
    into == container and scan.depot == depot
  } by {
    if scan.action is :loaded(into) {
      name_with_depot_is_unique(into, scan.depot, container, depot)
    }
  }

  if how.fits(scan, container) and scan.depot == depot { scan.at } else { none }
}

// Returns the time of the unit's `n`th scan in that range, counting from 1, if it has that many.
pub fn ScanLog.nth_scan(self, unit: Unit, n: Int, after: Moment, before: Moment) -> Moment? {
  claim if result is some(at) { after < at < before }

  keys = @rows
    .all_by(it => it.of_unit)
    .after(key_at(unit, after))
    .before(key_at(unit, before))
    .limit(n)
    .keys()
  at = try @rows.read(try keys.get(n - 1), scan => scan.at)
  if after < at < before { at } else { none }
}

pub fn ScanLog.first_load(self, container: Unit, after: Moment, before: Moment) -> Moment? {
  require container.kind is not :parcel
  claim if result is some(at) { after < at < before }
  claim every key: (Text, Text) {
    if @rows.row(key) is some(scan)
        and scan.unit == container
        and scan.action is :loaded(_)
        and after < scan.at < before {
      result is some(at) and at <= scan.at
    }
  }

  scan = try @seek_load(name_of(container), just_after(after)).first()
  if scan.unit == container and scan.at < before { scan.at } else { none }
}

pub fn ScanLog.first_emptying(self, container: Unit, after: Moment, before: Moment) -> Moment? {
  claim if result is some(at) {
    after < at < before and any key: (Text, Text) {
      @rows.row(key) is some(scan)
        and scan.unit == container
        and scan.action is :emptied
        and scan.at == at
    }
  }

  claim every key: (Text, Text) {
    if @rows.row(key) is some(scan)
        and scan.unit == container
        and scan.action is :emptied
        and after < scan.at < before {
      result is some(at) and at <= scan.at
    }
  }

  scan = try @seek_emptying(name_of(container), just_after(after)).first()
  if scan.unit == container and scan.at < before { scan.at } else { none }
}

pub fn ScanLog.is_emptied_elsewhere(self, container: Unit, home: Text, at: Moment) -> Bool {
  claim if result {
    any key: (Text, Text) {
      @rows.row(key) is some(scan)
        and scan.unit == container
        and scan.action is :emptied
        and scan.at == at
        and scan.depot != home
    }
  }

  // Any number of scans may share the instant. They're in order of depot, so the two ends will do.
  key = key_at(container, at)
  ends = @rows.all_with_key(it => it.emptied, key).limit(1).values()
    + @rows.all_with_key(it => it.emptied, key).reversed().limit(1).values()
  scan = ends.first_where(it => it.depot != home) else return false
  prove @has(scan)
    and name_of(scan.unit) == name_of(container)
    and scan.at == at
    and scan.action is :emptied
  true
}

pub fn ScanLog.emptyings_at(self, container: Unit, at: Moment) -> List<Scan> {
  claim every key: (Text, Text) {
    if @rows.row(key) is some(scan)
        and scan.unit == container
        and scan.action is :emptied
        and scan.at == at {
      result.has(scan)
    }
  }

  claim every scan in result { @has(scan) and scan.unit == container and scan.at == at }

  scans = @rows.all_with_key(it => it.emptied, key_at(container, at)).values()
  prove every scan in scans { name_of(scan.unit) == name_of(container) and scan.at == at }
  scans
}
