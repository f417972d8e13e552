// Every scan that the depots have sent.
import server/store
import ./scan { Scan, Unit }

// A way in which a scan shows where a container is. One that empties it also scans it.
pub type Showing = scanned | emptied | filled

pub spec fn Showing.fits(self, scan: Scan, container: Unit) -> Bool {
  match self {
    :scanned => scan.unit == container and container.kind is not :parcel
    :emptied => scan.unit == container and scan.action is :emptied
    :filled => scan.action == :loaded(container)
  }
}

// Each key is a unit's text and a time. That's in microseconds, since proofs can follow a range of
// numbers but not one of Moments.
pub data ScanIndexes {
  of_unit: store.Index<(Text, Int)>,
  emptied: store.Index<(Text, Int)>,
  loaded: store.Index<(Text, Int)>,  // just for containers
  filled: store.Index<(Text, Int)>,
  shown_by: store.Index<(Text, Int, Text, Int)>,  // with a Showing and the depot between them
}

fn name_of(unit: Unit) -> Text { "{unit}" }

proof fn name_is_unique(a: Unit, b: Unit) {
  claim if name_of(a) == name_of(b) { a == b }
}

fn key_at(unit: Unit, at: Moment) -> (Text, Int) { (name_of(unit), at.micros()) }

fn depot_key(container: Unit, how: Showing, depot: Text, at: Moment) -> (Text, Int, Text, Int) {
  (name_of(container), Int(how), depot, at.micros())
}

pub ScanIndexes is store.Indexes<(Text, Text), Scan> {
  fn add_keys(edit self, key: (Text, Text), scan: Scan) {
    @of_unit.add(key_at(scan.unit, scan.at))
    if scan.unit.kind is not :parcel {
      @shown_by.add(depot_key(scan.unit, :scanned, key.0, scan.at))
    }

    if scan.action is :emptied {
      @emptied.add(key_at(scan.unit, scan.at))
      @shown_by.add(depot_key(scan.unit, :emptied, key.0, scan.at))
    }

    if scan.action is :loaded(container) {
      if scan.unit.kind is not :parcel { @loaded.add(key_at(scan.unit, scan.at)) }
      @filled.add(key_at(container, scan.at))
      @shown_by.add(depot_key(container, :filled, key.0, scan.at))
    }
  }
}

pub type ScanLog {
  // The key is the depot and its reference.
  pub readonly rows: store.Table<(Text, Text), Scan, store.InMemory, ScanIndexes> = store.Table(),
}

pub ScanLog is store.Tables

pub fn ScanLog.new() -> ScanLog { ScanLog {} }

pub spec fn ScanLog.has(self, scan: Scan) -> Bool {
  any key: (Text, Text) { @rows.row(key) == some(scan) }
}

pub type Recorded = added | repeated | clashed

// A scan that's sent again changes nothing, and nor does another under the same reference.
pub fn ScanLog.record(edit self, scan: Scan) -> Recorded {
  key = (scan.depot, scan.reference)
  if @rows.get(key) is some(earlier) {
    return if earlier == scan { :repeated } else { :clashed }
  }

  @rows.insert(key, scan)
  :added
}

// Of a unit's scans at one instant, a load counts as the last, so that its trail goes on.
fn in_order(scans: [Scan]) -> List<Scan> {
  scans.sorted_by(scan => (scan.at, scan.action is :loaded(_)))
}

pub spec fn is_in_order(scans: [Scan]) -> Bool {
  every i in 0..scans.size {
    every j in i..scans.size { scans[i].at <= scans[j].at }
  }
}

// The lists below are in order of time. `after` and `before` both leave out their own instant.

pub fn ScanLog.scans_of(self, unit: Unit) -> List<Scan> {
  claim every key: (Text, Text) {
    if @rows.row(key) is some(scan) and scan.unit == unit { result.has(scan) }
  }

  claim every scan in result { @has(scan) and scan.unit == unit }
  claim is_in_order(result)

  scans = @rows.all_by(it => it.of_unit).under(name_of(unit)).values()
  prove every scan in scans { name_of(scan.unit) == name_of(unit) }
  prove every scan in scans { scan.unit == unit } by { name_is_unique(scan.unit, unit) }
  in_order(scans)
}

pub fn ScanLog.scans_between(self, unit: Unit, after: Moment, before: Moment) -> List<Scan> {
  claim every key: (Text, Text) {
    if @rows.row(key) is some(scan) and scan.unit == unit and after < scan.at < before {
      result.has(scan)
    }
  }

  claim every scan in result {
    @has(scan) and scan.unit == unit and after < scan.at < before
  }

  claim is_in_order(result)

  var scans = @scans_named(name_of(unit), after, before)
  scans.retain(scan => scan.at > after)
  in_order(scans)
}

pub fn ScanLog.latest_scan(self, unit: Unit, through: Moment) -> Scan? {
  require unit.kind is not :parcel
  claim every key: (Text, Text) {
    if @rows.row(key) is some(scan) and scan.unit == unit and scan.at <= through {
      result is some(latest) and scan.at <= latest.at
    }
  }

  claim if result is some(scan) { @has(scan) and scan.unit == unit and scan.at <= through }

  last = try @last_entry(name_of(unit), through.micros() + 1).first()
  proof name_is_unique(last.unit, unit)
  if last.unit != unit { return none }

  // As in `in_order`, a load counts as the last. Any number of scans may share its instant.
  loads = @rows.all_with_key(it => it.loaded, key_at(unit, last.at)).reversed().limit(1).values()
  load = loads.first() else return last
  prove name_of(load.unit) == name_of(unit) and load.at == last.at
  proof name_is_unique(load.unit, unit)
  load
}

// A filling is a scan that loads something into the container.
pub fn ScanLog.fillings_between(
  self,
  container: Unit,
  after: Moment,
  before: Moment,
) -> List<Scan> {
  claim every key: (Text, Text) {
    if @rows.row(key) is some(scan)
        and scan.action == :loaded(container)
        and after < scan.at < before {
      result.has(scan)
    }
  }

  claim every scan in result {
    @has(scan) and scan.action == :loaded(container) and after < scan.at < before
  }

  var scans = @fillings_named(name_of(container), after, before)
  scans.retain(scan => scan.at > after)
  scans
}

pub fn ScanLog.first_elsewhere(
  self,
  container: Unit,
  how: Showing,
  depot: Str,
  after: Moment,
  before: Moment,
) -> Moment? {
  claim if result is some(at) {
    after < at < before and any key: (Text, Text) {
      @rows.row(key) is some(scan)
        and how.fits(scan, container)
        and scan.at == at
        and key.0 != depot
    }
  }

  // This asks about each other depot, since there may be any number of scans at this one.
  @depots_showing(name_of(container), how)
    .filter(other => other != depot)
    .filter_map(other => @first_at(container, how, other, after, before))
    .min()
}

fn ScanLog.depots_showing(self, name: Text, how: Showing) -> List<Text> {
  var depots = List<Text>()
  loop {
    scans = @rows.all_by(it => it.shown_by).under((name, Int(how)))
    rest = scans.after((name, Int(how), depots.last() else ""))
    (depot, _) = rest.limit(1).keys().first() else return depots
    depots.push(depot)
  }
}

pub fn ScanLog.first_at(
  self,
  container: Unit,
  how: Showing,
  depot: Text,
  after: Moment,
  before: Moment,
) -> Moment? {
  claim if result is some(at) {
    after < at < before and any key: (Text, Text) {
      @rows.row(key) is some(scan)
        and how.fits(scan, container)
        and scan.at == at
        and key.0 == depot
    }
  }

  (low, high) = (depot_key(container, how, depot, after), depot_key(container, how, depot, before))
  @rows.all_by(it => it.shown_by).after(low).before(high).limit(1).values().first()?.at
}

pub fn ScanLog.first_scan(self, unit: Unit, after: Moment, before: Moment) -> Moment? {
  (low, high) = (key_at(unit, after), key_at(unit, before))
  @rows.all_by(it => it.of_unit).after(low).before(high).limit(1).values().first()?.at
}

pub fn ScanLog.first_emptying(self, container: Unit, after: Moment, before: Moment) -> Moment? {
  claim if result is some(at) {
    after < at < before and any key: (Text, Text) {
      @rows.row(key) is some(scan)
        and scan.unit == container
        and scan.action is :emptied
        and scan.at == at
    }
  }

  (low, high) = (key_at(container, after), key_at(container, before))
  for row in @rows.all_by(it => it.emptied).after(low).before(high) {
    scan = row.value()
    prove scan.action is :emptied
      and name_of(scan.unit) == name_of(container)
      and after < scan.at < before
    proof name_is_unique(scan.unit, container)
    return scan.at
  }

  none
}

pub fn ScanLog.emptyings_at(self, container: Unit, at: Moment) -> List<Scan> {
  claim every key: (Text, Text) {
    if @rows.row(key) is some(scan)
        and scan.unit == container
        and scan.action is :emptied
        and scan.at == at {
      result.has(scan)
    }
  }

  claim every scan in result { @has(scan) and scan.unit == container and scan.at == at }

  scans = @rows.all_with_key(it => it.emptied, key_at(container, at)).values()
  prove every scan in scans { name_of(scan.unit) == name_of(container) and scan.at == at }
  scans
}

// These walks are apart from their callers, and take a unit's name, which keeps their proofs short.

fn ScanLog.scans_named(self, name: Text, from: Moment, before: Moment) -> List<Scan> {
  claim every scan in result { name_of(scan.unit) == name and from <= scan.at < before }
  claim every scan in result { @has(scan) }
  claim every key: (Text, Text) {
    if @rows.row(key) is some(scan) and name_of(scan.unit) == name and from < scan.at < before {
      result.has(scan)
    }
  }

  @rows
    .all_by(it => it.of_unit)
    .from((name, from.micros()))
    .before((name, before.micros()))
    .values()
}

fn ScanLog.fillings_named(self, name: Text, from: Moment, before: Moment) -> List<Scan> {
  claim every scan in result {
    scan.action is :loaded(into) and name_of(into) == name and from <= scan.at < before
  }

  claim every scan in result { @has(scan) }
  claim every key: (Text, Text) {
    if @rows.row(key) is some(scan)
        and scan.action is :loaded(into)
        and name_of(into) == name
        and from < scan.at < before {
      result.has(scan)
    }
  }

  @rows.all_by(it => it.filled).from((name, from.micros())).before((name, before.micros())).values()
}

// Returns at most one scan. It's another unit's if this one has none that early.
fn ScanLog.last_entry(self, name: Text, before: Int) -> List<Scan> {
  claim if result.size > 0 and name_of(result[0].unit) == name { result[0].at.micros() < before }
  claim every key: (Text, Text) {
    if @rows.row(key) is some(scan) and name_of(scan.unit) == name and scan.at.micros() < before {
      result.size > 0 and scan.at <= result[0].at and name_of(result[0].unit) == name
    }
  }

  claim every scan in result { @has(scan) }

  @rows.all_by(it => it.of_unit).before((name, before)).reversed().limit(1).values()
}
