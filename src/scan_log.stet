// Every scan that the depots have sent.
import server/store
import ./scan { Scan, Unit }

// Each key is a unit's text and a time. That's in microseconds, since proofs can follow a range of
// numbers but not one of Moments.
pub data ScanIndexes {
  of_unit: store.Index<(Text, Int)>,
  emptied: store.Index<(Text, Int)>,
  loaded: store.Index<(Text, Int)>,  // just for containers
  filled: store.Index<(Text, Int)>,
  filled_by: store.Index<(Text, Text, Int)>,  // with the depot between them
}

fn name_of(unit: Unit) -> Text { "{unit}" }

proof fn name_is_unique(a: Unit, b: Unit) {
  claim if name_of(a) == name_of(b) { a == b }
}

fn key_at(unit: Unit, at: Moment) -> (Text, Int) { (name_of(unit), at.micros()) }

pub ScanIndexes is store.Indexes<(Text, Text), Scan> {
  fn add_keys(edit self, key: (Text, Text), scan: Scan) {
    @of_unit.add(key_at(scan.unit, scan.at))
    if scan.action is :emptied { @emptied.add(key_at(scan.unit, scan.at)) }
    if scan.action is :loaded(container) {
      if scan.unit.kind is not :parcel { @loaded.add(key_at(scan.unit, scan.at)) }
      @filled.add(key_at(container, scan.at))
      @filled_by.add((name_of(container), key.0, scan.at.micros()))
    }
  }
}

pub type ScanLog {
  // The key is the depot and its reference.
  pub readonly rows: store.Table<(Text, Text), Scan, store.InMemory, ScanIndexes> = store.Table(),
}

pub ScanLog is store.Tables

pub fn ScanLog.new() -> ScanLog { ScanLog {} }

pub spec fn ScanLog.has(self, scan: Scan) -> Bool {
  any key: (Text, Text) { @rows.row(key) == some(scan) }
}

pub type Recorded = added | repeated | clashed

// A scan that's sent again changes nothing, and nor does another under the same reference.
pub fn ScanLog.record(edit self, scan: Scan) -> Recorded {
  key = (scan.depot, scan.reference)
  if @rows.get(key) is some(earlier) {
    return if earlier == scan { :repeated } else { :clashed }
  }

  @rows.insert(key, scan)
  :added
}

// Of a unit's scans at one instant, a load counts as the last, so that its trail goes on.
fn in_order(scans: [Scan]) -> List<Scan> {
  scans.sorted_by(scan => (scan.at, scan.action is :loaded(_)))
}

pub spec fn is_in_order(scans: [Scan]) -> Bool {
  every i in 0..scans.size {
    every j in i..scans.size { scans[i].at <= scans[j].at }
  }
}

// The lists below are in order of time. `after` and `before` both leave out their own instant.

pub fn ScanLog.scans_of(self, unit: Unit) -> List<Scan> {
  claim every key: (Text, Text) {
    if @rows.row(key) is some(scan) and scan.unit == unit { result.has(scan) }
  }

  claim every scan in result { @has(scan) and scan.unit == unit }
  claim is_in_order(result)

  scans = @rows.all_by(it => it.of_unit).under(name_of(unit)).values()
  prove every scan in scans { name_of(scan.unit) == name_of(unit) }
  prove every scan in scans { scan.unit == unit } by { name_is_unique(scan.unit, unit) }
  in_order(scans)
}

pub fn ScanLog.scans_between(self, unit: Unit, after: Moment, before: Moment) -> List<Scan> {
  claim every key: (Text, Text) {
    if @rows.row(key) is some(scan) and scan.unit == unit and after < scan.at < before {
      result.has(scan)
    }
  }

  claim every scan in result {
    @has(scan) and scan.unit == unit and after < scan.at < before
  }

  claim is_in_order(result)

  var scans = @scans_named(name_of(unit), after, before)
  scans.retain(scan => scan.at > after)
  in_order(scans)
}

pub fn ScanLog.latest_scan(self, unit: Unit, through: Moment) -> Scan? {
  require unit.kind is not :parcel
  claim every key: (Text, Text) {
    if @rows.row(key) is some(scan) and scan.unit == unit and scan.at <= through {
      result is some(latest) and scan.at <= latest.at
    }
  }

  claim if result is some(scan) { @has(scan) and scan.unit == unit and scan.at <= through }

  last = try @last_entry(name_of(unit), through.micros() + 1).first()
  proof name_is_unique(last.unit, unit)
  if last.unit != unit { return none }

  // As in `in_order`, a load counts as the last. Any number of scans may share its instant.
  loads = @rows.all_with_key(it => it.loaded, key_at(unit, last.at)).reversed().limit(1).values()
  load = loads.first() else return last
  prove name_of(load.unit) == name_of(unit) and load.at == last.at
  proof name_is_unique(load.unit, unit)
  load
}

// A filling is a scan that loads something into the container.
pub fn ScanLog.fillings_between(
  self,
  container: Unit,
  after: Moment,
  before: Moment,
) -> List<Scan> {
  claim every key: (Text, Text) {
    if @rows.row(key) is some(scan)
        and scan.action == :loaded(container)
        and after < scan.at < before {
      result.has(scan)
    }
  }

  claim every scan in result {
    @has(scan) and scan.action == :loaded(container) and after < scan.at < before
  }

  var scans = @fillings_named(name_of(container), after, before)
  scans.retain(scan => scan.at > after)
  scans
}

pub fn ScanLog.first_filling_elsewhere(
  self,
  container: Unit,
  depot: Str,
  after: Moment,
  before: Moment,
) -> Moment? {
  claim if result is some(at) {
    after < at < before and any key: (Text, Text) {
      @rows.row(key) is some(scan)
        and scan.action == :loaded(container)
        and scan.at == at
        and key.0 != depot
    }
  }

  // This asks about each other depot, since there may be any number of fillings at this one.
  @depots_that_filled(name_of(container))
    .filter(other => other != depot)
    .filter_map(other => @first_filling_at(container, other, after, before))
    .min()
}

fn ScanLog.depots_that_filled(self, name: Text) -> List<Text> {
  var depots = List<Text>()
  loop {
    rest = @rows.all_by(it => it.filled_by).under(name).after((name, depots.last() else ""))
    (depot, _) = rest.limit(1).keys().first() else return depots
    depots.push(depot)
  }
}

fn ScanLog.first_filling_at(
  self,
  container: Unit,
  depot: Text,
  after: Moment,
  before: Moment,
) -> Moment? {
  claim if result is some(at) {
    after < at < before and any key: (Text, Text) {
      @rows.row(key) is some(scan)
        and scan.action == :loaded(container)
        and scan.at == at
        and key.0 == depot
    }
  }

  name = name_of(container)
  fillings = @rows.all_by(it => it.filled_by).under((name, depot))
  for row in fillings.after((name, depot, after.micros())).limit(1) {
    scan = row.value()
    prove row.key().0 == depot
    prove scan.action is :loaded(into) and name_of(into) == name_of(container)
    prove scan.action == :loaded(container) by {
      if scan.action is :loaded(into) { name_is_unique(into, container) }
    }

    if after < scan.at < before { return scan.at }
  }

  none
}

pub fn ScanLog.first_emptying(self, container: Unit, after: Moment, before: Moment) -> Moment? {
  claim if result is some(at) {
    after < at < before and any key: (Text, Text) {
      @rows.row(key) is some(scan)
        and scan.unit == container
        and scan.action is :emptied
        and scan.at == at
    }
  }

  (low, high) = (key_at(container, after), key_at(container, before))
  for row in @rows.all_by(it => it.emptied).after(low).before(high) {
    scan = row.value()
    prove scan.action is :emptied
      and name_of(scan.unit) == name_of(container)
      and after < scan.at < before
    proof name_is_unique(scan.unit, container)
    return scan.at
  }

  none
}

pub fn ScanLog.emptyings_at(self, container: Unit, at: Moment) -> List<Scan> {
  claim every key: (Text, Text) {
    if @rows.row(key) is some(scan)
        and scan.unit == container
        and scan.action is :emptied
        and scan.at == at {
      result.has(scan)
    }
  }

  claim every scan in result { @has(scan) and scan.unit == container and scan.at == at }

  scans = @rows.all_with_key(it => it.emptied, key_at(container, at)).values()
  prove every scan in scans { name_of(scan.unit) == name_of(container) and scan.at == at }
  scans
}

// These walks are apart from their callers, and take a unit's name, which keeps their proofs short.

fn ScanLog.scans_named(self, name: Text, from: Moment, before: Moment) -> List<Scan> {
  claim every scan in result { name_of(scan.unit) == name and from <= scan.at < before }
  claim every scan in result { @has(scan) }
  claim every key: (Text, Text) {
    if @rows.row(key) is some(scan) and name_of(scan.unit) == name and from < scan.at < before {
      result.has(scan)
    }
  }

  @rows
    .all_by(it => it.of_unit)
    .from((name, from.micros()))
    .before((name, before.micros()))
    .values()
}

fn ScanLog.fillings_named(self, name: Text, from: Moment, before: Moment) -> List<Scan> {
  claim every scan in result {
    scan.action is :loaded(into) and name_of(into) == name and from <= scan.at < before
  }

  claim every scan in result { @has(scan) }
  claim every key: (Text, Text) {
    if @rows.row(key) is some(scan)
        and scan.action is :loaded(into)
        and name_of(into) == name
        and from < scan.at < before {
      result.has(scan)
    }
  }

  @rows.all_by(it => it.filled).from((name, from.micros())).before((name, before.micros())).values()
}

// Returns at most one scan. It's another unit's if this one has none that early.
fn ScanLog.last_entry(self, name: Text, before: Int) -> List<Scan> {
  claim if result.size > 0 and name_of(result[0].unit) == name { result[0].at.micros() < before }
  claim every key: (Text, Text) {
    if @rows.row(key) is some(scan) and name_of(scan.unit) == name and scan.at.micros() < before {
      result.size > 0 and scan.at <= result[0].at and name_of(result[0].unit) == name
    }
  }

  claim every scan in result { @has(scan) }

  @rows.all_by(it => it.of_unit).before((name, before)).reversed().limit(1).values()
}
