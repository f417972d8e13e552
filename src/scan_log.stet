// Every scan that the depots have sent.
import server/store
import ./scan { Scan, Unit }

// Each key begins with a unit's text.
pub data ScanIndexes {
  of_unit: store.Index<(Text, Moment)>,
  emptied: store.Index<(Text, Moment)>,
  filled: store.Index<(Text, Moment)>,
}

pub ScanIndexes is store.Indexes<(Text, Text), Scan> {
  fn add_keys(edit self, _key: (Text, Text), scan: Scan) {
    @of_unit.add(("{scan.unit}", scan.at))
    if scan.action is :emptied { @emptied.add(("{scan.unit}", scan.at)) }
    if scan.action is :loaded(container) { @filled.add(("{container}", scan.at)) }
  }
}

pub type ScanLog {
  // The key is the depot and its reference.
  pub readonly rows: store.Table<(Text, Text), Scan, store.InMemory, ScanIndexes> = store.Table(),
}

pub ScanLog is store.Tables

pub fn ScanLog.new() -> ScanLog { ScanLog {} }

pub type Recorded = added | repeated | clashed

// A scan that's sent again changes nothing, and nor does another under the same reference.
pub fn ScanLog.record(edit self, scan: Scan) -> Recorded {
  key = (scan.depot, scan.reference)
  if @rows.get(key) is some(earlier) {
    return if earlier == scan { :repeated } else { :clashed }
  }

  @rows.insert(key, scan)
  :added
}

// Of a unit's scans at one instant, a load counts as the last, so that its trail goes on.
fn in_order(scans: [Scan]) -> List<Scan> {
  scans.sorted_by(scan => (scan.at, scan.action is :loaded(_)))
}

// The lists below are in order of time. `after` and `before` both leave out their own instant.

pub fn ScanLog.scans_of(self, unit: Unit) -> List<Scan> {
  claim every key: (Text, Text) {
    if @rows.row(key) is some(scan) and scan.unit == unit { result.has(scan) }
  }

  claim every i in 0..result.size {
    every j in i..result.size { result[i].at <= result[j].at }
  }

  in_order(@rows.all_by(it => it.of_unit).under("{unit}").values())
}

pub fn ScanLog.scans_between(self, unit: Unit, after: Moment, before: Moment) -> List<Scan> {
  claim every scan in result { scan.at > after }

  name = "{unit}"
  var scans = @rows.all_by(it => it.of_unit).from((name, after)).before((name, before)).values()
  scans.retain(scan => scan.at > after)
  in_order(scans)
}

pub fn ScanLog.latest_scan(self, unit: Unit, through: Moment) -> Scan? {
  name = "{unit}"
  earlier = @rows.all_by(it => it.of_unit).under(name).through((name, through))
  at = try earlier.reversed().limit(1).values().first()?.at
  in_order(@rows.all_with_key(it => it.of_unit, (name, at)).values()).last()
}

// A filling is a scan that loads something into the container.
pub fn ScanLog.fillings_between(
  self,
  container: Unit,
  after: Moment,
  before: Moment,
) -> List<Scan> {
  claim every scan in result { scan.at > after }

  name = "{container}"
  var scans = @rows.all_by(it => it.filled).from((name, after)).before((name, before)).values()
  scans.retain(scan => scan.at > after)
  scans
}

pub fn ScanLog.first_filling_elsewhere(
  self,
  container: Unit,
  depot: Str,
  after: Moment,
  before: Moment,
) -> Moment? {
  name = "{container}"
  for row in @rows.all_by(it => it.filled).after((name, after)).before((name, before)) {
    if row.key().0 != depot { return row.value().at }
  }

  none
}

pub fn ScanLog.first_emptying(self, container: Unit, after: Moment, before: Moment) -> Moment? {
  name = "{container}"
  for row in @rows.all_by(it => it.emptied).after((name, after)).before((name, before)) {
    return row.value().at
  }

  none
}

pub fn ScanLog.emptyings_at(self, container: Unit, at: Moment) -> List<Scan> {
  claim every scan in result { scan.at == at }

  @rows.all_with_key(it => it.emptied, ("{container}", at)).values()
}
