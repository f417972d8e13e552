// The other parcels that were packed in a bag with one, and what became of them.
import ./scan { Scan, Unit }
import ./scan_log { ScanLog }

// A companion was loaded less than this before or after the parcel.
const widest_gap = 12h

// One load of a parcel into a bag, and that parcel's next scan. It's no companion of one that's
// loaded from `lapses` on.
pub data Bagged { load: Scan, next: Scan?, lapses: Moment }

// Returns none unless the scan left a parcel in a bag.
pub fn Bagged.by(log: ScanLog, load: Scan) -> Bagged? {
  bag = try load.bag()
  if log.is_superseded(load) { return none }

  next = log.next_scan(load.unit, load.at)
  too_late = load.at + widest_gap
  left = min(next?.at else too_late, too_late)
  Bagged { load, next, lapses: log.first_emptying(bag, load.at, left) else left }
}

// `load` put a parcel in a bag, where it's taken to be until `until`.
pub fn Bagged.accompanies(self, load: Scan, until: Moment) -> Bool {
  @load.unit != load.unit
    and @load.action == load.action
    and @load.depot == load.depot
    and load.at < @lapses
    and @load.at < min(until, load.at + widest_gap)
}

pub fn Bagged.turns_up(self) -> Bool {
  @next is some(scan) and (scan.depot != @load.depot or scan.action is :delivered)
}

// They're in order of loading, and include those that stopped being companions.
pub fn companions_of(log: ScanLog, load: Scan, until: Moment) -> List<Bagged> {
  bagged_around(log, load, load.at).filter(it => it.accompanies(load, until))
}

// Returns all that could accompany `load`, or the same load made again at any time up to `through`.
fn bagged_around(log: ScanLog, load: Scan, through: Moment) -> List<Bagged> {
  bag = load.bag() else return []
  log.fillings_at(bag, load.depot, load.at - widest_gap, through + widest_gap)
    .filter_map(other => if other.unit == load.unit { none } else { Bagged.by(log, other) })
}
