// The other parcels that were packed in a bag with one, and what became of them.
import ./scan { Scan, Unit }
import ./scan_log { ScanLog }

// A companion was loaded less than this before or after the parcel.
const widest_gap = 12h

// One load of a parcel into a bag, and that parcel's next scan. It's no companion of one that's
// loaded from `lapses` on.
pub data Bagged { load: Scan, next: Scan?, lapses: Moment }

// Returns none unless the scan left a parcel in a bag.
pub fn Bagged.by(log: ScanLog, load: Scan) -> Bagged? {
  bag = try load.bag()
  if log.is_superseded(load) { return none }

  next = log.next_scan(load.unit, load.at)
  too_late = load.at + widest_gap
  left = min(next?.at else too_late, too_late)
  Bagged { load, next, lapses: log.first_emptying(bag, load.at, left) else left }
}

// `load` put a parcel in a bag, where it's taken to be until `until`.
pub fn Bagged.accompanies(self, load: Scan, until: Moment) -> Bool {
  @load.unit != load.unit
    and @load.action == load.action
    and @load.depot == load.depot
    and load.at < @lapses
    and @load.at < min(until, load.at + widest_gap)
}

pub fn Bagged.turns_up(self) -> Bool {
  @next is some(scan) and (scan.depot != @load.depot or scan.action is :delivered)
}

// They're in order of loading, and include those that stopped being companions.
pub fn companions_of(log: ScanLog, load: Scan, until: Moment) -> List<Bagged> {
  bagged_around(log, load, load.at).filter(it => it.accompanies(load, until))
}

// Returns all that could accompany `load`, or the same load made again at any time up to `through`.
fn bagged_around(log: ScanLog, load: Scan, through: Moment) -> List<Bagged> {
  bag = load.bag() else return []
  log.fillings_at(bag, load.depot, load.at - widest_gap, through + widest_gap)
    .filter_map(other => if other.unit == load.unit { none } else { Bagged.by(log, other) })
}

// A parcel's next scan after its load into a bag.
type Exit { bagged: Bagged, scan: Scan }

// The others that one depot put in one bag, for a parcel's loads from `load` up to `through`.
type Bagful {
  load: Scan,
  through: Moment,
  exits: List<Exit>,     // by time and reference
  loaded: List<Moment>,  // in order
  lapsed: List<Moment>,  // in order
}

fn Bagful.new(log: ScanLog, load: Scan, through: Moment) -> Bagful {
  others = bagged_around(log, load, through)
  var exits = others.filter_map(bagged => Exit { bagged, scan: try bagged.next })
  exits.sort_by(it => (it.scan.at, it.scan.reference[..]))
  Bagful {
    load,
    through,
    exits,
    loaded: others.map(it => it.load.at),
    lapsed: others.map(it => it.lapses).sorted(),
  }
}

fn Bagful.serves(self, load: Scan) -> Bool {
  load.unit == @load.unit
    and load.action == @load.action
    and load.depot == @load.depot
    and @load.at <= load.at <= @through
}

// Returns the exits of the load's companions.
fn Bagful.exits_before(self, load: Scan, until: Moment) -> List<Exit> {
  later = @exits[@exits.partition_point(it => it.scan.at <= load.at)..]
  later[..later.partition_point(it => it.scan.at < until)].filter(
    it => it.bagged.accompanies(load, until)
  )
}

// Counts the load's companions that were loaded by `at`, whether or not they're still inside.
fn Bagful.count_loaded(self, load: Scan, at: Moment) -> Int {
  @loaded.partition_point(it => it <= at and it < load.at + widest_gap)
    - @lapsed.partition_point(it => it <= load.at)
}

// What a parcel's companions show. `arrivals` has the first of them to turn up at each depot.
pub data Unpacking { arrivals: List<Scan> = [], opened: Moment? = none }

fn Bagful.unpacking(self, load: Scan, until: Moment) -> Unpacking {
  exits = @exits_before(load, until)
  Unpacking { arrivals: first_arrivals(exits), opened: @opening(load, exits) }
}

fn Bagful.opening(self, load: Scan, exits: [Exit]) -> Moment? {
  var turned_up = Set<Unit>()
  for i, exit in exits {
    at = exit.scan.at
    if exit.bagged.turns_up() { turned_up.add(exit.scan.unit) }
    if exits.get(i + 1)?.scan.at == some(at) { continue }

    inside = @count_loaded(load, at) - (i + 1)
    if turned_up.size >= 2 and turned_up.size > inside { return at }
  }

  none
}

fn first_arrivals(exits: [Exit]) -> List<Scan> {
  var arrivals = List<Scan>()
  for exit in exits {
    if exit.bagged.turns_up() and not arrivals.any(it => it.depot == exit.scan.depot) {
      arrivals.push(exit.scan)
    }
  }

  arrivals
}

// What one trace has read about its parcel's bags. A parcel may be loaded into one again and again,
// and without this the whole bag would be read each time.
pub type Bagfuls {
  last_sighting: Moment,
  known: Map<(Unit, Text), Bagful> = Map(),  // by bag and depot
}

pub fn Bagfuls.new(last_sighting: Moment) -> Bagfuls { Bagfuls { last_sighting } }

// Ask about a parcel's loads in order of time. The bag isn't emptied before `until`.
pub fn Bagfuls.unpacking(edit self, log: ScanLog, load: Scan, until: Moment) -> Unpacking {
  key = (load.bag() else return Unpacking {}, load.depot)
  if @known.get(key) is some(known) and known.serves(load) { return known.unpacking(load, until) }

  bagful = Bagful(log, load, max(load.at, min(load.at + widest_gap, @last_sighting)))
  unpacking = bagful.unpacking(load, until)
  @known[key] = bagful
  unpacking
}
