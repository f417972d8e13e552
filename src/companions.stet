// The other parcels that were packed in a bag with one, and what became of them.
part companion_terms

import ./scan { Scan, Unit }
import ./scan_log { ScanLog }

// A companion was loaded less than this before or after the parcel.
const widest_gap = 12h

// One load of a parcel into a bag, and that parcel's next scan. It's no companion of one that's
// loaded from `lapses` on.
pub data Bagged { load: Scan, next: Scan?, lapses: Moment }

// Returns none unless the parcel's scans at that instant left it in a bag.
pub fn Bagged.at(log: ScanLog, parcel: Unit, at: Moment) -> Bagged? {
  claim if result is some(bagged) { bagged.is_right(log) }
  claim every load: Scan {
    if is_bagging(log, load) and load.unit == parcel and load.at == at {
      result?.load == some(load)
    }
  }

  load = try log.last_load_at(parcel, at)
  bag = try load.bag()
  next = log.next_scan(load.unit, load.at)
  too_late = load.at + widest_gap
  left = min(next?.at else too_late, too_late)
  Bagged { load, next, lapses: log.first_emptying(bag, load.at, left) else left }
}

// `load` put a parcel in a bag, where it's taken to be until `until`.
pub fn Bagged.accompanies(self, load: Scan, until: Moment) -> Bool {
  @load.unit != load.unit
    and @load.action == load.action
    and @load.depot == load.depot
    and load.at < @lapses
    and load.at - widest_gap < @load.at < min(until, load.at + widest_gap)
}

pub fn Bagged.turns_up(self) -> Bool {
  @next is some(scan) and (scan.depot != @load.depot or scan.action is :delivered)
}

// They're in order of loading, and include those that stopped being companions.
pub fn companions_of(log: ScanLog, load: Scan, until: Moment) -> List<Bagged> {
  bagged_around(log, load, load.at).filter(it => it.accompanies(load, until))
}

// Returns all that could accompany `load`, or the same load made again at any time up to `through`.
fn bagged_around(log: ScanLog, load: Scan, through: Moment) -> List<Bagged> {
  claim every it in result { it.is_right(log) }
  claim every other: Scan {
    if is_loaded_around(log, load, through, other) {
      any it in result { it.load == other }
    }
  }

  bag = load.bag() else return []
  fillings = log.fillings_by(bag, load.depot, load.at - widest_gap, through + widest_gap)

  // A parcel may have any number of loads at one instant, and the last may be into something else.
  instants = Set.of(fillings.filter(it => it.unit != load.unit).map(it => (it.unit, it.at))).keys()
  prove every other: Scan {
    if is_loaded_around(log, load, through, other) { instants.has((other.unit, other.at)) }
  } by {
    prove fillings.has(other)
  }

  var found = List<Bagged>()
  for done, (parcel, at) in instants {
    invariant every other: Scan {
      every i in 0..done {
        if is_loaded_around(log, load, through, other) and instants[i] == (other.unit, other.at) {
          any it in found { it.load == other }
        }
      }
    }

    bagged = Bagged.at(log, parcel, at) else continue
    if bagged.load.action == load.action and bagged.load.depot == load.depot { found.push(bagged) }
  }

  found
}

// A parcel's next scan after its load into a bag.
type Exit { bagged: Bagged, scan: Scan }

// The others that one depot put in one bag, for a parcel's loads from `load` up to `through`.
type Bagful {
  load: Scan,
  through: Moment,
  exits: List<Exit>,     // by time and reference
  loaded: List<Moment>,  // in order
  lapsed: List<Moment>,  // in order
}

fn Bagful.new(log: ScanLog, load: Scan, through: Moment) -> Bagful {
  claim result.is_right(log) and result.load == load and result.through == through

  others = bagged_around(log, load, through)
  var exits = others.filter_map(bagged => Exit { bagged, scan: try bagged.next })
  exits.sort_by(it => (it.scan.at, it.scan.reference[..]))
  Bagful {
    load,
    through,
    exits,
    loaded: others.map(it => it.load.at),
    lapsed: others.map(it => it.lapses).sorted(),
  }
}

fn Bagful.serves(self, load: Scan) -> Bool {
  load.unit == @load.unit
    and load.action == @load.action
    and load.depot == @load.depot
    and @load.at <= load.at <= @through
}

// Returns the exits of the load's companions.
fn Bagful.exits_before(self, load: Scan, until: Moment) -> List<Exit> {
  proved require are_in_order(@exits)
  claim are_in_order(result)
  claim every it in result {
    @exits.has(it) and it.bagged.accompanies(load, until) and load.at < it.scan.at < until
  }

  claim every it in @exits {
    if it.bagged.accompanies(load, until) and load.at < it.scan.at < until { result.has(it) }
  }

  later = @exits[@exits.partition_point(it => it.scan.at <= load.at)..]
  later[..later.partition_point(it => it.scan.at < until)].filter(
    it => it.bagged.accompanies(load, until)
  )
}

// Counts the load's companions that were loaded by `at`, whether or not they're still inside.
fn Bagful.count_loaded(self, load: Scan, at: Moment) -> Int {
  @loaded.partition_point(it => it <= at and it < load.at + widest_gap)
    - @lapsed.partition_point(it => it <= load.at)
}

// What a parcel's companions show. `arrivals` has the first of them to turn up at each depot.
pub data Unpacking { arrivals: List<Scan> = [], opened: Moment? = none }

fn Bagful.unpacking(self, log: ScanLog, load: Scan, until: Moment) -> Unpacking {
  proved require @is_right(log) and @serves(load)
  claim result.is_right(log, load, until)

  exits = @exits_before(load, until)
  prove every exit in exits {
    if exit.bagged.turns_up() { is_turning_up(log, load, exit.scan) }
  }

  prove every sign: Scan {
    if is_turning_up(log, load, sign) and is_untied(log, sign) and sign.at < until {
      any exit in exits { exit.scan == sign and exit.bagged.turns_up() }
    }
  } by {
    no_exit_is_missed(log, self, load, until, sign)
  }

  Unpacking { arrivals: first_arrivals(exits), opened: @opening(load, exits) }
}

fn Bagful.opening(self, load: Scan, exits: [Exit]) -> Moment? {
  proved require are_in_order(exits)
  claim if result is some(at) {
    any first in exits {
      first.bagged.turns_up() and first.scan.at <= at and any second in exits {
        second.bagged.turns_up() and second.scan.at <= at and second.scan.unit != first.scan.unit
      }
    }
  }

  var turned_up = Set<Unit>()
  for i, exit in exits {
    invariant every unit in turned_up {
      any j in 0..i { exits[j].bagged.turns_up() and exits[j].scan.unit == unit }
    }

    at = exit.scan.at
    if exit.bagged.turns_up() { turned_up.add(exit.scan.unit) }

    // This counts all of the instant's loads. Its other exits couldn't undo an opening.
    inside = @count_loaded(load, at) - (i + 1)
    if turned_up.size >= 2 and turned_up.size > inside { return at }
  }

  none
}

fn first_arrivals(exits: [Exit]) -> List<Scan> {
  proved require are_in_order(exits)
  claim every scan in result {
    any exit in exits { exit.scan == scan and exit.bagged.turns_up() }
  }

  claim every exit in exits {
    if exit.bagged.turns_up() {
      any scan in result { scan.depot == exit.scan.depot and scan.at <= exit.scan.at }
    }
  }

  var arrivals = List<Scan>()
  for done, exit in exits {
    invariant every scan in arrivals {
      any i in 0..done { exits[i].scan == scan and exits[i].bagged.turns_up() }
    }

    if exit.bagged.turns_up() and not arrivals.any(it => it.depot == exit.scan.depot) {
      arrivals.push(exit.scan)
    }
  }

  arrivals
}

// What one trace has read about its parcel's bags. A parcel may be loaded into one again and again,
// and without this the whole bag would be read each time.
pub type Bagfuls {
  last_sighting: Moment,
  known: Map<(Unit, Text), Bagful> = Map(),  // by bag and depot
}

pub fn Bagfuls.new(last_sighting: Moment) -> Bagfuls { Bagfuls { last_sighting } }

// Ask about a parcel's loads in order of time. The bag isn't emptied before `until`.
pub fn Bagfuls.unpacking(edit self, log: ScanLog, load: Scan, until: Moment) -> Unpacking {
  proved require @is_right(log)
  claim @is_right(log) and result.is_right(log, load, until)

  key = (load.bag() else return Unpacking {}, load.depot)
  if @known.get(key) is some(known) and known.serves(load) {
    return known.unpacking(log, load, until)
  }

  bagful = Bagful(log, load, max(load.at, min(load.at + widest_gap, @last_sighting)))
  unpacking = bagful.unpacking(log, load, until)
  @known[key] = bagful
  unpacking
}
