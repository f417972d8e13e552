// Whether a bag or a cage had travelled before it was filled again.
part of journey

// The arguments and results of `first_away`. A bag may have been packed long before the parcel was
// put in it, and many bags may share a cage, so without this the same scans would be read for each.
type Trips = Map<(Unit, Text, Moment), Moment?>

fn carriers_in(trips: Trips) -> List<Unit> { Set.of(trips.keys().map(key => key.0)).keys() }

// Returns when the unit that `load` packed was first filled at that same depot after a trip.
fn first_reuse(log: ScanLog, edit memory: Memory, load: Scan, before: Moment) -> Moment? {
  proved require memory.is_right(log) and before <= memory.horizon
  claim memory.is_right(log) and memory.horizon == old memory.horizon
  claim if result is some(at) {
    load.at < at < before
      and load.action is :loaded(holder)
      and has_travelled(log, load, holder, at)
      and any key: (Text, Text) {
        log.rows.row(key) is some(scan) and scan.action == :loaded(load.unit) and scan.at == at
      }
  }

  claim every key: (Text, Text) {
    if log.rows.row(key) is some(scan)
        and load.action is :loaded(truck)
        and truck.kind is :truck
        and scan.depot == load.depot
        and scan.at < before
        and refills(log, load, truck, scan) {
      result is some(at) and at <= scan.at
    }
  }

  :loaded(container) = load.action else return none

  // Most units aren't filled once they're packed, and then it doesn't matter where they've been.
  if log.first_showing_by(load.unit, :filled, load.depot, load.at, before) is none { return none }
  trip = try first_away(log, edit memory, container, load.depot, load.at)
  log.first_showing_by(load.unit, :filled, load.depot, trip, before)
}

// Returns when the container, or a truck that was then holding it, was first shown at a depot other
// than `home`.
fn first_away(
  log: ScanLog,
  edit memory: Memory,
  container: Unit,
  home: Text,
  after: Moment,
) -> Moment? {
  proved require memory.is_right(log)
  claim memory.is_right(log) and memory.horizon == old memory.horizon
  claim is_first_away(log, container, home, after, memory.horizon, result)

  if memory.trips.get((container, home, after)) is some(answer) { return answer }

  horizon = memory.horizon
  scanned = memory.absences.first_elsewhere(log, container, :scanned, home, after, horizon)
  filled =
    memory.absences.first_elsewhere(log, container, :filled, home, after, scanned else horizon)
  var first = filled else scanned

  // A cage may go on and off any number of trucks before that. The answer is the same from each of
  // those moves, up to the one that takes it away.
  var moves: List<Moment> = [after]
  while container.kind is :cage {
    invariant every move in moves { move <= moves[moves.size - 1] }
    invariant every move in moves { is_first_away(log, container, home, move, horizon, first) }

    (from, end) = (moves[moves.size - 1], first else horizon)
    taken_off = log.first_showing(container, :scanned, from, end) else end
    if first_carried_away(log, edit memory, container, home, from, taken_off) is some(at) {
      first = at
      break
    }

    // It's on no truck from then until its next load, however often it's seen.
    move = log.first_load(container, from, end) else break
    if memory.trips.get((container, home, move)) is some(answer) {
      first = answer
      break
    }

    moves.push(move)
  }

  for move in moves { memory.trips[(container, home, move)] = first }
  first
}

// The same for just the truck that a cage is on. The cage isn't scanned between `from` and `until`.
fn first_carried_away(
  log: ScanLog,
  edit memory: Memory,
  cage: Unit,
  home: Text,
  from: Moment,
  until: Moment,
) -> Moment? {
  proved require memory.is_right(log) and until <= memory.horizon and cage.kind is :cage
  proved require every key: (Text, Text) {
    if log.rows.row(key) is some(scan) and scan.unit == cage { not from < scan.at < until }
  }

  claim memory.is_right(log) and memory.horizon == old memory.horizon
  claim if result is some(at) {
    from < at and any sign: Scan { sign.at == at and is_away(log, cage, home, sign) }
  }

  stay = try stay_after(log, edit memory, try log.latest_scan(cage, from), from, until)
  at = try first_away(log, edit memory, stay.container, home, from)

  // As in `evidence_during`, only an emptying counts at the instant that the stay ends.
  is_emptied_away = at == stay.until
    and stay.ends_by_emptying
    and log.is_emptied_elsewhere(stay.container, home, at)
  if at < stay.until or is_emptied_away { at } else { none }
}
