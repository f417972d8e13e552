// Finds when a container was first shown, either anywhere or at any depot but a given one.
import ./scan { Unit }
import ./scan_log { ScanLog, Showing }

// The time between two scans by which one depot showed a container. It may be open at either end.
type Absence { depot: Text, since: Moment?, until: Moment? }

fn Absence.around(log: ScanLog, container: Unit, how: Showing, depot: Text, at: Moment) -> Absence {
  claim result.depot == depot and result.is_right(log, container, how) and result.covers(at)

  Absence {
    depot,
    since: log.latest_showing_by(container, how, depot, at),
    until: log.next_showing_by(container, how, depot, at),
  }
}

fn Absence.covers(self, at: Moment) -> Bool {
  not (@since is some(since) and at < since) and not (@until is some(until) and until <= at)
}

// A time in which no depot showed a container.
type Lull { after: Moment, until: Moment? }

fn Lull.following(log: ScanLog, container: Unit, how: Showing, after: Moment) -> Lull {
  claim result.is_right(log, container, how) and result.covers(after)

  Lull { after, until: log.next_showing(container, how, after) }
}

fn Lull.covers(self, at: Moment) -> Bool {
  @after <= at and not (@until is some(until) and until <= at)
}

// What one trace has read about where its containers were. Any number of depots may have used one,
// and without this each of them would be looked up again for each of its loads.
pub type Absences {
  known: Map<(Unit, Showing), List<Absence>> = Map(),  // one for each depot that ever showed it
  lulls: Map<(Unit, Showing), Lull> = Map(),
}

pub fn Absences.new() -> Absences {
  claim every log: ScanLog { result.is_right(log) }

  Absences {}
}

pub fn Absences.first_anywhere(
  edit self,
  log: ScanLog,
  container: Unit,
  how: Showing,
  after: Moment,
  before: Moment,
) -> Moment? {
  proved require @is_right(log)
  claim @is_right(log)
  claim if result is some(at) { after < at < before and log.shows(container, how, at) }
  claim every key: (Text, Text) {
    if log.rows.row(key) is some(scan) and how.fits(scan, container) and after < scan.at < before {
      result is some(at) and at <= scan.at
    }
  }

  edit lull =
    @lulls.get_or_insert_by((container, how), () => Lull.following(log, container, how, after))
  if not lull.covers(after) { lull = Lull.following(log, container, how, after) }

  first = try lull.until
  if first < before { first } else { none }
}

// Whether nothing shows the container in that range, so that there's no need to read it. This is
// only for speed. A journey may have thousands of stays in a container that's seldom shown, and
// then one remembered lull answers for them all, where each read would search an index to find
// nothing.
pub fn Absences.can_skip(
  edit self,
  log: ScanLog,
  container: Unit,
  how: Showing,
  after: Moment,
  before: Moment,
) -> Bool {
  proved require @is_right(log)
  claim @is_right(log)
  claim every key: (Text, Text) {
    if log.rows.row(key) is some(scan) and how.fits(scan, container) and after < scan.at < before {
      not result
    }
  }

  @first_anywhere(log, container, how, after, before) is none
}

pub fn Absences.first_elsewhere(
  edit self,
  log: ScanLog,
  container: Unit,
  how: Showing,
  home: Text,
  after: Moment,
  before: Moment,
) -> Moment? {
  proved require @is_right(log)
  claim @is_right(log)
  claim if result is some(at) {
    after < at < before and log.shows_elsewhere(container, how, home, at)
  }

  claim every key: (Text, Text) {
    if log.rows.row(key) is some(scan)
        and how.fits(scan, container)
        and scan.depot != home
        and after < scan.at < before {
      result is some(at) and at <= scan.at
    }
  }

  if not @known.has((container, how)) {
    // Most containers aren't shown at all while they're packed, and then their depots don't matter.
    if @first_anywhere(log, container, how, after, before) is none { return none }
    @known[(container, how)] = absences_around(log, container, how, after)
  }

  edit absences = @known.get((container, how)) else panic("it was just added")
  first = try first_return(log, edit absences, container, how, home, after)
  if first < before { first } else { none }
}

fn absences_around(log: ScanLog, container: Unit, how: Showing, at: Moment) -> List<Absence> {
  claim are_right(result, log, container, how)

  log.depots_showing(container, how).map(depot => Absence.around(log, container, how, depot, at))
}

// Moves the other depots' absences to that time, and returns when the first of them ends.
fn first_return(
  log: ScanLog,
  edit absences: List<Absence>,
  container: Unit,
  how: Showing,
  home: Text,
  after: Moment,
) -> Moment? {
  proved require are_right(absences, log, container, how)
  claim are_right(absences, log, container, how)
  claim if result is some(at) { after < at and log.shows_elsewhere(container, how, home, at) }
  claim every key: (Text, Text) {
    if log.rows.row(key) is some(scan)
        and how.fits(scan, container)
        and scan.depot != home
        and after < scan.at {
      result is some(at) and at <= scan.at
    }
  }

  var first: Moment? = none
  for done, edit absence in absences {
    invariant every i in 0..done {
      if absences[i].depot != home {
        absences[i].covers(after)
          and if absences[i].until is some(until) { first is some(at) and at <= until }
      }
    }

    if absence.depot == home { continue }
    if not absence.covers(after) {
      absence = Absence.around(log, container, how, absence.depot, after)
    }

    if absence.until is some(until) { first = min(first else until, until) }
  }

  first
}

spec fn Absence.is_right(self, log: ScanLog, container: Unit, how: Showing) -> Bool {
  (if @until is some(until) { log.shows_at(container, how, @depot, until) })
    and every key: (Text, Text) {
      if log.rows.row(key) is some(scan) and how.fits(scan, container) and scan.depot == @depot {
        (@since is some(since) and scan.at <= since) or (@until is some(until) and until <= scan.at)
      }
    }
}

spec fn Lull.is_right(self, log: ScanLog, container: Unit, how: Showing) -> Bool {
  (if @until is some(until) { log.shows(container, how, until) }) and every key: (Text, Text) {
    if log.rows.row(key) is some(scan) and how.fits(scan, container) and @after < scan.at {
      @until is some(until) and until <= scan.at
    }
  }
}

spec fn are_right(absences: [Absence], log: ScanLog, container: Unit, how: Showing) -> Bool {
  (every it in absences { it.is_right(log, container, how) }) and every key: (Text, Text) {
    if log.rows.row(key) is some(scan) and how.fits(scan, container) {
      any it in absences { it.depot == scan.depot }
    }
  }
}

pub spec fn Absences.is_right(self, log: ScanLog) -> Bool {
  (every key, absences in @known { are_right(absences, log, key.0, key.1) })
    and every key, lull in @lulls { lull.is_right(log, key.0, key.1) }
}
