// The terms for the claims about companions. They speak of the saved scans, and call none of the
// code that they describe.
part of companions

// Whether `sign` is where a companion of the parcel that `load` packed turns up. This doesn't ask
// whether the parcel is still in the bag, or which is first of a companion's scans at one instant.
pub spec fn is_turning_up(log: ScanLog, load: Scan, sign: Scan) -> Bool {
  any other: Scan {
    is_packed_with(log, load, other) and ends_away(log, load, other, sign)
  }
}

// No bag is opened before this holds.
pub spec fn have_two_turned_up(log: ScanLog, load: Scan, through: Moment) -> Bool {
  any first: Scan {
    is_turning_up(log, load, first) and first.at <= through and any second: Scan {
      is_turning_up(log, load, second) and second.at <= through and second.unit != first.unit
    }
  }
}

// Whether its unit has no other scan at that instant.
pub spec fn is_untied(log: ScanLog, sign: Scan) -> Bool {
  every key: (Text, Text) {
    if log.rows.row(key) is some(scan) and scan.unit == sign.unit and scan.at == sign.at {
      scan == sign
    }
  }
}

spec fn is_packed_with(log: ScanLog, load: Scan, other: Scan) -> Bool {
  is_loaded_around(log, load, load.at, other) and every key: (Text, Text) {
    if log.rows.row(key) is some(scan) and empties_out(scan, other) { load.at < scan.at }
  }
}

spec fn is_loaded_around(log: ScanLog, load: Scan, through: Moment, other: Scan) -> Bool {
  is_bagging(log, other)
    and other.unit != load.unit
    and other.action == load.action
    and other.depot == load.depot
    and load.at - 12h < other.at < through + 12h
}

spec fn is_bagging(log: ScanLog, load: Scan) -> Bool {
  log.is_last_load(load) and load.action is :loaded(bag) and bag.kind is :bag
}

spec fn empties_out(scan: Scan, load: Scan) -> Bool {
  scan.action is :emptied and load.action == :loaded(scan.unit) and load.at < scan.at
}

spec fn ends_away(log: ScanLog, load: Scan, other: Scan, sign: Scan) -> Bool {
  log.is_next(other.unit, other.at, sign)
    and load.at < sign.at
    and (sign.depot != load.depot or sign.action is :delivered)
}

// The rest are just steps on the way to the claims on `journey.trace`.

spec fn Bagged.is_right(self, log: ScanLog) -> Bool {
  is_bagging(log, @load)
    and log.is_next(@load.unit, @load.at, @next)
    and @lapses <= @load.at + 12h
    and (if @next is some(next) { @lapses <= next.at })
    and (every key: (Text, Text) {
      if log.rows.row(key) is some(scan) and empties_out(scan, @load) { @lapses <= scan.at }
    })
    and (@lapses == @load.at + 12h or @next?.at == some(@lapses) or any key: (Text, Text) {
      log.rows.row(key) is some(scan) and empties_out(scan, @load) and @lapses == scan.at
    })
}

spec fn Exit.is_right(self, log: ScanLog) -> Bool {
  @bagged.is_right(log) and @bagged.next == some(@scan)
}

spec fn are_in_order(exits: [Exit]) -> Bool {
  every i in 0..exits.size {
    every j in i..exits.size { exits[i].scan.at <= exits[j].scan.at }
  }
}

spec fn Bagful.is_right(self, log: ScanLog) -> Bool {
  are_in_order(@exits) and (every exit in @exits { exit.is_right(log) }) and every other: Scan {
    every sign: Scan {
      if is_loaded_around(log, @load, @through, other) and log.is_next(other.unit, other.at, sign) {
        any exit in @exits { exit.bagged.load == other }
      }
    }
  }
}

pub spec fn Bagfuls.is_right(self, log: ScanLog) -> Bool {
  every _, bagful in @known { bagful.is_right(log) }
}

pub spec fn Unpacking.is_right(self, log: ScanLog, load: Scan, until: Moment) -> Bool {
  (every scan in @arrivals { is_turning_up(log, load, scan) and load.at < scan.at < until })
    and (if @opened is some(at) { have_two_turned_up(log, load, at) })
    and every sign: Scan {
      if is_turning_up(log, load, sign) and is_untied(log, sign) and sign.at < until {
        any scan in @arrivals { scan.depot == sign.depot and scan.at <= sign.at }
      }
    }
}

proof fn no_exit_is_missed(log: ScanLog, bagful: Bagful, load: Scan, until: Moment, sign: Scan) {
  require bagful.is_right(log), bagful.serves(load)
  require is_turning_up(log, load, sign), is_untied(log, sign), sign.at < until
  claim any exit in bagful.exits {
    exit.scan == sign and exit.bagged.accompanies(load, until) and exit.bagged.turns_up()
  }
}
