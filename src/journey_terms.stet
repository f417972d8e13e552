// The terms that the claims in journey.stet use, apart from those about steps in step_terms.stet.
// They speak of the saved scans, and call none of the code that they describe.
part of journey

spec fn is_respected(direct: Scan, leads: [Lead]) -> Bool {
  (every lead in leads {
    if lead.evidence is :assumed { lead.at > direct.at } else { lead.at >= direct.at }
  })
    and any lead in leads {
      lead.evidence is :direct and (lead.at > direct.at or lead.depot == direct.depot)
    }
}

// A direct lead is a scan of the parcel itself. An assumed one is a scan that shows a container,
// less than 30 days after the parcel was loaded into one.
spec fn is_backed(log: ScanLog, parcel: Unit, lead: Lead) -> Bool {
  any direct: Scan {
    log.has(direct) and direct.unit == parcel and match lead.evidence {
      :direct => direct.depot == lead.depot and direct.at == lead.at
      :assumed => any sign: Scan {
        may_follow(log, direct, sign) and sign.depot == lead.depot and sign.at == lead.at
      }
    }
  }
}

spec fn may_follow(log: ScanLog, direct: Scan, sign: Scan) -> Bool {
  direct.action is :loaded(_)
    and is_sign(log, direct, sign)
    and direct.at < sign.at < direct.at + 24h * 30
}

// A sign is a scan that shows where a container was. For the bag that `direct` put the parcel in, a
// companion's can.
spec fn is_sign(log: ScanLog, direct: Scan, scan: Scan) -> Bool {
  log.has(scan)
    and (scan.unit.kind is not :parcel
      or scan.action is :loaded(_)
      or is_turning_up(log, direct, scan))
}

// Whether the sign is a companion turning up, while the leg has the parcel in its bag.
spec fn is_in_time(log: ScanLog, leg: Leg, sign: Scan) -> Bool {
  is_turning_up(log, leg.sighting, sign)
    and is_untied(log, sign)
    and leg.stays.size > 0
    and sign.at < leg.stays[0].until
}

spec fn is_last_scan(log: ScanLog, parcel: Unit, last: Scan) -> Bool {
  log.has(last) and last.unit == parcel and every key: (Text, Text) {
    if log.rows.row(key) is some(scan) and scan.unit == parcel { scan == last or scan.at < last.at }
  }
}

// Whether what `load` packed is still inside `container`, at any depth, when `sign` is scanned.
spec fn is_inside(log: ScanLog, load: Scan, container: Unit, sign: Scan) -> Bool {
  decreases 3 - load.unit.kind.rank

  :loaded(holder) = load.action else return false
  stays_packed(log, load, holder, sign)
    and (holder == container or any next: Scan {
      log.has(next) and next.unit == holder and is_inside(log, next, container, sign)
    })
}

// From the load until the sign, its unit has no other scan and isn't filled at another depot or
// after a trip, and nothing but the sign empties its holder.
spec fn stays_packed(log: ScanLog, load: Scan, holder: Unit, sign: Scan) -> Bool {
  load.at < sign.at and every key: (Text, Text) {
    if log.rows.row(key) is some(scan) and load.at <= scan.at <= sign.at and scan != load {
      is_filled = scan.action == :loaded(load.unit)
        and (scan.depot != load.depot or has_travelled(log, load, holder, scan.at))
      is_emptied = scan.unit == holder and scan.action is :emptied and scan != sign
      scan.unit != load.unit and (scan.at == load.at or not (is_filled or is_emptied))
    }
  }
}

spec fn has_travelled(log: ScanLog, load: Scan, holder: Unit, before: Moment) -> Bool {
  any sign: Scan {
    load.at < sign.at < before and is_away(log, holder, load.depot, sign)
  }
}

// Whether the sign is at another depot, and shows the container or a truck that's then holding it.
spec fn is_away(log: ScanLog, container: Unit, home: Text, sign: Scan) -> Bool {
  log.has(sign)
    and sign.depot != home
    and (shows(sign, container)
      or any ride: Scan { ride.unit == container and is_aboard(log, ride, sign) })
}

// Whether the cage that `ride` loaded is still on its truck when the sign shows that. Unlike
// `is_inside`, this settles every tie, since any doubt would excuse a depot from the claim.
spec fn is_aboard(log: ScanLog, ride: Scan, sign: Scan) -> Bool {
  :loaded(truck) = ride.action else return false
  log.is_last_load(ride) and shows(sign, truck) and ride.at < sign.at and every key: (Text, Text) {
    if log.rows.row(key) is some(scan) and ride.at < scan.at <= sign.at {
      scan.unit != ride.unit
        and not refills(log, ride, truck, scan)
        and if empties(scan, truck) { scan.at == sign.at and empties(sign, truck) }
    }
  }
}

// Whether the scan fills what `ride` loaded, at another depot or after the truck has been at one.
spec fn refills(log: ScanLog, ride: Scan, truck: Unit, scan: Scan) -> Bool {
  scan.action == :loaded(ride.unit)
    and (scan.depot != ride.depot or any sign: Scan {
      log.has(sign)
        and shows(sign, truck)
        and sign.depot != ride.depot
        and ride.at < sign.at < scan.at
    })
}

spec fn empties(scan: Scan, container: Unit) -> Bool {
  scan.unit == container and scan.action is :emptied
}

spec fn shows(sign: Scan, container: Unit) -> Bool {
  sign.unit == container or sign.action == :loaded(container)
}

spec fn is_among(leads: [Lead], steps: [Inference], container: Unit, sign: Scan) -> Bool {
  (if sign.unit == container {
    any lead in leads {
      lead.depot == sign.depot
        and lead.evidence is :assumed
        and (lead.at == sign.at or (lead.at > sign.at and is_dropped(steps, sign)))
    }
  })
    and if sign.action == :loaded(container) {
      any lead in leads { lead.depot == sign.depot }
    }
}

// Whether the trail has that depot's delivery of the parcel at that instant.
pub spec fn Journey.has_delivery(self, depot: Text, at: Moment) -> Bool {
  at == @legs[@legs.size - 1].sighting.at and any leg in @legs {
    leg.sighting.action is :delivered and leg.sighting.depot == depot and leg.sighting.at == at
  }
}

// The same for its emptying of the container that the parcel was directly in.
pub spec fn Journey.has_emptying(self, depot: Text, at: Moment) -> Bool {
  last = @legs[@legs.size - 1]
  any it in last.assumed {
    it.scan.action is :emptied
      and last.sighting.action == :loaded(it.scan.unit)
      and it.scan.depot == depot
      and it.scan.at == at
  }
}

pub spec fn has_handling(leads: [Lead], handling: Handling, depot: Text, at: Moment) -> Bool {
  any lead in leads {
    lead.handling == some(handling) and lead.depot == depot and lead.at == at
  }
}

// The rest are just steps on the way to the claims on `trace`.

// Any time that's given is that of a real trip. For a truck, no earlier one is missed.
spec fn is_first_away(
  log: ScanLog,
  container: Unit,
  home: Text,
  after: Moment,
  before: Moment,
  first: Moment?,
) -> Bool {
  (if first is some(at) {
    after < at and any sign: Scan { sign.at == at and is_away(log, container, home, sign) }
  })
    and if container.kind is :truck {
      every sign: Scan {
        if log.has(sign)
            and shows(sign, container)
            and sign.depot != home
            and after < sign.at < before {
          first is some(at) and at <= sign.at
        }
      }
    }
}

spec fn Memory.is_right(self, log: ScanLog) -> Bool {
  @bagfuls.is_right(log)
    and @absences.is_right(log)
    and every key, first in @trips { is_first_away(log, key.0, key.1, key.2, @horizon, first) }
}

// Nothing empties the truck or refills the unit in this stay, apart from an emptying that ends it.
spec fn Stay.is_unbroken(self, log: ScanLog, ride: Scan) -> Bool {
  every key: (Text, Text) {
    if log.rows.row(key) is some(scan) and ride.at < scan.at {
      (if empties(scan, @container) { @until <= scan.at })
        and if refills(log, ride, @container, scan) {
          @until < scan.at or (@until == scan.at and not @ends_by_emptying)
        }
    }
  }
}

spec fn Stay.spans(self, sign: Scan) -> Bool {
  ends_it = @ends_by_emptying and sign.unit == @container and sign.action is :emptied
  @from < sign.at and (sign.at < @until or (sign.at == @until and ends_it))
}

spec fn is_unopened(opened: Moment?, sign: Scan) -> Bool {
  if opened is some(at) { sign.at < at }
}

spec fn misses_nothing(log: ScanLog, leg: Leg, until: Moment) -> Bool {
  every sign: Scan {
    every container: Unit {
      if sign.at < until
          and log.has(sign)
          and shows(sign, container)
          and is_inside(log, leg.sighting, container, sign)
          and not have_two_turned_up(log, leg.sighting, sign.at) {
        is_kept(leg.sighting, leg.assumed, container, sign)
      }
    }
  }
}

spec fn misses_no_companion(log: ScanLog, leg: Leg) -> Bool {
  every sign: Scan {
    if is_in_time(log, leg, sign) {
      any it in leg.assumed { it.scan.depot == sign.depot }
    }
  }
}

// A load that's still in force at the sign is its unit's last move before that.
proof fn load_is_last_move(log: ScanLog, moves: [Scan], load: Scan, outer: Unit, sign: Scan) {
  require is_in_order(moves), is_inside(log, load, outer, sign)
  require every move in moves { log.has(move) and move.unit == load.unit }
  require any move in moves { load.at <= move.at <= sign.at }
  claim any j in 0..moves.size {
    moves[j] == load and (j + 1 == moves.size or sign.at < moves[j + 1].at)
  }
}
