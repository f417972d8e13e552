// Unfolds the scans of bags, cages and trucks into the journey of one parcel.
part journey_terms, step_terms, steps, trips

import ./absences { Absences }
import ./companions { Bagfuls, Bagged, have_two_turned_up, is_turning_up, is_untied }
import ./scan { Scan, Unit }
import ./scan_log { ScanLog, is_in_order }

// Containers are reused, and aren't always scanned as emptied. Without a limit, a parcel that fell
// out of a bag would be assumed to follow it forever.
pub const longest_assumption = 720h

// Add 1 when the same scans come to give another journey, so that saved cases are traced again.
pub const version = 3

// A time in which the parcel is assumed to have been inside a container, at any depth. It includes
// `from`, and not `until`.
pub data Stay { container: Unit, from: Moment, until: Moment, ends_by_emptying: Bool }

// A scan that shows where a container was, while the parcel is assumed to have been in it. For a
// bag, that may be a companion's.
pub data Inference { container: Unit, scan: Scan }

// A direct scan of the parcel, and what's assumed from then until the next one. It `ends_by_reuse`
// if the parcel's bag was opened and then filled again.
pub data Leg {
  sighting: Scan,
  stays: List<Stay>,
  assumed: List<Inference>,
  ends_by_reuse: Bool = false,
}

// The legs are in order of time. Within one, the container that the parcel was put in comes first.
// `carriers` are the containers whose scans decided whether a bag or a cage had travelled. The
// parcel may never have been in them.
pub data Journey { legs: List<Leg>, carriers: List<Unit> = [] } where legs.size > 0

// What one trace has worked out, so that it doesn't read the same scans for each leg or stay.
type Memory {
  horizon: Moment,                  // the journey's, which is as far ahead as trips are sought
  bagfuls: Bagfuls,                 // what else was in the parcel's bags
  absences: Absences = Absences(),  // when and where its containers were next shown
  trips: Trips = Map(),             // when they first left the depots that packed them
}

// Returns none if the parcel has never been scanned.
pub fn trace(log: ScanLog, parcel: Unit) -> Journey? {
  // Take any direct scan of the parcel. Nothing from before it is a lead, and nor is anything that
  // was inferred at the same instant. Its own depot is a lead, unless there's a later direct scan.
  claim every key: (Text, Text) {
    if log.rows.row(key) is some(scan) and scan.unit == parcel {
      result is some(journey) and is_respected(scan, journey.leads())
    }
  }

  // No lead is made up.
  claim if result is some(journey) {
    every lead in journey.leads() { is_backed(log, parcel, lead) }
  }

  // No lead is missed. If the parcel's last scan packed it, each scan in the next 30 days that
  // shows a container it's still inside is a lead, until two of its companions have turned up.
  // Another unit's load only has to add its depot, and a repeat that's dropped a later lead there.
  claim every load: Scan {
    every sign: Scan {
      every container: Unit {
        if is_last_scan(log, parcel, load)
            and log.has(sign)
            and sign.at < load.at + 24h * 30
            and is_inside(log, load, container, sign)
            and not have_two_turned_up(log, load, sign.at) {
          result is some(journey)
            and is_among(journey.leads(), journey.last_leg().assumed, container, sign)
        }
      }
    }
  }

  // Nor is a depot where a companion turns up while the parcel is taken to be in the bag.
  claim every sign: Scan {
    if result is some(journey) and is_in_time(log, journey.last_leg(), sign) {
      any lead in journey.leads() { lead.depot == sign.depot }
    }
  }

  sightings = log.scans_of(parcel)
  last = try sightings.last()

  var memory = Memory { horizon: horizon_after(last), bagfuls: Bagfuls(last.at) }
  var legs = List<Leg>()
  for i, sighting in sightings {
    invariant legs.size == i and every j, leg in legs {
      leg.sighting == sightings[j] and every it in leg.assumed { leg.sighting.at < it.scan.at }
    }

    invariant every leg in legs {
      every it in leg.assumed { may_follow(log, leg.sighting, it.scan) }
    }

    invariant every j, leg in legs {
      if j == sightings.size - 1 { misses_nothing(log, leg, leg.sighting.at + 24h * 30) }
    }

    invariant every leg in legs { misses_no_companion(log, leg) }

    expires = horizon_after(sighting)
    until = if sightings.get(i + 1) is some(next) { min(next.at, expires) } else { expires }
    legs.push(follow(log, edit memory, sighting, until))
  }

  Journey { legs, carriers: carriers_in(memory.trips) }
}

fn follow(log: ScanLog, edit memory: Memory, sighting: Scan, until: Moment) -> Leg {
  proved require memory.is_right(log) and until <= memory.horizon
  claim memory.is_right(log) and memory.horizon == old memory.horizon
  claim result.sighting == sighting
  claim every it in result.assumed {
    sighting.action is :loaded(_)
      and is_sign(log, sighting, it.scan)
      and sighting.at < it.scan.at < until
  }

  claim misses_nothing(log, result, until)
  claim misses_no_companion(log, result)

  var stay = stay_after(log, edit memory, sighting, sighting.at, until)
    else return Leg { sighting, stays: [], assumed: [] }

  unpacking = memory.bagfuls.unpacking(log, sighting, stay.until)
  var ends_by_reuse = false
  if unpacking.opened is some(opened)
      and log.first_showing(stay.container, :filled, opened, stay.until) is some(reused) {
    stay = Stay { ..stay, until: reused, ends_by_emptying: false }
    ends_by_reuse = true
  }

  stays = stays_around(log, edit memory, stay, unpacking.opened)
  arrivals = unpacking.arrivals.filter(scan => scan.at < stay.until)

  prove every scan in arrivals { log.has(scan) and scan.unit.kind is :parcel }
  assumed = steps_during(Source { log, sighting, arrivals }, edit memory.absences, stays)
  Leg { sighting, stays, assumed, ends_by_reuse }
}

// Returns the stay, and one in each container that held its container during it. If that's a bag
// which was `opened`, it left what it was then in.
// allow(may-not-terminate): each call is for a unit of a higher rank, and there are four.
fn stays_around(log: ScanLog, edit memory: Memory, stay: Stay, opened: Moment?) -> List<Stay> {
  proved require memory.is_right(log) and stay.from < stay.until <= memory.horizon
  proved require stay.container.kind is not :parcel
  claim memory.is_right(log) and memory.horizon == old memory.horizon
  claim result.size > 0 and result[0] == stay
  claim every it in result {
    it.container.kind is not :parcel
      and stay.from <= it.from < it.until <= stay.until
      and if it.ends_by_emptying { it == stay or it.until < stay.until }
  }

  claim every sign: Scan {
    every outer: Unit {
      every next: Scan {
        if stay.spans(sign)
            and is_unopened(opened, sign)
            and log.has(sign)
            and log.has(next)
            and next.unit == stay.container
            and is_inside(log, next, outer, sign) {
          any it in result { it.container == outer and it.spans(sign) }
        }
      }
    }
  }

  container = stay.container
  var moves = List<Scan>()
  if not memory.absences.can_skip(log, container, :scanned, stay.from, stay.until) {
    moves = log.loads_between(container, stay.from, stay.until)
  }

  // The container may have been loaded into another before this stay began.
  if log.latest_scan(container, stay.from) is some(earlier) { moves.insert(0, earlier) }

  var stays: List<Stay> = [stay]
  for i, move in moves {
    invariant every sign: Scan {
      every outer: Unit {
        every j in 0..i {
          if stay.from < sign.at < (moves.get(j + 1)?.at else stay.until)
              and is_unopened(opened, sign)
              and log.has(sign)
              and is_inside(log, moves[j], outer, sign) {
            any it in stays { it.container == outer and it.spans(sign) }
          }
        }
      }
    }

    if move.action is not :loaded(_) { continue }
    reloaded = moves.get(i + 1)?.at else stay.until
    var taken_out =
      memory.absences.first_anywhere(log, container, :scanned, move.at, reloaded) else reloaded
    if opened is some(at) and move.at < at { taken_out = min(taken_out, at) }
    outer_stay = stay_after(log, edit memory, move, stay.from, taken_out) else continue
    stays.append(stays_around(log, edit memory, outer_stay, none))
  }

  // Whichever load put this container in the next one out, the loop has followed it.
  prove every sign: Scan {
    every outer: Unit {
      every next: Scan {
        if stay.spans(sign)
            and is_unopened(opened, sign)
            and log.has(sign)
            and log.has(next)
            and next.unit == container
            and is_inside(log, next, outer, sign) {
          any it in stays { it.container == outer and it.spans(sign) }
        }
      }
    }
  } by {
    prove sign.at < stay.until
    load_is_last_move(log, moves, next, outer, sign)
  }

  stays
}

// Returns the part of that time which the unit spent in the container that `scan` put it in.
// allow(may-not-terminate): a trip only depends on the stays of units of a higher rank.
fn stay_after(log: ScanLog, edit memory: Memory, scan: Scan, from: Moment, until: Moment) -> Stay? {
  proved require memory.is_right(log) and until <= memory.horizon
  claim memory.is_right(log) and memory.horizon == old memory.horizon
  claim if result is some(stay) {
    scan.action == :loaded(stay.container)
      and max(scan.at, from) == stay.from < stay.until <= until
      and (if stay.ends_by_emptying { stay.until < until })
      and if stay.container.kind is :truck { stay.is_unbroken(log, scan) }
  }

  // Only a scan that unpacks the unit cuts the stay short.
  claim every sign: Scan {
    if from < sign.at < until
        and scan.action is :loaded(holder)
        and stays_packed(log, scan, holder, sign) {
      result is some(stay) and stay.spans(sign)
    }
  }

  :loaded(container) = scan.action else return none

  // A bag that's being filled at another depot has been seen there, so it has left its cage. So has
  // one that has been away, and is being filled where it was packed.
  var taken_out = until
  if scan.unit.kind is not :parcel {
    elsewhere = memory.absences.first_elsewhere(log, scan.unit, :filled, scan.depot, scan.at, until)
      else until
    taken_out = first_reuse(log, edit memory, scan, elsewhere) else elsewhere
  }

  emptied = log.first_emptying(container, scan.at, taken_out)
  stay = Stay {
    container,
    from: max(scan.at, from),
    until: emptied else taken_out,
    ends_by_emptying: emptied is not none,
  }

  if stay.from < stay.until { stay } else { none }
}

pub fn Journey.last_leg(self) -> read Leg { @legs[@legs.size - 1] }

// Nothing from this time on bears on the journey, unless it's a scan of the parcel.
pub fn Journey.horizon(self) -> Moment { horizon_after(@last_leg().sighting) }

fn horizon_after(sighting: Scan) -> Moment { sighting.at + longest_assumption }

pub fn Journey.stays(self) -> List<Stay> { @legs.flat_map(leg => leg.stays) }

// A container, and the number of a period as long as the longest assumption.
pub type Period = (Text, Int)

// No stay runs into a third period, so two that overlap have one of these in common.
pub fn Journey.periods(self) -> List<Period> {
  var periods = Set<Period>()
  for stay in @stays() {
    for at in [stay.from, stay.until] {
      periods.add(("{stay.container}", at.micros().floor_div(longest_assumption.micros())))
    }
  }

  periods.keys()
}

pub fn Journey.has_companion(self, other: Bagged) -> Bool {
  @legs.any(leg => leg.stays.first() is some(stay) and other.accompanies(leg.sighting, stay.until))
}

pub type Evidence = direct | assumed

// What a depot has to answer for, however late the record of it comes: it delivered the parcel, or
// emptied the container that the parcel was directly in.
pub type Handling = delivered | emptied

// A place and a time at which the parcel could have strayed.
pub data Lead { depot: Text, at: Moment, evidence: Evidence, handling: Handling? = none }

fn direct_lead(sighting: Scan) -> Lead {
  handling: Handling? = if sighting.action is :delivered { :delivered } else { none }
  Lead { depot: sighting.depot, at: sighting.at, evidence: :direct, handling }
}

fn assumed_lead(sighting: Scan, scan: Scan) -> Lead {
  releases_parcel = scan.action is :emptied and sighting.action == :loaded(scan.unit)
  handling: Handling? = if releases_parcel { :emptied } else { none }
  Lead { depot: scan.depot, at: scan.at, evidence: :assumed, handling }
}

// Returns where the parcel was last seen, and wherever it's assumed to have gone since. If two
// depots scanned it at that same instant, there's no telling which was last, so both count.
pub fn Journey.leads(self) -> List<Lead> {
  last = @last_leg()
  seen =
    @legs.filter(leg => leg.sighting.at == last.sighting.at).map(leg => direct_lead(leg.sighting))
  seen + last.assumed.map(it => assumed_lead(last.sighting, it.scan))
}

pub proof fn leads_show_handling(journey: Journey) {
  claim every depot: Text {
    every at: Moment {
      has_handling(journey.leads(), :delivered, depot, at) == journey.has_delivery(depot, at)
        and has_handling(journey.leads(), :emptied, depot, at) == journey.has_emptying(depot, at)
    }
  }
}
