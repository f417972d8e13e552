// The terms for the claims about a leg's steps. They call none of the code that they describe.
part of journey

// Whether the sign falls between two consecutive steps, and all three see one container at one
// depot.
spec fn is_dropped(steps: [Inference], sign: Scan) -> Bool {
  any i in 1..steps.size {
    see_the_same(steps[i - 1].scan, sign)
      and see_the_same(steps[i].scan, sign)
      and steps[i - 1].scan.at <= sign.at <= steps[i].scan.at
  }
}

spec fn see_the_same(a: Scan, b: Scan) -> Bool {
  a.action is :seen
    and b.action is :seen
    and a.unit.kind is not :parcel
    and a.unit == b.unit
    and a.depot == b.depot
}

spec fn has_step(steps: [Inference], sign: Scan) -> Bool {
  (any it in steps { it.scan == sign }) or is_dropped(steps, sign)
}

spec fn keeps_all(steps: [Inference], earlier: [Inference]) -> Bool {
  every sign: Scan {
    if has_step(earlier, sign) { has_step(steps, sign) }
  }
}

spec fn is_kept(sighting: Scan, assumed: [Inference], container: Unit, sign: Scan) -> Bool {
  has_step(assumed, sign)
    or (sign.unit != container
      and (sign.depot == sighting.depot or any it in assumed { it.scan.depot == sign.depot }))
}

spec fn is_during(log: ScanLog, stays: [Stay], scan: Scan) -> Bool {
  log.has(scan) and any stay in stays {
    shows(scan, stay.container)
      and stay.from < scan.at
      and if stay.ends_by_emptying { scan.at <= stay.until } else { scan.at < stay.until }
  }
}

spec fn are_nested(stays: [Stay]) -> Bool {
  stays.size > 0 and every stay in stays {
    stay.container.kind is not :parcel
      and stays[0].from <= stay.from
      and stay.until <= stays[0].until
  }
}

// The rest only lead to the claims on `steps_during`.

spec fn Stretch.up_to(self, through: Moment) -> Stretch { Stretch { ..self, through } }

spec fn Stretch.is_sound(self) -> Bool {
  @stays.size > 0 and @after <= @through and every stay in @stays {
    stay.container.kind is not :parcel and stay.from <= @after and @through <= stay.until
  }
}

// Whether the steps are in order, and none is after that time.
spec fn end_by(steps: [Inference], at: Moment) -> Bool {
  (every it in steps { it.scan.at <= at })
    and every i in 1..steps.size { steps[i - 1].scan.at <= steps[i].scan.at }
}

// Whether each step that wasn't among the `earlier` ones belongs to the leg.
spec fn add_no_others(
  source: Source,
  stays: [Stay],
  steps: [Inference],
  earlier: [Inference],
) -> Bool {
  every it in steps {
    earlier.has(it) or source.arrivals.has(it.scan) or is_during(source.log, stays, it.scan)
  }
}

spec fn Stretch.has_sign(self, log: ScanLog, stay: Stay, sign: Scan) -> Bool {
  log.has(sign)
    and shows(sign, stay.container)
    and stay.spans(sign)
    and @after < sign.at <= @through
}

spec fn Stretch.is_covered(self, source: Source, steps: [Inference]) -> Bool {
  (every scan in source.arrivals {
    if @after < scan.at <= @through { has_step(steps, scan) }
  })
    and every sign: Scan {
      every stay in @stays {
        if @has_sign(source.log, stay, sign) {
          is_kept(source.sighting, steps, stay.container, sign)
        }
      }
    }
}

// Whether all that happens in the stretch before `end` repeats `seen`, or is a load at its depot.
spec fn Stretch.is_parked(self, source: Source, seen: Scan, end: Moment) -> Bool {
  (every scan in source.arrivals { not @after < scan.at < end })
    and every stay in @stays { is_parked(source.log, stay.container, seen, @after, end) }
}

spec fn is_parked(log: ScanLog, container: Unit, seen: Scan, after: Moment, end: Moment) -> Bool {
  every sign: Scan {
    if log.has(sign) and shows(sign, container) and after < sign.at < end {
      sign.depot == seen.depot and (sign.unit != container or see_the_same(sign, seen))
    }
  }
}

// Whether `steps` is what the stretch makes of the `earlier` ones.
spec fn Stretch.gives(self, source: Source, earlier: [Inference], steps: [Inference]) -> Bool {
  end_by(steps, @through)
    and keeps_all(steps, earlier)
    and add_no_others(source, @stays, steps, earlier)
    and @is_covered(source, steps)
}

// Whether it has just those of the stays that overlap it.
spec fn Stretch.is_cut_from(self, stays: [Stay]) -> Bool {
  (every stay in @stays { stays.has(stay) }) and every stay in stays {
    if stay.from < @through and @after < stay.until { @stays.has(stay) }
  }
}

// When the first `count` stretches end.
spec fn reach(stays: [Stay], stretches: [Stretch], count: Int) -> Moment {
  if count == 0 { stays[0].from } else { stretches[count - 1].through }
}

proof fn stretches_join(
  source: Source,
  first: Stretch,
  next: Stretch,
  before: [Inference],
  between: [Inference],
  after: [Inference],
) {
  require first.through == next.after, next.is_cut_from(first.stays)
  require first.gives(source, before, between)
  require next.gives(source, between, after)
  claim Stretch { ..first, through: next.through }.gives(source, before, after)

  stays_kept(source.sighting, after, between)
}

proof fn stays_kept(sighting: Scan, steps: [Inference], earlier: [Inference]) {
  require keeps_all(steps, earlier)
  claim every sign: Scan {
    every container: Unit {
      if is_kept(sighting, earlier, container, sign) { is_kept(sighting, steps, container, sign) }
    }
  }
}
