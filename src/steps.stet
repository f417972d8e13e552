// Turns the scans of a leg's containers into its steps.
part of journey

// The most scans of a container that are read before looking for a run of repeats to skip.
pub const batch_size = 16

// A part of a leg, in which the parcel has the same `stays` throughout. The innermost is first.
type Stretch { stays: List<Stay>, after: Moment, through: Moment }

// What a leg's steps come from. `sighting` begins the leg, and `arrivals` are the companions' scans
// that are steps.
type Source { log: read ScanLog, sighting: read Scan, arrivals: [Scan] }

fn steps_during(source: Source, edit absences: Absences, stays: [Stay]) -> List<Inference> {
  proved require absences.is_right(source.log) and are_nested(stays)
  proved require every scan in source.arrivals {
    scan.unit.kind is :parcel and stays[0].from < scan.at < stays[0].until
  }

  claim absences.is_right(source.log)
  claim every it in result {
    source.arrivals.has(it.scan) or is_during(source.log, stays, it.scan)
  }

  claim every scan in source.arrivals {
    any it in result { it.scan == scan }
  }

  claim every sign: Scan {
    every stay in stays {
      if source.log.has(sign) and shows(sign, stay.container) and stay.spans(sign) {
        is_kept(source.sighting, result, stay.container, sign)
      }
    }
  }

  var steps = List<Inference>()
  stretches = stretches_of(stays)
  spec all = stretches
  spec whole = Stretch { stays, after: stays[0].from, through: stays[0].until }
  for done, stretch in take stretches {
    invariant whole.up_to(reach(stays, all, done)).gives(source, [], steps)

    spec earlier = steps
    add_stretch(source, edit absences, edit steps, stretch)
    proof stretches_join(source, whole.up_to(all[done].after), all[done], [], earlier, steps)
  }

  steps
}

// Cuts the leg wherever a stay begins or ends.
fn stretches_of(stays: [Stay]) -> List<Stretch> {
  proved require are_nested(stays)
  claim reach(stays, result, result.size) >= stays[0].until
  claim every i, stretch in result {
    stretch.after == reach(stays, result, i) and stretch.is_sound() and stretch.is_cut_from(stays)
  }

  in_order = stays.sorted_by(stay => stay.from)
  var stretches = List<Stretch>(), current = List<Stay>(), begun = 0, after = stays[0].from
  while after < stays[0].until {
    invariant after == reach(stays, stretches, stretches.size) and stays[0].from <= after
    invariant every i, stretch in stretches {
      stretch.after == reach(stays, stretches, i)
        and stretch.is_sound()
        and stretch.is_cut_from(stays)
    }

    invariant every stay in current { stays.has(stay) and stay.from <= after }
    invariant 0 <= begun <= in_order.size
      and every i in 0..begun { in_order[i].until <= after or current.has(in_order[i]) }

    next_start = in_order.get(begun)?.from else stays[0].until
    if next_start <= after {
      current.push(in_order[begun])
      begun += 1
      continue
    }

    current.retain(stay => after < stay.until)
    prove every stay in stays {
      if stay.from < next_start and after < stay.until { current.has(stay) }
    }

    first_end = current.map(stay => stay.until).min() else panic("the innermost stay hasn't ended")
    through = min(next_start, first_end)
    prove after < through and every stay in current { through <= stay.until }
    stretches.push(Stretch { stays: current, after, through })
    after = through
  }

  stretches
}

fn add_stretch(
  source: Source,
  edit absences: Absences,
  edit steps: List<Inference>,
  take stretch: Stretch,
) {
  proved require absences.is_right(source.log)
    and end_by(steps, stretch.after)
    and stretch.is_sound()
  claim absences.is_right(source.log) and (old stretch).gives(source, old steps, steps)

  // Only the outermost container can have many scans, since a scan takes a unit out.
  (container, end) = (stretch.outermost(), stretch.through)
  spec whole = stretch
  var part = stretch
  while part.after < end {
    // The steps are right as far as it has got, whether it read the scans or skipped them.
    invariant whole.up_to(part.after).gives(source, old steps, steps)

    part.through = end
    if not absences.can_skip(source.log, container, :scanned, part.after, end) {
      part.through = source.log.nth_scan(container, batch_size, part.after, end) else end
    }

    spec unread = steps
    add_steps(source, edit absences, edit steps, part)
    proof stretches_join(source, whole.up_to(part.after), part, old steps, unread, steps)

    (part.after, part.through) = (part.through, end)
    spec unskipped = steps
    part.through = skip_repeats(source, edit absences, edit steps, part)
    proof stretches_join(source, whole.up_to(part.after), part, old steps, unskipped, steps)
    part.after = part.through
  }
}

fn Stretch.outermost(self) -> Unit { @stays[@stays.size - 1].container }

fn add_steps(
  source: Source,
  edit absences: Absences,
  edit steps: List<Inference>,
  stretch: Stretch,
) {
  proved require absences.is_right(source.log) and end_by(steps, stretch.after)
  proved require stretch.is_sound() and stretch.after < stretch.through
  claim absences.is_right(source.log) and stretch.gives(source, old steps, steps)

  evidence = evidence_in(source, edit absences, stretch)

  // A truck may take thousands of other loads. One matters only if it shows the truck somewhere
  // new.
  spec sorted = evidence
  for done, inference in take evidence {
    invariant keeps_all(steps, old steps)
    invariant end_by(steps, if done == 0 { stretch.after } else { sorted[done - 1].scan.at })
    invariant every it in steps { (old steps).has(it) or sorted.has(it) }
    invariant every i in 0..done {
      is_kept(source.sighting, steps, sorted[i].container, sorted[i].scan)
    }

    invariant every i in 0..done {
      if source.arrivals.has(sorted[i].scan) { has_step(steps, sorted[i].scan) }
    }

    depot = steps.last()?.scan.depot else source.sighting.depot
    if inference.scan.unit == inference.container
        or inference.scan.depot != depot
        or source.arrivals.has(inference.scan) {
      spec earlier = steps
      add_step(edit steps, inference)
      proof stays_kept(source.sighting, steps, earlier)
    }
  }
}

fn evidence_in(source: Source, edit absences: Absences, stretch: Stretch) -> List<Inference> {
  proved require absences.is_right(source.log)
    and stretch.is_sound()
    and stretch.after < stretch.through
  claim absences.is_right(source.log)
  claim every i in 1..result.size { result[i - 1].scan.at <= result[i].scan.at }
  claim every it in result {
    stretch.after < it.scan.at <= stretch.through
      and (source.arrivals.has(it.scan) or is_during(source.log, stretch.stays, it.scan))
  }

  claim every scan in source.arrivals {
    if stretch.after < scan.at <= stretch.through {
      any it in result { it.scan == scan }
    }
  }

  claim every sign: Scan {
    every stay in stretch.stays {
      if stretch.has_sign(source.log, stay, sign) and not source.arrivals.has(sign) {
        result.has(Inference { container: stay.container, scan: sign })
      }
    }
  }

  var evidence = List<Inference>()
  for done, stay in stretch.stays {
    invariant every it in evidence {
      stretch.after < it.scan.at <= stretch.through
        and is_during(source.log, stretch.stays, it.scan)
    }

    invariant every sign: Scan {
      every i in 0..done {
        if stretch.has_sign(source.log, stretch.stays[i], sign) {
          evidence.has(Inference { container: stretch.stays[i].container, scan: sign })
        }
      }
    }

    evidence.append(evidence_during(source.log, edit absences, stretch.part_of(stay)))
  }

  // A companion may turn up by being loaded into one of these containers, which is still one step.
  evidence.retain(it => not source.arrivals.has(it.scan))
  arrived = source.arrivals.filter(scan => stretch.after < scan.at <= stretch.through)
  evidence.append(arrived.map(scan => Inference { container: stretch.stays[0].container, scan }))
  evidence.sort_by(it => (it.scan.at, it.scan.depot[..], it.scan.reference[..]))
  evidence
}

fn Stretch.part_of(self, stay: Stay) -> Stay {
  if stay.until <= @through { return Stay { ..stay, from: @after } }
  Stay { ..stay, from: @after, until: @through + 1us, ends_by_emptying: false }
}

// A stay begins and ends with a scan of something inside the container, unless that's emptied. So
// leaving out its first and last instants is what lets the inner scan win a tie.
fn evidence_during(log: ScanLog, edit absences: Absences, stay: Stay) -> List<Inference> {
  require stay.from < stay.until
  proved require absences.is_right(log) and stay.container.kind is not :parcel
  claim absences.is_right(log)
  claim every it in result {
    log.has(it.scan)
      and (it.scan.unit == stay.container or it.scan.action == :loaded(stay.container))
      and stay.from < it.scan.at
      and if stay.ends_by_emptying { it.scan.at <= stay.until } else { it.scan.at < stay.until }
  }

  claim every sign: Scan {
    if log.has(sign) and shows(sign, stay.container) and stay.spans(sign) {
      result.has(Inference { container: stay.container, scan: sign })
    }
  }

  Stay { container, from, until, .. } = stay
  var scans = List<Scan>()
  if not absences.can_skip(log, container, :scanned, from, until) {
    scans = log.scans_between(container, from, until)
  }

  if not absences.can_skip(log, container, :filled, from, until) {
    scans.append(log.fillings_between(container, from, until))
  }

  if stay.ends_by_emptying { scans.append(log.emptyings_at(container, until)) }
  scans.map(scan => Inference { container, scan })
}

// A parked truck may be seen any number of times. If the stretch begins with repeats of the last
// step, this adds the last of them without reading the rest. It returns how far it got.
fn skip_repeats(
  source: Source,
  edit absences: Absences,
  edit steps: List<Inference>,
  stretch: Stretch,
) -> Moment {
  proved require absences.is_right(source.log)
    and end_by(steps, stretch.after)
    and stretch.is_sound()
  claim absences.is_right(source.log) and stretch.after <= result <= stretch.through
  claim stretch.up_to(result).gives(source, old steps, steps)

  after = stretch.after
  [.., previous, step] = steps else return after
  container = stretch.outermost()
  if after == stretch.through or step.scan.unit != container or not step.repeats(previous) {
    return after
  }

  end = first_other_step(source, edit absences, step.scan, stretch)
  scan = source.log.latest_scan(container, end - 1us) else return after
  if scan.at <= after { return after }
  add_step(edit steps, Inference { container, scan })
  scan.at
}

// Returns when the stretch first has a step that doesn't repeat `seen`, or else when it ends.
fn first_other_step(
  source: Source,
  edit absences: Absences,
  seen: Scan,
  stretch: Stretch,
) -> Moment {
  proved require absences.is_right(source.log)
    and stretch.is_sound()
    and stretch.after < stretch.through
  proved require seen.action is :seen and seen.unit.kind is not :parcel
  claim absences.is_right(source.log) and stretch.after < result <= stretch.through
  claim stretch.is_parked(source, seen, result)

  after = stretch.after
  var end = stretch.through
  end = absences.first_elsewhere(source.log, seen.unit, :scanned, seen.depot, after, end) else end
  end = source.log.first_emptying(seen.unit, after, end) else end
  end = source.log.first_load(seen.unit, after, end) else end
  for done, stay in stretch.stays {
    invariant every sign: Scan {
      if source.log.has(sign) and sign.unit == seen.unit and after < sign.at < end {
        see_the_same(sign, seen)
      }
    }

    invariant every i in 0..done {
      is_parked(source.log, stretch.stays[i].container, seen, after, end)
    }

    end = absences.first_elsewhere(source.log, stay.container, :filled, seen.depot, after, end)
      else end
    if stay.container != seen.unit {
      end = absences.first_anywhere(source.log, stay.container, :scanned, after, end) else end
    }
  }

  for scan in source.arrivals {
    if after < scan.at { end = min(end, scan.at) }
  }

  end
}

// Of a run of repeats, this keeps just the first and the last.
fn add_step(edit steps: List<Inference>, take step: Inference) {
  proved require end_by(steps, step.scan.at)
  claim end_by(steps, (old step).scan.at)
  claim steps.size > 0 and steps[steps.size - 1] == old step
  claim every it in steps { it == old step or (old steps).has(it) }
  claim keeps_all(steps, old steps)
  claim every sign: Scan {
    if (old steps).last() is some(previous)
        and see_the_same(previous.scan, sign)
        and see_the_same((old step).scan, sign)
        and previous.scan.at <= sign.at <= (old step).scan.at {
      is_dropped(steps, sign)
    }
  }

  last = steps.size - 1
  if last > 0 and step.repeats(steps[last]) and step.repeats(steps[last - 1]) {
    steps[last] = step
  } else {
    steps.push(step)
  }
}

// A companion's `seen` is no scan of the container.
fn Inference.sees_container(self) -> Bool {
  @scan.action is :seen and @scan.unit.kind is not :parcel
}

fn Inference.repeats(self, other: Inference) -> Bool {
  @sees_container()
    and other.sees_container()
    and @scan.unit == other.scan.unit
    and @scan.depot == other.scan.depot
}
