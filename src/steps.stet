// Turns the scans of a leg's containers into its steps.
part of journey

// The most scans of a container that are read before looking for a run of repeats to skip.
const batch_size = 16

// A part of a leg, in which the parcel has the same `stays` throughout. The innermost is first.
type Stretch { stays: List<Stay>, after: Moment, through: Moment }

// `arrivals` are the companions' scans that are steps.
fn steps_during(
  log: ScanLog,
  edit absences: Absences,
  sighting: Scan,
  stays: [Stay],
  arrivals: [Scan],
) -> List<Inference> {
  proved require absences.is_right(log) and are_nested(stays)
  proved require every scan in arrivals {
    scan.unit.kind is :parcel and stays[0].from < scan.at < stays[0].until
  }

  claim absences.is_right(log)
  claim every it in result { arrivals.has(it.scan) or is_during(log, stays, it.scan) }
  claim every scan in arrivals {
    any it in result { it.scan == scan }
  }

  claim every sign: Scan {
    every stay in stays {
      if log.has(sign) and shows(sign, stay.container) and stay.spans(sign) {
        is_kept(sighting, result, stay.container, sign)
      }
    }
  }

  in_order = stays.sorted_by(stay => stay.from)
  var steps = List<Inference>(), begun = 0
  var stretch = Stretch { stays: [], after: stays[0].from, through: stays[0].from }
  while stretch.after < stays[0].until {
    after = stretch.after
    while in_order.get(begun) is some(stay) and stay.from <= after {
      stretch.stays.push(stay)
      begun += 1
    }

    stretch.stays.retain(stay => after < stay.until)
    outermost = stretch.stays.last() else panic("the innermost stay hasn't ended")
    end = min(outermost.until, in_order.get(begun)?.from else outermost.until)

    // Only the outermost container can have many scans, since a scan takes a unit out.
    stretch.through = end
    if absences.first_anywhere(log, outermost.container, :scanned, after, end) is not none {
      stretch.through = log.nth_scan(outermost.container, batch_size, after, end) else end
    }

    add_steps(log, edit absences, edit steps, sighting, stretch, arrivals)
    (stretch.after, stretch.through) = (stretch.through, end)
    stretch.after = skip_repeats(log, edit absences, edit steps, stretch, arrivals)
  }

  steps
}

fn add_steps(
  log: ScanLog,
  edit absences: Absences,
  edit steps: List<Inference>,
  sighting: Scan,
  stretch: Stretch,
  arrivals: [Scan],
) {
  var evidence = List<Inference>()
  for stay in stretch.stays {
    evidence.append(evidence_during(log, edit absences, stretch.part_of(stay)))
  }

  // A companion may turn up by being loaded into one of these containers, which is still one step.
  evidence.retain(it => not arrivals.has(it.scan))
  for scan in arrivals {
    if stretch.after < scan.at <= stretch.through {
      evidence.push(Inference { container: stretch.stays[0].container, scan })
    }
  }

  evidence.sort_by(it => (it.scan.at, it.scan.depot[..], it.scan.reference[..]))

  // A truck may take thousands of other loads. One matters only if it shows the truck somewhere
  // new.
  for inference in take evidence {
    depot = steps.last()?.scan.depot else sighting.depot
    if inference.scan.unit == inference.container
        or inference.scan.depot != depot
        or arrivals.has(inference.scan) {
      add_step(edit steps, inference)
    }
  }
}

fn Stretch.part_of(self, stay: Stay) -> Stay {
  if stay.until <= @through { return Stay { ..stay, from: @after } }
  Stay { ..stay, from: @after, until: @through + 1us, ends_by_emptying: false }
}

// A stay begins and ends with a scan of something inside the container, unless that's emptied. So
// leaving out its first and last instants is what lets the inner scan win a tie.
fn evidence_during(log: ScanLog, edit absences: Absences, stay: Stay) -> List<Inference> {
  require stay.from < stay.until
  proved require absences.is_right(log) and stay.container.kind is not :parcel
  claim absences.is_right(log)
  claim every it in result {
    log.has(it.scan)
      and (it.scan.unit == stay.container or it.scan.action == :loaded(stay.container))
      and stay.from < it.scan.at
      and if stay.ends_by_emptying { it.scan.at <= stay.until } else { it.scan.at < stay.until }
  }

  claim every sign: Scan {
    if log.has(sign) and shows(sign, stay.container) and stay.spans(sign) {
      result.has(Inference { container: stay.container, scan: sign })
    }
  }

  Stay { container, from, until, .. } = stay
  var scans = List<Scan>()
  if absences.first_anywhere(log, container, :scanned, from, until) is not none {
    scans = log.scans_between(container, from, until)
  }

  if absences.first_anywhere(log, container, :filled, from, until) is not none {
    scans.append(log.fillings_between(container, from, until))
  }

  if stay.ends_by_emptying { scans.append(log.emptyings_at(container, until)) }
  scans.map(scan => Inference { container, scan })
}

// A parked truck may be seen any number of times. If the stretch begins with repeats of the last
// step, this adds the last of them without reading the rest. It returns how far it got.
fn skip_repeats(
  log: ScanLog,
  edit absences: Absences,
  edit steps: List<Inference>,
  stretch: Stretch,
  arrivals: [Scan],
) -> Moment {
  after = stretch.after
  [.., previous, step] = steps else return after
  container = stretch.stays[stretch.stays.size - 1].container
  if after == stretch.through or step.scan.unit != container or not step.repeats(previous) {
    return after
  }

  end = first_other_step(log, edit absences, step.scan, stretch, arrivals)
  scan = log.latest_scan(container, end - 1us) else return after
  if scan.at <= after { return after }
  add_step(edit steps, Inference { container, scan })
  scan.at
}

// Returns when the stretch first has a step that doesn't repeat `seen`, or else when it ends.
fn first_other_step(
  log: ScanLog,
  edit absences: Absences,
  seen: Scan,
  stretch: Stretch,
  arrivals: [Scan],
) -> Moment {
  after = stretch.after
  var end = stretch.through
  end = absences.first_elsewhere(log, seen.unit, :scanned, seen.depot, after, end) else end
  end = log.first_emptying(seen.unit, after, end) else end
  end = log.first_load(seen.unit, after, end) else end
  for stay in stretch.stays {
    end = absences.first_elsewhere(log, stay.container, :filled, seen.depot, after, end) else end
    if stay.container != seen.unit {
      end = absences.first_anywhere(log, stay.container, :scanned, after, end) else end
    }
  }

  for scan in arrivals {
    if after < scan.at { end = min(end, scan.at) }
  }

  end
}

// Of a run of repeats, this keeps just the first and the last.
fn add_step(edit steps: List<Inference>, take step: Inference) {
  proved require every it in steps { it.scan.at <= step.scan.at }
  claim steps.size > 0 and steps[steps.size - 1] == old step
  claim every it in steps { it == old step or (old steps).has(it) }
  claim keeps_all(steps, old steps)

  last = steps.size - 1
  if last > 0 and step.repeats(steps[last]) and step.repeats(steps[last - 1]) {
    steps[last] = step
  } else {
    steps.push(step)
  }
}

// A companion's `seen` is no scan of the container.
fn Inference.sees_container(self) -> Bool {
  @scan.action is :seen and @scan.unit.kind is not :parcel
}

fn Inference.repeats(self, other: Inference) -> Bool {
  @sees_container()
    and other.sees_container()
    and @scan.unit == other.scan.unit
    and @scan.depot == other.scan.depot
}
