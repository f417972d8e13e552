// A journey, as it's sent to callers.
import json { Json }
import ./journey { Evidence, Inference, Journey, Leg, Stay }
import ./scan { ActionName, Scan, Unit }

// `via` is the container that an assumed step rests on. That step is `outweighed` once the parcel
// itself has been scanned again.
pub data Step is Json {
  evidence: Evidence,
  depot: Text,
  at: Moment,
  scan: ScanView,
  via: Unit?,
  outweighed: Bool?,
}

data ScanView { reference: Text, unit: Unit, action: ActionName, into: Unit? }
data StayView { container: Unit, from: Moment, until: Moment }

type Ending = delivered | loose | container_emptied | container_reused | in_container

pub data Timeline is Json {
  last_seen: Step,
  trail_ended: Step,
  ending: Ending,
  steps: List<Step>,
  containers: List<StayView>,
}

pub fn timeline_of(journey: Journey) -> Timeline {
  var steps = List<Step>()
  for i, leg in journey.legs {
    steps.push(step(leg.sighting))
    for inference in leg.assumed {
      steps.push(assumed_step(inference, outweighed: i < journey.legs.size - 1))
    }
  }

  Timeline {
    last_seen: step(journey.last_leg().sighting),
    trail_ended: steps.last() else panic("a journey has a sighting"),
    ending: ending_of(journey.last_leg()),
    steps,
    containers: journey.stays().map(view_of_stay),
  }
}

// The depot has to be on the trail.
pub fn last_step_at(journey: Journey, depot: Str) -> Step {
  if journey.last_leg().assumed.last_where(it => it.scan.depot == depot) is some(inference) {
    return assumed_step(inference, outweighed: false)
  }

  leg = journey.legs.last_where(it => it.sighting.depot == depot) else panic("it's on the trail")
  step(leg.sighting)
}

fn assumed_step(inference: Inference, outweighed: Bool) -> Step {
  Step { ..step(inference.scan), evidence: :assumed, via: inference.container, outweighed }
}

fn step(scan: Scan) -> Step {
  (action, into): (ActionName, Unit?) = match scan.action {
    :seen => (:seen, none)
    :loaded(container) => (:loaded, container)
    :emptied => (:emptied, none)
    :delivered => (:delivered, none)
  }

  view = ScanView { reference: scan.reference, unit: scan.unit, action, into }
  Step {
    evidence: :direct,
    depot: scan.depot,
    at: scan.at,
    scan: view,
    via: none,
    outweighed: none,
  }
}

fn view_of_stay(stay: Stay) -> StayView {
  StayView { container: stay.container, from: stay.from, until: stay.until }
}

fn ending_of(leg: Leg) -> Ending {
  if leg.sighting.action is :delivered { return :delivered }
  if leg.ends_by_reuse { return :container_reused }
  innermost = leg.stays.first() else return :loose
  if innermost.ends_by_emptying { :container_emptied } else { :in_container }
}
