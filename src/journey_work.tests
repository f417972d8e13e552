// Measures how the work of a trace grows with the scans.
import sim
import ./journey { Journey, batch_size, trace }
import ./sample { containers, hour, log_of, packings, scan_dated, unit }
import ./scan_log { ScanLog }

// Each scan that's read is allocated, so bytes stand for work, and don't vary with the machine.
fn journey_and_work(lines: [Text]) -> (Journey, Int) {
  log = log_of(lines)
  var traced: Journey? = none
  work = sim.bytes_allocated(() => traced = trace(log, unit("parcel:P")))
  (traced else panic("the parcel was scanned"), work)
}

fn work_to_trace(lines: [Text]) -> Int { journey_and_work(lines).1 }

fn repacked(repacking: Str, other: Str, is_tied: Bool, count: Int) -> List<Text> {
  var lines = packings.map(packing => "0 A {packing}")
  for n in 0..count {
    lines.push("{if is_tied { 0 } else { 2 * n + 1 }} {other}")
    lines.push("{2 * n + 2} A {repacking}")
  }

  lines
}

fn each_other_scan() -> Text {
  others =
    packings + containers.flat_map(it => ["{it} seen", "{it} emptied", "parcel:Q loaded {it}"])
  "{each("A", "B")} {each(others)}"
}

test "whatever is scanned again and again, a trace's work only grows in proportion" {
  (repacking, other, is_tied) = (each(packings), each_other_scan(), each(false, true))
  expect work_to_trace(repacked(repacking, other, is_tied, 512))
    < 10 * work_to_trace(repacked(repacking, other, is_tied, 64))
}

// Each bag is packed in one cage, which is then scanned as often as there are bags, with or without
// trips in between. The parcel then goes through the bags, in one order or the other.
fn reused(move: Str, other: Str, is_reversed: Bool, count: Int) -> List<Text> {
  var lines: List<Text> = ["0 A cage:C loaded truck:T"]
  for n in 0..count {
    lines.push("{3 * n + 1} A bag:B{n} loaded cage:C")
    lines.push("{3 * n + 2} A {move}")
    lines.push("{3 * n + 3} {other}")
    lines.push(
      "{3 * count + 1 + n} A parcel:P loaded bag:B{if is_reversed { count - 1 - n } else { n }}"
    )
  }

  lines
}

fn each_reuse() -> (Text, Text, Bool) {
  move = each("cage:C seen", "cage:C loaded truck:T", "parcel:Q loaded cage:C")
  (move, "{each("A", "B")} truck:T {each("seen", "emptied")}", each(false, true))
}

test "a trace doesn't read a cage's past again for each of its bags" {
  (move, other, is_reversed) = each_reuse()
  expect work_to_trace(reused(move, other, is_reversed, 512))
    < 10 * work_to_trace(reused(move, other, is_reversed, 64))
}

// Each container is filled and emptied 30 times long before the journey, and as often long after.
fn other_uses(depots: Int) -> List<Text> {
  var lines = List<Text>()
  for n in 0..30 {
    for at in [-2_000 + 2 * n, 4_000 + 2 * n] {
      for container in containers {
        lines.push("{at} D{n % depots} parcel:R{n} loaded {container}")
        lines.push("{at + 1} D{n % depots} {container} emptied")
      }
    }
  }

  lines
}

// `scans` makes a journey with that many repeats. What the depots add to a short one is all that
// they may add to a long one, give or take a twentieth of its work.
fn compare_with_one_user(scans: fn(Int) -> List<Text>) {
  (short, long) = (scans(2 * batch_size), scans(512))
  (one, many) = (journey_and_work(long + other_uses(1)), journey_and_work(long + other_uses(30)))
  expect many.0 == one.0

  added = work_to_trace(short + other_uses(30)) - work_to_trace(short + other_uses(1))
  expect many.1 - one.1 < added + one.1 / 20
}

test "depots that once used a container change no journey, and add nothing to each step's work" {
  (repacking, other) = (each(packings), each_other_scan())
  compare_with_one_user(count => repacked(repacking, other, false, count))
}

test "depots that once used a cage add nothing to each step's work, as a trace goes over its past" {
  (move, other, is_reversed) = each_reuse()
  compare_with_one_user(count => reused(move, other, is_reversed, count))
}

// The parcel joins a bag that's already packed, so the trace has to look for trips too. A reader
// then sees a container that many times an hour, and something else is scanned in the middle.
fn work_to_trace_parked(reading: Str, other: Str, count: Int) -> Int {
  lines: List<Text> = ["0 A {packings[1]}", "0 A {packings[2]}", "2 A {packings[0]}", "3 {other}"]
  var log = log_of(lines)
  for n in 0..3 * count {
    _ = log.record(scan_dated(hour(1) + 1h * n / count, reading, "r{n}"))
  }

  sim.bytes_allocated(() => expect trace(log, unit("parcel:P")) is not none)
}

test "a parked container is no more work to trace, however often it's seen" {
  (reading, other) = ("{each("A", "B")} {each(containers)} seen", each_other_scan())
  expect work_to_trace_parked(reading, other, 400)
    < work_to_trace_parked(reading, other, 100) * 5 / 4
}

// The parcel is loaded as often as it has companions, all within an hour. Some of those turn up
// after each load, and the rest stay inside.
fn work_to_trace_bagful(count: Int) -> Int {
  var lines: List<Text> = List.filled_by(3 * count, n => "A parcel:Q{n} loaded bag:B")
  for n in 0..count {
    lines.append([
      "A parcel:P loaded bag:B",
      "D parcel:Q{2 * n} seen",
      "D parcel:Q{2 * n + 1} seen",
    ])
  }

  var log = ScanLog()
  for i, line in lines { _ = log.record(scan_dated(hour(0) + 1s * i, line, "s{i}")) }

  sim.bytes_allocated(() => expect trace(log, unit("parcel:P")) is not none)
}

test "a trace doesn't read a whole bag again for each load into it" {
  expect work_to_trace_bagful(512) < 10 * work_to_trace_bagful(64)
}
