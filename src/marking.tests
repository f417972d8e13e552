import random
import server/saved_state
import ./casework { case_of, journey_of, notice_scans, record_finding, retrace }
import ./investigation { Case }
import ./names { Code }
import ./sample {
  Span, hour, log_of, random_bagful, random_reuse, random_scan, random_unpacking, scan_of, unit,
}

// Each parcel's label is its case's id.
fn state_with_cases(lines: [Text], parcels: [Code], now: Moment) -> State {
  var state = State { scans: log_of(lines) }
  for parcel in parcels {
    traced = journey.trace(state.scans, unit("parcel:{parcel}")) else panic("it was scanned")
    state.cases.insert(parcel, Case(parcel, "A box", now, traced.leads()))
    state.journeys.insert(parcel, traced)
  }

  state
}

// Opens a case on the first scans, and traces it again only when a batch of late ones marks it.
fn check_late_scans(first: [Text], edit rng: random.Rng, draw: fn(edit random.Rng) -> Text) {
  var tx = saved_state.fake_tx("", hour(9_999))
  var state = state_with_cases(first, ["P"], tx.now)

  for batch in 0..12 {
    scans = List.filled_by(1 + rng.below(3), i => scan_of(draw(edit rng), "late-{batch}-{i}"))
    for late in scans { expect state.scans.record(late) == :added }
    notice_scans(edit state, edit tx, scans)
    if state.stale.has("P") { retrace(edit state, edit tx, "P") }

    traced = journey.trace(state.scans, unit("parcel:P")) else panic("it was scanned")
    expect journey_of(state, "P") == traced
    searching = case_of(state, "P").parties.filter(it => it.search is :open).map(it => it.depot)
    expect searching.sorted() == Set.of(traced.leads().map(it => it.depot)).keys().sorted()
  }
}

test "a case that isn't marked stale has missed no scan" (seed: u32) {
  var rng = random.new(seed)
  span = each(Span.all)
  check_late_scans(
    ["0 D0 parcel:P loaded bag:B", "1 D0 bag:B loaded cage:C", "2 D0 cage:C loaded truck:T"],
    edit rng,
    source => random_scan(edit source, span),
  )
}

test "a case that isn't marked stale has missed no scan of what held its bag earlier" (seed: u32) {
  var rng = random.new(seed)
  span = each(Span.all)
  hours = span.hours()
  for unloaded in hours[2..] {
    first: List<Text> = [
      "0 D0 bag:B loaded cage:C",
      "1 D0 cage:C loaded truck:T",
      "{unloaded} D0 cage:C seen",
      "{hours[rng.below(hours.size)]} D0 parcel:P loaded bag:B",
    ]

    check_late_scans(first, edit rng, source => random_reuse(edit source, span))
  }
}

test "a case that isn't marked stale has missed no scan that bears on its companions" (seed: u32) {
  var rng = random.new(seed)
  span = each(Span.all)
  for _ in 0..5 {
    first = random_bagful(edit rng)
    check_late_scans(first, edit rng, source => random_unpacking(edit source, span))
  }
}

test "a parcel's next scan after its bag marks the bag's cases, and its later ones don't" {
  var tx = saved_state.fake_tx("", hour(99))
  lines: List<Text> = [
    "0 A parcel:P loaded bag:B",
    "0 A parcel:Q loaded bag:B",
    "5 D parcel:Q seen",
  ]
  tie: List<Text> = each([], ["0 G parcel:Q seen"])  // The load still counts as the later one.
  var state = state_with_cases(lines + tie, ["P"], tx.now)
  at = each(4, 6)
  late = scan_of("{at} E parcel:Q seen", "late")
  expect state.scans.record(late) == :added
  notice_scans(edit state, edit tx, [late])
  expect state.stale.has("P") == (at == 4)
}

test "a finding marks just the cases in which its parcel is a companion" {
  var tx = saved_state.fake_tx("", hour(99))
  lines: List<Text> = [
    "0 A parcel:Found loaded bag:B",
    "0 G parcel:Elsewhere loaded bag:B",
    "11 A parcel:Near loaded bag:B",
    "12 A parcel:Late loaded bag:B",
  ]

  var state = state_with_cases(lines, ["Found", "Elsewhere", "Near", "Late"], tx.now)
  _ = state.cases.update("Found", it => it.answer_found("A"))
  record_finding(edit state, edit tx, "Found", "A")
  expect state.stale.all().keys() == ["Near"]
}
