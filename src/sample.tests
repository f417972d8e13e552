// Helpers that write scans in a few words.
import random
import ./scan { Action, Scan, Unit }
import ./scan_log { ScanLog }

pub fn hour(n: Int) -> Moment { Moment.epoch() + 1h * n }

pub fn unit(text: Str) -> Unit { Unit.read(text) else panic("that isn't a unit") }

// `text` is a depot and what happened there, as in "A bag:B loaded cage:C".
pub fn scan_dated(at: Moment, text: Str, reference: Str) -> Scan {
  words = text.words().list()
  action: Action = match words[2] {
    "seen" => :seen
    "loaded" => :loaded(unit(words[3]))
    "emptied" => :emptied
    "delivered" => :delivered
    else => panic("that isn't an action")
  }

  Scan { depot: words[0], reference, unit: unit(words[1]), action, at }
}

// A line has an hour before that, as in "3.5 A bag:B loaded cage:C". `began` is hour 0.
pub fn scan_of(line: Str, reference: Str, began: Moment = Moment.epoch()) -> Scan {
  (first, rest) = line.cut(' ')
  hours = first.to_float() else panic("that isn't an hour")
  minutes = (hours * 60.0).to_int() else panic("that isn't an hour")
  scan_dated(began + 1m * minutes, rest else panic("that's just an hour"), reference)
}

pub fn log_of(lines: [Text], began: Moment = Moment.epoch()) -> ScanLog {
  var log = ScanLog()
  for i, line in lines { expect log.record(scan_of(line, "s{i}", began)) == :added }
  log
}

// These pack parcel P three deep, in `containers`.
pub const packings: List<Text> = [
  "parcel:P loaded bag:B",
  "bag:B loaded cage:C",
  "cage:C loaded truck:T",
]

pub const containers: List<Text> = ["bag:B", "cage:C", "truck:T"]

// The time that random scans are spread over.
pub type Span = half_a_day | two_days | two_months

// Those of the longer spans are often 12 hours or 30 days apart, or an hour more or less.
pub fn Span.hours(self) -> List<Int> {
  match self {
    :half_a_day => List.filled_by(12, n => n)
    :two_days => [0, 1, 2, 11, 12, 13, 14, 23, 24, 25, 36, 37]
    :two_months => [0, 1, 2, 360, 361, 719, 720, 721, 722, 1_080, 1_440, 1_441]
  }
}

// There are few hours and units, so that scans often tie and contradict each other.
pub fn random_scan(edit rng: random.Rng, span: Span) -> Text {
  events: List<Text> = [
    "parcel:P loaded bag:B",
    "parcel:P loaded bag:B",
    "parcel:P loaded truck:T",
    "parcel:P seen",
    "parcel:Q loaded bag:B",
    "parcel:Q loaded cage:C",
    "parcel:Q loaded truck:T",
    "bag:B loaded cage:C",
    "bag:B loaded cage:C",
    "bag:B loaded cage:D",
    "bag:B seen",
    "bag:B emptied",
    "cage:C loaded truck:T",
    "cage:D loaded truck:T",
    "cage:C seen",
    "cage:C emptied",
    "truck:T seen",
    "truck:T seen",
    "truck:T emptied",
  ]

  hours = span.hours()
  "{hours[rng.below(hours.size)]} D{rng.below(3)} {events[rng.below(events.size)]}"
}

// Depot D0 fills the same few bags and cages again and again, while its trucks come and go.
pub fn random_reuse(edit rng: random.Rng, span: Span) -> Text {
  bag = if rng.below(3) > 0 { "bag:B" } else { "bag:E" }
  cage = if rng.below(5) > 0 { "cage:C" } else { "cage:D" }
  truck = if rng.below(3) > 0 { "truck:T" } else { "truck:U" }
  home = if rng.below(12) > 0 { "D0" } else { "D1" }
  anywhere = "D{rng.below(3)}"
  event = match rng.below(20) {
    0..=2 => "{home} parcel:P loaded {bag}"
    3 | 4 => "{home} parcel:Q loaded {bag}"
    5..=7 => "{home} {bag} loaded {cage}"
    8 => "{home} {bag} loaded {truck}"
    9..=11 => "{home} {cage} loaded {truck}"
    12 => "{home} parcel:Q loaded {cage}"
    13 => "{home} {cage} seen"
    14 | 15 => "{anywhere} {truck} emptied"
    16 => "{anywhere} parcel:Q loaded {truck}"
    else => "{anywhere} {truck} seen"
  }

  hours = span.hours()
  "{hours[rng.below(hours.size)]} {event}"
}

// Depot D0 packs a few parcels in a bag, which is seldom scanned as they're taken out.
pub fn random_unpacking(edit rng: random.Rng, span: Span) -> Text {
  other = "parcel:Q{rng.below(5)}"
  bag = if rng.below(8) > 0 { "bag:B" } else { "bag:E" }
  holder = if rng.below(3) > 0 { "truck:T" } else { "cage:C" }
  home = if rng.below(8) > 0 { "D0" } else { "D1" }
  anywhere = "D{rng.below(3)}"
  event = match rng.below(24) {
    0 | 1 => "{home} parcel:P loaded {bag}"
    2..=7 => "{home} {other} loaded {bag}"
    8..=13 => "{anywhere} {other} seen"
    14 => "{anywhere} {other} delivered"
    15 => "{anywhere} {other} loaded {holder}"
    16 | 17 => "{anywhere} {bag} loaded {holder}"
    18 => "{anywhere} {bag} seen"
    19 => "{anywhere} {if rng.below(2) == 0 { bag } else { holder }} emptied"
    20 => "{home} cage:C loaded truck:T"
    else => "{anywhere} {holder} seen"
  }

  hours = span.hours()
  "{hours[rng.below(hours.size)]} {event}"
}

// Chance alone would seldom give the parcel several companions.
pub fn random_bagful(edit rng: random.Rng) -> List<Text> {
  others: List<Text> = List.filled_by(2 + rng.below(4), n => "parcel:Q{n} loaded bag:B")
  (others + ["parcel:P loaded bag:B", "bag:B loaded truck:T"]).map(it => "{rng.below(3)} D0 {it}")
}

// A reader sees one container every hour for up to three days, and sometimes twice.
pub fn random_parking(edit rng: random.Rng) -> List<Text> {
  words = "D{rng.below(2)} {containers[min(rng.below(5), 2)]} seen"
  from = rng.below(100)
  var lines = List<Text>()
  for at in from..from + rng.below(72) {
    for _ in 0..1 + rng.below(8) / 7 { lines.push("{at} {words}") }
  }

  lines
}
