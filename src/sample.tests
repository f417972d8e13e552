// Helpers that write scans in a few words.
import ./scan { Action, Scan, Unit }
import ./scan_log { ScanLog }

pub fn hour(n: Int) -> Moment { Moment.epoch() + 1h * n }

pub fn unit(text: Str) -> Unit { Unit.read(text) else panic("that isn't a unit") }

// Each line is an hour, a depot and what happened there, as in "3 A bag:B loaded cage:C".
pub fn log_of(lines: [Str]) -> ScanLog {
  var log = ScanLog()
  for i, line in lines {
    words = line.words().list()
    action: Action = match words[3] {
      "seen" => :seen
      "loaded" => :loaded(unit(words[4]))
      "emptied" => :emptied
      "delivered" => :delivered
      else => panic("that isn't an action")
    }

    at = hour(words[0].to_int() else panic("that isn't an hour"))
    scan = Scan { depot: words[1], reference: "s{i}", unit: unit(words[2]), action, at }
    expect log.record(scan) == :added
  }

  log
}
