// Every scan that the depots have sent.
import server/store
import ./scan { Scan }

pub type ScanLog {
  pub readonly rows: store.Table<(Text, Text), Scan> = store.Table(),  // by depot and reference
}

pub ScanLog is store.Tables

pub fn ScanLog.new() -> ScanLog { ScanLog {} }

pub type Recorded = added | repeated | clashed

// A scan that's sent again changes nothing, and nor does another under the same reference.
pub fn ScanLog.record(edit self, scan: Scan) -> Recorded {
  key = (scan.depot, scan.reference)
  if @rows.get(key) is some(earlier) {
    return if earlier == scan { :repeated } else { :clashed }
  }

  @rows.insert(key, scan)
  :added
}
