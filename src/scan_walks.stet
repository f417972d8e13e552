// The reads of the indexes. Their shape is for the prover, which barely manages them. So each is
// apart from its callers, reads one index, and takes its key's own parts: a name, and times in
// microseconds. Some of the proofs fail with Moments. A range includes `from`, and not `before`.
part of scan_log

fn ScanLog.walk_scans(self, name: Text, from: Int, before: Int) -> List<Scan> {
  claim every scan in result {
    name_of(scan.unit) == name and from <= scan.at.micros() < before
  }

  claim every scan in result { @has(scan) }
  claim every key: (Text, Text) {
    if @rows.row(key) is some(scan)
        and name_of(scan.unit) == name
        and from <= scan.at.micros() < before {
      result.has(scan)
    }
  }

  @rows.all_by(it => it.of_unit).from((name, from)).before((name, before)).values()
}

fn ScanLog.walk_loads(self, name: Text, from: Int, before: Int) -> List<Scan> {
  claim every scan in result {
    name_of(scan.unit) == name and from <= scan.at.micros() < before
  }

  claim every scan in result { @has(scan) }
  claim every key: (Text, Text) {
    if @rows.row(key) is some(scan)
        and scan.action is :loaded(_)
        and scan.unit.kind is not :parcel
        and name_of(scan.unit) == name
        and from <= scan.at.micros() < before {
      result.has(scan)
    }
  }

  @rows.all_by(it => it.loaded).from((name, from)).before((name, before)).values()
}

fn ScanLog.walk_fillings(self, name: Text, from: Int, before: Int) -> List<Scan> {
  claim every scan in result {
    scan.action is :loaded(into) and name_of(into) == name and from <= scan.at.micros() < before
  }

  claim every scan in result { @has(scan) }
  claim every key: (Text, Text) {
    if @rows.row(key) is some(scan)
        and scan.action is :loaded(into)
        and name_of(into) == name
        and from <= scan.at.micros() < before {
      result.has(scan)
    }
  }

  @rows.all_by(it => it.filled).from((name, from)).before((name, before)).values()
}

fn ScanLog.walk_fillings_by(self, name: Text, from: Int, before: Int) -> List<Scan> {
  claim every key: (Text, Text) {
    if @rows.row(key) is some(scan)
        and scan.action is :loaded(into)
        and name_with_depot(into, scan.depot) == name
        and from <= scan.at.micros() < before {
      result.has(scan)
    }
  }

  @rows.all_by(it => it.filled_at).from((name, from)).before((name, before)).values()
}

// Each of the rest returns at most one scan. It's another name's if this one has none in range.

fn ScanLog.seek_latest_scan(self, name: Text, before: Int) -> List<Scan> {
  claim if result.size > 0 and name_of(result[0].unit) == name { result[0].at.micros() < before }
  claim every key: (Text, Text) {
    if @rows.row(key) is some(scan) and name_of(scan.unit) == name and scan.at.micros() < before {
      result.size > 0 and scan.at <= result[0].at and name_of(result[0].unit) == name
    }
  }

  claim every scan in result { @has(scan) }

  @rows.all_by(it => it.of_unit).before((name, before)).reversed().limit(1).values()
}

fn ScanLog.seek_scan(self, name: Text, from: Int) -> List<Scan> {
  claim every scan in result {
    @has(scan) and if name_of(scan.unit) == name { from <= scan.at.micros() }
  }

  claim every key: (Text, Text) {
    if @rows.row(key) is some(scan) and name_of(scan.unit) == name and from <= scan.at.micros() {
      result.size > 0 and result[0].at <= scan.at and name_of(result[0].unit) == name
    }
  }

  @rows.all_by(it => it.of_unit).from((name, from)).limit(1).values()
}

fn ScanLog.seek_emptying(self, name: Text, from: Int) -> List<Scan> {
  claim every scan in result {
    @has(scan)
      and scan.action is :emptied
      and if scan.action is :emptied and name_of(scan.unit) == name { from <= scan.at.micros() }
  }

  claim every key: (Text, Text) {
    if @rows.row(key) is some(scan)
        and scan.action is :emptied
        and name_of(scan.unit) == name
        and from <= scan.at.micros() {
      result.size > 0
        and result[0].at <= scan.at
        and result[0].action is :emptied
        and name_of(result[0].unit) == name
    }
  }

  @rows.all_by(it => it.emptied).from((name, from)).limit(1).values()
}

fn ScanLog.seek_load(self, name: Text, from: Int) -> List<Scan> {
  claim every scan in result {
    if name_of(scan.unit) == name { from <= scan.at.micros() }
  }

  claim every key: (Text, Text) {
    if @rows.row(key) is some(scan)
        and scan.action is :loaded(_)
        and scan.unit.kind is not :parcel
        and name_of(scan.unit) == name
        and from <= scan.at.micros() {
      result.size > 0 and result[0].at <= scan.at and name_of(result[0].unit) == name
    }
  }

  @rows.all_by(it => it.loaded).from((name, from)).limit(1).values()
}

fn ScanLog.seek_filling(self, name: Text, from: Int) -> List<Scan> {
  claim every scan in result {
    @has(scan)
      and if scan.action is :loaded(into) and name_of(into) == name { from <= scan.at.micros() }
  }

  claim every key: (Text, Text) {
    if @rows.row(key) is some(scan)
        and scan.action is :loaded(into)
        and name_of(into) == name
        and from <= scan.at.micros() {
      result.size > 0
        and result[0].at <= scan.at
        and result[0].action is :loaded(first)
        and name_of(first) == name
    }
  }

  @rows.all_by(it => it.filled).from((name, from)).limit(1).values()
}

fn ScanLog.seek_scan_by(self, name: Text, from: Int) -> List<Scan> {
  claim every scan in result {
    @has(scan)
      and if scan.unit.kind is not :parcel and name_with_depot(scan.unit, scan.depot) == name {
        from <= scan.at.micros()
      }
  }

  claim every key: (Text, Text) {
    if @rows.row(key) is some(scan)
        and scan.unit.kind is not :parcel
        and name_with_depot(scan.unit, scan.depot) == name
        and from <= scan.at.micros() {
      result.size > 0
        and result[0].at <= scan.at
        and result[0].unit.kind is not :parcel
        and name_with_depot(result[0].unit, result[0].depot) == name
    }
  }

  @rows.all_by(it => it.scanned_at).from((name, from)).limit(1).values()
}

fn ScanLog.seek_filling_by(self, name: Text, from: Int) -> List<Scan> {
  claim every scan in result {
    @has(scan)
      and if scan.action is :loaded(into) and name_with_depot(into, scan.depot) == name {
        from <= scan.at.micros()
      }
  }

  claim every key: (Text, Text) {
    if @rows.row(key) is some(scan)
        and scan.action is :loaded(into)
        and name_with_depot(into, scan.depot) == name
        and from <= scan.at.micros() {
      result.size > 0
        and result[0].at <= scan.at
        and result[0].action is :loaded(first)
        and name_with_depot(first, result[0].depot) == name
    }
  }

  @rows.all_by(it => it.filled_at).from((name, from)).limit(1).values()
}

fn ScanLog.seek_latest_scan_by(self, name: Text, before: Int) -> List<Scan> {
  claim every scan in result {
    if scan.unit.kind is not :parcel and name_with_depot(scan.unit, scan.depot) == name {
      scan.at.micros() < before
    }
  }

  claim every key: (Text, Text) {
    if @rows.row(key) is some(scan)
        and scan.unit.kind is not :parcel
        and name_with_depot(scan.unit, scan.depot) == name
        and scan.at.micros() < before {
      result.size > 0
        and scan.at <= result[0].at
        and result[0].unit.kind is not :parcel
        and name_with_depot(result[0].unit, result[0].depot) == name
    }
  }

  @rows.all_by(it => it.scanned_at).before((name, before)).reversed().limit(1).values()
}

fn ScanLog.seek_latest_filling_by(self, name: Text, before: Int) -> List<Scan> {
  claim every scan in result {
    if scan.action is :loaded(into) and name_with_depot(into, scan.depot) == name {
      scan.at.micros() < before
    }
  }

  claim every key: (Text, Text) {
    if @rows.row(key) is some(scan)
        and scan.action is :loaded(into)
        and name_with_depot(into, scan.depot) == name
        and scan.at.micros() < before {
      result.size > 0
        and scan.at <= result[0].at
        and result[0].action is :loaded(last)
        and name_with_depot(last, result[0].depot) == name
    }
  }

  @rows.all_by(it => it.filled_at).before((name, before)).reversed().limit(1).values()
}

fn ScanLog.seek_scanning_depot(self, name: Text, previous: Text?) -> List<Scan> {
  claim every key: (Text, Text) {
    if @rows.row(key) is some(scan)
        and scan.unit.kind is not :parcel
        and name_of(scan.unit) == name
        and comes_after(previous, scan.depot) {
      result.size > 0
        and result[0].depot <= scan.depot
        and result[0].unit.kind is not :parcel
        and name_of(result[0].unit) == name
    }
  }

  match previous {
    some(depot) => @rows.all_by(it => it.scanned_by).after((name, depot)).limit(1).values()
    none => @rows.all_by(it => it.scanned_by).under(name).limit(1).values()
  }
}

fn ScanLog.seek_filling_depot(self, name: Text, previous: Text?) -> List<Scan> {
  claim every key: (Text, Text) {
    if @rows.row(key) is some(scan)
        and scan.action is :loaded(into)
        and name_of(into) == name
        and comes_after(previous, scan.depot) {
      result.size > 0
        and result[0].depot <= scan.depot
        and result[0].action is :loaded(first)
        and name_of(first) == name
    }
  }

  match previous {
    some(depot) => @rows.all_by(it => it.filled_by).after((name, depot)).limit(1).values()
    none => @rows.all_by(it => it.filled_by).under(name).limit(1).values()
  }
}
