import server/saved_state
import ./sample { scan_of }
import ./state { State }

// Only this module can edit a ScanLog's rows, so this rule is broken here and not in state.tests.
fn broken_rule(make_edit: fn(edit ScanLog)) -> Text? {
  var before = State {}
  before.roles.put("clerk", :clerk("A"))
  _ = before.scans.record(scan_of("1 A parcel:P seen", "s1"))

  var after = copy before, tx = saved_state.fake_tx("clerk", Moment.epoch())
  make_edit(edit after.scans)
  saved_state.run_rules(before, after, edit tx)
  tx.broken_rule.map(it => "{it.text()}")
}

test "a scan is never changed or removed, even by its own depot" {
  expect broken_rule(log => _ = log.record(scan_of("2 A parcel:P seen", "s2"))) is none

  kept: Text? = "a scan is never changed or removed"
  other = scan_of(each("2 A parcel:P seen", "1 A parcel:Q seen", "1 A parcel:P delivered"), "s1")
  expect broken_rule(log => log.rows.put(("A", "s1"), other)) == kept
  expect broken_rule(log => log.rows.remove(("A", "s1"))) == kept
  expect broken_rule(log => log.rows.clear()) == kept
  expect broken_rule(log => log = ScanLog()) == kept
}
