import random
import server/saved_state
import ./sample { hour, log_of, random_scan, scan_of, unit }
import ./state { State }

// Only this module can edit a ScanLog's rows, so this rule is broken here and not in state.tests.
fn broken_rule(make_edit: fn(edit ScanLog)) -> Text? {
  var before = State {}
  before.roles.put("clerk", :clerk("A"))
  _ = before.scans.record(scan_of("1 A parcel:P seen", "s1"))

  var after = copy before, tx = saved_state.fake_tx("clerk", Moment.epoch())
  make_edit(edit after.scans)
  saved_state.run_rules(before, after, edit tx)
  tx.broken_rule.map(it => "{it.text()}")
}

test "a scan is never changed or removed, even by its own depot" {
  expect broken_rule(log => _ = log.record(scan_of("2 A parcel:P seen", "s2"))) is none

  kept: Text? = "a scan is never changed or removed"
  other = scan_of(each("2 A parcel:P seen", "1 A parcel:Q seen", "1 A parcel:P delivered"), "s1")
  expect broken_rule(log => log.rows.put(("A", "s1"), other)) == kept
  expect broken_rule(log => log.rows.remove(("A", "s1"))) == kept
  expect broken_rule(log => log.rows.clear()) == kept
  expect broken_rule(log => log = ScanLog()) == kept
}

test "the first scan of each sort is the one that's found by reading them all" (seed: u32) {
  var rng = random.new(seed)
  lines: List<Text> = List.filled_by(60, _ => random_scan(edit rng, :half_a_day))
  log = log_of(lines)
  (cage, after, before) = (unit("cage:C"), hour(rng.below(8)), hour(4 + rng.below(9)))
  between = log.rows.all().values().filter(it => after < it.at < before)
  expect log.nth_scan(cage, 3, after, before)
    == between.filter(it => it.unit == cage).map(it => it.at).sorted().get(2)

  loads = between.filter(it => it.unit == cage and it.action is :loaded(_)).sorted_by(it => it.at)
  expect log.loads_between(cage, after, before) == loads
  expect log.first_load(cage, after, before) == loads.first()?.at

  emptyings = between.filter(it => it.unit == cage and it.action is :emptied)
  expect log.first_emptying(cage, after, before) == emptyings.map(it => it.at).min()

  fillings = between.filter(it => it.action == :loaded(cage)).sorted_by(it => it.at)
  expect log.fillings_between(cage, after, before) == fillings
  expect log.fillings_by(cage, "D1", after, before) == fillings.filter(it => it.depot == "D1")

  for how in Showing.all {
    shown = between.filter(it => match how {
      :scanned => it.unit == cage
      :filled => it.action == :loaded(cage)
    })

    expect log.first_showing(cage, how, after, before) == shown.map(it => it.at).min()
    expect log.first_showing_by(cage, how, "D1", after, before)
      == shown.filter(it => it.depot == "D1").map(it => it.at).min()
  }
}

test "what follows a load is the next of all its unit's scans" (seed: u32) {
  var rng = random.new(seed)
  lines: List<Text> = List.filled_by(60, _ => random_scan(edit rng, :half_a_day))
  log = log_of(lines)
  scans = log.scans_of(unit("parcel:P"))
  for load in scans {
    if load.action is not :loaded(_) { continue }
    expect log.last_load_at(load.unit, load.at) == scans.last_where(it => it.at == load.at)
    expect log.next_scan(load.unit, load.at) == scans.first_where(it => it.at > load.at)
  }
}

test "a container is emptied elsewhere if any other depot empties it at that instant" {
  other = each("A", "B", "C")
  log = log_of([
    "1 B cage:C emptied",
    "1 {other} cage:C emptied",
    "1 D cage:C seen",
    "2 D cage:C emptied",
  ])
  expect log.is_emptied_elsewhere(unit("cage:C"), "B", hour(1)) == (other != "B")
}

test "the depots that have shown a container are listed once each, and no others" {
  log = log_of([
    "1 C cage:C seen",
    "2 A cage:C seen",
    "3 C cage:C emptied",
    "4 B bag:B loaded cage:C",
    "5 D cage:D seen",
  ])

  expect log.depots_showing(unit("cage:C"), :scanned) == ["A", "C"]
  expect log.depots_showing(unit("cage:C"), :filled) == ["B"]
  expect log.depots_showing(unit("cage:D"), :filled).is_empty()
}
