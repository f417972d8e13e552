import random
import ./sample { hour, log_of, random_scan, unit }

test "whatever was asked before, the first scan is found as by reading them all" (seed: u32) {
  var rng = random.new(seed)
  lines: List<Text> = List.filled_by(60, _ => random_scan(edit rng, :half_a_day))
  log = log_of(lines)
  var absences = Absences()
  for _ in 0..20 {
    (container, how) = (unit(["cage:C", "truck:T"][rng.below(2)]), Showing.all[rng.below(2)])
    (home, after, before) = ("D{rng.below(3)}", hour(rng.below(8)), hour(4 + rng.below(9)))
    shown = log.rows.all().values().filter(it => match how {
      :scanned => it.unit == container
      :filled => it.action == :loaded(container)
    })

    expect absences.first_anywhere(log, container, how, after, before)
      == shown.filter(it => after < it.at < before).map(it => it.at).min()
    expect absences.first_elsewhere(log, container, how, home, after, before)
      == shown.filter(it => it.depot != home and after < it.at < before).map(it => it.at).min()
  }
}
