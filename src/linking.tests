import random
import ./sample { Span, log_of, random_scan, unit }

test "the shared containers are those found by comparing every pair of stays" (seed: u32) {
  var rng = random.new(seed)
  span = each(Span.all)
  lines: List<Text> = List.filled_by(40, _ => random_scan(edit rng, span))
  log = log_of(lines.map(line => line[..]))
  own = journey.trace(log, unit("parcel:P"))?.stays() else []
  others = journey.trace(log, unit("parcel:Q"))?.stays() else []
  shared = others.filter(a => own.any(b => {
    a.container == b.container and a.from < b.until and b.from < a.until
  }))

  expect Set.of(shared_containers(by_container(own), others))
    == Set.of(shared.map(it => "{it.container}"))
}
