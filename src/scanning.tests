import tasks
import server/scenarios { kill, start }
import ./scene { hire, open_depot, scan_json, send, signed_in, with_server }

with scenarios

test "a scan that's sent again is saved once, and can't be rewritten" {
  with_server(() => {
    admin = signed_in("root")
    (a, b) = (open_depot(admin, "A"), open_depot(admin, "B"))
    seen = scan_json("s1", "parcel:P1 seen", -1h)
    expect send(a, [seen, seen]).body == `{"added":1,"repeated":1}`

    kill()
    start([])
    expect send(a, [seen]).int_at("repeated") == 1
    expect send(a, [scan_json("s1", "parcel:P2 seen", -1h)]).status() == 409
    expect send(b, [seen]).int_at("added") == 1  // Each depot has its own references.
    expect send(hire(admin, "sue", "supervisor"), [seen]).status() == 403
    expect send(admin, [seen]).status() == 403
  })
}

test "one impossible scan refuses its whole batch" {
  with_server(() => {
    a = open_depot(signed_in("root"), "A")
    good = scan_json("good", "parcel:P1 loaded truck:T1", 4m)
    impossible = [
      "cage:C1 loaded bag:B1",
      "bag:B1 loaded bag:B2",
      "bag:B1 loaded",
      "bag:B1 seen cage:C1",
      "parcel:P1 emptied",
      "bag:B1 delivered",
      "van:V1 seen",
    ]

    for words in impossible {
      expect send(a, [good, scan_json("bad", words, 0s)]).status() == 400
    }

    expect send(a, [good, scan_json("bad", "parcel:P1 seen", 6m)]).contains("scans[1]")
    expect send(a, []).status() == 400
    expect send(a, [good]).int_at("added") == 1
  })
}

test "whatever fails, an acknowledged scan is kept" {
  with_server(() => {
    a = open_depot(signed_in("root"), "A")
    scans = List.filled_by(3, i => scan_json("s{i}", "parcel:P{i} seen", -1h))
    replies = simulate(() => tasks.map_index(3, i => send(a, [scans[i]])))
    for i, reply in replies {
      again = send(a, [scans[i]])
      expect again.status() == 200
      if reply.end is :status(200) { expect again.int_at("repeated") == 1 }
    }
  })
}
