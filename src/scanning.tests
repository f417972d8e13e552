import tasks
import server/scenarios { kill, start }
import ./scene { SentScan, post_scans, signed_in, with_team }

with scenarios

test "a scan that's sent again is saved once, and can't be rewritten" {
  with_team(team => {
    seen = team.prepare("0 A parcel:P1 seen")
    expect post_scans(team.a, [seen, seen]).body == `{"added":1,"repeated":1}`

    kill()
    start([])
    expect post_scans(team.a, [seen]).int_at("repeated") == 1
    expect post_scans(team.a, [SentScan { ..seen, unit: "parcel:P2" }]).status() == 409
    expect post_scans(team.b, [seen]).int_at("added") == 1  // Each depot has its own references.
    expect post_scans(team.supervisor, [seen]).status() == 403
    expect post_scans(signed_in("root"), [seen]).status() == 403
  })
}

test "one impossible scan refuses its whole batch" {
  with_team(team => {
    load = team.prepare("0 A bag:B1 loaded cage:C1")
    seen = team.prepare("0 A bag:B1 seen")
    good = SentScan { ..team.prepare("0 A parcel:P1 loaded truck:T1"), at: Clock.now() + 4m }
    impossible = [
      SentScan { ..load, unit: "cage:C1", into: "bag:B1" },
      SentScan { ..load, into: "bag:B2" },
      SentScan { ..load, into: none },
      SentScan { ..seen, into: "cage:C1" },
      SentScan { ..seen, unit: "parcel:P1", action: "emptied" },
      SentScan { ..seen, action: "delivered" },
      SentScan { ..seen, unit: "van:V1" },
    ]

    for bad in impossible { expect post_scans(team.a, [good, bad]).status() == 400 }

    too_far_ahead = SentScan { ..seen, at: Clock.now() + 6m }
    expect post_scans(team.a, [good, too_far_ahead]).contains("scans[1]")
    expect post_scans(team.a, []).status() == 400
    expect post_scans(team.a, [good]).int_at("added") == 1
  })
}

test "whatever fails, an acknowledged scan is kept" {
  with_team(team => {
    scans = List.filled_by(3, i => team.prepare("0 A parcel:P{i} seen"))
    replies = simulate(() => tasks.map_index(3, i => post_scans(team.a, [scans[i]])))
    for i, reply in replies {
      again = post_scans(team.a, [scans[i]])
      expect again.status() == 200
      if reply.end is :status(200) { expect again.int_at("repeated") == 1 }
    }
  })
}
