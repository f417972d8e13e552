// Each of these plays one scene with a secret and without it, and compares all that A's clerk is
// sent.
import server/scenarios { wait }
import server/two_worlds
import ./scene { Team, answer, approve, hire_team, override, plead, with_server, with_team }

with scenarios

// Five parcels share a truck. P2 and P4 are last seen at C, so A is no party to their cases.
fn ship_five(team: Team) {
  for n in 1..=5 { team.send(["0 A parcel:P{n} loaded truck:T1"]) }
  for n in [2, 4] { team.send(["4 C parcel:P{n} seen"]) }
}

fn pages_of(case: Str) -> List<Text> {
  lists: List<Text> = ["/cases?", "/cases?status=searching&", "/searches?", "{case}/links?"]
  lists.flat_map(list => List.filled_by(3, n => "{list}limit={n + 1}"))
}

test "a clerk can't tell that another depot has a case" {
  set_time_limit(5m)
  position = each(0..3)
  two_worlds.run(with_server, worlds => {
    team = hire_team()
    ship_five(team)

    // The hidden case is the oldest, between two that A sees, or the newest.
    var seen = List<Text>(), hidden = ""
    for n in 0..3 {
      if n == position {
        opened = worlds.secretly(owner: team.c, outsiders: [team.a], () => {
          team.agent.post("/cases", `{"parcel":"P2","description":"A red box"}`)
        })

        hidden = "/cases/{opened.text_at("id")}"
      }

      if n < 2 { seen.push(team.report("P{2 * n + 1}")) }
    }

    for reply in [
      team.a.get(hidden),
      answer(team.a, hidden, "found"),
      plead(team.a, hidden, "accept"),
    ] {
      expect reply.status() == 404
    }

    worlds.also_get(pages_of(seen[0]))
  })
}

test "a clerk can't tell what has become of another depot's case" {
  set_time_limit(5m)
  two_worlds.run(with_server, worlds => {
    team = hire_team()
    ship_five(team)
    cases = ["P1", "P2", "P3", "P4", "P5"].map(parcel => team.report(parcel))
    _ = worlds.secretly(owner: team.c, outsiders: [team.a], () => {
      _ = answer(team.c, cases[1], "found")
      _ = override(team.supervisor, cases[3])
      approve(team.supervisor, cases[3], "10")
    })

    for hidden in [cases[1], cases[3]] {
      expect answer(team.a, hidden, "found").status() == 404
      expect plead(team.a, hidden, "contest").status() == 404
    }

    worlds.also_get(pages_of(cases[0]))
  })
}

test "a parcel's second case doesn't name its first to a depot that wasn't in it" {
  with_team(team => {
    team.ship()
    first = team.report("P1")
    id = answer(team.b, first, "found").text_at("id")
    wait(1h)
    team.send_dated(Clock.now() - 1m, "C parcel:P1 seen")
    second = team.c.get(team.report("P1"))
    expect second.status() == 200 and not second.contains(id)
  })
}
