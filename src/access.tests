import server/scenarios
import ./scene { batch_of, signed_in, with_team }

with scenarios

test "each route refuses just the roles that it isn't for" {
  with_team(team => {
    team.ship()
    case = team.report("P1")
    (office, note) = ("agent supervisor", `{"note":"Because"}`)
    routes: List<(Text, Text, Text, Text)> = [
      ("POST", "/scans", batch_of([team.prepare("8 A bag:B9 seen")]), "clerk"),
      ("GET", "/parcels/P1/journey", "", office),
      ("GET", "/parcels/P1/companions", "", office),
      ("GET", "/parcels/P1/cases", "", office),
      ("POST", "/cases", `{"parcel":"P2","description":"A box"}`, office),
      ("GET", "/cases", "", "clerk {office}"),
      ("GET", case, "", "clerk {office}"),
      ("GET", "{case}/history", "", "clerk {office}"),
      ("GET", "{case}/links", "", "clerk {office}"),
      ("GET", "/searches", "", "clerk"),
      ("POST", "{case}/search", `{"result":"not_found"}`, "clerk"),
      ("POST", "{case}/responsibility", `{"answer":"accept"}`, "clerk"),
      ("POST", "{case}/loss", note, office),
      ("POST", "{case}/override", note, "supervisor"),
      ("POST", "{case}/rulings", `{"depot":"A","ruling":"upheld","note":"Because"}`, "supervisor"),
      ("POST", "{case}/compensation", `{"amount":1}`, "supervisor"),
    ]

    people = [
      ("clerk", team.a),
      ("agent", team.agent),
      ("supervisor", team.supervisor),
      ("admin", signed_in("root")),
    ]
    for (method, path, body, allowed) in routes {
      for (role, person) in people {
        status = person.call(method, path, body).status()
        expect if allowed.contains(role) { status is 200 | 201 | 409 } else { status == 403 }
      }
    }
  })
}
