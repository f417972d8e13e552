import server/scenarios
import ./scene { with_team }

with scenarios

test "a timeline keeps direct sightings apart from assumed movement" {
  with_team(team => {
    path = "/parcels/P1/journey"
    expect team.agent.get(path).status() == 404
    team.ship()
    expect team.a.get(path).status() == 403

    shipped = team.agent.get(path)
    expect shipped.text_at("last_seen.depot") == "A" and shipped.text_at("ending") == "in_container"
    expect shipped.text_at("last_seen.evidence") == "direct"
    expect shipped.text_at("last_seen.scan.into") == "bag:B1"
    expect shipped.text_at("trail_ended.depot") == "B"
    expect shipped.text_at("trail_ended.evidence") == "assumed"
    expect shipped.text_at("trail_ended.via") == "truck:T1"
    expect shipped.json_at("steps.2.outweighed") == "false"
    expect shipped.text_at("containers.1.container") == "truck:T1"

    team.send(["4 B bag:B1 emptied"])
    expect team.agent.get(path).text_at("ending") == "container_emptied"

    // It never left A.
    team.send(["5 A parcel:P1 seen"])
    left_behind = team.agent.get(path)
    expect left_behind.json_at("trail_ended") == left_behind.json_at("last_seen")
    expect left_behind.text_at("trail_ended.depot") == "A"
      and left_behind.text_at("ending") == "loose"
    expect left_behind.json_at("steps.2.outweighed") == "true"

    team.send(["6 C parcel:P1 delivered"])
    expect team.agent.get(path).text_at("ending") == "delivered"
  })
}
