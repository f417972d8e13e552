import server/scenarios { anonymous, kill, start }
import ./scene { open_depot, signed_in, with_server }

with scenarios

test "the admin adds each depot once, and it survives a crash" {
  with_server(() => {
    (admin, leeds) = (signed_in("root"), `{"code":"LDS","name":"Leeds"}`)
    expect anonymous().post("/depots", leeds).status() == 401
    expect open_depot(admin, "A").post("/depots", leeds).status() == 403
    expect admin.post("/depots", `{"code":"L S","name":"Leeds"}`).status() == 400
    expect admin.post("/depots", leeds).status() == 201

    kill()
    start([])
    expect admin.post("/depots", leeds).text_at("error") == "taken"
    first = admin.get("/depots?limit=1")
    expect first.int_at("items.size") == 1 and first.text_at("items.0.code") == "A"
    expect admin.get("/depots?from={first.text_at("next")}").text_at("items.0.name") == "Leeds"
  })
}
