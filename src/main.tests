// These tests run the real server on a simulated network, disk and clock.
import server/scenarios { TestClient, anonymous, as_user, kill, start }

fn with_server(scene: fn()) {
  scenarios.run(main, settings: ["ADMIN_NAME=root", "ADMIN_PASSWORD=root password"], scene)
}

fn log_in(name: Str) -> TestClient {
  as_user(name)
    .with_login(anonymous().post("/login", "name={name}&password={name}+password", :form))
}

test "the admin adds each depot once, and it survives a crash" with scenarios {
  with_server(() => {
    (admin, leeds) = (log_in("root"), `{"code":"LDS","name":"Leeds"}`)
    expect anonymous().post("/depots", leeds).status() == 401
    expect admin.post("/depots", `{"code":"L S","name":"Leeds"}`).status() == 400
    expect admin.post("/depots", leeds).status() == 201

    kill()
    start([])
    expect admin.post("/depots", leeds).text_at("error") == "taken"
  })
}
