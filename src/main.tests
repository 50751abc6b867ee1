// These tests run the real server on a simulated network, disk and clock.
import server/scenarios { TestClient, anonymous, as_user }

fn with_server(scene: fn()) {
  scenarios.run(main, settings: ["ADMIN_NAME=admin", "ADMIN_PASSWORD=admin password"], scene)
}

fn log_in(name: Str) -> TestClient {
  as_user(name)
    .with_login(anonymous().post("/login", "name={name}&password={name}+password", :form))
}

test "only a manager can add a broadcaster" with scenarios {
  with_server(() => {
    body = `{"name":"Channel 9"}`
    expect anonymous().post("/broadcasters", body).status() == 401

    admin = log_in("admin")
    expect admin.post("/broadcasters", `{"name":" "}`).status() == 400
    expect admin.post("/broadcasters", body).text_at("name") == "Channel 9"
  })
}
