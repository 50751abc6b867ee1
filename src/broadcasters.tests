import server/scenarios { anonymous }
import ./scenes { log_in, with_server }

test "only a manager can add a broadcaster" with scenarios {
  with_server(() => {
    body = `{"name":"Channel 9"}`
    expect anonymous().post("/broadcasters", body).status() == 401

    admin = log_in("admin")
    expect admin.post("/broadcasters", `{"name":" "}`).status() == 400
    expect admin.post("/broadcasters", body).text_at("name") == "Channel 9"
  })
}
