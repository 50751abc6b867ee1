// Steps for the tests that run the real server, on a simulated network, disk and clock.
import json
import multipart
import server/scenarios { Reply, TestClient, anonymous, as_user }
import ./main

pub fn with_server(scene: fn()) {
  scenarios.run(main.main, settings: ["ADMIN_NAME=admin", "ADMIN_PASSWORD=admin password"], scene)
}

pub fn log_in(name: Str) -> TestClient {
  as_user(name)
    .with_login(anonymous().post("/login", "name={name}&password={name}+password", :form))
}

pub fn post_form(client: TestClient, path: Str, parts: [multipart.Part]) -> Reply {
  form = multipart.encode(parts) catch _ { panic("the parts make a form") }
  client.with_header("content-type", form.content_type).call_with_bytes("POST", path, form.body)
}

pub fn send_contract(
  client: TestClient,
  document: Str,
  terms: [Str],
  licensee: Str? = none,
) -> Reply {
  sheet = "title,territories,media,start,end,exclusive\n{terms.join("\n")}"
  var parts: List<multipart.Part> = [
    :file("contract", "signed.pdf", "application/pdf", document),
    :file("terms", "terms.csv", "text/csv", sheet),
  ]

  if licensee is some(id) { parts.push(:field("licensee", id)) }
  post_form(client, "/contracts", parts)
}

pub fn put_licensee(client: TestClient, contract: Str, licensee: Str) -> Reply {
  client.put("/contracts/{contract}/licensee", json.object().put("licensee", licensee).finish())
}

pub fn put_end(client: TestClient, contract: Str, line: Int, end: Str) -> Reply {
  client.put("/contracts/{contract}/grants/{line}/end", json.object().put("end", end).finish())
}

pub fn is_error(reply: Reply, status: Int, code: Str) -> Bool {
  reply.status() == status and reply.text_at("error") == code
}

// Returns each of a grant's moves as its two dates.
pub fn moves_in(reply: Reply, grant: Int = 0) -> List<Text> {
  if not reply.json_at("grants.{grant}").contains("end_history") { return [] }
  path = "grants.{grant}.end_history"
  List.filled_by(reply.int_at("{path}.size"), i => {
    "{reply.text_at("{path}.{i}.from")} {reply.text_at("{path}.{i}.to")}"
  })
}

// Returns the new broadcaster's id.
pub fn add_broadcaster(manager: TestClient, name: Str) -> Text {
  manager.post("/broadcasters", json.object().put("name", name).finish()).text_at("id")
}

// Returns a script that signs in with a new key, and that key's id.
pub fn add_script(manager: TestClient, broadcaster: Str) -> (TestClient, Text) {
  made = manager.post("/broadcasters/{broadcaster}/keys", `{"label":"monthly"}`)
  key_id = made.text_at("id")
  (as_user("script {key_id}").with_header("authorization", "Bearer {made.text_at("key")}"), key_id)
}

pub fn send_report(client: TestClient, rows: [Str], replaces: Str? = none) -> Reply {
  send_report_file(client, "title,territory,medium,air_date\n{rows.join("\n")}", replaces)
}

pub fn send_report_file(client: TestClient, file: [u8], replaces: Str? = none) -> Reply {
  var parts: List<multipart.Part> = [:file("report", "march.csv", "text/csv", file)]
  if replaces is some(id) { parts.push(:field("replaces", id)) }
  post_form(client, "/reports", parts)
}

// Gives `scene` a manager and a broadcaster's script, once Night Train is licensed for French TV in
// the first half of 2027.
pub fn with_one_grant(scene: fn(TestClient, TestClient)) {
  with_server(() => {
    admin = log_in("admin")
    terms = ["Night Train,FR,tv,2027-01-01,2027-07-01,yes"]
    expect send_contract(admin, "signed", terms).status() == 201
    scene(admin, add_script(admin, add_broadcaster(admin, "Arte")).0)
  })
}

// Returns the new manager's id. They can then `log_in`.
pub fn add_manager(admin: TestClient, name: Str) -> Text {
  body = json.object().put("name", name).put("password", "{name} password").finish()
  admin.post("/managers", body).text_at("id")
}
