// Each scene is played in two worlds that differ in a secret, and outsiders must be sent the same
// bytes in both, on every route.
import server/scenarios { TestClient, anonymous }
import server/two_worlds
import ./scenes {
  add_broadcaster, add_script, log_in, post_form, send_contract, send_report, with_server,
}

const licensed = "Night Train,FR,tv,2027-01-01,2027-07-01"
const rows: List<Str> = ["Night Train,FR,tv,2027-03-01", "Night Train,DE,tv,2027-03-01"]

// `two_worlds` doesn't make up forms with files, so the scenes have to reach these replies.
fn draw_each_reply(script: TestClient) {
  first = send_report(script, rows)
  expect first.int_at("accepted") == 1
  expect send_report(script, rows).status() == 200

  (id, other) = (first.text_at("id"), send_report(script, []).text_at("id"))
  expect send_report(script, rows, replaces: other).text_at("error") == "already_counted"
  expect send_report(script, rows, replaces: id).status() == 201
  expect send_report(script, rows, replaces: id).status() == 200
  expect send_report(script, [], replaces: id).text_at("error") == "already_replaced"
  expect send_report(script, rows, replaces: "nothing").status() == 404
  expect post_form(script, "/reports", [:field("a", "b")]).status() == 400
  expect post_form(script, "/reports", [:file("report", "a.csv", "text/csv", "a")]).status() == 400
}

test "a broadcaster can't tell that another has sent a report, even of the same file"
    with scenarios {
  set_time_limit(5m)
  two_worlds.run(with_server, worlds => {
    admin = log_in("admin")
    _ = send_contract(admin, "signed", ["{licensed},no"])
    arte = add_script(admin, add_broadcaster(admin, "Arte")).0
    nine = add_script(admin, add_broadcaster(admin, "Channel 9")).0
    _ = worlds.secretly(owner: admin, outsiders: [nine, anonymous()], () => send_report(arte, rows))

    draw_each_reply(nine)
  })
}

// The second row is rejected in both worlds, but for different reasons.
test "a script learns nothing of the grants but how many of its rows they cover" with scenarios {
  set_time_limit(5m)
  two_worlds.run(with_server, worlds => {
    admin = log_in("admin")
    script = add_script(admin, add_broadcaster(admin, "Arte")).0
    other_terms = ["Night Train,DE,cinema,2027-01-01,2028-01-01,yes", "{licensed},yes"]
    _ = worlds.secretly_either(
      owner: admin,
      outsiders: [script, anonymous()],
      () => send_contract(admin, "one deal", ["{licensed},no"]),
      () => send_contract(admin, "another deal", other_terms),
    )

    draw_each_reply(script)
  })
}

// The second row would be accepted if the rival's grant counted.
test "a script can't tell that a rival has a contract" with scenarios {
  set_time_limit(5m)
  two_worlds.run(with_server, worlds => {
    admin = log_in("admin")
    (arte, zdf) = (add_broadcaster(admin, "Arte"), add_broadcaster(admin, "ZDF"))
    script = add_script(admin, arte).0
    _ = send_contract(admin, "own", ["{licensed},no"], arte)
    rival_terms = ["Night Train,DE,tv,2027-01-01,2028-01-01,yes"]
    _ = worlds.secretly(
      owner: admin,
      outsiders: [script, anonymous()],
      () => send_contract(admin, "a rival's", rival_terms, zdf),
    )

    draw_each_reply(script)
  })
}
