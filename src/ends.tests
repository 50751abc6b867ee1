// Moves grants' ends through the real server.
import json
import server/scenarios { TestClient, kill, move_clock, start, wait }
import ./scenes {
  add_broadcaster, add_manager, add_script, log_in, moves_in, put_end, send_contract, send_report,
  with_one_grant, with_server,
}

// Gives `scene` the contract's id too.
fn with_night_train(scene: fn(TestClient, TestClient, Str)) {
  with_one_grant((admin, script) => {
    scene(admin, script, admin.get("/grants").text_at("grants.0.contract"))
  })
}

test "each move is kept with who made it, in order even if the clock goes back" with scenarios {
  with_night_train((admin, _, id) => {
    wait(1m)
    first = put_end(admin, id, 2, "9999-12-31")
    expect first.text_at("grants.0.end_history.0.changed_by") == first.text_at("uploaded_by")
    expect first.text_at("grants.0.end_history.0.changed_at").starts_with("2027-03-01T09:01:")

    ann = add_manager(admin, "ann")
    kill()
    move_clock(-1h)
    start([])
    second = put_end(log_in("ann"), id, 2, "2027-07-01")
    expect moves_in(second) == ["2027-07-01 9999-12-31", "9999-12-31 2027-07-01"]
    expect second.json_at("grants.0.end_history.0") == first.json_at("grants.0.end_history.0")
    expect second.text_at("grants.0.end_history.1.changed_by") == ann
  })
}

test "a move needs a grant's line, and just a date after its start" with scenarios {
  with_night_train((admin, _, id) => {
    stored = admin.get("/contracts/{id}").body
    for end in ["", "2026-12-31", "2027-8-1", " 2027-08-01", "2027-08-01T00:00:00Z"] {
      expect put_end(admin, id, 2, end).status() == 400
    }

    for body in ["", `{"end":null}`, `{"end":20270801}`, `{"end":"2027-08-01","exclusive":false}`] {
      expect admin.put("/contracts/{id}/grants/2/end", body).status() == 400
    }

    for line in ["0", "-2", "two", "2.0", "9".repeat(30)] {
      expect admin.put("/contracts/{id}/grants/{line}/end", `{"end":"2027-08-01"}`).status() == 404
    }

    expect put_end(admin, each(id[..8], "a".repeat(4_000)), 2, "2027-08-01").status() == 404
    expect put_end(admin, id, 2, "2027-07-01").body == stored
  })
}

test "a later end can't share exclusive rights, even within one contract" with scenarios {
  with_server(() => {
    admin = log_in("admin")
    (first, second) = each(("yes", "no"), ("no", "yes"))
    early = "Dawn,FR;DE,tv,2027-01-01,2027-07-01,{first}"
    late = "DAWN,DE,tv;svod,2027-09-01,2027-10-01,{second}"
    (terms, late_line) = each(("{early}\n{late}", 3), (copy early, 2))
    stored = send_contract(admin, "signed", [terms])
    id = stored.text_at("id")
    other = if late_line == 3 {
      copy id
    } else {
      send_contract(admin, "other", [late]).text_at("id")
    }

    refused = put_end(admin, id, 2, each("2027-09-02", "2028-01-01"))
    expect refused.status() == 409 and refused.text_at("error") == "collision"
    named = json.object().put("line", 2).put("with_contract", other).put("with_line", late_line)
    expect refused.json_at("collisions") == "[{named.finish()}]"
    expect admin.get("/contracts/{id}").body == stored.body
    expect moves_in(put_end(admin, id, 2, "2027-09-01")) == ["2027-07-01 2027-09-01"]
  })
}

test "an earlier end can't leave out an accepted airing, even of a replaced report" with scenarios {
  with_night_train((admin, script, id) => {
    rows = ["2027-02-01", "2027-05-01", "2027-08-01"].map(date => "Night Train,FR,tv,{date}")
    report = send_report(script, [rows.join("\n")]).text_at("id")
    if each(false, true) {
      expect send_report(script, [rows[0]], report).status() == 201
    }

    stored = admin.get("/contracts/{id}").body
    refused = put_end(admin, id, 2, each("2027-05-01", "2027-01-02"))
    expect refused.status() == 409 and refused.text_at("error") == "accepted_usage"
    expect refused.text_at("air_date") == "2027-05-01"
    expect refused.text_at("report") == report and refused.int_at("report_line") == 3
    expect put_end(admin, id, 2, "2027-01-01").status() == 400
    expect admin.get("/contracts/{id}").body == stored
    expect moves_in(put_end(admin, id, 2, "2027-05-02")) == ["2027-07-01 2027-05-02"]
  })
}
