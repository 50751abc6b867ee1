// Moves grants' ends through the real server.
import json
import tasks
import server/scenarios { Reply, TestClient, kill, move_clock, start, wait }
import ./office { Office, with_office }
import ./scenes {
  add_manager, log_in, moves_in, put_end, send_contract, send_report, with_one_grant, with_server,
}

// Gives `scene` the contract's id too.
fn with_night_train(scene: fn(TestClient, TestClient, Str)) {
  with_one_grant((admin, script) => {
    scene(admin, script, admin.get("/grants").text_at("grants.0.contract"))
  })
}

test "each move is kept with who made it, in order even if the clock goes back" with scenarios {
  with_night_train((admin, _, id) => {
    wait(1m)
    first = put_end(admin, id, 2, "9999-12-31")
    expect first.text_at("grants.0.end_history.0.changed_by") == first.text_at("uploaded_by")
    expect first.text_at("grants.0.end_history.0.changed_at").starts_with("2027-03-01T09:01:")

    ann = add_manager(admin, "ann")
    kill()
    move_clock(-1h)
    start([])
    second = put_end(log_in("ann"), id, 2, "2027-07-01")
    expect moves_in(second) == ["2027-07-01 9999-12-31", "9999-12-31 2027-07-01"]
    expect second.json_at("grants.0.end_history.0") == first.json_at("grants.0.end_history.0")
    expect second.text_at("grants.0.end_history.1.changed_by") == ann
  })
}

test "a move needs a grant's line, and just a date after its start" with scenarios {
  with_night_train((admin, _, id) => {
    stored = admin.get("/contracts/{id}").body
    for end in ["", "2026-12-31", "2027-8-1", " 2027-08-01", "2027-08-01T00:00:00Z"] {
      expect put_end(admin, id, 2, end).status() == 400
    }

    for body in ["", `{"end":null}`, `{"end":20270801}`, `{"end":"2027-08-01","exclusive":false}`] {
      expect admin.put("/contracts/{id}/grants/2/end", body).status() == 400
    }

    for line in ["0", "-2", "two", "2.0", "9".repeat(30)] {
      expect admin.put("/contracts/{id}/grants/{line}/end", `{"end":"2027-08-01"}`).status() == 404
    }

    expect put_end(admin, each(id[..8], "a".repeat(4_000)), 2, "2027-08-01").status() == 404
    expect put_end(admin, id, 2, "2027-07-01").body == stored
  })
}

test "a later end can't share exclusive rights, even within one contract" with scenarios {
  with_server(() => {
    admin = log_in("admin")
    (first, second) = each(("yes", "no"), ("no", "yes"))
    early = "Dawn,FR;DE,tv,2027-01-01,2027-07-01,{first}"
    late = "DAWN,DE,tv;svod,2027-09-01,2027-10-01,{second}"
    (terms, late_line) = each(("{early}\n{late}", 3), (copy early, 2))
    stored = send_contract(admin, "signed", [terms])
    id = stored.text_at("id")
    other = if late_line == 3 {
      copy id
    } else {
      send_contract(admin, "other", [late]).text_at("id")
    }

    refused = put_end(admin, id, 2, each("2027-09-02", "2028-01-01"))
    expect refused.status() == 409 and refused.text_at("error") == "collision"
    named = json.object().put("line", 2).put("with_contract", other).put("with_line", late_line)
    expect refused.json_at("collisions") == "[{named.finish()}]"
    expect admin.get("/contracts/{id}").body == stored.body
    expect moves_in(put_end(admin, id, 2, "2027-09-01")) == ["2027-07-01 2027-09-01"]
  })
}

test "an earlier end can't leave out an accepted airing, even of a replaced report" with scenarios {
  with_night_train((admin, script, id) => {
    rows = ["2027-02-01", "2027-05-01", "2027-08-01"].map(date => "Night Train,FR,tv,{date}")
    report = send_report(script, [rows.join("\n")]).text_at("id")
    if each(false, true) {
      expect send_report(script, [rows[0]], report).status() == 201
    }

    stored = admin.get("/contracts/{id}").body
    refused = put_end(admin, id, 2, each("2027-05-01", "2027-01-02"))
    expect refused.status() == 409 and refused.text_at("error") == "accepted_usage"
    expect refused.text_at("air_date") == "2027-05-01"
    expect refused.text_at("report") == report and refused.int_at("report_line") == 3
    expect put_end(admin, id, 2, "2027-01-01").status() == 400
    expect admin.get("/contracts/{id}").body == stored
    expect moves_in(put_end(admin, id, 2, "2027-05-02")) == ["2027-07-01 2027-05-02"]
  })
}

test "whatever fails, moves that arrive together are each kept once" with scenarios {
  set_time_limit(5m)
  with_night_train((admin, _, id) => {
    (signed, early, late) = ("2027-07-01", "2027-03-01", "2027-10-01")
    sent = [early, late, late]
    replies = simulate(() => tasks.map_index(3, n => put_end(admin, id, 2, sent[n])))

    stored = admin.get("/contracts/{id}")
    history = moves_in(stored)
    possible: List<List<Str>> = [
      [],
      [early],
      [late],
      [early, late],
      [late, early],
      [late, early, late],
    ]
    expect possible.any(moved_to => {
      ends = [signed] + moved_to
      history == List.filled_by(moved_to.size, i => "{ends[i]} {ends[i + 1]}")
        and ends.last() == stored.text_at("grants.0.end")
    })

    for n, reply in replies {
      if reply.end is not :status(200) { continue }
      by_then = moves_in(reply)
      expect reply.text_at("grants.0.end") == sent[n]
        and history.first_items(by_then.size) == by_then
    }
  })
}

test "when a later end and a contract want the same days, only one gets them" with scenarios {
  with_night_train((admin, _, id) => {
    // The contract has its document to save first, so without a delay the move always wins.
    delay = Duration.from_ms(each(0..12))
    (moved, sold) = simulate(
      only: [],
      () => tasks.all(
        () => {
          _ = tasks.sleep(delay)
          put_end(admin, id, 2, "2027-10-01")
        },
        () => send_contract(admin, "rival", ["Night Train,FR,tv,2027-09-30,2028-01-01,no"]),
      ),
    )

    found = admin.get("/grants")
    expect (moved.status(), sold.status(), found.int_at("grants.size"), moves_in(found).size) is (
      200,
      409,
      1,
      1,
    ) | (409, 201, 2, 0)
  })
}

test "a report that arrives with a move goes by the end that it's stored under" with scenarios {
  with_night_train((admin, script, id) => {
    (end, date) = each(("2027-04-01", "2027-05-01"), ("2027-10-01", "2027-08-01"))
    (sending_time, delay) = each((0s, 0s), (10s, 5s), (0s, 5s))
    (report, (moved, was_stored_by_then)) = simulate(
      only: [],
      () => tasks.all(
        () => send_report(script.with_slow_body(sending_time), ["Night Train,FR,tv,{date}"]),
        () => {
          _ = tasks.sleep(delay)
          (put_end(admin, id, 2, end), admin.get("/reports").int_at("reports.size") == 1)
        },
      ),
    )

    expect report.status() == 201
    is_accepted = report.int_at("accepted") == 1
    if date < end {
      expect moved.status() == 200 and (is_accepted or was_stored_by_then)
    } else {
      expect moved.status() == if is_accepted { 409 } else { 200 }
    }
  })
}

// The steps below move the grants of Arte's contract `n` in turn. Each builds on those before it.
fn send_three_grants(manager: TestClient, licensee: Str? = none) -> Reply {
  terms = ["Night Train", "Dawn", "Late"].map(title => "{title},FR,tv,2027-01-01,2027-07-01,yes")
  send_contract(manager, "N", [terms.join("\n")], licensee)
}

fn airings(title: Str, dates: [Str]) -> Text {
  dates.map(date => "{title},FR,tv,{date}").join("\n")
}

fn Office.run_longer(self, n: Str) {
  stored = @manager.get("/contracts/{n}")
  aired = airings("Night Train", ["2027-06-30", "2027-08-15", "2027-10-01"])
  r = send_report(@arte.script, [aired])
  expect r.int_at("accepted") == 1

  moved = put_end(@manager, n, 2, "2027-10-01")
  expect moved.status() == 200 and moved.text_at("grants.0.end") == "2027-10-01"
  expect moves_in(moved) == ["2027-07-01 2027-10-01"]
  expect @manager.get("/grants?title=night").json_at("grants") == "[{moved.json_at("grants.0")}]"

  // Nothing else in the contract has changed.
  history = ",\"end_history\":{moved.json_at("grants.0.end_history")}"
  expect not stored.body.contains("end_history")
  expect moved.body.replace(history, "").replace("2027-10-01", "2027-07-01") == stored.body

  expect @manager.get("/reports/{r.text_at("id")}").body == r.body
  again = send_report(@arte.script, [aired], replaces: r.text_at("id"))
  expect again.status() == 201 and again.int_at("accepted") == 2
  expect @rows(again, "accepted", ["air_date", "contract", "contract_line"])
    == ["2027-06-30 {n} 2", "2027-08-15 {n} 2"]
  expect @rows(again, "rejected", ["air_date", "code"]) == ["2027-10-01 outside_window"]
}

fn Office.end_early_and_sell_again(self, n: Str) {
  aired = airings("Dawn", ["2027-03-31", "2027-04-01"])
  rival = send_report(@zdf.script, [aired])
  expect rival.int_at("rejected") == 2 and @rows(rival, "breaches", ["line"]) == ["2", "3"]
  expect put_end(@manager, n, 3, "2027-04-01").status() == 200
  expect @rows(rival, "breaches", ["line"]) == ["2"]

  own = send_report(@arte.script, [aired])
  expect @rows(own, "accepted", ["air_date"]) == ["2027-03-31"]
  expect @rows(own, "rejected", ["air_date", "code"]) == ["2027-04-01 outside_window"]
  expect send_contract(@manager, "Z", ["Dawn,FR,tv,2027-04-01,2028-01-01,yes"], @zdf.id).status()
    == 201
}

// Returns the contract as it's left.
fn Office.move_twice_and_make_mistakes(self, n: Str) -> Reply {
  replies = ["2027-12-01", "2027-12-01", "2027-01-02"].map(end => put_end(@manager, n, 4, end))
  expect replies.all(reply => reply.status() == 200) and replies[1].body == replies[0].body
  expect moves_in(replies[2], 2) == ["2027-07-01 2027-12-01", "2027-12-01 2027-01-02"]

  for end in ["2027-01-01", "2027-02-30", "soon"] {
    expect put_end(@manager, n, 4, end).status() == 400
  }

  expect @manager.put("/contracts/{n}/grants/4/end", `{}`).status() == 400
  for line in [1, 5] {
    expect put_end(@manager, n, line, "2027-05-01").status() == 404
  }

  expect put_end(@manager, "nothing", 4, "2027-05-01").status() == 404
  expect put_end(@arte.script, n, 4, "2027-05-01").status() == 401
  expect @manager.get("/contracts/{n}").body == replies[2].body
  replies[2]
}

test "reports, breaches and new contracts go by the moved ends" with scenarios {
  with_office(office => {
    manager = office.manager
    n = send_three_grants(manager, office.arte.id).text_at("id")
    office.run_longer(n)
    office.end_early_and_sell_again(n)
    left = office.move_twice_and_make_mistakes(n)

    kill()
    start([])
    again = send_three_grants(manager)
    expect again.status() == 200 and again.body == left.body
    expect List.filled_by(3, i => again.text_at("grants.{i}.end"))
      == ["2027-10-01", "2027-04-01", "2027-01-02"]
    expect manager.get("/contracts/{n}/document").body == "N"
  })
}
