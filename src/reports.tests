import tasks
import server/scenarios { Reply, kill, start }
import ./scenes {
  add_broadcaster, add_script, post_form, send_contract, send_report, with_one_grant,
}

const covered = "Night Train,FR,tv,2027-01-01"
const too_late = "Night Train,FR,tv,2027-07-01"

fn counts_in(report: Reply) -> (Int, Int, Int) {
  (report.int_at("rows_read"), report.int_at("accepted"), report.int_at("rejected"))
}

test "a report accounts for every row, and outlasts a crash" with scenarios {
  with_one_grant((admin, script) => {
    sent = send_report(script, [covered, too_late, "", "\"broken", covered, ",,,"])
    expect sent.status() == 201 and counts_in(sent) == (5, 2, 3)

    kill()
    start([])
    expect admin.get("/reports/{sent.text_at("id")}").body == sent.body
    expect admin.get("/reports/0").status() == 404
  })
}

test "a file that isn't a report is refused whole" with scenarios {
  with_one_grant((admin, script) => {
    refused = post_form(script, "/reports", [:file("report", "a.csv", "text/csv", covered)])
    expect refused.status() == 400 and refused.text_at("error") == "bad_header"
    expect admin.get("/reports").int_at("reports.size") == 0
  })
}

test "a file that's sent several times at once is counted once" with scenarios {
  with_one_grant((admin, script) => {
    replies = simulate(only: [], () => tasks.map_index(3, _ => send_report(script, [covered])))
    expect replies.map(reply => reply.status()).sorted() == [200, 200, 201]
    expect replies.all(reply => reply.body == replies[0].body)
    expect admin.get("/reports").int_at("reports.size") == 1
  })
}

test "rejected rows can be sent again once their grant is stored" with scenarios {
  with_one_grant((admin, script) => {
    expect counts_in(send_report(script, [too_late])) == (1, 0, 1)
    _ = send_contract(admin, "renewal", ["Night Train,FR,tv,2027-07-01,2028-01-01,yes"])
    expect counts_in(send_report(script, [too_late])) == (1, 1, 0)
  })
}

test "a report is filed under its key's broadcaster, and the newest is listed first"
    with scenarios {
  with_one_grant((admin, arte_script) => {
    nine = add_broadcaster(admin, "Channel 9")
    older = send_report(add_script(admin, nine).0, [covered])
    newer = send_report(arte_script, [covered])
    expect older.text_at("broadcaster") == nine and newer.status() == 201

    first = admin.get("/reports?limit=1")
    expect first.json_at("reports") == "[{newer.body}]"
    expect admin.get("/reports?from={first.text_at("next")}").json_at("reports") == "[{older.body}]"
    expect admin.get("/reports?broadcaster={nine}").json_at("reports") == "[{older.body}]"
    expect admin.get("/reports?broadcaster=0").status() == 404
  })
}

test "a report needs a key that hasn't been revoked" with scenarios {
  with_one_grant((admin, _) => {
    nine = add_broadcaster(admin, "Channel 9")
    ((revoked, key_id), (kept, _)) = (add_script(admin, nine), add_script(admin, nine))
    expect admin.delete("/broadcasters/{nine}/keys/{key_id}").status() == 204
    expect send_report(revoked, [covered]).status() == 401
    expect send_report(admin, [covered]).status() == 401
    expect send_report(kept, [covered]).status() == 201
  })
}

test "a broadcaster's keys share its daily limit" with scenarios {
  with_one_grant((admin, arte_script) => {
    nine = add_broadcaster(admin, "Channel 9")
    (first, second) = (add_script(admin, nine).0, add_script(admin, nine).0)
    for _ in 0..500 {
      expect post_form(first, "/reports", [:field("a", "b")]).status() == 400
    }

    expect send_report(second, [covered]).status() == 429
    expect send_report(arte_script, [covered]).status() == 201
  })
}
