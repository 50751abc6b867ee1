import multipart
import tasks
import server/scenarios { Reply, TestClient, kill, move_clock, start }
import ./scenes {
  add_broadcaster, add_script, post_form, put_licensee, send_contract, send_report,
  send_report_file, with_one_grant,
}

const covered = "Night Train,FR,tv,2027-01-01"
const too_late = "Night Train,FR,tv,2027-07-01"

fn counts_in(report: Reply) -> (Int, Int, Int) {
  (report.int_at("rows_read"), report.int_at("accepted"), report.int_at("rejected"))
}

test "a report accounts for every row, and outlasts a crash" with scenarios {
  with_one_grant((admin, script) => {
    sent = send_report(script, [covered, too_late, "", "\"broken", covered, ",,,"])
    expect sent.status() == 201 and counts_in(sent) == (5, 2, 3)

    kill()
    start([])
    expect admin.get("/reports/{sent.text_at("id")}").body == sent.body
    expect admin.get("/reports/0").status() == 404
  })
}

test "the rows between two stray quotes are counted and judged" with scenarios {
  with_one_grant((_, script) => {
    rows = ["\"Weird Al,FR,tv,2027-03-01", covered, too_late, "Vinyl 12\",FR,tv,2027-03-01"]
    expect counts_in(send_report(script, rows)) == (4, 1, 3)
  })
}

test "a licensed airing is accepted under a look-alike spelling" with scenarios {
  with_one_grant((admin, script) => {
    granted = ["Alien - Covenant", "And Then...", "AKIRA", "Işık"]
    terms = granted.map(title => "{title},Côte d'Ivoire,tv,2027-01-01,2028-01-01,yes")
    expect send_contract(admin, "four films", [terms.join("\n")]).status() == 201

    aired = ["Alien – Covenant", "And Then…", "ＡＫＩＲＡ", "IŞIK", "Isik"]
    rows = aired.map(title => "{title},Côte d’Ivoire,tv,2027-03-01")
    report = send_report(script, [rows.join("\n")])
    expect counts_in(report) == (5, 4, 1)
    expect admin.get("/reports/{report.text_at("id")}/rejected.csv").body
      .lines()[1]
      .starts_with("6,Isik,Côte d’Ivoire,tv,2027-03-01,unknown_title,")
  })
}

test "a file that isn't a report is refused whole" with scenarios {
  with_one_grant((admin, script) => {
    refused = post_form(script, "/reports", [:file("report", "a.csv", "text/csv", covered)])
    expect refused.status() == 400 and refused.text_at("error") == "bad_header"
    expect admin.get("/reports").int_at("reports.size") == 0
  })
}

test "a file that's sent several times at once is counted once" with scenarios {
  with_one_grant((admin, script) => {
    replies = simulate(only: [], () => tasks.map_index(3, _ => send_report(script, [covered])))
    expect replies.map(reply => reply.status()).sorted() == [200, 200, 201]
    expect replies.all(reply => reply.body == replies[0].body)
    expect admin.get("/reports").int_at("reports.size") == 1
  })
}

test "rejected rows can be sent again once their grant is stored" with scenarios {
  with_one_grant((admin, script) => {
    expect counts_in(send_report(script, [too_late])) == (1, 0, 1)
    _ = send_contract(admin, "renewal", ["Night Train,FR,tv,2027-07-01,2028-01-01,yes"])
    expect counts_in(send_report(script, [too_late])) == (1, 1, 0)
  })
}

fn listed_ids(manager: TestClient, query: Str = "") -> List<Text> {
  page = manager.get("/reports{query}")
  List.filled_by(page.int_at("reports.size"), i => page.text_at("reports.{i}.id"))
}

test "a corrected report stands in place of the one that it replaces" with scenarios {
  with_one_grant((admin, arte) => {
    _ = send_contract(admin, "German", ["Night Train,DE,tv,2027-01-01,2028-01-01,yes"])
    zdf_id = add_broadcaster(admin, "ZDF")
    (zdf, of_zdf) = (add_script(admin, zdf_id).0, "?broadcaster={zdf_id}")
    good_rows = "Night Train,DE,tv,2027-03-01\nNight Train,DE,tv,2027-03-02"
    mistyped = [good_rows, "Nihgt Train,DE,tv,2027-03-03"]
    mended = [good_rows, "Night Train,DE,tv,2027-03-03"]

    first = send_report(zdf, mistyped)
    a = first.text_at("id")
    second = send_report(zdf, mended, replaces: a)
    b = second.text_at("id")
    expect counts_in(first) == (3, 2, 1) and counts_in(second) == (3, 3, 0)
    expect listed_ids(admin, of_zdf) == [b]
    expect second.status() == 201 and second.text_at("replaces") == a
    replaced = admin.get("/reports/{a}")
    expect replaced.text_at("replaced_by") == b and counts_in(replaced) == (3, 2, 1)
    expect admin.get("/reports/{a}/rejected.csv").body.lines()[1].starts_with("4,Nihgt Train,")

    // A report is replaced once, and a repeat stores nothing.
    retry = send_report(zdf, mended, replaces: a)
    expect retry.status() == 200 and retry.body == second.body
    rival = send_report(zdf, [good_rows], replaces: a)
    expect rival.status() == 409 and rival.text_at("error") == "already_replaced"
    expect rival.text_at("replaced_by") == b
    repeat = send_report(zdf, mistyped)
    expect repeat.status() == 200 and repeat.body == replaced.body
    expect listed_ids(admin, of_zdf) == [b]

    // A refused upload replaces nothing.
    foreign = send_report(arte, mended, replaces: b)
    expect foreign.status() == 404
    expect foreign.body == send_report(arte, mended, replaces: "nothing").body
    no_dates = "title,territory,medium\nNight Train,DE,tv"
    expect send_report_file(zdf, no_dates, replaces: b).status() == 400
    expect admin.get("/reports").json_at("reports") == "[{second.body}]"
    expect not second.body.contains("replaced_by")

    // After a late contract, the very same file can replace its own report, and no other.
    early = ["Night Train,DE,tv,2027-03-09", "Late,DE,tv,2027-03-09"]
    third = send_report(zdf, early)
    c = third.text_at("id")
    expect counts_in(third) == (2, 1, 1)
    _ = send_contract(admin, "late", ["Late,DE,tv,2027-01-01,2028-01-01,yes"])
    twice = send_report(zdf, early, replaces: b)
    expect twice.status() == 409 and twice.text_at("error") == "already_counted"
    expect twice.text_at("report") == c
    fourth = send_report(zdf, early, replaces: c)
    expect fourth.status() == 201 and counts_in(fourth) == (2, 2, 0)
    again = send_report(zdf, early)
    expect again.status() == 200 and again.body == fourth.body

    kill()
    start([])
    expect listed_ids(admin, of_zdf) == [fourth.text_at("id"), b]
  })
}

test "a repeat gets the newest report of its file, even after the clock goes back" with scenarios {
  with_one_grant((_, script) => {
    first = send_report(script, [covered]).text_at("id")
    kill()
    move_clock(-1h)
    start([])
    second = send_report(script, [covered], replaces: first).text_at("id")
    third = send_report(script, [too_late], replaces: second).text_at("id")

    repeat = send_report(script, [covered])
    expect repeat.status() == 200 and repeat.text_at("id") == second
    expect repeat.text_at("replaced_by") == third
  })
}

test "a correction is stored only if it names a report in one text field" with scenarios {
  with_one_grant((admin, script) => {
    id = send_report(script, [too_late]).text_at("id")
    unknown = send_report(script, [covered], replaces: "nothing")
    for other in ["", " ", "\u{0}", " {id}", id[..8], "a".repeat(100_000)] {
      refused = send_report(script, [covered], replaces: other)
      expect refused.status() == 404 and refused.body == unknown.body
    }

    file = multipart.Part.file("report", "a.csv", "", "title,territory,medium,air_date\n")
    expect post_form(script, "/reports", [file, :file("replaces", "id", "", id)]).status() == 400
    expect post_form(script, "/reports", [file, :field("replaces", id), :field("replaces", id)])
        .status()
      == 400
    expect listed_ids(admin) == [id]
    expect post_form(script, "/reports", [:field("replaces", id), file]).text_at("replaces") == id
  })
}

test "a page of reports is filled with those that aren't replaced" with scenarios {
  with_one_grant((admin, script) => {
    gone = send_report(script, []).text_at("id")
    oldest = send_report(script, [too_late])
    var newest = send_report(script, [covered], replaces: gone).text_at("id")
    for _ in 0..3 {
      newest = send_report(script, [covered], replaces: newest).text_at("id")
    }

    query = each("?limit=1", "?limit=1&broadcaster={oldest.text_at("broadcaster")}")
    first = admin.get("/reports{query}")
    expect first.text_at("reports.0.id") == newest
    expect admin.get("/reports{query}&from={first.text_at("next")}").body
      == "\{\"reports\":[{oldest.body}]}"
  })
}

test "a file that's sent at once in place of two reports, and of none, is counted once"
    with scenarios {
  with_one_grant((admin, script) => {
    ids = [send_report(script, [too_late]).text_at("id"), send_report(script, []).text_at("id")]
    replies = simulate(only: [], () => {
      tasks.map_index(3, n => send_report(script, [covered], ids.get(n)))
    })

    statuses = replies.map(reply => reply.status())
    expect statuses is [201, 409, 200] | [409, 201, 200] | [409, 409, 201]
    expect listed_ids(admin).sum(id => admin.get("/reports/{id}").int_at("accepted")) == 1
  })
}

test "a report is filed under its key's broadcaster, and the newest is listed first"
    with scenarios {
  with_one_grant((admin, arte_script) => {
    nine = add_broadcaster(admin, "Channel 9")
    older = send_report(add_script(admin, nine).0, [covered])
    newer = send_report(arte_script, [covered])
    expect older.text_at("broadcaster") == nine and newer.status() == 201

    first = admin.get("/reports?limit=1")
    expect first.json_at("reports") == "[{newer.body}]"
    expect admin.get("/reports?from={first.text_at("next")}").json_at("reports") == "[{older.body}]"
    expect admin.get("/reports?broadcaster={nine}").json_at("reports") == "[{older.body}]"
    expect admin.get("/reports?broadcaster=0").status() == 404
  })
}

test "a report needs a key that hasn't been revoked" with scenarios {
  with_one_grant((admin, _) => {
    nine = add_broadcaster(admin, "Channel 9")
    ((revoked, key_id), (kept, _)) = (add_script(admin, nine), add_script(admin, nine))
    expect admin.delete("/broadcasters/{nine}/keys/{key_id}").status() == 204
    expect send_report(revoked, [covered]).status() == 401
    expect send_report(admin, [covered]).status() == 401
    expect send_report(kept, [covered]).status() == 201
  })
}

test "once a revocation is acknowledged, a report that was under way isn't stored" with scenarios {
  with_one_grant((admin, _) => {
    nine = add_broadcaster(admin, "Channel 9")
    (script, key_id) = add_script(admin, nine)
    (sending_time, delay) = each((0s, 0s), (10s, 5s))
    (sent, listed_by_then) = simulate(
      only: [],
      () => tasks.all(
        () => send_report(script.with_slow_body(sending_time), [covered]),
        () => {
          _ = tasks.sleep(delay)
          expect admin.delete("/broadcasters/{nine}/keys/{key_id}").status() == 204
          admin.get("/reports").json_at("reports")
        },
      ),
    )

    expect admin.get("/reports").json_at("reports") == listed_by_then
    if listed_by_then == "[]" {
      expect sent.status() == 401
    } else {
      expect sent.status() == 201 and listed_by_then == "[{sent.body}]" and delay == 0s
    }
  })
}

test "a report that arrives with a contract is judged by all of its grants, or by none"
    with scenarios {
  with_one_grant((admin, script) => {
    terms = ["A,FR,tv,2027-01-01,2028-01-01,yes", "B,FR,tv,2027-01-01,2028-01-01,yes"]
    licensee = each(none, some(admin.get("/broadcasters").text_at("broadcasters.0.id")))

    // The contract has its document to save first, so without a delay the report always wins.
    delay = Duration.from_ms(each(0..12))
    (report, contract) = simulate(
      only: [],
      () => tasks.all(
        () => {
          _ = tasks.sleep(delay)
          send_report(script, ["A,FR,tv,2027-03-01", covered, "B,FR,tv,2027-03-01"])
        },
        () => send_contract(admin, "late", terms, licensee),
      ),
    )

    expect contract.status() == 201 and report.status() == 201
    accepted = admin.get("/reports/{report.text_at("id")}/accepted.csv").body
    was_contract_first = contract.text_at("id") < report.text_at("id")
    expect accepted.contains(contract.text_at("id")) == was_contract_first
    if was_contract_first {
      expect counts_in(report) == (3, 3, 0)
    } else {
      expect counts_in(report) == (3, 1, 2)
    }
  })
}

test "a report that arrives with a naming is judged by the licensee that it's stored under"
    with scenarios {
  with_one_grant((admin, _) => {
    (nine, zdf) = (add_broadcaster(admin, "Channel 9"), add_broadcaster(admin, "ZDF"))
    script = add_script(admin, nine).0
    contract = admin.get("/grants").text_at("grants.0.contract")
    (first, second) = each((nine, zdf), (zdf, nine))
    _ = put_licensee(admin, contract, first)

    (sending_time, delay) = each((0s, 0s), (10s, 5s))
    (report, was_stored_first) = simulate(
      only: [],
      () => tasks.all(
        () => send_report(script.with_slow_body(sending_time), [covered, too_late]),
        () => {
          _ = tasks.sleep(delay)
          expect put_licensee(admin, contract, second).status() == 200
          admin.get("/reports").int_at("reports.size") == 1
        },
      ),
    )

    rejected = admin.get("/reports/{report.text_at("id")}/rejected.csv").body.lines()[1..]
    codes = rejected.map(row => "{row.split(',').list()[5]}")
    is_judged_as_own = report.int_at("accepted") == 1
    expect codes.join(" ")
      == if is_judged_as_own { "outside_window" } else { "unknown_title unknown_title" }
    if not was_stored_first { expect is_judged_as_own == (second == nine) }
  })
}

// A title's key is part of a table's key, and normalizing makes this character three times as long.
test "the longest title can be granted and aired" with scenarios {
  with_one_grant((admin, script) => {
    title = each("\u{1d160}".repeat(250), "a" + "\u{0}".repeat(999))
    terms = "{title},FR,tv,2027-01-01,2028-01-01,yes"
    expect send_contract(admin, "long", [terms]).status() == 201
    expect send_contract(admin, "as long", [terms]).status() == 409
    report = send_report(script, ["{title},FR,tv,2027-03-01", "{title}a,FR,tv,2027-03-01"])
    expect counts_in(report) == (2, 1, 1)
  })
}

test "a broadcaster's keys share its daily limit" with scenarios {
  with_one_grant((admin, arte_script) => {
    nine = add_broadcaster(admin, "Channel 9")
    (first, second) = (add_script(admin, nine).0, add_script(admin, nine).0)
    for _ in 0..500 {
      expect post_form(first, "/reports", [:field("a", "b")]).status() == 400
    }

    expect send_report(second, [covered]).status() == 429
    expect send_report(arte_script, [covered]).status() == 201
  })
}
