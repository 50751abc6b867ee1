// Tests of the whole server: who may use each route, and what survives a failure.
import json
import tasks
import server/access_test { Customer }
import server/request_search
import server/scenarios { Reply, TestClient, anonymous, as_user, fill_in_path, served_routes }
import ./scenes {
  add_broadcaster, add_manager, add_script, log_in, put_end, put_licensee, send_contract,
  send_report, with_one_grant, with_server,
}

// This finds the routes by itself, including any that's added later.
test "a stranger can only log in, and a script can only send reports" with scenarios {
  with_one_grant((admin, script) => {
    report = send_report(script, ["Night Train,FR,tv,2027-03-01"])
    contract = admin.get("/grants").text_at("grants.0.contract")
    ids = [report.text_at("id"), report.text_at("broadcaster"), contract]

    for (method, pattern) in served_routes() {
      if pattern is "/login" | "/healthz" { continue }
      for path in fill_in_path(pattern, ids) {
        expect anonymous().call(method, path, "").status() == 401
        if method != "POST" or path != "/reports" {
          expect script.call(method, path, "").status() == 401
        }
      }
    }
  })
}

// Passes through each kind of row that's stored, so that the search can vary those requests.
fn set_up(name: Str) -> Customer {
  admin = log_in("admin")
  _ = add_manager(admin, name)
  passwords =
    json.object().put("old_password", "{name} password").put("new_password", "{name} password")
  manager = as_user(name).with_login(log_in(name).post("/password", passwords.finish()))
  broadcaster = add_broadcaster(manager, name)
  (script, _) = add_script(manager, broadcaster)
  contract = send_contract(manager, name, ["{name},FR,tv,2027-01-01,2028-01-01,yes"])
  _ = put_licensee(manager, contract.text_at("id"), broadcaster)
  _ = put_end(manager, contract.text_at("id"), 2, "2027-12-01")
  _ = send_report(script, ["{name},FR,tv,2027-03-01", "{name},DE,tv,2027-03-01"])
  Customer { people: [admin, manager, script] }
}

test "no sequence of requests breaks a rule" (seed: request_search.Seed) with scenarios {
  set_time_limit(5m)
  request_search.run(with_server, seed, set_up)
}

// Contracts 0 and 1 collide with each other.
fn send_nth_contract(manager: TestClient, n: Int) -> Reply {
  send_contract(manager, "document {n}", [
    "Title {n},FR,tv,2027-01-01,2028-01-01,no",
    "Shared {n / 2},FR,tv,2027-01-01,2028-01-01,yes",
  ])
}

// `simulate` runs this many times, with crashes, power losses and disk faults at each write.
test "whatever fails, a contract is stored whole and once, or not at all" with scenarios {
  set_time_limit(5m)
  with_server(() => {
    admin = log_in("admin")
    replies = simulate(() => tasks.map_index(3, n => send_nth_contract(admin, n)))

    retries = List.filled_by(3, n => send_nth_contract(admin, n))
    for n, retry in retries {
      if replies[n].end is :status(201) { expect retry.body == replies[n].body }
      if retry.status() == 409 { continue }
      expect retry.int_at("grants.size") == 2
      expect admin.get("/contracts/{retry.text_at("id")}/document").body == "document {n}"
    }

    expect retries[..2].count(retry => retry.status() == 409) == 1
    expect admin.get("/grants").int_at("grants.size") == 4
  })
}

fn send_nth_report(script: TestClient, n: Int, replaces: Str? = none) -> Reply {
  send_report(script, ["Night Train,FR,tv,2027-03-01", "Unknown {n},FR,tv,2027-03-01"], replaces)
}

test "whatever fails, a report is stored whole and once" with scenarios {
  set_time_limit(5m)
  with_one_grant((admin, script) => {
    replies = simulate(() => tasks.map_index(2, n => send_nth_report(script, n)))

    for n, reply in replies {
      retry = send_nth_report(script, n)
      if reply.end is :status(201) { expect retry.body == reply.body }
      path = "/reports/{retry.text_at("id")}"
      expect admin.get("{path}/accepted.csv").body.lines().size == 2
      expect admin.get("{path}/rejected.csv").body.lines().size == 2
    }

    expect admin.get("/reports").int_at("reports.size") == 2
  })
}

test "whatever fails, just one of two corrections replaces a report" with scenarios {
  set_time_limit(5m)
  with_one_grant((admin, script) => {
    first = send_nth_report(script, 2).text_at("id")
    replies = simulate(() => tasks.map_index(2, n => send_nth_report(script, n, replaces: first)))

    retries = List.filled_by(2, n => send_nth_report(script, n, replaces: first))
    expect retries.count(retry => retry.status() == 409) == 1
    winner = admin.get("/reports/{first}").text_at("replaced_by")
    for n, retry in retries {
      if replies[n].end is :status(201 | 409) { expect retry.body == replies[n].body }
      if retry.status() == 409 {
        expect retry.text_at("replaced_by") == winner
      } else {
        expect retry.text_at("id") == winner
        expect admin.get("/reports").json_at("reports") == "[{retry.body}]"
      }
    }
  })
}
