import tasks
import server/scenarios { anonymous, becomes_true, count_files_containing, power_loss, start }
import ./scenes {
  add_broadcaster, add_manager, add_script, log_in, send_contract, send_report, with_server,
}

test "only the admin adds and removes managers" with scenarios {
  with_server(() => {
    admin = log_in("admin")
    (_, bo_id) = (add_manager(admin, "ann"), add_manager(admin, "bo"))
    (ann, bo) = (log_in("ann"), log_in("bo"))
    expect ann.post("/managers", `{"name":"cy","password":"a long password"}`).status() == 403
    expect ann.delete("/managers/{bo_id}").status() == 403
    expect ann.get("/managers?limit=2").int_at("managers.size") == 2

    expect admin.delete("/managers/{bo_id}").status() == 204
    expect bo.get("/grants").status() == 401
    expect anonymous().post("/login", `{"name":"bo","password":"bo password"}`).status() == 403
  })
}

test "a manager's contracts stay after they've left" with scenarios {
  with_server(() => {
    admin = log_in("admin")
    ann_id = add_manager(admin, "ann")
    id = send_contract(log_in("ann"), "signed", ["A,FR,tv,2027-01-01,2028-01-01,no"]).text_at("id")
    expect admin.delete("/managers/{ann_id}").status() == 204
    expect admin.get("/contracts/{id}").text_at("uploaded_by") == ann_id
    expect admin.get("/contracts/{id}/document").body == "signed"
  })
}

test "a manager who is disabled during an upload stores nothing" with scenarios {
  with_server(() => {
    admin = log_in("admin")
    ann_id = add_manager(admin, "ann")
    ann = log_in("ann").with_slow_body(10s)
    (sent, disabled) = tasks.all(
      () => send_contract(ann, "Ann's document", ["A,FR,tv,2027-01-01,2028-01-01,yes"]),
      () => {
        _ = tasks.sleep(5s)
        admin.delete("/managers/{ann_id}")
      },
    )

    expect disabled.status() == 204 and sent.status() == 401
    expect admin.get("/grants").int_at("grants.size") == 0
    expect becomes_true(1m, () => count_files_containing("Ann's document") == 0)
  })
}

test "a manager who is disabled during an upload isn't told what it collides with" with scenarios {
  with_server(() => {
    admin = log_in("admin")
    terms = ["A,FR,tv,2027-01-01,2028-01-01,yes"]
    expect send_contract(admin, "signed", terms).status() == 201
    ann_id = add_manager(admin, "ann")
    ann = log_in("ann").with_slow_body(10s)
    (sent, disabled) = tasks.all(
      () => send_contract(ann, "Ann's document", terms),
      () => {
        _ = tasks.sleep(5s)
        admin.delete("/managers/{ann_id}")
      },
    )

    expect disabled.status() == 204 and sent.status() == 401
  })
}

test "a manager's keys work after they've left, until another manager revokes them" with scenarios {
  with_server(() => {
    admin = log_in("admin")
    ann_id = add_manager(admin, "ann")
    (ann, arte) = (log_in("ann"), add_broadcaster(admin, "Arte"))
    (script, key_id) = add_script(ann, arte)
    expect admin.delete("/managers/{ann_id}").status() == 204
    expect ann.get("/grants").status() == 401
    expect send_report(script, ["A,FR,tv,2027-03-01"]).text_at("broadcaster") == arte

    power_loss()
    start([])
    expect send_report(script, ["B,FR,tv,2027-03-01"]).text_at("broadcaster") == arte

    expect admin.delete("/broadcasters/{arte}/keys/{key_id}").status() == 204
    power_loss()
    start([])
    expect send_report(script, ["C,FR,tv,2027-03-01"]).status() == 401
  })
}

test "a new password ends a manager's sessions, and so does logging out" with scenarios {
  with_server(() => {
    admin = log_in("admin")
    passwords = `{"old_password":"admin password","new_password":"a better password"}`
    expect admin.post("/password", passwords.replace("admin", "wrong")).status() == 403

    renewed = anonymous().with_login(admin.post("/password", passwords))
    expect admin.get("/grants").status() == 401 and renewed.get("/grants").status() == 200
    expect renewed.post("/logout", "").status() == 204
    expect renewed.get("/grants").status() == 401
  })
}
