import tasks
import server/scenarios { anonymous, wait }
import ./scenes { add_broadcaster, add_script, log_in, with_server }

test "only a manager can add a broadcaster" with scenarios {
  with_server(() => {
    body = `{"name":"Channel 9"}`
    expect anonymous().post("/broadcasters", body).status() == 401

    admin = log_in("admin")
    expect admin.post("/broadcasters", `{"name":" "}`).status() == 400
    expect admin.post("/broadcasters", body).text_at("name") == "Channel 9"
  })
}

test "broadcasters are listed in the order that they were added" with scenarios {
  with_server(() => {
    admin = log_in("admin")
    for name in ["Channel 9", "Arte"] { _ = add_broadcaster(admin, name) }
    first = admin.get("/broadcasters?limit=1")
    second = admin.get("/broadcasters?from={first.text_at("next")}")
    expect first.text_at("broadcasters.0.name") == "Channel 9"
    expect second.text_at("broadcasters.0.name") == "Arte"
  })
}

test "whatever fails, a name that's sent twice at once makes one broadcaster" with scenarios {
  with_server(() => {
    admin = log_in("admin")
    bodies = [`{"name":"Channel 9"}`, `{"name":"channel9"}`]
    replies = simulate(() => tasks.map_index(2, n => admin.post("/broadcasters", bodies[n])))

    _ = admin.post("/broadcasters", bodies[0])
    listed = admin.get("/broadcasters")
    expect listed.int_at("broadcasters.size") == 1
    for reply in replies {
      if reply.end is :status(201) { expect reply.body == listed.json_at("broadcasters.0") }
      if reply.end is :status(409) {
        expect reply.text_at("broadcaster") == listed.text_at("broadcasters.0.id")
      }
    }
  })
}

test "each key belongs to one broadcaster, and is revoked by itself" with scenarios {
  with_server(() => {
    admin = log_in("admin")
    (nine, arte) = (add_broadcaster(admin, "Channel 9"), add_broadcaster(admin, "Arte"))
    (first, second) = (add_script(admin, nine).1, add_script(admin, nine).1)
    expect admin.get("/broadcasters/{arte}/keys").int_at("keys.size") == 0
    expect admin.delete("/broadcasters/{arte}/keys/{first}").status() == 404
    expect admin.delete("/broadcasters/{nine}/keys/{first}").status() == 204

    left = admin.get("/broadcasters/{nine}/keys")
    expect left.int_at("keys.size") == 1 and left.text_at("keys.0.id") == second
    expect admin.post("/broadcasters/0/keys", `{"label":"a"}`).status() == 404
    expect admin.get("/broadcasters/0/keys").status() == 404
  })
}

test "an old session needs its password to make a key" with scenarios {
  with_server(() => {
    admin = log_in("admin")
    path = "/broadcasters/{add_broadcaster(admin, "Arte")}/keys"
    wait(11m)
    expect admin.post(path, `{"label":"a"}`).status() == 403
    expect admin.post(path, `{"label":"a","password":"admin password"}`).status() == 201
  })
}
