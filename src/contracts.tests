import codec
import multipart
import sha256
import sim
import tasks
import server/scenarios {
  becomes_true, count_files_containing, count_writes_containing, kill, move_clock, start,
  stored_rows, wait, Reply, TestClient,
}
import ./scenes {
  add_broadcaster, add_manager, log_in, post_form, put_licensee, send_contract, with_server,
}

const exclusive = "Night Train,FR;DE,tv,2027-01-01,2027-07-01,yes"
const overlapping = "night train,DE,tv;svod,2027-06-30,2028-01-01,no"
const unrelated = "Day Boat,DE,tv,2027-01-01,2028-01-01,no"

test "a contract's grants and its signed document outlast a crash" with scenarios {
  with_server(() => {
    admin = log_in("admin")
    stored = send_contract(admin, "%PDF signed", [exclusive, unrelated])
    id = stored.text_at("id")
    expect stored.status() == 201 and stored.int_at("grants.size") == 2
    expect stored.json_at("grants.0")
      == "\{\"contract\":\"{id}\","
        + `"line":2,"title":"Night Train","territories":["FR","DE"],"media":["tv"],`
        + `"start":"2027-01-01","end":"2027-07-01","exclusive":true}`

    kill()
    start([])
    expect admin.get("/contracts/{id}").body == stored.body
    expect admin.get("/contracts/{id}/document").body == "%PDF signed"
    expect admin.get(each("/contracts/0", "/contracts/0/document")).status() == 404
  })
}

test "a refusal says which lines collide, and with what" with scenarios {
  with_server(() => {
    admin = log_in("admin")
    id = send_contract(admin, "first", [exclusive]).text_at("id")
    refused =
      send_contract(admin, "second", [unrelated, overlapping, unrelated.replace("no", "yes")])
    expect refused.status() == 409 and refused.text_at("error") == "collision"
    expect refused.json_at("collisions")
      == "[\{\"line\":3,\"with_contract\":\"{id}\",\"with_line\":2},\{\"line\":4,\"with_line\":2}]"
  })
}

test "territories on separate lines of a cell collide, whatever ends the lines" with scenarios {
  with_server(() => {
    admin = log_in("admin")
    expect send_contract(admin, "first", [exclusive]).status() == 201
    listed = "Night Train,\"GB\rDE\",tv,2027-01-01,2027-07-01,no"
    expect send_contract(admin, "second", [listed]).status() == 409
  })
}

test "a control character in a title doesn't get a grant past an exclusive one" with scenarios {
  with_server(() => {
    admin = log_in("admin")
    expect send_contract(admin, "first", [exclusive]).status() == 201
    pasted = exclusive.replace("Night", "Ni\u{2}ght")
    expect send_contract(admin, "second", [pasted]).status() == 409
  })
}

test "a word processor's apostrophe doesn't get a grant past an exclusive one" with scenarios {
  with_server(() => {
    admin = log_in("admin")
    statuses = ["Ocean's Eleven", "Ocean’s Eleven", "Oceans Eleven"].map(title => {
      send_contract(admin, "signed", ["{title},FR,tv,2027-01-01,2028-01-01,yes"]).status()
    })

    expect statuses == [201, 409, 201]
    found = admin.get("/grants?title={"ocean’s".percent_encode()}")
    expect found.int_at("grants.size") == 1 and found.text_at("grants.0.title") == "Ocean's Eleven"
  })
}

test "territories with a full-width semicolon between them collide" with scenarios {
  with_server(() => {
    admin = log_in("admin")
    expect send_contract(admin, "first", [exclusive]).status() == 201
    listed = "Night Train,IT；DE,tv,2027-01-01,2028-01-01,yes"
    expect send_contract(admin, "second", [listed]).status() == 409
  })
}

test "two stray quotes don't make several grants into one" with scenarios {
  with_server(() => {
    admin = log_in("admin")
    (opens, closes) = ("\"{unrelated}", unrelated.replace("Day Boat", "Vinyl 12\""))
    expect send_contract(admin, "signed", [opens, exclusive, closes]).status() == 400
  })
}

test "the same files sent again are the same contract" with scenarios {
  with_server(() => {
    admin = log_in("admin")
    first = send_contract(admin, "signed", [exclusive])
    again = send_contract(admin, "signed", [exclusive])
    expect again.status() == 200 and again.body == first.body
    expect send_contract(admin, "signed", [unrelated]).status() == 201
  })
}

test "a contract needs both of its files, and a sound term sheet" with scenarios {
  with_server(() => {
    admin = log_in("admin")
    alone = post_form(admin, "/contracts", [:file("contract", "a.pdf", "", "signed")])
    expect alone.status() == 400 and alone.contains("the form needs a file called terms")
    expect send_contract(admin, "", [exclusive]).contains("the contract file is empty")
    expect send_contract(admin, "signed", [exclusive, "Day Boat"]).text_at("error") == "bad_terms"
    expect send_contract(admin, "signed", [exclusive]).status() == 201
  })
}

test "when colliding contracts arrive together, only one is stored" with scenarios {
  with_server(() => {
    admin = log_in("admin")
    statuses = simulate(only: [], () => {
      tasks.map_index(3, i => send_contract(admin, "contract {i}", [exclusive]).status())
    })

    expect statuses.sorted() == [201, 409, 409]
    for i, status in statuses {
      hash_writes = writes_of("Night Train", "contract {i}").1
      expect (hash_writes > 0) == (status == 201)
    }
  })
}

// Counts the writes to disk that have ever had this title, or this document's hash.
fn writes_of(title: Str, document: Str) -> (Int, Int) {
  (count_writes_containing(title), count_writes_containing(codec.hex(sha256.sha256(document))))
}

test "a refused contract leaves no trace, in the tables or on the disk" with scenarios {
  with_server(() => {
    admin = log_in("admin")
    expect send_contract(admin, "the first document", [exclusive]).status() == 201
    stored = admin.get("/grants").body
    expect send_contract(admin, "the second document", [unrelated, overlapping]).status() == 409
    expect admin.get("/grants").body == stored

    wait(1m)
    (title_writes, hash_writes) = writes_of("Night Train", "the first document")
    expect title_writes > 0 and hash_writes > 0
    expect writes_of("Day Boat", "the second document") == (0, 0)
    expect count_files_containing("the first document") == 1
    expect count_files_containing("the second document") == 0
    expect count_writes_containing("the second document") == 0
  })
}

test "whatever fails, nothing of a refused contract is written to the disk" with scenarios {
  set_time_limit(5m)
  with_server(() => {
    admin = log_in("admin")
    expect send_contract(admin, "the first document", [exclusive]).status() == 201
    stored = admin.get("/grants").body
    _ = simulate(() => send_contract(admin, "the second document", [unrelated, overlapping]))

    expect admin.get("/grants").body == stored
    expect writes_of("Day Boat", "the second document") == (0, 0)
    expect count_writes_containing("the second document") == 0
    expect count_files_containing("the first document") == 1
  })
}

// Neither collides with a stored grant when it arrives, so both documents may be saved.
test "whatever fails, the document that loses a race doesn't stay on the disk" with scenarios {
  set_time_limit(5m)
  with_server(() => {
    admin = log_in("admin")
    may_lose_power = each(false, true)
    left_out: List<sim.FaultKind> = if may_lose_power { [] } else { [:power_loss] }
    replies = simulate(except: left_out, () => {
      tasks.map_index(2, n => send_contract(admin, "rival {n}", [exclusive]))
    })

    // If an upload is cut short, or the disk won't delete its file, the next start clears that. The
    // library does so only once the store has a document.
    stored = admin.get("/grants").int_at("grants.size")
    expect send_contract(admin, "another", [unrelated]).status() == 201
    was_delete_refused = FileControl.remove_in.calls.any(call => call.result is :failed(_))
    if replies.any(reply => reply.end is not (:status(201) | :status(409))) or was_delete_refused {
      kill()
      start([])
    }

    expect stored <= 1
    for n, reply in replies {
      if reply.end is :status(409) {
        expect becomes_true(1m, () => count_files_containing("rival {n}") == 0)
      }
    }

    // A power loss during an unanswered upload can keep its file, but lose the library's note
    // that the file is unfinished. No start clears that one.
    if not may_lose_power {
      expect becomes_true(1m, () => count_files_containing("rival ") == stored)
    }
  })
}

// Gives `scene` a manager, and the ids of Arte and ZDF.
fn with_broadcasters(scene: fn(TestClient, Str, Str)) {
  with_server(() => {
    admin = log_in("admin")
    scene(admin, add_broadcaster(admin, "Arte"), add_broadcaster(admin, "ZDF"))
  })
}

fn history_in(contract: Reply) -> List<Text> {
  List.filled_by(contract.int_at("licensee_history.size"), i => {
    contract.text_at("licensee_history.{i}.licensee")
  })
}

test "a licensee can be named and corrected, and each naming is kept" with scenarios {
  with_broadcasters((admin, arte, zdf) => {
    open = send_contract(admin, "signed", [exclusive, unrelated])
    id = open.text_at("id")
    expect history_in(open).is_empty() and not open.body.contains(`"licensee"`)

    wait(1m)
    first = put_licensee(admin, id, arte)
    expect first.status() == 200 and first.text_at("licensee") == arte
    expect first.text_at("licensee_history.0.named_by") == open.text_at("uploaded_by")
    expect first.text_at("licensee_history.0.named_at").starts_with("2027-03-01T09:01:")

    // The history is in the order of naming, even if the clock goes back.
    ann = add_manager(admin, "ann")
    kill()
    move_clock(-1h)
    start([])
    second = put_licensee(log_in("ann"), id, zdf)
    expect history_in(second) == [arte, zdf] and second.text_at("licensee") == zdf
    expect second.json_at("licensee_history.0") == first.json_at("licensee_history.0")
    expect second.text_at("licensee_history.1.named_by") == ann
    expect second.json_at("grants")
      == open.json_at("grants").replace("}", ",\"licensee\":\"{zdf}\"}")
    expect admin.get("/grants?title=train").json_at("grants.0") == second.json_at("grants.0")

    expect put_licensee(admin, id, zdf).body == second.body
    expect history_in(put_licensee(admin, id, arte)) == [arte, zdf, arte]
  })
}

test "only a broadcaster can be named, and a licensee can't be taken off" with scenarios {
  with_broadcasters((admin, arte, zdf) => {
    id = send_contract(admin, "signed", [exclusive]).text_at("id")
    named = put_licensee(admin, id, arte)
    for other in ["", " ", "none", "ZDF", " {zdf}", zdf[..8], id, "a".repeat(60_000)] {
      refused = put_licensee(admin, id, other)
      expect refused.status() == 400 and refused.text_at("error") == "unknown_licensee"
    }

    twice = "\{\"licensee\":\"{zdf}\",\"licensee\":\"{zdf}\"}"
    for body in [`{}`, `{"licensee":null}`, twice] {
      expect admin.put("/contracts/{id}/licensee", body).status() == 400
    }

    expect put_licensee(admin, "nothing", zdf).status() == 404
    expect put_licensee(admin, "nothing", "nothing").status() == 400
    expect admin.get("/contracts/{id}").body == named.body
  })
}

test "whatever fails, namings that arrive together are each kept once" with scenarios {
  set_time_limit(5m)
  with_broadcasters((admin, arte, zdf) => {
    id = send_contract(admin, "signed", [exclusive]).text_at("id")
    sent = [arte, zdf, zdf]
    replies = simulate(() => tasks.map_index(3, n => put_licensee(admin, id, sent[n])))

    history = history_in(admin.get("/contracts/{id}"))
    possible: List<List<Text>> = [[], [arte], [zdf], [arte, zdf], [zdf, arte], [zdf, arte, zdf]]
    expect possible.has(history)
    for n, reply in replies {
      if reply.end is not :status(200) { continue }
      by_then = history_in(reply)
      expect reply.text_at("licensee") == sent[n] and by_then.last() == sent[n]
      expect history.first_items(by_then.size) == by_then
    }
  })
}

test "a contract can be uploaded with its licensee, and collides as any other" with scenarios {
  with_broadcasters((admin, arte, zdf) => {
    stored = send_contract(admin, "signed", [exclusive], arte)
    expect stored.status() == 201 and history_in(stored) == [arte]
    expect stored.text_at("licensee") == arte and stored.text_at("grants.0.licensee") == arte
    expect stored.text_at("licensee_history.0.named_by") == stored.text_at("uploaded_by")
    expect stored.text_at("licensee_history.0.named_at") == stored.text_at("uploaded_at")

    refused = send_contract(admin, "another", [overlapping], each(arte, zdf))
    expect refused.status() == 409 and refused.text_at("error") == "collision"
  })
}

test "an upload's licensee has to be one broadcaster's id, in a text field" with scenarios {
  with_broadcasters((admin, arte, _) => {
    _ = send_contract(admin, "signed", [exclusive], arte)
    stored = admin.get("/grants").body

    // Without their licensee, these would be a repeat, a collision and a new contract.
    new = "a new document"
    for (document, terms) in [("signed", exclusive), (new, exclusive), (new, unrelated)] {
      for other in ["", " ", "\u{0}", "nothing", "{arte} ", "a".repeat(100_000)] {
        refused = send_contract(admin, document, [terms], other)
        expect refused.status() == 400 and refused.text_at("error") == "unknown_licensee"
      }
    }

    sheet = "title,territories,media,start,end,exclusive\n{unrelated}"
    files: List<multipart.Part> = [:file("contract", "a", "", new), :file("terms", "b", "", sheet)]
    named = multipart.Part.field("licensee", arte)
    expect post_form(admin, "/contracts", files + [named, named]).status() == 400
    expect post_form(admin, "/contracts", files + [:file("licensee", "id", "", arte)]).status()
      == 400
    expect admin.get("/grants").body == stored and count_writes_containing(new) == 0
    expect post_form(admin, "/contracts", [named] + files).text_at("licensee") == arte
  })
}

test "the same files sent again can't change their contract's licensee" with scenarios {
  with_broadcasters((admin, arte, zdf) => {
    id = send_contract(admin, "the document", [exclusive]).text_at("id")
    turns: List<(Str?, Str)> = [(none, arte), (arte, zdf), (zdf, arte)]
    for (present, other) in turns {
      if present is some(licensee) { _ = put_licensee(admin, id, licensee) }
      (stored, writes) = (admin.get("/contracts/{id}"), count_writes_containing("the document"))

      refused = send_contract(admin, "the document", [exclusive], other)
      expect refused.status() == 409 and refused.text_at("error") == "different_licensee"
      expect refused.text_at("contract") == id and count_writes_containing("the document") == writes
      for named in [none, present] {
        again = send_contract(admin, "the document", [exclusive], named)
        expect again.status() == 200 and again.body == stored.body
      }
    }
  })
}

test "when the same files arrive together for two licensees, only one is named" with scenarios {
  with_broadcasters((admin, arte, zdf) => {
    sent = [arte, zdf]
    replies = simulate(only: [], () => {
      tasks.map_index(2, n => send_contract(admin, "the document", [exclusive], sent[n]))
    })

    winner = replies.find_where(reply => reply.status() == 201) else panic("one is stored")
    (id, loser) = (replies[winner].text_at("id"), replies[1 - winner])
    expect loser.text_at("error") == "different_licensee" and loser.text_at("contract") == id

    wait(1m)
    expect history_in(admin.get("/contracts/{id}")) == [sent[winner]]
    expect admin.get("/contracts/{id}/document").body == "the document"
    expect count_files_containing("the document") == 1
  })
}

test "whatever fails, a contract is never stored without the licensee that it was sent with"
    with scenarios {
  set_time_limit(5m)
  with_broadcasters((admin, arte, _) => {
    _ = simulate(() => send_contract(admin, "signed", [exclusive], arte))
    expect admin.get("/grants").int_at("grants.size") == 0
      or admin.get("/grants").text_at("grants.0.licensee") == arte
    expect history_in(send_contract(admin, "signed", [exclusive], arte)) == [arte]
  })
}
