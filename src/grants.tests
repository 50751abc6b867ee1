import server/scenarios { Reply, TestClient }
import ./scenes { add_broadcaster, log_in, put_licensee, send_contract, with_server }

fn with_titles(scene: fn(TestClient)) {
  with_server(() => {
    admin = log_in("admin")
    titles = ["The Last Train", "Night Train", "Day Boat", "NIGHT TRAIN"]
    terms = titles.map(title => "{title},FR,tv,2027-01-01,2028-01-01,no")
    expect send_contract(admin, "signed", terms).status() == 201
    scene(admin)
  })
}

fn titles_in(page: Reply) -> List<Text> {
  List.filled_by(page.int_at("grants.size"), i => page.text_at("grants.{i}.title"))
}

test "a search finds any part of a title, however it's typed" with scenarios {
  with_titles(admin => {
    expect titles_in(admin.get("/grants?title=night++TRAIN")) == ["Night Train", "NIGHT TRAIN"]
    expect titles_in(admin.get("/grants?title=last")) == ["The Last Train"]
    expect titles_in(admin.get("/grants?title=plane")).is_empty()
    expect titles_in(admin.get("/grants")).size == 4
  })
}

test "a search is sent in pages, in the order of its titles" with scenarios {
  with_titles(admin => {
    first = admin.get("/grants?title=train&limit=2")
    second = admin.get("/grants?title=train&limit=2&from={first.text_at("next")}")
    expect titles_in(first) == ["Night Train", "NIGHT TRAIN"]
    expect titles_in(second) == ["The Last Train"] and not second.body.contains(`"next"`)
  })
}

test "a search can keep just one broadcaster's grants, or just the open ones" with scenarios {
  with_titles(admin => {
    (arte, zdf) = (add_broadcaster(admin, "Arte"), add_broadcaster(admin, "ZDF"))
    terms = ["A Train", "Ferry", "Zoo Train"].map(title => "{title},FR,tv,2027-01-01,2028-01-01,no")
    id = send_contract(admin, "bought", terms, zdf).text_at("id")
    _ = put_licensee(admin, id, arte)

    expect titles_in(admin.get("/grants?licensee={arte}")) == ["A Train", "Ferry", "Zoo Train"]
    expect titles_in(admin.get("/grants?licensee={zdf}")).is_empty()
    expect titles_in(admin.get("/grants?licensee=none&title=t+train"))
      == ["Night Train", "NIGHT TRAIN", "The Last Train"]
    expect titles_in(admin.get("/grants?licensee=none")).size == 4
    expect titles_in(admin.get("/grants?licensee=")).size == 7
    for unknown in ["nothing", "None", "+", id] {
      expect admin.get("/grants?licensee={unknown}").status() == 404
    }

    query = "/grants?licensee={arte}&title=train&limit=1"
    first = admin.get(query)
    expect titles_in(first) == ["A Train"]
    expect titles_in(admin.get("{query}&from={first.text_at("next")}")) == ["Zoo Train"]
  })
}
