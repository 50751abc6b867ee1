import server/scenarios { Reply, TestClient }
import ./scenes { log_in, send_contract, with_server }

fn with_titles(scene: fn(TestClient)) {
  with_server(() => {
    admin = log_in("admin")
    titles = ["The Last Train", "Night Train", "Day Boat", "NIGHT TRAIN"]
    terms = titles.map(title => "{title},FR,tv,2027-01-01,2028-01-01,no")
    expect send_contract(admin, "signed", terms).status() == 201
    scene(admin)
  })
}

fn titles_in(page: Reply) -> List<Text> {
  List.filled_by(page.int_at("grants.size"), i => page.text_at("grants.{i}.title"))
}

test "a search finds any part of a title, however it's typed" with scenarios {
  with_titles(admin => {
    expect titles_in(admin.get("/grants?title=night++TRAIN")) == ["Night Train", "NIGHT TRAIN"]
    expect titles_in(admin.get("/grants?title=last")) == ["The Last Train"]
    expect titles_in(admin.get("/grants?title=plane")).is_empty()
    expect titles_in(admin.get("/grants")).size == 4
  })
}

test "a search is sent in pages, in the order of its titles" with scenarios {
  with_titles(admin => {
    first = admin.get("/grants?title=train&limit=2")
    second = admin.get("/grants?title=train&limit=2&from={first.text_at("next")}")
    expect titles_in(first) == ["Night Train", "NIGHT TRAIN"]
    expect titles_in(second) == ["The Last Train"] and not second.body.contains(`"next"`)
  })
}
