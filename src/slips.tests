// Follows the slips that people make in names, files and forms through one server. Each step builds
// on those before it.
import csv
import server/scenarios { Reply, TestClient }
import ./scenes { add_broadcaster, add_script, log_in, send_contract, send_report, with_server }

data Channel { id: Text, script: TestClient }
data Office { manager: TestClient, arte: Channel, zdf: Channel }

fn add_channel(manager: TestClient, name: Str) -> Channel {
  id = add_broadcaster(manager, name)
  Channel { id, script: add_script(manager, id).0 }
}

fn Office.sell(self, title: Str, to: Channel) -> Reply {
  send_contract(@manager, "signed", ["{title},FR,tv,2027-01-01,2028-01-01,yes"], to.id)
}

// Returns the titles that a search finds.
fn Office.search(self, part: Str) -> List<Text> {
  page = @manager.get("/grants?title={part.percent_encode()}")
  List.filled_by(page.int_at("grants.size"), i => page.text_at("grants.{i}.title"))
}

// Returns each row of a report's download as its line, and the cell in `column`.
fn Office.rows(self, report: Reply, sheet: Str, column: Str) -> List<Text> {
  rows = csv.rows(@manager.get("/reports/{report.text_at("id")}/{sheet}.csv").body, ',')
  at = rows[0].find_where(heading => heading == column) else panic("it has that column")
  rows[1..].map(cells => "{cells[0]} {cells[at]}")
}

fn is_error(reply: Reply, status: Int, code: Str) -> Bool {
  reply.status() == status and reply.text_at("error") == code
}

fn Office.space_titles_differently(self) {
  mission = @sell("Mission: Impossible", @arte).text_at("id")
  for title in ["Spider Man", "千と千尋の神隠し"] { expect @sell(title, @arte).status() == 201 }
  for title in ["Mission : Impossible", "SpiderMan", "千と千尋の 神隠し"] {
    expect is_error(@sell(title, @zdf), 409, "collision")
  }

  expect @sell("Mission Impossible", @zdf).status() == 201
  expect @search("mission :") == ["Mission: Impossible"]

  airing = ["Mission : Impossible,FR,tv,2027-03-01"]
  expect @rows(send_report(@arte.script, airing), "accepted", "title") == ["2 Mission : Impossible"]
  rivals = send_report(@zdf.script, airing)
  expect @rows(rivals, "rejected", "code") == ["2 unknown_title"]
  expect @rows(rivals, "breaches", "contract") == ["2 {mission}"]
}

test "no slip sells a right twice, hides a row or goes unnoticed" with scenarios {
  with_server(() => {
    manager = log_in("admin")
    office = Office {
      manager,
      arte: add_channel(manager, "Arte"),
      zdf: add_channel(manager, "ZDF"),
    }

    office.space_titles_differently()
  })
}
