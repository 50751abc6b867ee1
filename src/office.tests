// A rights office that deals with Arte and ZDF, for tests that follow a story through one server.
import csv
import server/scenarios { Reply, TestClient }
import ./scenes { add_broadcaster, add_script, log_in, with_server }

// A broadcaster, and the script that sends its reports.
pub data Channel { id: Text, script: TestClient }

pub data Office { manager: TestClient, arte: Channel, zdf: Channel }

pub fn with_office(scene: fn(Office)) {
  with_server(() => {
    manager = log_in("admin")
    scene(Office { manager, arte: add_channel(manager, "Arte"), zdf: add_channel(manager, "ZDF") })
  })
}

fn add_channel(manager: TestClient, name: Str) -> Channel {
  id = add_broadcaster(manager, name)
  Channel { id, script: add_script(manager, id).0 }
}

// Returns each row of a report's download as its cells under `headings`, with spaces between them.
pub fn Office.rows(self, report: Reply, sheet: Str, headings: [Str]) -> List<Text> {
  rows = csv.rows(@manager.get("/reports/{report.text_at("id")}/{sheet}.csv").body, ',')
  columns = headings.map(wanted => {
    rows[0].find_where(heading => heading == wanted) else panic("it has that column")
  })

  rows[1..].map(cells => columns.map(column => copy cells[column]).join(" "))
}

// Returns each grant that a search finds as these of its fields, with commas between them.
pub fn Office.search(self, query: Str, fields: [Str]) -> List<Text> {
  page = @manager.get("/grants?{query}")
  List.filled_by(page.int_at("grants.size"), i => {
    fields.map(field => page.text_at("grants.{i}.{field}")).join(",")
  })
}
