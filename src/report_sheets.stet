// A report's rows as CSV downloads. A broadcaster wrote their text, so the sheets are written for
// people, which keeps a spreadsheet from running a cell as a formula.
import csv
import error
import server/http { Request, Response, SignedIn }
import server/sheets
import server/verbs { Verbs }
import ./rights { Airing }
import ./state { database }
import ./usage { Rejection }

pub fn add_routes(edit router: http.Router<Text>) {
  router.with(http.Options { time_limit: 2m }, group => {
    group.read("GET /reports/:id/rejected.csv", download_rejected)
    group.read("GET /reports/:id/accepted.csv", download_accepted)
  })
}

fn download_rejected(_manager: SignedIn<Text>, request: Request, id: Str) -> Response {
  database.read(request, state => {
    _ = error.found(state.log.reports.get(id))
    var sheet = new_sheet(["code", "reason", "unread_row"])
    for row in state.log.rejections.all().under(id) {
      sheet.write_row(rejection_cells(row.key().1, row.value()))
    }

    sheets.download("rejected-{id}.csv", sheet)
  })
}

fn rejection_cells(line: Int, rejection: Rejection) -> List<Text> {
  match rejection {
    :unlicensed(airing, gap) => airing_cells(line, airing) + [gap.name, gap.words, ""]
    :flawed(flaw, text) => ["{line}", "", "", "", "", flaw.name, flaw.words, text]
  }
}

fn download_accepted(_manager: SignedIn<Text>, request: Request, id: Str) -> Response {
  database.read(request, state => {
    _ = error.found(state.log.reports.get(id))
    var sheet = new_sheet(["contract", "contract_line"])
    for row in state.log.usage.all().under(id) {
      used = row.value()
      (_, contract, contract_line) = used.grant
      sheet.write_row(airing_cells(row.key().1, used.airing) + [contract, "{contract_line}"])
    }

    sheets.download("accepted-{id}.csv", sheet)
  })
}

// Both sheets begin with the columns of `airing_cells`.
fn new_sheet(last_headings: [Text]) -> csv.Writer {
  var sheet = csv.Writer.for_people(',', [:general, :words, :words, :words])
  var headings: List<Text> = ["line", "title", "territory", "medium", "air_date"]
  headings.extend(last_headings)
  sheet.write_row(headings)
  sheet
}

fn airing_cells(line: Int, airing: Airing) -> List<Text> {
  ["{line}", airing.title.text, airing.territory.text, airing.medium.text, "{airing.date}"]
}
