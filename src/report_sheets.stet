// A report's rows as CSV downloads. A broadcaster wrote their text, so the sheets are written for
// people, which keeps a spreadsheet from running a cell as a formula.
import csv
import error
import server/http { Request, Response, SignedIn }
import server/sheets
import server/verbs { Verbs }
import ./breaches { Breach }
import ./grant_keys { contract_of, line_of }
import ./report_log { line_in_file }
import ./rights { Airing }
import ./state { State, database }
import ./usage { Rejection }

pub fn add_routes(edit router: http.Router<Text>) {
  router.with(http.Options { time_limit: 2m }, group => {
    group.read("GET /reports/:id/rejected.csv", download_rejected)
    group.read("GET /reports/:id/accepted.csv", download_accepted)
  })

  // As in judging a report, each row may be compared with all of its title's grants.
  large = http.Options { time_limit: 10m, cpu: 30s, memory: 1 << 30 }
  router.with(large, group => group.read("GET /reports/:id/breaches.csv", download_breaches))
}

fn download_rejected(_manager: SignedIn<Text>, request: Request, id: Str) -> Response {
  database.read(request, state => {
    _ = error.found(state.log.reports.get(id))
    var sheet = new_sheet(["code", "reason", "unread_row"])
    for row in state.log.rejections.all().under(id) {
      sheet.write_row(rejection_cells(line_in_file(row.key()), row.value()))
    }

    sheets.download("rejected-{id}.csv", sheet)
  })
}

fn rejection_cells(line: Int, rejection: Rejection) -> List<Text> {
  match rejection {
    :unlicensed(airing, gap) => airing_cells(line, airing) + [gap.name, gap.words, ""]
    :flawed(flaw, text) => ["{line}", "", "", "", "", flaw.name, flaw.words, text]
  }
}

fn download_accepted(_manager: SignedIn<Text>, request: Request, id: Str) -> Response {
  database.read(request, state => {
    _ = error.found(state.log.reports.get(id))
    var sheet = new_sheet(["contract", "contract_line"])
    for row in state.log.usage.all().under(id) {
      used = row.value()
      (contract, contract_line) = (contract_of(used.grant), line_of(used.grant))
      sheet.write_row(
        airing_cells(line_in_file(row.key()), used.airing) + [contract, "{contract_line}"]
      )
    }

    sheets.download("accepted-{id}.csv", sheet)
  })
}

fn download_breaches(_manager: SignedIn<Text>, request: Request, id: Str) -> Response {
  database.read(request, state => {
    report = error.found(state.log.reports.get(id))
    var sheet = new_sheet(["verdict", "contract", "contract_line", "licensee", "licensee_name"])
    for breach in breaches.find_all(state.registry, state.log, id, report.delivery.broadcaster) {
      sheet.write_row(breach_cells(state, breach))
    }

    sheets.download("breaches-{id}.csv", sheet)
  })
}

fn breach_cells(state: State, breach: Breach) -> List<Text> {
  contract = contract_of(breach.grant)
  licensee = state.registry.licensee_of(contract) else panic("an open grant makes no breach")
  holder = state.broadcasters.get(licensee) else panic("a licensee is a stored broadcaster")
  verdict = if breach.was_accepted { "accepted" } else { "rejected" }
  airing_cells(breach.line, breach.airing)
    + [verdict, contract, "{line_of(breach.grant)}", licensee, holder.name]
}

// These hold names, which a spreadsheet mustn't take for numbers or dates.
table format_of(heading: Str) -> csv.ColumnFormat {
  "title" or "territory" or "medium" or "licensee_name" => :words
  else => :general
}

// Every sheet begins with the columns of `airing_cells`.
fn new_sheet(last_headings: [Text]) -> csv.Writer {
  var headings: List<Text> = ["line", "title", "territory", "medium", "air_date"]
  headings.extend(last_headings)
  var sheet = csv.Writer.for_people(',', headings.map(heading => format_of(heading)))
  sheet.write_row(headings)
  sheet
}

fn airing_cells(line: Int, airing: Airing) -> List<Text> {
  ["{line}", airing.title.text, airing.territory.text, airing.medium.text, "{airing.date}"]
}
