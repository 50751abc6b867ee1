// The routes for usage reports, which broadcasters' scripts send and managers read.
import error
import json { Json }
import server/api_keys
import server/http { Request, Response, SignedIn }
import server/rate
import server/slots
import server/verbs { Verbs }
import ./broadcasters
import ./conflicts
import ./paging { PageSize, usual_page_size }
import ./report_file
import ./report_log { Delivery, Report, ReportLog }
import ./state { database }
import ./uploads { Upload }
import ./usage

const max_upload_bytes = 20 << 20

// Stops a script that's stuck in a loop from filling the disk.
const reports_per_broadcaster = rate.Rate { name: "reports", n: 500, per: 24h }

// A report takes far more memory to judge than to send, so the others wait for their turns.
const max_reports_at_once = 4

pub fn add_routes(edit router: http.Router<Text>) {
  // This is the only route that a broadcaster's key works on, and a manager's session doesn't.
  for_scripts = http.Options {
    caller_kinds: ["team_key"],
    max_body: max_upload_bytes,
    time_limit: 10m,
    cpu: 30s,
    memory: 1 << 30,
  }

  router.with(for_scripts, group => group.write("POST /reports", upload))
  router.read("GET /reports", list)
  router.read("GET /reports/:id", show)
}

data ReportView is Json {
  id: Text,
  broadcaster: Text,
  file_name: Text,
  received_at: Moment,
  rows_read: Int,
  accepted: Int,
  rejected: Int,
  replaces: Text?,
  replaced_by: Text?,
}

fn view(log: ReportLog, id: Str, report: Report) -> ReportView {
  Report { delivery, rows_read, accepted, rejected } = report
  Delivery { broadcaster, file_name, received_at, replaces, .. } = delivery
  replaced_by = log.find_replacement(id).map(((later, _)) => later)
  ReportView {
    id,
    broadcaster,
    file_name,
    received_at,
    rows_read,
    accepted,
    rejected,
    replaces,
    replaced_by,
  }
}

fn upload(script: SignedIn<Text>, request: Request, body: http.Body) -> Response {
  broadcaster = api_keys.team_of(database.members(), script)
    else fail error.new(401, "the key has been revoked")
  rate.enforce(reports_per_broadcaster, broadcaster)

  // All of a broadcaster's keys are one tenant. Reading the form copies its file, so that waits
  // too.
  slots.run_when_free("reports", () => max_reports_at_once, 5m, max_per_tenant: 1, () => {
    sent = uploads.read_form(request, body, files: ["report"], text: "replaces")
    replaces = uploads.text_in(sent, "replaces")
    judge_and_store(script, request, broadcaster, uploads.file_in(sent, "report"), replaces)
  }) else fail error.unavailable("too many reports are waiting", code: "busy")
}

fn judge_and_store(
  script: SignedIn<Text>,
  request: Request,
  broadcaster: Str,
  file: Upload,
  replaces: Str?,
) -> Response {
  // The rows are judged before the change, so that other writers don't wait for that. The change
  // usually only has to see that the grants for the report's titles are still the same.
  (draft, sha256) = database.read(request, state => {
    rows = report_file.read(file.content)
    (Frozen.of(usage.judge(state.registry, broadcaster, rows)), file.sha256())
  })

  database.write(request, script, (state, tx) => {
    delivery = Delivery { broadcaster, file_name: file.name, sha256, received_at: tx.now, replaces }
    match state.log.admit(delivery) {
      :new => {
        id = tx.new_id()
        confirmed = draft.confirm(state.registry, broadcaster)
        report = state.log.add(id, delivery, confirmed.value)
        http.json_of(201, view(state.log, id, report))
      }
      :repeat(id, report) => http.json_of(200, view(state.log, id, report))
      :no_such_report => fail error.not_found()
      :already_replaced(id) => conflicts.already_replaced(id)
      :already_counted(id) => conflicts.already_counted(id)
    }
  })
}

data Wanted is http.Query { broadcaster: Text?, from: Text = "", limit: PageSize = usual_page_size }
data ReportList is Json { reports: List<ReportView>, next: Text? }

// Lists the newest first.
fn list(_manager: SignedIn<Text>, request: Request, wanted: Wanted) -> ReportList {
  database.read(request, state => {
    page = if wanted.broadcaster is some(broadcaster) {
      broadcasters.check_exists(state, broadcaster)
      theirs = state.log.reports.all_with_key(it => it.broadcaster, broadcaster)
      theirs.reversed()
        .page(wanted.from, wanted.limit, (id, report) => listed_view(state.log, id, report))
    } else {
      state.log.reports.all()
        .reversed()
        .page(wanted.from, wanted.limit, (id, report) => listed_view(state.log, id, report))
    }

    ReportList { reports: page.items, next: page.next }
  })
}

// A report that's been replaced is left out of lists.
fn listed_view(log: ReportLog, id: Str, report: Report) -> ReportView? {
  if log.find_replacement(id) is none { view(log, id, report) } else { none }
}

fn show(_manager: SignedIn<Text>, id: Str) -> ReportView {
  state = database.state()
  view(state.log, id, error.found(state.log.reports.get(id)))
}
