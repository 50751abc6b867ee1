// A registry of licensed rights, and of the usage that broadcasters report against them. NOTES.md
// lists the rules that must always hold, and README.md says what checks each of them.

import cores
import settings
import system
import server/attachments
import server/auth
import server/config
import server/http
import server/members
import server/rules
import server/saved_state
import server/saved_state_disk
import server/store
import ./broadcasters
import ./contract_upload
import ./contracts
import ./ends
import ./grants
import ./licensees
import ./managers
import ./report_sheets
import ./reports
import ./state { database }

fn add_routes(edit router: http.Router<Text>) {
  managers.add_routes(edit router)
  broadcasters.add_routes(edit router)
  contract_upload.add_routes(edit router)
  contracts.add_routes(edit router)
  licensees.add_routes(edit router)
  ends.add_routes(edit router)
  grants.add_routes(edit router)
  reports.add_routes(edit router)
  report_sheets.add_routes(edit router)
  router.health("/healthz", () => true)
}

fn sign_in(request: http.SignInRequest) -> auth.SignIn<Text> {
  members.identify_caller(request, database.members())
}

// The library's defaults would stop each manager at 1 GiB of contracts, and refuse the largest
// reports, since a stored row has each name both as it was written and as a key.
const store_options = saved_state.Options {
  files: attachments.Options { max_bytes_per_owner: 100 << 30 },
  max_change_bytes: 256 << 20,
}

// This reads every accepted row, once, at the first start on an earlier build's data. The rows are
// noted in one change, so a start that's cut short leaves all of them for the next.
fn note_old_airings() {
  rows = store.read_state(database.state(), state => state.log.find_unnoted())
  if rows.is_empty() { return }
  database.change(rules.no_caller(), (state, _) => state.log.note_airings(rows))
}

pub fn main() {
  system.private_file_modes()  // so that this machine's other users can't read what it saves
  host = settings.host("HOST") else "127.0.0.1"
  port = settings.port("PORT") else 8080
  http_config = http.Config {
    max_body: 65_536,
    staff_role: managers.admin_role,
    logged_params: ["id", "key_id", "line"],
  }

  // Check the settings first, since opening the data may upgrade it, and that can't be undone.
  http_config.validate(host)
  with saved_state.Store = saved_state_disk.open(database, store_options) {
    members.add_admin_from_env("ADMIN_NAME", "ADMIN_PASSWORD", database, managers.admin_role)
    note_old_airings()
    cores.each(config.core_count(port), _ => {
      http.serve(
        host,
        port,
        http_config,
        sign_in,
        http.coded_errors,
        add_routes,
        store: database.upkeep(),
      )
    })
  }
}
