// The 409 replies. Each says why nothing was done, and names what's in the way.
import json { Json }
import time { Date }
import server/http { Response }
import ./grant_keys { contract_of, line_of }
import ./registry { Collision }
import ./report_log { LastAiring }

// A reply has just the details that belong to its `error`, since a none is left out.
data Conflict is Json {
  error: Text,
  message: Text,
  collisions: List<CollisionView>? = none,
  broadcaster: Text? = none,
  contract: Text? = none,
  replaced_by: Text? = none,
  air_date: Date? = none,
  report: Text? = none,
  report_line: Int? = none,
}

fn Conflict.respond(self) -> Response { http.json(409, json.encode(self)) }

data CollisionView is Json { line: Int, with_contract: Text?, with_line: Int }

// `refused` is the id of a contract that wasn't stored, so `with_contract` never shows it.
fn view(collision: Collision, refused: Str? = none) -> CollisionView {
  contract = contract_of(collision.other)
  with_contract: Text? = if refused == contract { none } else { contract }
  CollisionView { line: collision.line, with_contract, with_line: line_of(collision.other) }
}

pub fn colliding_terms(refused: Str, collisions: [Collision]) -> Response {
  message = "nothing was stored, because these grants would share exclusive rights"
  listed = collisions.map(collision => view(collision, refused))
  Conflict { error: "collision", message, collisions: listed }.respond()
}

pub fn colliding_move(collision: Collision) -> Response {
  message = "nothing was changed, because the added days would share exclusive rights"
  Conflict { error: "collision", message, collisions: [view(collision)] }.respond()
}

pub fn accepted_usage(last: LastAiring) -> Response {
  message = "nothing was changed, because the end must be after the grant's last accepted airing"
  (report, report_line) = last.row
  Conflict { error: "accepted_usage", message, air_date: last.date, report, report_line }.respond()
}

pub fn different_licensee(contract: Str) -> Response {
  message = "nothing was changed, because these files are already stored without that licensee"
  Conflict { error: "different_licensee", message, contract }.respond()
}

pub fn name_taken(broadcaster: Str) -> Response {
  message = "nothing was stored, because a broadcaster already has that name"
  Conflict { error: "name_taken", message, broadcaster }.respond()
}

pub fn already_replaced(replaced_by: Str) -> Response {
  message = "nothing was stored, because that report has already been replaced"
  Conflict { error: "already_replaced", message, replaced_by }.respond()
}

pub fn already_counted(report: Str) -> Response {
  message = "nothing was stored, because another report already counts rows of this file"
  Conflict { error: "already_counted", message, report }.respond()
}
