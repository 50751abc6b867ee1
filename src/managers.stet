// The rights managers' accounts. Every member is a manager, so nobody can sign up by themselves.
// The admin is a manager who also adds and removes the others.
import json { Json }
import server/account
import server/http { Anyone, NoLimit, Request, Response, SignedIn, Staff }
import server/members { Member }
import server/verbs { Verbs }
import ./paging { PageSize, usual_page_size }
import ./state { database }

pub const admin_role = 1

pub fn add_routes(edit router: http.Router<Text>) {
  router.write("POST /logout", end_session)
  router.read("GET /managers", list)
  router.write("DELETE /managers/:id", disable)

  // These hash a password, so they get a longer time limit.
  router.with(members.slow, group => {
    group.write("POST /login", start_session)
    group.write("POST /password", change_password)
    group.with(http.Options { sensitive: true }, inner => inner.write("POST /managers", add))
  })
}

// server/members limits the rate of logins itself.
fn start_session(_: Anyone<NoLimit>, request: Request) -> Response {
  members.log_in_by_name(request, database)
}

fn end_session(manager: SignedIn<Text>, request: Request) -> Response {
  members.log_out(request, manager, database)
}

data NewPassword is Json { old_password: account.Password, new_password: account.Password }

// This ends the manager's sessions, and the library adds a new one's token to the reply.
fn change_password(manager: SignedIn<Text>, request: Request, sent: NewPassword) -> Response {
  members.new_password(request, manager, sent.old_password, sent.new_password, database, (_, _) => {
    http.json(200, `{}`)
  })
}

// `members.hash_password` takes plain text, so the route is marked as sensitive instead.
data NewManager is Json { name: Text, password: Text }

fn add(admin: Staff<Text>, request: Request, new: NewManager) -> Response {
  password = members.hash_password(new.password, database)
  database.write(request, admin, (_, tx) => {
    members.add_account(edit tx, new.name, password, database).to_member().to_response(201)
  })
}

data Wanted is http.Query { from: Text = "", limit: PageSize = usual_page_size }
data ManagerList is Json { managers: List<Member>, next: Text? }

fn list(_manager: SignedIn<Text>, wanted: Wanted) -> ManagerList {
  page = database.members().list(wanted.from, wanted.limit)
  ManagerList { managers: page.items, next: page.next }
}

// The account stays listed, since contracts and keys say who made them by its id.
fn disable(admin: Staff<Text>, request: Request, id: Str) -> Response {
  database.write(request, admin, (_, tx) => {
    members.disable(edit tx, id, members.as_staff(admin), database)
    http.empty(204)
  })
}
