// Whatever an upload sends has to be used, or else refused.
import multipart { Part }
import server/scenarios { Reply, TestClient }
import ./scenes { post_form, with_one_grant }

// `unchosen` is what a browser sends for a file input that was left empty.
type Kind = text | empty_text | latin_1_text | file | empty_file | unchosen | in_url | bare_in_url

// A sound upload, and how it's refused if anything is added.
data Sent { client: TestClient, path: Str, parts: List<Part>, refusal: Str }

fn Sent.send(self) -> Reply { post_form(@client, @path, @parts) }

fn Sent.send_with(self, name: Str, kind: Kind, at: Size) -> Reply {
  var parts = copy @parts
  match kind {
    :text => parts.insert(at, :field(name, "a"))
    :empty_text => parts.insert(at, :field(name, ""))
    :latin_1_text => parts.insert(at, :field(name, "caf?"))
    :file => parts.insert(at, :file(name, "a.csv", "", "a"))
    :empty_file => parts.insert(at, :file(name, "a.csv", "", ""))
    :unchosen => parts.insert(at, :file(name, "unchosen", "", ""))
    :in_url => return post_form(@client, "{@path}?{name}=a", parts)
    :bare_in_url => return post_form(@client, "{@path}?{name}", parts)
  }

  post_as_browser(@client, @path, parts)
}

// Puts in what `multipart.encode` won't write.
fn post_as_browser(client: TestClient, path: Str, parts: [Part]) -> Reply {
  form = multipart.encode(parts) catch _ { panic("the parts make a form") }
  body = form.body.replace(`"unchosen"`, `""`).replace("?", [0xe9])
  client.with_header("content-type", form.content_type).call_with_bytes("POST", path, body)
}

fn Sent.check_refusal(self, reply: Reply) {
  expect reply.status() == 400 and reply.text_at("error") == "unknown_field"
  expect reply.text_at("message") == @refusal
}

// Adds each thing that the route doesn't take, and then sends the upload as it is.
fn Sent.check(self, unknown: [Str], taken: [Str], status: Int) {
  for name in unknown {
    for kind in Kind.all {
      for at in [0, @parts.size] { @check_refusal(@send_with(name, kind, at)) }
    }
  }

  for name in taken {
    for kind in [Kind.in_url, Kind.unchosen] { @check_refusal(@send_with(name, kind, 0)) }
  }

  // A text field is ignored as easily if it has the name of one of the files.
  @check_refusal(@send_with(taken[0], :text, 0))
  expect @send().status() == status
}

const sheet = "title,territories,media,start,end,exclusive\nLate,FR,tv,2027-01-01,2028-01-01,yes"
const airings = "title,territory,medium,air_date\nNight Train,FR,tv,2027-03-01"

test "a contract is refused for anything else, before any other reply" with scenarios {
  with_one_grant((admin, _) => {
    for (document, status) in [("signed", 201), ("signed", 200), ("another", 409)] {
      sent = Sent {
        client: admin,
        path: "/contracts",
        parts: [:file("contract", "a", "", document), :file("terms", "b", "", sheet)],
        refusal: "the form takes only contract, terms and licensee, and the URL takes no parameters",
      }

      unknown = ["licencee", "Licensee", "licensee[]", "replaces"]
      sent.check(unknown, ["contract", "terms", "licensee"], status)
    }
  })
}

test "a report is refused for anything else, before any other reply" with scenarios {
  with_one_grant((admin, script) => {
    file = Part.file("report", "a.csv", "", airings)
    sent = Sent {
      client: script,
      path: "/reports",
      parts: [file],
      refusal: "the form takes only report and replaces, and the URL takes no parameters",
    }

    (unknown, taken) = (["replace", "report2", "licensee"], ["report", "replaces"])
    for status in [201, 200] { sent.check(unknown, taken, status) }

    id = admin.get("/reports").text_at("reports.0.id")
    other = Part.file("report", "a.csv", "", "{airings}\n")
    for (report, replaces, status) in [
      (file, "nothing", 404),
      (other, id[..], 201),
      (file, id[..], 409),
    ] {
      Sent { ..sent, parts: [report, :field("replaces", replaces)] }.check(unknown, taken, status)
    }
  })
}

test "a misspelt file is unknown, and one that wasn't chosen is missing" with scenarios {
  with_one_grant((_, script) => {
    misspelt = post_form(script, "/reports", [:file("reprot", "a.csv", "", airings)])
    expect misspelt.text_at("error") == "unknown_field"
    unchosen = post_as_browser(script, "/reports", [:file("report", "unchosen", "", "")])
    expect unchosen.text_at("message") == "the form needs a file called report"
  })
}

test "a question mark alone isn't a parameter" with scenarios {
  with_one_grant((_, script) => {
    expect post_form(script, "/reports?", [:file("report", "a.csv", "", airings)]).status() == 201
  })
}
