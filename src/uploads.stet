// What the two routes that take files have in common.
import codec
import error
import multipart
import sha256
import streams
import server/http { Body, Request }

const max_file_name_bytes = 255

// `name` is the sender's name for the file, and is only for showing.
pub data Upload { name: Str, content: [u8] }

type SentFile { field: Text, name: Text, content: List<u8> }

// It's not a `multipart.Form`, since reading one of those refuses a text field that isn't UTF-8
// before its name can be seen.
pub type Form { files: List<SentFile>, fields: multipart.Fields }

// Reads a form that takes these files and one text field. Fails with 400 if the request has
// anything else, which its sender would believe had been used.
pub fn read_form(request: Request, body: Body, files: [Literal], text: Literal) -> Form {
  read_if_all_taken(request, body, files, text) else fail unknown_field(files, text)
}

fn read_if_all_taken(request: Request, body: Body, files: [Literal], text: Literal) -> Form? {
  if has_parameter(request) { return none }

  var reader = new_reader(request, body)
  sent = read_files(edit reader, body)
  names =
    sent.map(file => copy file.field) + (copy reader).finish_as_bytes().map(((name, _)) => name)
  if not names.all(name => name == text or files.any(file => file == name)) { return none }

  // With its files there, any other part but the text field is a spare. A form that lacks one is
  // left to `file_in`, which says more.
  form = Form { files: sent, fields: reader.finish() }
  has_its_files = files.all(file => form.find_file(file) is not none)
  taken = form.files.size + form.fields.get_all(text).size
  if has_its_files and has_more_parts_than(taken, request, body) { return none }
  form
}

fn has_parameter(request: Request) -> Bool {
  (_, query) = request.target().cut('?')
  (query else "").split('&').any(parameter => not parameter.is_empty())
}

// The route's limit on the body is the only one on the number of files and the size of the fields.
fn new_reader(request: Request, body: Body) -> multipart.Reader {
  var reader = multipart.form(request.header("content-type"), max_files: body.bytes.size)
  reader.max_total_field_bytes = body.bytes.size
  reader
}

fn read_files(edit reader: multipart.Reader, body: Body) -> List<SentFile> {
  var files = List<SentFile>(), at: Size = 0
  while reader.next_file(() => streams.next_from(body.bytes, edit at)) is some(header) {
    content = reader.whole_file(body.bytes, edit at)
    files.push(SentFile { field: header.field_name, name: header.client_file_name, content })
  }

  files
}

// The library drops a file input that was left empty, and doesn't say how many parts it has read.
// But that input does count toward `max_parts`, so the only way to notice one is to go through the
// body again under that limit. It has passed the other limits, so a 413 can only be for this one.
fn has_more_parts_than(limit: Size, request: Request, body: Body) -> Bool {
  var reader = new_reader(request, body), at: Size = 0
  reader.max_parts = limit
  {
    while reader.next_file(() => streams.next_from(body.bytes, edit at)) is not none {}
    false
  } catch error.Error { status: 413, .. } {
    true
  }
}

// Fails with 400 if there's more than one, in the words that the library has for a text field.
fn Form.find_file(self, field: Literal) -> read SentFile? {
  if @files.count(file => file.field == field) > 1 {
    fail error.with_field(error.bad_request("it was sent more than once"), field)
  }

  @files.first_where(file => file.field == field)
}

fn unknown_field(files: [Literal], text: Literal) -> error.Error {
  var listed: error.Sentence = "{files[0]}"
  for file in files[1..] { listed = "{listed}, {file}" }
  error.bad_request(
    "the form takes only {listed} and {text}, and the URL takes no parameters",
    code: "unknown_field",
  )
}

// Fails with 400 unless the form has a file in `field`, with something in it.
pub fn file_in(form: Form, field: Literal) -> Upload {
  file = form.find_file(field) else fail error.bad_request("the form needs a file called {field}")
  error.check(not file.content.is_empty(), "the {field} file is empty")
  error.check(file.name.size <= max_file_name_bytes, "the {field} file's name is too long")
  Upload { name: file.name, content: file.content }
}

// Fails with 400 if `field` is sent twice, or as a file, which would otherwise be ignored.
pub fn text_in(form: Form, field: Literal) -> Str? {
  error.check(form.find_file(field) is none, "{field} must be a text field, and not a file")
  form.fields.get(field)
}

pub fn Upload.sha256(self) -> Text { codec.hex(sha256.sha256(@content)) }
