// What the two routes that take files have in common.
import codec
import error
import multipart
import sha256
import streams
import server/http { Body, Request }

const max_file_name_bytes = 255

// `name` is the sender's name for the file, and is only for showing.
pub data Upload { name: Str, content: [u8] }

// Reads a form that takes these files and one text field. Fails with 400 if the request has
// anything else, which its sender would believe had been used.
pub fn read_form(request: Request, body: Body, files: [Literal], text: Literal) -> multipart.Form {
  (_, query) = request.target().cut('?')
  has_parameter = (query else "").split('&').any(parameter => not parameter.is_empty())
  content_type = request.header("content-type")
  if has_parameter
      or names_in(content_type, body)
        .any(name => name != text and not files.any(file => file == name)) {
    fail unknown_field(files, text)
  }

  // A form that lacks a file is refused by `file_in`, which says more.
  form = multipart.read_with_files(content_type, body.bytes)
  if files.any(file => form.file(file) is none) { return form }

  // A file input that was left empty is given no name, and only shows in the count of parts.
  used = form.files.size + form.fields.get_all(text).size
  _ = names_in(content_type, body, max_parts: used) catch error.Error { status: 413, .. } {
    fail unknown_field(files, text)
  }

  form
}

// Unlike a Form, this also names a text field that isn't UTF-8.
fn names_in(content_type: Str?, body: Body, max_parts: Size? = none) -> List<Text> {
  var reader = multipart.form(content_type, max_files: body.bytes.size), at: Size = 0
  reader.max_total_field_bytes = body.bytes.size
  if max_parts is some(limit) { reader.max_parts = limit }

  var names = List<Text>()
  while reader.next_file(() => streams.next_from(body.bytes, edit at)) is some(file) {
    names.push(file.field_name)
  }

  names + reader.finish_as_bytes().map(field => field.0)
}

fn unknown_field(files: [Literal], text: Literal) -> error.Error {
  var listed: error.Sentence = "{files[0]}"
  for file in files[1..] { listed = "{listed}, {file}" }
  error.bad_request(
    "the form takes only {listed} and {text}, and the URL takes no parameters",
    code: "unknown_field",
  )
}

// Fails with 400 unless the form has a file in `field`, with something in it.
pub fn file_in(form: multipart.Form, field: Literal) -> Upload {
  file = form.file(field) else fail error.bad_request("the form needs a file called {field}")
  name = file.header.client_file_name[..]
  error.check(not file.content.is_empty(), "the {field} file is empty")
  error.check(name.size <= max_file_name_bytes, "the {field} file's name is too long")
  Upload { name, content: file.content }
}

// Fails with 400 if `field` is sent twice, or as a file, which would otherwise be ignored.
pub fn text_in(form: multipart.Form, field: Literal) -> Str? {
  error.check(form.file(field) is none, "{field} must be a text field, and not a file")
  form.fields.get(field)
}

pub fn Upload.sha256(self) -> Text { codec.hex(sha256.sha256(@content)) }
