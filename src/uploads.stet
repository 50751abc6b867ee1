// What the two routes that take files have in common.
import codec
import error
import multipart
import sha256

const max_file_name_bytes = 255

// `name` is the sender's name for the file, and is only for showing.
pub data Upload { name: Str, content: [u8] }

// Fails with 400 unless the form has a file in `field`, with something in it.
pub fn file_in(form: multipart.Form, field: Literal) -> Upload {
  file = form.file(field) else fail error.bad_request("the form needs a file called {field}")
  name = file.header.client_file_name[..]
  error.check(not file.content.is_empty(), "the {field} file is empty")
  error.check(name.size <= max_file_name_bytes, "the {field} file's name is too long")
  Upload { name, content: file.content }
}

// Fails with 400 if `field` is sent twice, or as a file, which would otherwise be ignored.
pub fn text_in(form: multipart.Form, field: Literal) -> Str? {
  error.check(form.file(field) is none, "{field} must be a text field, and not a file")
  form.fields.get(field)
}

pub fn Upload.sha256(self) -> Text { codec.hex(sha256.sha256(@content)) }
