// Records for the tests that don't run the server.
import server/attachments
import ./item { File }

pub fn sample_file(format: Str, uploaded_by: Str = "ann", contents: Str = "text") -> File {
  content = attachments.fake_file(contents)
  File { name: "letter", format, content, uploaded_by, uploaded_at: Moment.epoch() }
}
