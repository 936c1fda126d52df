// The routes by which libraries upload files. A request's body is the file, and its query says what
// the file is.
import error
import server/attachments
import server/http { Created, Request }
import server/rules
import server/saved_state { Tx }
import server/verbs { Verbs }
import ./access { Library }
import ./item { File, Item }
import ./replies
import ./state { database }

const max_file_bytes = 1 << 30

// Each account's quota.
pub const quota = attachments.Options {
  max_bytes_per_owner: 1 << 40,
  max_files_per_owner: 1_000_000,
}

pub fn add_routes(edit router: http.Router<Text>) {
  router.with(http.Options { max_body: max_file_bytes, stream_body: true }, group => {
    group.write_stream("POST /items", add_original)
  })
}

type FileName = Text
  where 1 <= it.size <= 255
      and it.char_list().all(char => char != '/' and not char.is_unsafe_to_print()),
    "must be 1 to 255 bytes, with no slash or control character"

fn new_file(tx: Tx, name: Str, format: Str, take content: attachments.File) -> File {
  // An empty copy would pass for one that preserves its parent, and it's what a failed converter or
  // a forgotten body leaves.
  error.check(content.blob.size > 0, "The file is empty.", code: "empty_file")
  File { name, format, content, uploaded_by: tx.user_id, uploaded_at: tx.now }
}

data NewOriginal is http.Query { name: FileName, format: Text }

fn add_original(library: Library, edit out: http.Stream, request: Request, new: NewOriginal) {
  attachments.receive(
    request,
    rules.caller(library.caller),
    database.upload_folder(),
    max_file_bytes,
    edit out,
    database,
    (state, tx) => {
      state.catalog.check_format(new.format)
      tx.user_id
    },
    (state, tx, content) => {
      id = tx.new_id()
      item = Item { original: new_file(tx, new.name, new.format, content) }
      state.items.insert(id, item)
      Created(replies.item(id, item)).respond()
    },
  )
}
