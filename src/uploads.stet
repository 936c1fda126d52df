// The routes by which libraries upload originals and copies. A request's body is the file, and its
// query says what the file is.
import error
import url
import server/attachments
import server/http { Created, Request }
import server/rules
import server/saved_state { Tx }
import server/verbs { Verbs }
import ./access { Library }
import ./item { ConvertedCopy, File, Item, max_copies }
import ./lineage
import ./replies
import ./state { State, database }
import ./withdrawn_bytes

pub const max_file_bytes = 1 << 30

// For a route whose body is a file.
pub const route_options = http.Options { max_body: max_file_bytes, stream_body: true }

// Each account's quota.
pub const quota = attachments.Options {
  max_bytes_per_owner: 1 << 40,
  max_files_per_owner: 1_000_000,
}

pub fn add_routes(edit router: http.Router<Text>) {
  router.with(route_options, group => {
    group.write_stream("POST /items", add_original)
    group.write_stream("POST /items/:id/files", add_copy)
  })
}

type FileName = Text
  where 1 <= it.size <= 255
      and it.char_list().all(char => char != '/' and not char.is_unsafe_to_print()),
    "must be 1 to 255 bytes, with no slash or control character"

// An empty copy would pass for one that preserves its parent, and it's what a failed converter or
// a forgotten body leaves.
pub fn check_not_empty(content: attachments.File) {
  error.check(content.blob.size > 0, "The file is empty.", code: "empty_file")
}

fn new_file(tx: Tx, name: Str, format: Str, take content: attachments.File) -> File {
  check_not_empty(content)
  File { name, format, content, uploaded_by: tx.user_id, uploaded_at: tx.now }
}

// The server skips a query's unknown fields. But an upload can't be taken back, and one that's
// stored without a misspelled `feature` could be given a route that loses it.
pub fn check_query_has_only(request: Request, fields: [Str]) {
  query = request.target().cut('?').1 else ""
  error.check(
    url.parse_query(query).all(param => fields.has(param.name)),
    "The query has a field that this route doesn't take.",
    code: "unknown_field",
  )
}

data NewOriginal is http.Query { name: FileName, format: Text, feature: List<Text> = [] }

// Fails unless this original can be deposited. Returns its features, if any are listed.
fn check_original(state: State, tx: Tx, new: NewOriginal) -> Set<Text>? {
  access.check_member(tx)
  listed = Set.of(new.feature)
  state.catalog.check_format(new.format)
  state.catalog.check_features(listed)
  if listed.is_empty() { none } else { some(listed) }
}

fn add_original(library: Library, edit out: http.Stream, request: Request, new: NewOriginal) {
  check_query_has_only(request, ["name", "format", "feature"])
  attachments.receive(
    request,
    rules.caller(library.caller),
    database.upload_folder(),
    max_file_bytes,
    edit out,
    database,
    // This spares the caller from sending a file that would be refused.
    (state, tx) => {
      _ = check_original(state, tx, new)
      tx.user_id
    },
    (state, tx, content) => {
      features = check_original(state, tx, new)
      id = tx.new_id()
      item = Item {
        original: new_file(tx, new.name, new.format, content),
        features,
        listed_through: state.catalog.features.size(),
      }

      state.insert_item(id, item)
      Created(replies.item(state.catalog, id, item)).respond()
    },
  )
}

// The copy's format is the one that its converter writes.
data NewCopy is http.Query { name: FileName, parent: Size, converter: Text }

// Fails unless this copy can be added to the item. Returns its format.
fn check_copy(state: State, tx: Tx, item: Item, new: NewCopy) -> Text {
  access.check_own_item(tx, item, :add_copy)
  if not item.has_file(new.parent) {
    fail error.new(422, "The item has no file with that number.", code: "unknown_parent")
  }

  if lineage.nearest_withdrawals(item)[new.parent] is not none {
    fail error.new(422, "That parent has been withdrawn.", code: "withdrawn_parent")
  }

  converter = state.catalog.converters.get(new.converter) else fail error.new(
    422,
    "A curator has to register that converter first.",
    code: "unknown_converter",
  )
  if converter.from != item.file(new.parent).format {
    fail error.new(422, "That converter doesn't read the parent's format.", code: "wrong_format")
  }

  if item.copies.size >= max_copies {
    fail error.conflict("The item has as many copies as it may.", code: "too_many_copies")
  }

  converter.to
}

fn add_copy(library: Library, edit out: http.Stream, request: Request, id: Str, new: NewCopy) {
  check_query_has_only(request, ["name", "parent", "converter"])
  attachments.receive(
    request,
    rules.caller(library.caller),
    database.upload_folder(),
    max_file_bytes,
    edit out,
    database,
    // This spares the caller from sending a file that would be refused.
    (state, tx) => {
      _ = check_copy(state, tx, state.item(id), new)
      tx.user_id
    },
    (state, tx, content) => {
      var item = state.item(id)
      file = new_file(tx, new.name, check_copy(state, tx, item, new), content)
      added = ConvertedCopy { parent: new.parent, converter: new.converter, file }
      withdrawn_bytes.guard(edit tx, item, added)
      item.copies.push(added)
      state.put_item(id, item)
      Created(replies.file(state.catalog, item, item.copies.size)).respond()
    },
  ) catch e {
    fail withdrawn_bytes.with_code(e)
  }
}
