// The routes by which libraries upload files. A request's body is the file, and its query says what
// the file is.
import error
import url
import server/attachments
import server/http { Created, Request }
import server/rules
import server/saved_state { Tx }
import server/verbs { Verbs }
import ./access { Library }
import ./damage
import ./item { ConvertedCopy, File, Item, max_copies }
import ./replies
import ./state { State, database }
import ./lineage

const max_file_bytes = 1 << 30

// Each account's quota.
pub const quota = attachments.Options {
  max_bytes_per_owner: 1 << 40,
  max_files_per_owner: 1_000_000,
}

pub fn add_routes(edit router: http.Router<Text>) {
  router.with(http.Options { max_body: max_file_bytes, stream_body: true }, group => {
    group.write_stream("POST /items", add_original)
    group.write_stream("POST /items/:id/files", add_copy)
    group.write_stream("PUT /items/:id/files/:number", repair_file)
  })
}

type FileName = Text
  where 1 <= it.size <= 255
      and it.char_list().all(char => char != '/' and not char.is_unsafe_to_print()),
    "must be 1 to 255 bytes, with no slash or control character"

// An empty copy would pass for one that preserves its parent, and it's what a failed converter or
// a forgotten body leaves.
fn check_not_empty(content: attachments.File) {
  error.check(content.blob.size > 0, "The file is empty.", code: "empty_file")
}

fn new_file(tx: Tx, name: Str, format: Str, take content: attachments.File) -> File {
  check_not_empty(content)
  File { name, format, content, uploaded_by: tx.user_id, uploaded_at: tx.now }
}

// The server skips a query's unknown fields. But an upload can't be taken back, and one that's
// stored without a misspelled `feature` could be given a route that loses it.
fn check_query_has_only(request: Request, fields: [Str]) {
  query = request.target().cut('?').1 else ""
  error.check(
    url.parse_query(query).all(param => fields.has(param.name)),
    "The query has a field that this route doesn't take.",
    code: "unknown_field",
  )
}

data NewOriginal is http.Query { name: FileName, format: Text, feature: List<Text> = [] }

// Fails unless this original can be deposited. Returns its features, if any are listed.
fn check_original(state: State, tx: Tx, new: NewOriginal) -> Set<Text>? {
  access.check_member(tx)
  listed = Set.of(new.feature)
  state.catalog.check_format(new.format)
  state.catalog.check_features(listed)
  if listed.is_empty() { none } else { some(listed) }
}

fn add_original(library: Library, edit out: http.Stream, request: Request, new: NewOriginal) {
  check_query_has_only(request, ["name", "format", "feature"])
  attachments.receive(
    request,
    rules.caller(library.caller),
    database.upload_folder(),
    max_file_bytes,
    edit out,
    database,
    // This spares the caller from sending a file that would be refused.
    (state, tx) => {
      _ = check_original(state, tx, new)
      tx.user_id
    },
    (state, tx, content) => {
      features = check_original(state, tx, new)
      id = tx.new_id()
      item = Item {
        original: new_file(tx, new.name, new.format, content),
        features,
        listed_through: state.catalog.features.size(),
      }

      state.insert_item(id, item)
      Created(replies.item(state.catalog, id, item)).respond()
    },
  )
}

// The copy's format is the one that its converter writes.
data NewCopy is http.Query { name: FileName, parent: Size, converter: Text }

// Fails unless this copy can be added to the item. Returns its format.
fn check_copy(state: State, tx: Tx, item: Item, new: NewCopy) -> Text {
  if not access.may_manage_copies(tx, item) {
    fail error.forbidden(
      "Only the item's library or a curator can add a copy.",
      code: "not_your_item",
    )
  }

  if not item.has_file(new.parent) {
    fail error.new(422, "The item has no file with that number.", code: "unknown_parent")
  }

  if lineage.nearest_withdrawals(item)[new.parent] is not none {
    fail error.new(422, "That parent has been withdrawn.", code: "withdrawn_parent")
  }

  converter = state.catalog.converters.get(new.converter) else fail error.new(
    422,
    "A curator has to register that converter first.",
    code: "unknown_converter",
  )
  if converter.from != item.file(new.parent).format {
    fail error.new(422, "That converter doesn't read the parent's format.", code: "wrong_format")
  }

  if item.copies.size >= max_copies {
    fail error.conflict("The item has as many copies as it may.", code: "too_many_copies")
  }

  converter.to
}

fn is_same_copy(a: ConvertedCopy, b: ConvertedCopy) -> Bool {
  a.parent == b.parent
    and a.converter == b.converter
    and a.file.content.blob.size == b.file.content.blob.size
    and a.file.content.sha256 == b.file.content.sha256
}

// Adding a withdrawn copy again would be as good as lifting its withdrawal.
fn is_kept_out(tx: Tx, item: Item, added: ConvertedCopy) -> Bool {
  any at, made in item.copies {
    item.withdrawals.get(at + 1) is some(withdrawal)
      and not access.may_lift(tx, withdrawal)
      and is_same_copy(added, made)
  }
}

const kept_out_message: Literal = "A curator has withdrawn that same copy."

// The store judges the quota once an upload's function has returned, and that refusal has to come
// first. So this doesn't fail, but has the store refuse the change after that.
fn refuse_at_end(edit tx: Tx) {
  claim tx.broken_rule is not none

  tx.guard_rule("a withdrawn copy isn't sent again", false, kept_out_message)
}

fn add_copy(library: Library, edit out: http.Stream, request: Request, id: Str, new: NewCopy) {
  check_query_has_only(request, ["name", "parent", "converter"])
  attachments.receive(
    request,
    rules.caller(library.caller),
    database.upload_folder(),
    max_file_bytes,
    edit out,
    database,
    // This spares the caller from sending a file that would be refused.
    (state, tx) => {
      _ = check_copy(state, tx, state.item(id), new)
      tx.user_id
    },
    (state, tx, content) => {
      var item = state.item(id)
      file = new_file(tx, new.name, check_copy(state, tx, item, new), content)
      added = ConvertedCopy { parent: new.parent, converter: new.converter, file }
      if is_kept_out(tx, item, added) { refuse_at_end(edit tx) }
      item.copies.push(added)
      state.put_item(id, item)
      Created(replies.file(state.catalog, item, item.copies.size)).respond()
    },
  ) catch e {
    // A rule's refusal has no code of its own.
    if e.public_message() == kept_out_message {
      fail error.conflict("{kept_out_message}", code: "withdrawn_bytes")
    }

    fail e
  }
}

// Fails unless the caller may repair this file.
fn check_repair(tx: Tx, item: Item, number: Int) {
  if not access.may_manage_copies(tx, item) {
    fail error.forbidden(
      "Only the item's library or a curator can repair a file.",
      code: "not_your_item",
    )
  }

  damage.check_marked(item, number)
}

spec fn is_same_but_for_content(was: Item, now: Item, number: Int) -> Bool {
  identical(now, Item { ..was, original: now.original, copies: now.copies, damaged: now.damaged })
    and now.copies.size == was.copies.size
    and identical(now.file(number), File { ..was.file(number), content: now.file(number).content })
    and (every other in 0..=was.copies.size {
      other == number or identical(now.file(other), was.file(other))
    })
    and every at, made in was.copies {
      now.copies[at].parent == made.parent and now.copies[at].converter == made.converter
    }
}

// The item as it is once this file has been stored anew.
fn repaired(tx: Tx, item: Item, number: Int, content: attachments.File) -> Item {
  require item.has_file(number)

  // Each upload is stored under a new name, which is how a late report of damage is told apart.
  require content != item.file(number).content

  claim succeeds
    == (access.may_manage_copies(tx, item)
      and item.damaged.has(number)
      and content.blob.size > 0
      and content.blob.size == item.file(number).content.blob.size
      and content.sha256 == item.file(number).content.sha256)
  claim if succeeds { is_same_but_for_content(item, result, number) }
  claim if succeeds { result.file(number).content == content }
  claim if succeeds {
    every other: Int {
      result.damaged.has(other) == (item.damaged.has(other) and other != number)
    }
  }

  check_repair(tx, item, number)
  check_not_empty(content)
  first = item.file(number).content
  if content.blob.size != first.blob.size or content.sha256 != first.sha256 {
    fail error.new(422, "Those aren't the bytes that were first uploaded.", code: "wrong_bytes")
  }

  var next = damage.cleared(item, number)
  next.set_content(number, content)
  next
}

fn repair_file(library: Library, edit out: http.Stream, request: Request, id: Str, number: Int) {
  check_query_has_only(request, [])
  attachments.receive(
    request,
    rules.caller(library.caller),
    database.upload_folder(),
    max_file_bytes,
    edit out,
    database,
    // The new content takes the place of the old in its first uploader's quota.
    (state, tx) => {
      item = state.item_with_file(id, number)
      check_repair(tx, item, number)
      item.file(number).uploaded_by
    },
    (state, tx, content) => {
      item = repaired(tx, state.item_with_file(id, number), number, content)
      state.put_item(id, item)
      http.json_of(200, replies.item(state.catalog, id, item))
    },
  )
}
