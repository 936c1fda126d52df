// The route by which a file that's marked as damaged is repaired, by uploading its bytes again.
import error
import server/attachments
import server/http { Request }
import server/rules
import server/saved_state { Tx }
import server/verbs { Verbs }
import ./access { Library }
import ./damage
import ./item { File, Item }
import ./replies
import ./state { database }
import ./uploads { check_not_empty, check_query_has_only, max_file_bytes }

pub fn add_routes(edit router: http.Router<Text>) {
  router.with(uploads.route_options, group => {
    group.write_stream("PUT /items/:id/files/:number", repair_file)
  })
}

// Fails unless the caller may repair this file.
fn check_repair(tx: Tx, item: Item, number: Int) {
  access.check_own_item(tx, item, :repair)
  damage.check_marked(item, number)
}

spec fn is_same_but_for_content(was: Item, now: Item, number: Int) -> Bool {
  identical(now, Item { ..was, original: now.original, copies: now.copies, damaged: now.damaged })
    and now.copies.size == was.copies.size
    and identical(now.file(number), File { ..was.file(number), content: now.file(number).content })
    and (every other in 0..=was.copies.size {
      other == number or identical(now.file(other), was.file(other))
    })
    and every at, made in was.copies {
      now.copies[at].parent == made.parent and now.copies[at].converter == made.converter
    }
}

// The item as it is once this file has been stored anew.
fn repaired(tx: Tx, item: Item, number: Int, content: attachments.File) -> Item {
  require item.has_file(number)

  // Each upload is stored under a new name, which is how a late report of damage is told apart.
  require content != item.file(number).content

  claim succeeds
    == (access.may_manage_copies(tx, item)
      and item.damaged.has(number)
      and content.blob.size > 0
      and content.blob.size == item.file(number).content.blob.size
      and content.sha256 == item.file(number).content.sha256)
  claim if succeeds { is_same_but_for_content(item, result, number) }
  claim if succeeds { result.file(number).content == content }
  claim if succeeds {
    every other: Int {
      result.damaged.has(other) == (item.damaged.has(other) and other != number)
    }
  }

  check_repair(tx, item, number)
  check_not_empty(content)
  first = item.file(number).content
  if content.blob.size != first.blob.size or content.sha256 != first.sha256 {
    fail error.new(422, "Those aren't the bytes that were first uploaded.", code: "wrong_bytes")
  }

  var next = damage.cleared(item, number)
  next.set_content(number, content)
  next
}

fn repair_file(library: Library, edit out: http.Stream, request: Request, id: Str, number: Int) {
  check_query_has_only(request, [])
  attachments.receive(
    request,
    rules.caller(library.caller),
    database.upload_folder(),
    max_file_bytes,
    edit out,
    database,
    // The new content takes the place of the old in its first uploader's quota.
    (state, tx) => {
      item = state.item_with_file(id, number)
      check_repair(tx, item, number)
      item.file(number).uploaded_by
    },
    (state, tx, content) => {
      item = repaired(tx, state.item_with_file(id, number), number, content)
      state.put_item(id, item)
      http.json_of(200, replies.item(state.catalog, id, item))
    },
  )
}
