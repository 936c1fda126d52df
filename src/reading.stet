// The routes by which anyone looks at an item and downloads its files.
import error
import json
import server/attachments
import server/http { Anyone, Request, Response }
import server/verbs { Verbs }
import ./damage
import ./fidelity
import ./listing { WantedItems }
import ./paging { Page }
import ./replies { ItemReply }
import ./state { database }

pub fn add_routes(edit router: http.Router<Text>) {
  router.read("GET /items", list_items)
  router.read("GET /items/:id", show_item)
  router.stream("GET /items/:id/files/:number", download)
  router.read("GET /items/:id/best", serve_best)
}

data ItemSummary is json.Json { id: Text, library: Text, name: Text, format: Text, copies: Int }

fn list_items(_: Anyone, request: Request, wanted: WantedItems) -> Page<ItemSummary> {
  wanted.check_library()
  database.read(request, state => {
    listing.page(state, wanted, (id, item) => ItemSummary {
      id,
      library: item.library(),
      name: item.original.name,
      format: item.original.format,
      copies: item.copies.size,
    })
  })
}

fn show_item(_: Anyone, request: Request, id: Str) -> ItemReply {
  database.read(request, state => replies.item(state.catalog, id, state.item(id)))
}

fn download(_: Anyone, edit out: http.Stream, request: Request, id: Str, number: Int) {
  (file, format) = database.read(request, state => {
    item = state.item_with_file(id, number)
    found = copy item.file(number)
    (found, state.catalog.format(found.format))
  })

  attachments.send(
    request,
    database.upload_folder(),
    file.content,
    format.media_type,
    file.name,
    edit out,
  ) catch e {
    // A missing file has this cause too. A reader who hangs up, or a busy disk, has another.
    if e.cause is :damaged { damage.report(id, number, file.content) }
    fail e
  }
}

// A reader may list formats that aren't registered, which match nothing.
data Reader is http.Query { opens: List<Text> }

// Redirects to the file, and describes it in the body. So a client that follows redirects gets the
// bytes, and one that doesn't can see first what they've lost.
fn serve_best(_: Anyone, request: Request, id: Str, reader: Reader) -> Response {
  error.check(not reader.opens.is_empty(), "Name each format that you can open, as in ?opens=pdf.")
  file = database.read(request, state => {
    item = state.item(id)
    number = fidelity.most_faithful(state.catalog, item, Set.of(reader.opens)) else fail error.new(
      406,
      "The item has no usable file in those formats.",
      code: "no_readable_file",
    )
    replies.file(state.catalog, item, number)
  })

  http.json(307, json.encode(file)).header("location", "/items/{id}/files/{file.number}")
}
