// The routes by which anyone looks at an item and downloads its files.
import error
import server/attachments
import server/http { Anyone, Request }
import server/verbs { Verbs }
import ./replies { ItemReply }
import ./state { database }

pub fn add_routes(edit router: http.Router<Text>) {
  router.read("GET /items/:id", show_item)
  router.stream("GET /items/:id/files/:number", download)
}

fn show_item(_: Anyone, request: Request, id: Str) -> ItemReply {
  database.read(request, state => replies.item(state.catalog, id, state.item(id)))
}

fn download(_: Anyone, edit out: http.Stream, request: Request, id: Str, number: Int) {
  (file, format) = database.read(request, state => {
    item = state.item(id)
    if not item.has_file(number) { fail error.not_found() }
    found = copy item.file(number)
    (found, state.catalog.format(found.format))
  })

  attachments.send(
    request,
    database.upload_folder(),
    file.content,
    format.media_type,
    file.name,
    edit out,
  )
}
