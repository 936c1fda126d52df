// The routes by which curators keep the catalog, and anyone reads it.
import json { Json }
import server/http { Anyone, Request, Response, Staff }
import server/verbs { Verbs }
import ./catalog { Format, MediaType, Name, Risk }
import ./paging { Page, Wanted }
import ./state { database }

pub fn add_routes(edit router: http.Router<Text>) {
  router.read("GET /formats", list_formats)
  router.write("PUT /formats/:name", put_format)
}

data FormatBody is Json { media_type: MediaType, risk: Risk }
data FormatReply is Json { name: Text, media_type: Text, risk: Risk }

fn format_reply(name: Str, format: Format) -> FormatReply {
  FormatReply { name, media_type: format.media_type, risk: format.risk }
}

fn list_formats(_: Anyone, request: Request, wanted: Wanted) -> Page<FormatReply> {
  database.read(request, state => {
    Page(state.catalog.formats.all()
      .page(wanted.from, wanted.limit, (name, format) => { format_reply(name, format) }))
  })
}

fn put_format(curator: Staff<Text>, request: Request, name: Name, body: FormatBody) -> Response {
  database.write(request, curator, (state, _) => {
    format = Format { media_type: body.media_type, risk: body.risk }
    state.catalog.formats.put(name, format)
    http.json_of(200, format_reply(name, format))
  })
}
