// The routes by which curators keep the catalog, and anyone reads it.
import error
import json { Json }
import server/http { Anyone, Request, Response, Staff, WithSlashes }
import server/verbs { Verbs }
import ./access
import ./catalog { Converter, Format, MediaType, Risk, is_name }
import ./paging { Page, Wanted }
import ./state { database }

pub fn add_routes(edit router: http.Router<Text>) {
  router.read("GET /formats", list_formats)
  router.write("PUT /formats/:name*", put_format)
  router.read("GET /features", list_features)
  router.write("PUT /features/:name*", put_feature)
  router.read("GET /converters", list_converters)
  router.write("PUT /converters/:name*", put_converter)
}

// The routes take any name, even one with a slash, and then call this. If the router refused a
// name, the curator wouldn't be told what a name may be.
fn check_name(name: Str) {
  error.check(
    is_name(name),
    "A name must be 1 to 64 of a-z, 0-9, '.', '_' and '-', and begin with a letter or digit.",
    code: "bad_name",
  )
}

// ## Formats

data FormatBody is Json { media_type: MediaType, risk: Risk }
data FormatReply is Json { name: Text, media_type: Text, risk: Risk }

fn format_reply(name: Str, format: Format) -> FormatReply {
  FormatReply { name, media_type: format.media_type, risk: format.risk }
}

fn list_formats(_: Anyone, request: Request, wanted: Wanted) -> Page<FormatReply> {
  database.read(request, state => {
    Page(state.catalog.formats.all()
      .page(wanted.from, wanted.limit, (name, format) => { format_reply(name, format) }))
  })
}

fn put_format(
  curator: Staff<Text>,
  request: Request,
  name: WithSlashes,
  body: FormatBody,
) -> Response {
  check_name(name.text)
  database.write(request, curator, (state, tx) => {
    access.check_curator(tx)
    format = Format { media_type: body.media_type, risk: body.risk }
    state.catalog.formats.put(name.text, format)
    http.json_of(200, format_reply(name.text, format))
  })
}

// ## Features

data FeatureBody is Json { essential: Bool }
data FeatureReply is Json { name: Text, essential: Bool }

fn list_features(_: Anyone, request: Request, wanted: Wanted) -> Page<FeatureReply> {
  database.read(request, state => {
    Page(state.catalog.features.all().page(wanted.from, wanted.limit, (name, feature) => {
      FeatureReply { name, essential: feature.is_essential }
    }))
  })
}

fn put_feature(
  curator: Staff<Text>,
  request: Request,
  name: WithSlashes,
  body: FeatureBody,
) -> Response {
  check_name(name.text)
  database.write(request, curator, (state, tx) => {
    access.check_curator(tx)
    state.catalog.put_feature(name.text, is_essential: body.essential)
    http.json_of(200, FeatureReply { name: name.text, essential: body.essential })
  })
}

// ## Converters

// `loses` has no default, so that a converter isn't taken to be lossless by an oversight.
data ConverterBody { from: Text, to: Text, loses: List<Text>, available: Bool? }
ConverterBody is Json { null_is_none = false }

data ConverterReply is Json { name: Text, from: Text, to: Text, loses: List<Text>, available: Bool }

fn converter_reply(name: Str, converter: Converter) -> ConverterReply {
  ConverterReply {
    name,
    from: converter.from,
    to: converter.to,
    loses: converter.loses.keys().sorted(),
    available: converter.is_available,
  }
}

fn list_converters(_: Anyone, request: Request, wanted: Wanted) -> Page<ConverterReply> {
  database.read(request, state => {
    Page(state.catalog.converters.all()
      .page(wanted.from, wanted.limit, (name, converter) => { converter_reply(name, converter) }))
  })
}

fn put_converter(
  curator: Staff<Text>,
  request: Request,
  name: WithSlashes,
  body: ConverterBody,
) -> Response {
  check_name(name.text)
  database.write(request, curator, (state, tx) => {
    access.check_curator(tx)
    registered = state.catalog.converters.get(name.text)
    converter = Converter {
      from: body.from,
      to: body.to,
      loses: Set.of(body.loses),
      is_available: body.available else registered?.is_available else true,
    }

    state.catalog.check_format(converter.from)
    state.catalog.check_format(converter.to)
    state.catalog.check_features(converter.loses)
    if registered is some(current) and not current.may_become(converter) {
      fail error.conflict(
        "A converter keeps its formats and its losses. Register a different one under a new name.",
        code: "converter_is_fixed",
      )
    }

    state.catalog.converters.put(name.text, converter)
    http.json_of(200, converter_reply(name.text, converter))
  })
}
