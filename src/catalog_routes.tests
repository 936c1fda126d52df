// Keeping the catalog, through the real server.
import json
import server/scenarios { anonymous, kill, start }
import ./scenes {
  admit, convert, converter_body, deposit, format_body, log_in, plan, register_converter,
  register_feature, register_format, set_up_catalog, set_up_small_catalog, sign_up, with_server,
}

with scenarios

// ## Registering

test "a curator registers formats and changes their risk, which outlasts a crash" {
  with_server(() => {
    cora = log_in("cora")
    expect cora.put("/formats/wpd", format_body("at_risk")).status() == 200
    expect cora.put("/formats/odt", format_body("safe")).status() == 200
    expect cora.put("/formats/wpd", format_body("obsolete")).status() == 200
    expect cora.put("/formats/wpd", format_body("doomed")).status() == 400
    expect sign_up("ann").put("/formats/wpd", format_body("safe")).status() == 403
    expect anonymous().put("/formats/wpd", format_body("safe")).status() == 401

    kill()
    start([])
    first = anonymous().get("/formats?limit=1")
    expect first.text_at("items.0.name") == "odt"
    second = anonymous().get("/formats?limit=1&from={first.text_at("next")}")
    expect second.body
      == `{"items":[{"name":"wpd","media_type":"application/x-test","risk":"obsolete"}],"next":null}`
  })
}

test "a curator marks a feature as essential" {
  with_server(() => {
    cora = set_up_catalog()
    expect cora.put("/features/layout", `{"essential":true}`).status() == 200
    expect cora.put("/features/layout", `{}`).status() == 400
    expect anonymous().get("/features").json_at("items.1") == `{"name":"layout","essential":true}`
  })
}

test "a converter names only registered formats and features, and has to say what it loses" {
  with_server(() => {
    cora = set_up_catalog()
    for (body, code) in [
      (converter_body("doc", "txt", []), "unknown_format"),
      (converter_body("wpd", "doc", []), "unknown_format"),
      (converter_body("wpd", "txt", ["notes", "smell"]), "unknown_feature"),
    ] {
      refused = cora.put("/converters/new", body)
      expect refused.status() == 422 and refused.text_at("error") == code
    }

    expect cora.put("/converters/new", `{"from":"wpd","to":"txt"}`).status() == 400
    expect anonymous().get("/converters").int_at("items.size") == 5
  })
}

test "a converter can be retired or found to lose more, but not changed otherwise" {
  with_server(() => {
    cora = set_up_catalog()
    path = "/converters/modern"
    expect cora.put(path, converter_body("rtf", "odt", [])).status() == 409
    expect cora.put(path, converter_body("wpd", "odt", ["layout"])).status() == 409
    expect cora.put(path, converter_body("rtf", "txt", ["layout"])).status() == 409
    expect cora.put(path, converter_body("rtf", "odt", ["notes", "layout", "notes"], false)).body
      == `{"name":"modern","from":"rtf","to":"odt","loses":["layout","notes"],"available":false}`
  })
}

// ## Names

// Each of the catalog's tables, with a body that it accepts.
fn catalog_tables() -> List<(Text, Text)> {
  [
    ("/formats", format_body("safe")),
    ("/features", `{"essential":true}`),
    ("/converters", converter_body("wpd", "odt", [])),
  ]
}

test "a bad name is refused, and the curator is told what a name may be" {
  with_server(() => {
    cora = set_up_catalog()
    names: List<Text> = ["PDF", "embedded%20notes", "a".repeat(65)]
    for at, (path, body) in catalog_tables() {
      before = cora.get(path).body
      refused = cora.put("{path}/{names[at]}", body)
      expect refused.status() == 400 and refused.text_at("error") == "bad_name"
      expect refused.text_at("message")
        == "A name must be 1 to 64 of a-z, 0-9, '.', '_' and '-', and begin with a letter or digit."
      expect cora.get(path).body == before
      expect anonymous().put("{path}/{names[at]}", body).status() == 401
    }
  })
}

test "a name that can't be in a path is refused before it gets to a route" {
  with_server(() => {
    cora = log_in("cora")
    expect cora.put("/formats/{"a".repeat(4096)}", format_body("safe")).status() == 414
    for name in ["..", "a%0D"] {
      expect cora.put("/formats/{name}", format_body("safe")).text_at("error") == "odd_path"
    }
  })
}

fn makes_path_ambiguous(name: Str) -> Bool {
  name.bytes.any(byte => byte < 32 or byte == 127)
    or ["/./", "/../"].any(dots => "/{name}/".contains(dots))
}

// It fits in a path, even with every byte escaped.
type PathText = Text where it.size <= 1000

test "in each table, any name is either registered or refused as a bad name" (drawn: PathText) {
  with_server(() => {
    cora = set_up_catalog()
    for (path, body) in catalog_tables() {
      for name in ["a{drawn}", "{drawn}a", "-{drawn}", "a/{drawn}", "é{drawn}"] {
        reply = cora.put("{path}/{name.percent_encode()}", body)
        if makes_path_ambiguous(name) {
          expect reply.status() == 400 and reply.text_at("error") == "odd_path"
        } else if not is_name(name) {
          expect reply.status() == 400 and reply.text_at("error") == "bad_name"
        } else {
          expect reply.status() == 200 and reply.text_at("name") == name
        }
      }
    }
  })
}

// ## A converter's availability

test "adding a loss to an unavailable converter leaves it unavailable" {
  with_server(() => {
    cora = set_up_small_catalog()
    item = deposit(admit(cora, "ann"), "format=wpd&feature=layout&feature=notes")
    (lift, silent) = ("/converters/lift", `{"from":"wpd","to":"rtf","loses":["layout"]}`)
    expect cora.put(lift, converter_body("wpd", "rtf", [], available: false)).status() == 200
    expect plan(cora, item) == "no_route"

    shown = `{"name":"lift","from":"wpd","to":"rtf","loses":["layout"],"available":false}`
    expect cora.put(lift, silent).body == shown
    expect cora.get("/converters").json_at("items.0") == shown and plan(cora, item) == "no_route"

    expect cora.put(lift, converter_body("wpd", "rtf", ["layout"], available: true)).status() == 200
    expect plan(cora, item) == "planned 0 lift modern"
    for path in [lift, "/converters/new"] {
      expect cora.put(path, silent).json_at("available") == "true"
    }
  })
}

// The first is registered already, and the second isn't.
type Name = lift | new
type Said = nothing | null | available(Bool)
data Put { name: Name, said: Said, adds_loss: Bool, is_by_library: Bool }
type Action = put(Put) | use(Name) | change_format | restart

fn Put.body(self, loses: [Text]) -> Text {
  available: Text = match @said {
    :nothing => ""
    :null => `,"available":null`
    :available(value) => ",\"available\":{value}"
  }

  "\{\"from\":\"wpd\",\"to\":\"rtf\",\"loses\":{json.encode(loses)}{available}}"
}

test "a converter's availability is what a curator last said, or true if none has" (
  actions: List<Action>,
) {
  with_server(() => {
    cora = set_up_catalog()
    ann = admit(cora, "ann")
    item = deposit(ann)
    register_converter(cora, "lift", "wpd", "rtf", [], available: false)
    var expected = Map.of_pairs([(Name.lift, false)]), loses = List<Text>()
    for at, action in actions {
      match action {
        :put(put) => {
          if put.adds_loss {
            register_feature(cora, "{at}", essential: false)
            loses.push("{at}")
          }

          sender = if put.is_by_library { ann } else { cora }
          status = sender.put("/converters/{put.name.name}", put.body(loses)).status()
          expect status
            == if put.is_by_library { 403 } else if put.said is :null { 400 } else { 200 }
          if status == 200 {
            edit is_available = expected.get_or_insert(put.name, true)
            if put.said is :available(value) { is_available = value }
          }
        }
        :use(name) => { _ = convert(ann, item, 0, name.name) }
        :change_format => { register_format(cora, "rtf", "safe") }
        :restart => {
          kill()
          start([])
        }
      }

      listed = json.decode<Page<ConverterReply>>(cora.get("/converters").body).items
      for name in Name.all {
        expect listed.first_where(shown => shown.name == name.name)?.available == expected.get(name)
      }
    }
  })
}
