// These tests run the real server on a simulated network, disk and clock.
import codec
import sha256
import server/access_test { Customer }
import server/request_search
import server/scenarios { anonymous, as_user, kill, start }
import ./catalog { is_name }
import ./scenes {
  admit, change_password, clear_mark, convert, convert_all, converter_body, deposit,
  deposit_with_copies, format_body, listed_items, log_in, lose_files, mark_essential, plan, refusal,
  register_converter, reinstate, repair, set_role, set_up_catalog, sign_up, upload, with_server,
  withdraw,
}

with scenarios

// ## Roles

test "a curator admits libraries, and is appointed and dismissed by the head curator" {
  with_server(() => {
    (cora, ann, carl) = (log_in("cora"), sign_up("ann"), sign_up("carl"))
    expect cora.get("/accounts/ann").text_at("role") == "applicant"
    expect set_role(ann, "ann", "library") == 403
    expect set_role(cora, "nobody", "library") == 404

    expect set_role(cora, "carl", "curator") == 200
    expect set_role(carl, "ann", "library") == 200
    expect carl.get("/accounts/ann").text_at("role") == "library"
    expect ann.put("/formats/odt", format_body("safe")).status() == 403
    expect carl.put("/formats/odt", format_body("safe")).status() == 200
    expect set_role(carl, "cora", "applicant") == 403
    expect set_role(carl, "ann", "head_curator") == 403

    expect set_role(cora, "carl", "applicant") == 200
    expect carl.put("/formats/odt", format_body("obsolete")).status() == 403
  })
}

test "only a head curator gives a role above library, or changes a curator's" {
  with_server(() => {
    (cora, carl, _) = (log_in("cora"), sign_up("carl"), sign_up("ann"))
    roles = ["applicant", "library", "curator", "head_curator"]
    (giver, held, given) = (each(2, 3), each(0..4), each(0..4))
    expect set_role(cora, "carl", roles[giver]) == 200 and set_role(cora, "ann", roles[held]) == 200

    reply = carl.put("/accounts/ann/role", "\{\"role\":\"{roles[given]}\"}")
    now = cora.get("/accounts/ann").text_at("role")
    if held < giver and (given <= 1 or giver == 3) {
      expect reply.status() == 200 and now == roles[given]
    } else {
      expect reply.status() == 403 and reply.text_at("error") == "outranked" and now == roles[held]
    }
  })
}

test "an account isn't named by an email address" {
  with_server(() => {
    refused = anonymous().post("/join", `{"name":"ann@example.org","password":"ann password"}`)
    expect refused.status() == 400 and refused.text_at("error") == "bad_name"
  })
}

// ## The catalog

test "a curator registers formats and changes their risk, which outlasts a crash" {
  with_server(() => {
    cora = log_in("cora")
    expect cora.put("/formats/wpd", format_body("at_risk")).status() == 200
    expect cora.put("/formats/odt", format_body("safe")).status() == 200
    expect cora.put("/formats/wpd", format_body("obsolete")).status() == 200
    expect cora.put("/formats/wpd", format_body("doomed")).status() == 400
    expect sign_up("ann").put("/formats/wpd", format_body("safe")).status() == 403
    expect anonymous().put("/formats/wpd", format_body("safe")).status() == 401

    kill()
    start([])
    first = anonymous().get("/formats?limit=1")
    expect first.text_at("items.0.name") == "odt"
    second = anonymous().get("/formats?limit=1&from={first.text_at("next")}")
    expect second.body
      == `{"items":[{"name":"wpd","media_type":"application/x-test","risk":"obsolete"}],"next":null}`
  })
}

test "a curator marks a feature as essential" {
  with_server(() => {
    cora = set_up_catalog()
    expect cora.put("/features/layout", `{"essential":true}`).status() == 200
    expect cora.put("/features/layout", `{}`).status() == 400
    expect anonymous().get("/features").json_at("items.1") == `{"name":"layout","essential":true}`
  })
}

test "a converter names only registered formats and features, and has to say what it loses" {
  with_server(() => {
    cora = set_up_catalog()
    for (body, code) in [
      (converter_body("doc", "txt", []), "unknown_format"),
      (converter_body("wpd", "doc", []), "unknown_format"),
      (converter_body("wpd", "txt", ["notes", "smell"]), "unknown_feature"),
    ] {
      refused = cora.put("/converters/new", body)
      expect refused.status() == 422 and refused.text_at("error") == code
    }

    expect cora.put("/converters/new", `{"from":"wpd","to":"txt"}`).status() == 400
    expect anonymous().get("/converters").int_at("items.size") == 5
  })
}

test "a converter can be retired or found to lose more, but not changed otherwise" {
  with_server(() => {
    cora = set_up_catalog()
    path = "/converters/modern"
    expect cora.put(path, converter_body("rtf", "odt", [])).status() == 409
    expect cora.put(path, converter_body("wpd", "odt", ["layout"])).status() == 409
    expect cora.put(path, converter_body("rtf", "txt", ["layout"])).status() == 409
    expect cora.put(path, converter_body("rtf", "odt", ["notes", "layout", "notes"], false)).body
      == `{"name":"modern","from":"rtf","to":"odt","loses":["layout","notes"],"available":false}`
  })
}

// Each of the catalog's tables, with a body that it accepts.
fn catalog_tables() -> List<(Text, Text)> {
  [
    ("/formats", format_body("safe")),
    ("/features", `{"essential":true}`),
    ("/converters", converter_body("wpd", "odt", [])),
  ]
}

test "a bad name is refused, and the curator is told what a name may be" {
  with_server(() => {
    cora = set_up_catalog()
    names: List<Text> = ["PDF", "embedded%20notes", "a".repeat(65)]
    for at, (path, body) in catalog_tables() {
      before = cora.get(path).body
      refused = cora.put("{path}/{names[at]}", body)
      expect refused.status() == 400 and refused.text_at("error") == "bad_name"
      expect refused.text_at("message")
        == "A name must be 1 to 64 of a-z, 0-9, '.', '_' and '-', and begin with a letter or digit."
      expect cora.get(path).body == before
      expect anonymous().put("{path}/{names[at]}", body).status() == 401
    }
  })
}

test "a name that can't be in a path is refused before it gets to a route" {
  with_server(() => {
    cora = log_in("cora")
    expect cora.put("/formats/{"a".repeat(4096)}", format_body("safe")).status() == 414
    for name in ["..", "a%0D"] {
      expect cora.put("/formats/{name}", format_body("safe")).text_at("error") == "odd_path"
    }
  })
}

fn makes_path_ambiguous(name: Str) -> Bool {
  name.bytes.any(byte => byte < 32 or byte == 127)
    or ["/./", "/../"].any(dots => "/{name}/".contains(dots))
}

// It fits in a path, even with every byte escaped.
type PathText = Text where it.size <= 1000

test "in each table, any name is either registered or refused as a bad name" (drawn: PathText) {
  with_server(() => {
    cora = set_up_catalog()
    for (path, body) in catalog_tables() {
      for name in ["a{drawn}", "{drawn}a", "-{drawn}", "a/{drawn}", "é{drawn}"] {
        reply = cora.put("{path}/{name.percent_encode()}", body)
        if makes_path_ambiguous(name) {
          expect reply.status() == 400 and reply.text_at("error") == "odd_path"
        } else if not is_name(name) {
          expect reply.status() == 400 and reply.text_at("error") == "bad_name"
        } else {
          expect reply.status() == 200 and reply.text_at("name") == name
        }
      }
    }
  })
}

// ## Originals

test "anyone gets back the bytes that a library uploaded" {
  with_server(() => {
    ann = admit(set_up_catalog(), "ann")
    contents: List<u8> = [255, 87, 80, 67, 0, 13, 10]
    created = ann.call_with_bytes("POST", "/items?name=br%C3%A9f.wpd&format=wpd", contents)
    expect created.status() == 201
    expect created.text_at("files.0.name") == "bréf.wpd"
    expect created.text_at("files.0.sha256") == codec.hex(sha256.sha256(contents))

    item = "/items/{created.text_at("id")}"
    expect anonymous().get(item).body == created.body
    download = anonymous().get("{item}/files/0")
    expect download.bytes() == contents and download.header("content-type") == "application/x-test"
    expect anonymous().get("{item}/files/{each(-1, 1)}").status() == 404
    expect anonymous().get("/items/none").status() == 404
    expect ann.delete("{item}/files/0").status() == 405
    expect refusal(repair(ann, item, 0, "forged")) == "409 not_damaged"
  })
}

test "an original needs a member, a registered format, a name and some bytes" {
  with_server(() => {
    ann = admit(set_up_catalog(), "ann")
    expect upload(anonymous(), "/items?name=a&format=wpd", "x").status() == 401
    expect upload(sign_up("bo"), "/items?name=a&format=wpd", "x").status() == 403
    expect upload(ann, "/items?name=a&format=doc", "x").text_at("error") == "unknown_format"
    expect upload(ann, "/items?name=a&format=wpd", "").text_at("error") == "empty_file"
    for name in ["", "a%2Fb", "a%0Ab"] {
      expect upload(ann, "/items?name={name}&format=wpd", "x").status() == 400
    }
  })
}

test "an original is refused if part of what's said about it would be ignored" {
  with_server(() => {
    cora = set_up_catalog()
    slip = each("feature=layout&features=notes", "essential=notes", "parent=0&converter=strip")
    expect upload(cora, "/items?name=a&format=wpd&{slip}", "x").status() == 400
    expect cora.get("/items").int_at("items.size") == 0
  })
}

// ## Copies

test "a copy records what it was made from, and leaves the original alone" {
  with_server(() => {
    ann = admit(set_up_catalog(), "ann")
    item = deposit(ann)
    convert_all(ann, item, [(0, "lift")])
    created = convert(ann, item, 1, "modern")
    expect created.int_at("number") == 2 and created.text_at("format") == "odt"
    expect created.int_at("parent") == 1 and created.text_at("converter") == "modern"

    kill()
    start([])
    shown = anonymous().get(item)
    expect shown.json_at("files.0.parent") == "null" and shown.json_at("files.2") == created.body
    for number, contents in ["the original", "by lift", "by modern"] {
      expect anonymous().get("{item}/files/{number}").body == contents
    }
  })
}

test "a copy is shown and sent as itself, and not as its original" {
  with_server(() => {
    cora = set_up_catalog()
    expect cora.put("/formats/rtf", `{"media_type":"application/rtf","risk":"safe"}`).status()
      == 200
    item = deposit(admit(cora, "ann"))
    created = convert(cora, item, 0, "lift")
    expect created.text_at("name") == "copy" and created.int_at("size") == "by lift".size
    expect created.text_at("sha256") == codec.hex(sha256.sha256("by lift"))
    expect created.text_at("uploaded_by") == cora.get("/accounts/cora").text_at("id")

    download = anonymous().get("{item}/files/1")
    expect download.header("content-type") == "application/rtf"
    expect download.header("content-disposition").starts_with(`attachment; filename="copy"`)
  })
}

test "a copy needs a parent in the same item, and a converter that reads it" {
  with_server(() => {
    ann = admit(set_up_catalog(), "ann")
    item = deposit(ann)
    expect convert(ann, "/items/none", 0, "lift").status() == 404
    expect convert(ann, item, -1, "lift").status() == 400
    expect convert(ann, item, 1, "dress").text_at("error") == "unknown_parent"
    expect convert(ann, item, 0, "magic").text_at("error") == "unknown_converter"
    expect convert(ann, item, 0, "dress").text_at("error") == "wrong_format"
    expect upload(ann, "{item}/files?name=a&parent=0&converter=lift", "").text_at("error")
      == "empty_file"
    expect ann.get(item).int_at("files.size") == 1
  })
}

test "only an item's library, while it's a member, or a curator adds a copy" {
  with_server(() => {
    cora = set_up_catalog()
    ann = admit(cora, "ann")
    item = deposit(ann)
    expect convert(admit(cora, "bo"), item, 0, "lift").text_at("error") == "not_your_item"
    expect set_role(cora, "ann", "applicant") == 200
    expect convert(ann, item, 0, "lift").status() == 403
    expect convert(cora, item, 0, "lift").int_at("number") == 1
  })
}

// ## What a copy preserves

test "a lost feature stays lost, even after a lossless conversion to a richer format" {
  with_server(() => {
    ann = admit(set_up_catalog(), "ann")
    item = deposit(ann, "format=wpd&feature=notes&feature=layout")
    convert_all(ann, item, [(0, "strip"), (1, "dress"), (0, "lift"), (3, "modern")])
    shown = ann.get(item)
    for number, (preserves, lost) in [
      (`["layout","notes"]`, `[]`),
      (`["layout"]`, `["notes"]`),
      (`["layout"]`, `["notes"]`),
      (`["layout","notes"]`, `[]`),
      (`["notes"]`, `["layout"]`),
    ] {
      expect shown.json_at("files.{number}.preserves") == preserves
      expect shown.json_at("files.{number}.lost") == lost
    }
  })
}

test "a loss that's discovered later shows in existing copies and their descendants" {
  with_server(() => {
    cora = set_up_catalog()
    item = deposit(cora)
    convert_all(cora, item, [(0, "lift"), (1, "modern")])
    register_converter(cora, "lift", "wpd", "rtf", ["notes"])
    shown = cora.get(item)
    expect shown.json_at("files.0.lost") == `[]` and shown.json_at("files.1.lost") == `["notes"]`
    expect shown.json_at("files.2.lost") == `["layout","notes"]`
  })
}

test "an original whose features aren't listed is taken to have them all" {
  with_server(() => {
    cora = set_up_catalog()
    item = deposit(cora)
    expect cora.put("/features/macros", `{"essential":false}`).status() == 200
    expect cora.get(item).json_at("features") == `["fonts","layout","macros","notes"]`
    expect upload(cora, "/items?name=a&format=wpd&feature=smell", "x").text_at("error")
      == "unknown_feature"
  })
}

// ## Essential features

test "a feature is essential if it's marked for the item, or for all items that have it" {
  with_server(() => {
    cora = set_up_catalog()
    (rich, plain) = (deposit(cora), deposit(cora, "format=wpd&feature=layout"))
    expect cora.put("/features/notes", `{"essential":true}`).status() == 200
    mark_essential(cora, rich, ["fonts"])
    expect cora.get(rich).json_at("essential") == `["fonts","notes"]`
    expect cora.get(plain).json_at("essential") == `[]`

    mark_essential(cora, rich, [])
    expect cora.get(rich).json_at("essential") == `["notes"]`
  })
}

test "a curator corrects an item's features, and its copies are traced again" {
  with_server(() => {
    cora = set_up_catalog()
    ann = admit(cora, "ann")
    item = deposit(ann, "format=wpd&feature=layout")
    expect convert(ann, item, 0, "strip").json_at("lost") == `[]`

    (path, body) = ("{item}/features", `{"features":["layout","notes"],"essential":["notes"]}`)
    expect ann.put(path, body).status() == 403
    expect cora.put(path, body).json_at("files.1.lost") == `["notes"]`
    expect cora.put(path, `{"features":["layout"],"essential":["notes"]}`).text_at("error")
      == "not_a_feature"
    expect cora.put(path, `{"features":["smell"],"essential":[]}`).text_at("error")
      == "unknown_feature"
    expect cora.put(path, `{"essential":["smell"]}`).text_at("error") == "unknown_feature"
    expect cora.put(path, `{"features":[]}`).status() == 400
    expect cora.get(item).json_at("essential") == `["notes"]`
  })
}

// ## Serving readers

fn best_file(item: Str, query: Str) -> Int {
  anonymous().get("{item}/best?{query}").int_at("number")
}

test "a reader is sent to the most faithful file that they can open" {
  with_server(() => {
    cora = set_up_catalog()
    item = deposit(cora)
    convert_all(cora, item, [
      (0, "strip"),
      (1, "dress"),
      (0, "lift"),
      (3, "modern"),
      (4, "flatten"),
    ])
    expect best_file(item, "opens=rtf&opens=wpd") == 0
    expect best_file(item, "opens=odt&opens=rtf") == 3
    expect best_file(item, "opens=txt&opens=odt&opens=unheard-of") == 4

    // Both txt files have lost two features, and file 1 went through fewer conversions.
    expect best_file(item, "opens=txt") == 1

    var browser = anonymous().with_cookies()
    expect browser.get("{item}/best?opens=odt").body == "by modern"
    expect anonymous().get("{item}/best?opens=pdf").status() == 406
    expect anonymous().get("{item}/best").status() == 400
    expect anonymous().get("/items/none/best?opens=txt").status() == 404
  })
}

test "an essential feature outweighs the others, and a reader is told what's lost" {
  with_server(() => {
    cora = set_up_catalog()
    item = deposit(cora)
    convert_all(cora, item, [(0, "strip"), (0, "lift"), (2, "modern")])
    mark_essential(cora, item, ["layout"])
    expect best_file(item, "opens=odt&opens=txt") == 1

    last_resort = anonymous().get("{item}/best?opens=odt")
    expect last_resort.status() == 307 and last_resort.header("location") == "{item}/files/3"
    expect last_resort.json_at("lost") == `["layout"]`
  })
}

test "uploading the same conversion again supersedes the earlier copy" {
  with_server(() => {
    cora = set_up_catalog()
    item = deposit(cora)
    convert_all(cora, item, [(0, "strip"), (0, "strip")])
    expect best_file(item, "opens=txt") == 2
  })
}

// ## Plans

test "the shortest route is proposed, unless it loses an essential feature" {
  with_server(() => {
    cora = set_up_catalog()
    item = deposit(cora)
    expect plan(cora, item) == "planned 0 strip"

    mark_essential(cora, item, ["notes"])
    expect cora.get("{item}/plan").json_at("route")
      == `{"start":0,"steps":[{"converter":"lift","from":"wpd","to":"rtf"},`
        + `{"converter":"modern","from":"rtf","to":"odt"}],`
        + `"preserves":["fonts","notes"],"lost":["layout"]}`

    mark_essential(cora, item, ["notes", "layout"])
    expect cora.get("{item}/plan").body == `{"status":"no_route","route":null}`
    expect sign_up("bo").get("{item}/plan").status() == 403
  })
}

test "a route goes on from a copy, until the item is safe" {
  with_server(() => {
    cora = set_up_catalog()
    item = deposit(cora)
    mark_essential(cora, item, ["notes"])
    convert_all(cora, item, [(0, "lift")])
    expect plan(cora, item) == "planned 1 modern"
    convert_all(cora, item, [(1, "modern")])
    expect plan(cora, item) == "safe 2"

    expect cora.put("/formats/odt", format_body("at_risk")).status() == 200
    expect plan(cora, item) == "planned 2 flatten"
    expect cora.get("{item}/plan").json_at("route.lost") == `["fonts","layout"]`
  })
}

test "a route starts again from the original when the copies have lost something essential" {
  with_server(() => {
    cora = set_up_catalog()
    item = deposit(cora)
    convert_all(cora, item, [(0, "strip"), (1, "dress")])
    expect plan(cora, item) == "safe 1"
    expect cora.put("/features/fonts", `{"essential":true}`).status() == 200
    expect plan(cora, item) == "planned 0 lift modern"
  })
}

test "of two converters, the one that loses less is proposed while it's available" {
  with_server(() => {
    cora = set_up_catalog()
    item = deposit(cora)
    name = each("before", "zzz")
    register_converter(cora, "{name}", "wpd", "odt", ["layout"])
    expect plan(cora, item) == "planned 0 {name}"
    register_converter(cora, "{name}", "wpd", "odt", ["layout"], available: false)
    expect plan(cora, item) == "planned 0 strip"
  })
}

test "of converters that lose as much, the first by name is proposed" {
  with_server(() => {
    cora = set_up_catalog()
    for (name, to) in [("b", "odt"), ("a", "txt"), ("c", "odt")] {
      register_converter(cora, "{name}", "wpd", to, [])
    }

    expect plan(cora, deposit(cora)) == "planned 0 a"
  })
}

// ## Lists

test "items are listed in the order that they came, for all libraries or for one" {
  with_server(() => {
    cora = set_up_catalog()
    (ann, bo) = (admit(cora, "ann"), admit(cora, "bo"))
    items = [deposit(ann), deposit(bo), deposit(ann, "format=odt")]
    first = anonymous().get("/items?limit=2")
    expect "/items/{first.text_at("items.1.id")}" == items[1]
    rest = anonymous().get("/items?from={first.text_at("next")}")
    expect rest.int_at("items.size") == 1 and rest.json_at("next") == "null"

    anns = anonymous().get("/items?library={cora.get("/accounts/ann").text_at("id")}")
    expect anns.int_at("items.size") == 2 and "/items/{anns.text_at("items.1.id")}" == items[2]
  })
}

test "an item is endangered until a safe file has all of its essential features" {
  with_server(() => {
    cora = set_up_catalog()
    (_, item) = (deposit(cora, "format=odt"), deposit(cora))
    mark_essential(cora, item, ["notes"])
    convert_all(cora, item, [(0, "strip")])
    listed = cora.get("/endangered")
    expect listed.int_at("items.size") == 1 and "/items/{listed.text_at("items.0.id")}" == item
    expect listed.text_at("items.0.risk") == "obsolete"
    expect listed.json_at("items.0.plan") == cora.get("{item}/plan").body

    convert_all(cora, item, [(0, "lift")])
    expect cora.get("/endangered").text_at("items.0.risk") == "at_risk"
    convert_all(cora, item, [(2, "modern")])
    expect cora.get("/endangered").int_at("items.size") == 0

    mark_essential(cora, item, ["notes", "layout"])
    expect cora.get("/endangered").text_at("items.0.plan.status") == "no_route"
    expect sign_up("bo").get("/endangered").status() == 403
  })
}

test "a library that gives its name for its id isn't told that nothing is endangered" {
  with_server(() => {
    ann = admit(set_up_catalog(), "ann")
    _ = deposit(ann)
    expect ann.get("/endangered?library=ann").status() == 422
  })
}

test "a library's list is complete, and one for anything but an account's id is refused" (
  drawn: Text,
) {
  with_server(() => {
    cora = set_up_catalog()
    (ann, bo) = (admit(cora, "ann"), admit(cora, "bo"))
    (obsolete, safe) = (deposit(ann), deposit(ann, "format=odt"))
    (_, at_risk) = (deposit(bo), deposit(ann, "format=rtf"))
    (anns_id, coras_id) =
      (cora.get("/accounts/ann").text_at("id"), cora.get("/accounts/cora").text_at("id"))
    expect listed_items(ann, "/items?library={anns_id}") == [obsolete, safe, at_risk]
    expect listed_items(ann, "/endangered?library={anns_id}") == [obsolete, at_risk]

    for list in ["/items", "/endangered"] {
      expect listed_items(ann, "{list}?library={coras_id}").is_empty()
      for slip in ["ann{drawn}", "{anns_id}0{drawn}", "{anns_id[1..]}"] {
        expect ann.get("{list}?library={slip.percent_encode()}").status() == 422
      }
    }
  })
}

test "a cursor that isn't an item's id is refused, and doesn't give an empty list" {
  with_server(() => {
    ann = admit(set_up_catalog(), "ann")
    ids = List.filled_by(3, _ => copy deposit(ann).trim_prefix("/items/"))
    for list in ["/endangered", "/items", "/damaged"] {
      for from in ["null", "1", "0", ids[1][..ids[1].size - 1], "a".repeat(10_000)] {
        expect refusal(ann.get("{list}?from={from}")) == "400 bad_cursor"
      }

      expect refusal(ann.get("{list}?library=nobody&from=null")) == "422 unknown_library"
    }

    for (from, left) in [("", ids[..]), (ids[0], ids[1..]), (ids[2], ids[3..])] {
      page = ann.get("/endangered?from={from}")
      expect page.int_at("items.size") == left.size and page.json_at("next") == "null"
      for at, id in left { expect page.text_at("items.{at}.id") == id }
    }

    expect ann.get("/damaged?from={ids[0]}").body == `{"items":[],"next":null}`
    expect ann.get("/formats?from=null").body == ann.get("/formats").body
  })
}

// ## Every route
// These two tests find the routes by themselves. If one of them can't make a request work, send
// that route one here.

fn set_up_customer(name: Str) -> Customer {
  cora = set_up_catalog()
  renewed = change_password(admit(cora, name), "{name} password", "{name} password")
  (owner, spare) = (as_user(name).with_login(renewed), log_in(name))
  (item, files) = deposit_with_copies(owner, [(0, "lift")])
  lose_files(item, files, [0, 1])
  expect repair(owner, item, 0, "the original").status() == 200
  files[1].restore()
  expect clear_mark(cora, item, 1).status() == 200
  mark_essential(cora, item, ["layout"])
  expect withdraw(owner, item, 1).status() == 200 and reinstate(owner, item, 1).status() == 200
  expect best_file(item, "opens=rtf") == 1
  expect owner.get("{item}/files/0").status() == 200
  expect cora.get("/accounts/{name}").status() == 200
  Customer {
    people: [owner],
    staff: [cora],
    leavers: [(spare, spare.new_request("POST", "/logout", ""))],
    staff_only: [
      "PUT /formats/:name*",
      "PUT /features/:name*",
      "PUT /converters/:name*",
      "PUT /items/:id/features",
      "DELETE /items/:id/files/:number/damage",
      "/accounts/*",
    ],
  }
}

test "each route refuses those who may not use it" {
  set_time_limit(5m)
  access_test.run(with_server, set_up_customer, [:shared("GET /*")])
}

test "no sequence of requests breaks a rule" (seed: request_search.Seed) {
  request_search.run(with_server, seed, set_up_customer)
}
