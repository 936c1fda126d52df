// These tests run the real server on a simulated network, disk and clock.
import server/access_test { Customer }
import server/request_search
import server/scenarios { anonymous, as_user, start }
import ./scenes {
  admit, change_password, clear_mark, convert, convert_all, deposit, deposit_with_copies,
  format_body, listed_items, log_in, lose_files, mark_essential, plan, refusal, register_converter,
  reinstate, repair, set_up_catalog, sign_up, upload, with_server, withdraw,
}

with scenarios

// ## What a copy preserves

test "a lost feature stays lost, even after a lossless conversion to a richer format" {
  with_server(() => {
    ann = admit(set_up_catalog(), "ann")
    item = deposit(ann, "format=wpd&feature=notes&feature=layout")
    convert_all(ann, item, [(0, "strip"), (1, "dress"), (0, "lift"), (3, "modern")])
    shown = ann.get(item)
    for number, (preserves, lost) in [
      (`["layout","notes"]`, `[]`),
      (`["layout"]`, `["notes"]`),
      (`["layout"]`, `["notes"]`),
      (`["layout","notes"]`, `[]`),
      (`["notes"]`, `["layout"]`),
    ] {
      expect shown.json_at("files.{number}.preserves") == preserves
      expect shown.json_at("files.{number}.lost") == lost
    }
  })
}

test "a loss that's discovered later shows in existing copies and their descendants" {
  with_server(() => {
    cora = set_up_catalog()
    item = deposit(cora)
    convert_all(cora, item, [(0, "lift"), (1, "modern")])
    register_converter(cora, "lift", "wpd", "rtf", ["notes"])
    shown = cora.get(item)
    expect shown.json_at("files.0.lost") == `[]` and shown.json_at("files.1.lost") == `["notes"]`
    expect shown.json_at("files.2.lost") == `["layout","notes"]`
  })
}

test "an original whose features aren't listed is taken to have them all" {
  with_server(() => {
    cora = set_up_catalog()
    item = deposit(cora)
    expect cora.put("/features/macros", `{"essential":false}`).status() == 200
    expect cora.get(item).json_at("features") == `["fonts","layout","macros","notes"]`
    expect upload(cora, "/items?name=a&format=wpd&feature=smell", "x").text_at("error")
      == "unknown_feature"
  })
}

// ## Essential features

test "a feature is essential if it's marked for the item, or for all items that have it" {
  with_server(() => {
    cora = set_up_catalog()
    (rich, plain) = (deposit(cora), deposit(cora, "format=wpd&feature=layout"))
    expect cora.put("/features/notes", `{"essential":true}`).status() == 200
    mark_essential(cora, rich, ["fonts"])
    expect cora.get(rich).json_at("essential") == `["fonts","notes"]`
    expect cora.get(plain).json_at("essential") == `[]`

    mark_essential(cora, rich, [])
    expect cora.get(rich).json_at("essential") == `["notes"]`
  })
}

test "a curator corrects an item's features, and its copies are traced again" {
  with_server(() => {
    cora = set_up_catalog()
    ann = admit(cora, "ann")
    item = deposit(ann, "format=wpd&feature=layout")
    expect convert(ann, item, 0, "strip").json_at("lost") == `[]`

    (path, body) = ("{item}/features", `{"features":["layout","notes"],"essential":["notes"]}`)
    expect ann.put(path, body).status() == 403
    expect cora.put(path, body).json_at("files.1.lost") == `["notes"]`
    expect cora.put(path, `{"features":["layout"],"essential":["notes"]}`).text_at("error")
      == "not_a_feature"
    expect cora.put(path, `{"features":["smell"],"essential":[]}`).text_at("error")
      == "unknown_feature"
    expect cora.put(path, `{"essential":["smell"]}`).text_at("error") == "unknown_feature"
    expect cora.put(path, `{"features":[]}`).status() == 400
    expect cora.get(item).json_at("essential") == `["notes"]`
  })
}

// ## Serving readers

fn best_file(item: Str, query: Str) -> Int {
  anonymous().get("{item}/best?{query}").int_at("number")
}

test "a reader is sent to the most faithful file that they can open" {
  with_server(() => {
    cora = set_up_catalog()
    item = deposit(cora)
    convert_all(cora, item, [
      (0, "strip"),
      (1, "dress"),
      (0, "lift"),
      (3, "modern"),
      (4, "flatten"),
    ])
    expect best_file(item, "opens=rtf&opens=wpd") == 0
    expect best_file(item, "opens=odt&opens=rtf") == 3
    expect best_file(item, "opens=txt&opens=odt&opens=unheard-of") == 4

    // Both txt files have lost two features, and file 1 went through fewer conversions.
    expect best_file(item, "opens=txt") == 1

    var browser = anonymous().with_cookies()
    expect browser.get("{item}/best?opens=odt").body == "by modern"
    expect anonymous().get("{item}/best?opens=pdf").status() == 406
    expect anonymous().get("{item}/best").status() == 400
    expect anonymous().get("/items/none/best?opens=txt").status() == 404
  })
}

test "an essential feature outweighs the others, and a reader is told what's lost" {
  with_server(() => {
    cora = set_up_catalog()
    item = deposit(cora)
    convert_all(cora, item, [(0, "strip"), (0, "lift"), (2, "modern")])
    mark_essential(cora, item, ["layout"])
    expect best_file(item, "opens=odt&opens=txt") == 1

    last_resort = anonymous().get("{item}/best?opens=odt")
    expect last_resort.status() == 307 and last_resort.header("location") == "{item}/files/3"
    expect last_resort.json_at("lost") == `["layout"]`
  })
}

test "uploading the same conversion again supersedes the earlier copy" {
  with_server(() => {
    cora = set_up_catalog()
    item = deposit(cora)
    convert_all(cora, item, [(0, "strip"), (0, "strip")])
    expect best_file(item, "opens=txt") == 2
  })
}

// ## Plans

test "the shortest route is proposed, unless it loses an essential feature" {
  with_server(() => {
    cora = set_up_catalog()
    item = deposit(cora)
    expect plan(cora, item) == "planned 0 strip"

    mark_essential(cora, item, ["notes"])
    expect cora.get("{item}/plan").json_at("route")
      == `{"start":0,"steps":[{"converter":"lift","from":"wpd","to":"rtf"},`
        + `{"converter":"modern","from":"rtf","to":"odt"}],`
        + `"preserves":["fonts","notes"],"lost":["layout"]}`

    mark_essential(cora, item, ["notes", "layout"])
    expect cora.get("{item}/plan").body == `{"status":"no_route","route":null}`
    expect sign_up("bo").get("{item}/plan").status() == 403
  })
}

test "a route goes on from a copy, until the item is safe" {
  with_server(() => {
    cora = set_up_catalog()
    item = deposit(cora)
    mark_essential(cora, item, ["notes"])
    convert_all(cora, item, [(0, "lift")])
    expect plan(cora, item) == "planned 1 modern"
    convert_all(cora, item, [(1, "modern")])
    expect plan(cora, item) == "safe 2"

    expect cora.put("/formats/odt", format_body("at_risk")).status() == 200
    expect plan(cora, item) == "planned 2 flatten"
    expect cora.get("{item}/plan").json_at("route.lost") == `["fonts","layout"]`
  })
}

test "a route starts again from the original when the copies have lost something essential" {
  with_server(() => {
    cora = set_up_catalog()
    item = deposit(cora)
    convert_all(cora, item, [(0, "strip"), (1, "dress")])
    expect plan(cora, item) == "safe 1"
    expect cora.put("/features/fonts", `{"essential":true}`).status() == 200
    expect plan(cora, item) == "planned 0 lift modern"
  })
}

test "of two converters, the one that loses less is proposed while it's available" {
  with_server(() => {
    cora = set_up_catalog()
    item = deposit(cora)
    name = each("before", "zzz")
    register_converter(cora, "{name}", "wpd", "odt", ["layout"])
    expect plan(cora, item) == "planned 0 {name}"
    register_converter(cora, "{name}", "wpd", "odt", ["layout"], available: false)
    expect plan(cora, item) == "planned 0 strip"
  })
}

test "of converters that lose as much, the first by name is proposed" {
  with_server(() => {
    cora = set_up_catalog()
    for (name, to) in [("b", "odt"), ("a", "txt"), ("c", "odt")] {
      register_converter(cora, "{name}", "wpd", to, [])
    }

    expect plan(cora, deposit(cora)) == "planned 0 a"
  })
}

// ## Lists

test "items are listed in the order that they came, for all libraries or for one" {
  with_server(() => {
    cora = set_up_catalog()
    (ann, bo) = (admit(cora, "ann"), admit(cora, "bo"))
    items = [deposit(ann), deposit(bo), deposit(ann, "format=odt")]
    first = anonymous().get("/items?limit=2")
    expect "/items/{first.text_at("items.1.id")}" == items[1]
    rest = anonymous().get("/items?from={first.text_at("next")}")
    expect rest.int_at("items.size") == 1 and rest.json_at("next") == "null"

    anns = anonymous().get("/items?library={cora.get("/accounts/ann").text_at("id")}")
    expect anns.int_at("items.size") == 2 and "/items/{anns.text_at("items.1.id")}" == items[2]
  })
}

test "an item is endangered until a safe file has all of its essential features" {
  with_server(() => {
    cora = set_up_catalog()
    (_, item) = (deposit(cora, "format=odt"), deposit(cora))
    mark_essential(cora, item, ["notes"])
    convert_all(cora, item, [(0, "strip")])
    listed = cora.get("/endangered")
    expect listed.int_at("items.size") == 1 and "/items/{listed.text_at("items.0.id")}" == item
    expect listed.text_at("items.0.risk") == "obsolete"
    expect listed.json_at("items.0.plan") == cora.get("{item}/plan").body

    convert_all(cora, item, [(0, "lift")])
    expect cora.get("/endangered").text_at("items.0.risk") == "at_risk"
    convert_all(cora, item, [(2, "modern")])
    expect cora.get("/endangered").int_at("items.size") == 0

    mark_essential(cora, item, ["notes", "layout"])
    expect cora.get("/endangered").text_at("items.0.plan.status") == "no_route"
    expect sign_up("bo").get("/endangered").status() == 403
  })
}

test "a library that gives its name for its id isn't told that nothing is endangered" {
  with_server(() => {
    ann = admit(set_up_catalog(), "ann")
    _ = deposit(ann)
    expect ann.get("/endangered?library=ann").status() == 422
  })
}

test "a library's list is complete, and one for anything but an account's id is refused" (
  drawn: Text,
) {
  with_server(() => {
    cora = set_up_catalog()
    (ann, bo) = (admit(cora, "ann"), admit(cora, "bo"))
    (obsolete, safe) = (deposit(ann), deposit(ann, "format=odt"))
    (_, at_risk) = (deposit(bo), deposit(ann, "format=rtf"))
    (anns_id, coras_id) =
      (cora.get("/accounts/ann").text_at("id"), cora.get("/accounts/cora").text_at("id"))
    expect listed_items(ann, "/items?library={anns_id}") == [obsolete, safe, at_risk]
    expect listed_items(ann, "/endangered?library={anns_id}") == [obsolete, at_risk]

    for list in ["/items", "/endangered"] {
      expect listed_items(ann, "{list}?library={coras_id}").is_empty()
      for slip in ["ann{drawn}", "{anns_id}0{drawn}", "{anns_id[1..]}"] {
        expect ann.get("{list}?library={slip.percent_encode()}").status() == 422
      }
    }
  })
}

test "a cursor that isn't an item's id is refused, and doesn't give an empty list" {
  with_server(() => {
    ann = admit(set_up_catalog(), "ann")
    ids = List.filled_by(3, _ => copy deposit(ann).trim_prefix("/items/"))
    for list in ["/endangered", "/items", "/damaged"] {
      for from in ["null", "1", "0", ids[1][..ids[1].size - 1], "a".repeat(10_000)] {
        expect refusal(ann.get("{list}?from={from}")) == "400 bad_cursor"
      }

      expect refusal(ann.get("{list}?library=nobody&from=null")) == "422 unknown_library"
    }

    for (from, left) in [("", ids[..]), (ids[0], ids[1..]), (ids[2], ids[3..])] {
      page = ann.get("/endangered?from={from}")
      expect page.int_at("items.size") == left.size and page.json_at("next") == "null"
      for at, id in left { expect page.text_at("items.{at}.id") == id }
    }

    expect ann.get("/damaged?from={ids[0]}").body == `{"items":[],"next":null}`
    expect ann.get("/formats?from=null").body == ann.get("/formats").body
  })
}

// ## Every route
// These two tests find the routes by themselves. If one of them can't make a request work, send
// that route one here.

fn set_up_customer(name: Str) -> Customer {
  cora = set_up_catalog()
  renewed = change_password(admit(cora, name), "{name} password", "{name} password")
  (owner, spare) = (as_user(name).with_login(renewed), log_in(name))
  (item, files) = deposit_with_copies(owner, [(0, "lift")])
  lose_files(item, files, [0, 1])
  expect repair(owner, item, 0, "the original").status() == 200
  files[1].restore()
  expect clear_mark(cora, item, 1).status() == 200
  mark_essential(cora, item, ["layout"])
  expect withdraw(owner, item, 1).status() == 200 and reinstate(owner, item, 1).status() == 200
  expect best_file(item, "opens=rtf") == 1
  expect owner.get("{item}/files/0").status() == 200
  expect cora.get("/accounts/{name}").status() == 200
  Customer {
    people: [owner],
    staff: [cora],
    leavers: [(spare, spare.new_request("POST", "/logout", ""))],
    staff_only: [
      "PUT /formats/:name*",
      "PUT /features/:name*",
      "PUT /converters/:name*",
      "PUT /items/:id/features",
      "DELETE /items/:id/files/:number/damage",
      "/accounts/*",
    ],
  }
}

test "each route refuses those who may not use it" {
  set_time_limit(5m)
  access_test.run(with_server, set_up_customer, [:shared("GET /*")])
}

test "no sequence of requests breaks a rule" (seed: request_search.Seed) {
  request_search.run(with_server, seed, set_up_customer)
}
