// These tests run the real server on a simulated network, disk and clock.
import json
import server/access_test { Customer }
import server/request_search
import server/scenarios { TestClient, anonymous, as_user, kill, start }

with scenarios

fn with_server(scene: fn()) {
  scenarios.run(main, settings: ["CURATOR_NAME=cora", "CURATOR_PASSWORD=cora password"], scene)
}

fn sign_up(name: Str) -> TestClient {
  as_user(name).with_login(anonymous().post("/join", "name={name}&password={name}+password", :form))
}

fn log_in(name: Str) -> TestClient {
  as_user(name)
    .with_login(anonymous().post("/login", "name={name}&password={name}+password", :form))
}

fn set_role(curator: TestClient, name: Str, role: Str) -> Int {
  curator.put("/accounts/{name}/role", json.object().put("role", role).finish()).status()
}

fn format_body(risk: Str) -> Text {
  "\{\"media_type\":\"application/x-test\",\"risk\":\"{risk}\"}"
}

fn converter_body(from: Str, to: Str, loses: [Text], available: Bool = true) -> Text {
  json.object()
    .put("from", from)
    .put("to", to)
    .put("loses", loses)
    .put("available", available)
    .finish()
}

// Registers this catalog, and returns the curator. Only odt and txt are safe.
//
//     wpd --lift--> rtf --modernize (loses fonts)--> odt --flatten (loses layout)--> txt
//     wpd --strip (loses layout and notes)--> txt --dress--> odt
fn set_up_catalog() -> TestClient {
  cora = log_in("cora")
  for (name, risk) in [("wpd", "obsolete"), ("rtf", "at_risk"), ("odt", "safe"), ("txt", "safe")] {
    expect cora.put("/formats/{name}", format_body(risk)).status() == 200
  }

  for name in ["fonts", "layout", "notes"] {
    expect cora.put("/features/{name}", `{"essential":false}`).status() == 200
  }

  for (name, body) in [
    ("lift", converter_body("wpd", "rtf", [])),
    ("modernize", converter_body("rtf", "odt", ["fonts"])),
    ("flatten", converter_body("odt", "txt", ["layout"])),
    ("strip", converter_body("wpd", "txt", ["layout", "notes"])),
    ("dress", converter_body("txt", "odt", [])),
  ] {
    expect cora.put("/converters/{name}", body).status() == 200
  }

  cora
}

// ## Roles

test "a curator admits libraries and appoints curators, whom only the head curator can dismiss" {
  with_server(() => {
    (cora, ann, carl) = (log_in("cora"), sign_up("ann"), sign_up("carl"))
    expect cora.get("/accounts/ann").text_at("role") == "applicant"
    expect set_role(ann, "ann", "library") == 403
    expect set_role(cora, "nobody", "library") == 404

    expect set_role(cora, "carl", "curator") == 200
    expect set_role(carl, "ann", "library") == 200
    expect carl.get("/accounts/ann").text_at("role") == "library"
    expect ann.put("/formats/odt", format_body("safe")).status() == 403
    expect carl.put("/formats/odt", format_body("safe")).status() == 200
    expect set_role(carl, "cora", "applicant") == 403
    expect set_role(carl, "ann", "head_curator") == 403

    expect set_role(cora, "carl", "applicant") == 200
    expect carl.put("/formats/odt", format_body("obsolete")).status() == 403
  })
}

test "an account isn't named by an email address" {
  with_server(() => {
    refused = anonymous().post("/join", `{"name":"ann@example.org","password":"ann password"}`)
    expect refused.status() == 400 and refused.text_at("error") == "bad_name"
  })
}

// ## The catalog

test "a curator registers formats and changes their risk, which outlasts a crash" {
  with_server(() => {
    cora = log_in("cora")
    expect cora.put("/formats/wpd", format_body("at_risk")).status() == 200
    expect cora.put("/formats/odt", format_body("safe")).status() == 200
    expect cora.put("/formats/wpd", format_body("obsolete")).status() == 200
    expect cora.put("/formats/wpd", format_body("doomed")).status() == 400
    expect sign_up("ann").put("/formats/wpd", format_body("safe")).status() == 403
    expect anonymous().put("/formats/wpd", format_body("safe")).status() == 401

    kill()
    start([])
    first = anonymous().get("/formats?limit=1")
    expect first.text_at("items.0.name") == "odt"
    second = anonymous().get("/formats?limit=1&from={first.text_at("next")}")
    expect second.body
      == `{"items":[{"name":"wpd","media_type":"application/x-test","risk":"obsolete"}],"next":null}`
  })
}

test "a curator marks a feature as essential" {
  with_server(() => {
    cora = set_up_catalog()
    expect cora.put("/features/layout", `{"essential":true}`).status() == 200
    expect cora.put("/features/layout", `{}`).status() == 400
    expect anonymous().get("/features").json_at("items.1") == `{"name":"layout","essential":true}`
  })
}

test "a converter names only registered formats and features, and has to say what it loses" {
  with_server(() => {
    cora = set_up_catalog()
    for (body, code) in [
      (converter_body("doc", "txt", []), "unknown_format"),
      (converter_body("wpd", "doc", []), "unknown_format"),
      (converter_body("wpd", "txt", ["notes", "smell"]), "unknown_feature"),
    ] {
      refused = cora.put("/converters/new", body)
      expect refused.status() == 422 and refused.text_at("error") == code
    }

    expect cora.put("/converters/new", `{"from":"wpd","to":"txt"}`).status() == 400
    expect anonymous().get("/converters").int_at("items.size") == 5
  })
}

test "a converter can be retired or found to lose more, but not changed otherwise" {
  with_server(() => {
    cora = set_up_catalog()
    path = "/converters/modernize"
    expect cora.put(path, converter_body("rtf", "odt", [])).status() == 409
    expect cora.put(path, converter_body("wpd", "odt", ["fonts"])).status() == 409
    expect cora.put(path, converter_body("rtf", "txt", ["fonts"])).status() == 409
    expect cora.put(path, converter_body("rtf", "odt", ["notes", "fonts", "notes"], false)).body
      == `{"name":"modernize","from":"rtf","to":"odt","loses":["fonts","notes"],"available":false}`
  })
}

// ## Every route
// These two tests find the routes by themselves. If one of them can't make a request work, send
// that route one here.

fn set_up_customer(name: Str) -> Customer {
  owner = sign_up(name)
  cora = set_up_catalog()
  expect set_role(cora, name, "library") == 200
  expect cora.get("/accounts/{name}").status() == 200
  Customer {
    people: [owner],
    staff: [cora],
    staff_only: [
      "PUT /formats/:name",
      "PUT /features/:name",
      "PUT /converters/:name",
      "/accounts/*",
    ],
  }
}

test "each route refuses those who may not use it" {
  set_time_limit(5m)
  access_test.run(with_server, set_up_customer, [:shared("GET /converters")])
}

test "no sequence of requests breaks a rule" (seed: request_search.Seed) {
  request_search.run(with_server, seed, set_up_customer)
}
