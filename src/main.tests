// These tests run the real server on a simulated network, disk and clock.
import server/access_test { Customer }
import server/request_search
import server/scenarios { TestClient, anonymous, as_user, kill, start }

with scenarios

fn with_server(scene: fn()) {
  scenarios.run(main, settings: ["CURATOR_NAME=cora", "CURATOR_PASSWORD=cora password"], scene)
}

fn sign_up(name: Str) -> TestClient {
  as_user(name).with_login(anonymous().post("/join", "name={name}&password={name}+password", :form))
}

fn log_in(name: Str) -> TestClient {
  as_user(name)
    .with_login(anonymous().post("/login", "name={name}&password={name}+password", :form))
}

fn format_body(risk: Str) -> Text {
  "\{\"media_type\":\"application/x-test\",\"risk\":\"{risk}\"}"
}

// ## The catalog

test "a curator registers formats and changes their risk, which outlasts a crash" {
  with_server(() => {
    cora = log_in("cora")
    expect cora.put("/formats/wpd", format_body("at_risk")).status() == 200
    expect cora.put("/formats/odt", format_body("safe")).status() == 200
    expect cora.put("/formats/wpd", format_body("obsolete")).status() == 200
    expect cora.put("/formats/wpd", format_body("doomed")).status() == 400
    expect sign_up("ann").put("/formats/wpd", format_body("safe")).status() == 403
    expect anonymous().put("/formats/wpd", format_body("safe")).status() == 401

    kill()
    start([])
    first = anonymous().get("/formats?limit=1")
    expect first.text_at("items.0.name") == "odt"
    second = anonymous().get("/formats?limit=1&from={first.text_at("next")}")
    expect second.body
      == `{"items":[{"name":"wpd","media_type":"application/x-test","risk":"obsolete"}],"next":null}`
  })
}

// ## Every route
// These two tests find the routes by themselves. If one of them can't make a request work, send
// that route one here.

fn set_up_customer(name: Str) -> Customer {
  owner = sign_up(name)
  cora = log_in("cora")
  expect cora.put("/formats/odt", format_body("safe")).status() == 200
  Customer { people: [owner], staff: [cora], staff_only: ["PUT /formats/:name"] }
}

test "each route refuses those who may not use it" {
  set_time_limit(5m)
  access_test.run(with_server, set_up_customer)
}

test "no sequence of requests breaks a rule" (seed: request_search.Seed) {
  request_search.run(with_server, seed, set_up_customer)
}
