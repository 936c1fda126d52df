// Which features an item has, as the catalog grows and curators edit the item.
import server/scenarios { TestClient, anonymous, kill, start }
import ./scenes {
  admit, convert_all, converter_body, deposit, format_body, log_in, plan, with_server,
}

with scenarios

fn put_feature(curator: TestClient, name: Str, essential: Bool) {
  expect curator.put("/features/{name}", "\{\"essential\":{essential}}").status() == 200
}

fn features_of(item: Str) -> Text { anonymous().get(item).json_at("features") }

// A library deposits a wpd file that lists only layout, and a copy by quick. Only then is revisions
// registered, which quick loses. Returns the curator and the item.
fn set_up_late_feature() -> (TestClient, Text) {
  cora = log_in("cora")
  for (name, risk) in [("wpd", "obsolete"), ("rtf", "at_risk"), ("odt", "safe")] {
    expect cora.put("/formats/{name}", format_body(risk)).status() == 200
  }

  for name in ["layout", "notes", "fonts"] { put_feature(cora, name, essential: false) }
  for (name, from, to) in [
    ("quick", "wpd", "odt"),
    ("lift", "wpd", "rtf"),
    ("modern", "rtf", "odt"),
  ] {
    expect cora.put("/converters/{name}", converter_body(from, to, [])).status() == 200
  }

  ann = admit(cora, "ann")
  item = deposit(ann, "format=wpd&feature=layout")
  convert_all(ann, item, [(0, "quick")])
  put_feature(cora, "revisions", essential: true)
  expect cora.put("/converters/quick", converter_body("wpd", "odt", ["revisions"])).status() == 200
  (cora, item)
}

test "a feature that's registered after an item's list was saved is protected" {
  with_server(() => {
    (cora, item) = set_up_late_feature()
    if each(false, true) {
      kill()
      start([])
    }

    expect plan(cora, item) == "planned 0 lift modern"
    expect cora.get("/endangered").text_at("items.0.risk") == "obsolete"
    expect features_of(item) == `["layout","revisions"]`
    expect cora.get(item).json_at("files.1.lost") == `["revisions"]`
  })
}

test "a list speaks for the features that were registered by then, even if they're changed" {
  with_server(() => {
    (cora, earlier) = set_up_late_feature()
    later = deposit(cora, "format=wpd&feature=layout")
    expect features_of(later) == `["layout"]` and plan(cora, later) == "planned 0 quick"
    put_feature(cora, "notes", essential: true)
    expect features_of(earlier) == `["layout","revisions"]` and features_of(later) == `["layout"]`

    expect cora.put("{earlier}/features", `{"features":["layout"],"essential":[]}`).status() == 200
    expect plan(cora, earlier) == "safe 1"
    put_feature(cora, "macros", essential: false)
    for item in [earlier, later] { expect features_of(item) == `["layout","macros"]` }
  })
}
