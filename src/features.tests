// Which features an item has, and which are essential, as the catalog grows and curators edit it.
import json
import random { Rng }
import server/scenarios { TestClient, anonymous, kill, start }
import ./main
import ./scenes {
  admit, convert, convert_all, deposit, log_in, plan, register_converter, register_feature,
  register_format, set_essential, set_up_catalog, set_up_small_catalog, upload, with_server,
}

with scenarios

fn features_of(item: Str) -> Text { anonymous().get(item).json_at("features") }

// ## Features that are registered later

// A library deposits a wpd file that lists only layout, and a copy by quick. Only then is revisions
// registered, which quick loses. Returns the curator and the item.
fn set_up_late_feature() -> (TestClient, Text) {
  cora = set_up_small_catalog()
  for name in ["fonts", "notes"] { register_feature(cora, name, essential: false) }
  register_converter(cora, "quick", "wpd", "odt", [])
  ann = admit(cora, "ann")
  item = deposit(ann, "format=wpd&feature=layout")
  convert_all(ann, item, [(0, "quick")])
  register_feature(cora, "revisions", essential: true)
  register_converter(cora, "quick", "wpd", "odt", ["revisions"])
  (cora, item)
}

test "an original whose features aren't listed is taken to have them all" {
  with_server(() => {
    cora = set_up_catalog()
    item = deposit(cora)
    expect cora.put("/features/macros", `{"essential":false}`).status() == 200
    expect cora.get(item).json_at("features") == `["fonts","layout","macros","notes"]`
    expect upload(cora, "/items?name=a&format=wpd&feature=smell", "x").text_at("error")
      == "unknown_feature"
  })
}

test "a feature that's registered after an item's list was saved is protected" {
  with_server(() => {
    (cora, item) = set_up_late_feature()
    if each(false, true) {
      kill()
      start([])
    }

    expect plan(cora, item) == "planned 0 lift modern"
    expect cora.get("/endangered").text_at("items.0.risk") == "obsolete"
    expect features_of(item) == `["layout","revisions"]`
    expect cora.get(item).json_at("files.1.lost") == `["revisions"]`
  })
}

test "a list speaks for the features that were registered by then, even if they're changed" {
  with_server(() => {
    (cora, earlier) = set_up_late_feature()
    later = deposit(cora, "format=wpd&feature=layout")
    expect features_of(later) == `["layout"]` and plan(cora, later) == "planned 0 quick"
    register_feature(cora, "notes", essential: true)
    expect features_of(earlier) == `["layout","revisions"]` and features_of(later) == `["layout"]`

    expect cora.put("{earlier}/features", `{"features":["layout"],"essential":[]}`).status() == 200
    expect plan(cora, earlier) == "safe 1"
    register_feature(cora, "macros", essential: false)
    for item in [earlier, later] { expect features_of(item) == `["layout","macros"]` }
  })
}

test "marking what's essential keeps the item's list, and can name only what the item has" {
  with_server(() => {
    (cora, item) = set_up_late_feature()
    path = "{item}/features"
    accepted = cora.put(
      path,
      each(
        `{"essential":["layout","revisions"]}`,
        `{"features":null,"essential":["layout","revisions"]}`,
      ),
    )
    expect accepted.status() == 200 and accepted.json_at("features") == `["layout","revisions"]`
    expect accepted.json_at("essential") == `["layout","revisions"]`

    refused = cora.put(path, `{"essential":["fonts"]}`)
    expect refused.status() == 422 and refused.text_at("error") == "not_a_feature"
    expect cora.put(path, `{"features":["layout"],"essential":["revisions"]}`).text_at("error")
      == "not_a_feature"
    expect cora.put(path, `{}`).status() == 400
    expect cora.get(item).body == accepted.body
  })
}

// The server wrote this before features were numbered. It has the item of `set_up_late_feature`,
// with the same features, and only its padding has been left out.
const unnumbered_data = embed "unnumbered/"

test "a list from before features were numbered speaks for all that were in its data" {
  settings = ["CURATOR_NAME=hedda", "CURATOR_PASSWORD=hedda password"]
  scenarios.run(main.main, settings: settings, files: unnumbered_data, () => {
    hedda = log_in("hedda")
    item = "/items/{hedda.get("/items").text_at("items.0.id")}"
    expect features_of(item) == `["layout"]` and plan(hedda, item) == "safe 1"

    register_feature(hedda, "notes", essential: true)
    register_feature(hedda, "macros", essential: false)
    expect features_of(item) == `["layout","macros"]`
    kill()
    start([])
    expect features_of(item) == `["layout","macros"]`
    expect features_of(deposit(hedda, "format=wpd&feature=layout")) == `["layout"]`
  })
}

// ## Essential features

test "a feature is essential if it's marked for the item, or for all items that have it" {
  with_server(() => {
    cora = set_up_catalog()
    (rich, plain) = (deposit(cora), deposit(cora, "format=wpd&feature=layout"))
    expect cora.put("/features/notes", `{"essential":true}`).status() == 200
    set_essential(cora, rich, ["fonts"])
    expect cora.get(rich).json_at("essential") == `["fonts","notes"]`
    expect cora.get(plain).json_at("essential") == `[]`

    set_essential(cora, rich, [])
    expect cora.get(rich).json_at("essential") == `["notes"]`
  })
}

test "a curator corrects an item's features, and its copies are traced again" {
  with_server(() => {
    cora = set_up_catalog()
    ann = admit(cora, "ann")
    item = deposit(ann, "format=wpd&feature=layout")
    expect convert(ann, item, 0, "strip").json_at("lost") == `[]`

    (path, body) = ("{item}/features", `{"features":["layout","notes"],"essential":["notes"]}`)
    expect ann.put(path, body).status() == 403
    expect cora.put(path, body).json_at("files.1.lost") == `["notes"]`
    expect cora.put(path, `{"features":["layout"],"essential":["notes"]}`).text_at("error")
      == "not_a_feature"
    expect cora.put(path, `{"features":["smell"],"essential":[]}`).text_at("error")
      == "unknown_feature"
    expect cora.put(path, `{"essential":["smell"]}`).text_at("error") == "unknown_feature"
    expect cora.put(path, `{"features":[]}`).status() == 400
    expect cora.get(item).json_at("essential") == `["notes"]`
  })
}

// ## Any history

// What the server should say. Unlike the server, this edits every item when a feature is
// registered.
data History { registered: List<Text> = [], items: List<ExpectedItem> = [] }
data ExpectedItem { path: Text, has: List<Text> }

fn some_of(names: [Text], edit rng: Rng) -> List<Text> {
  rng.sample(names, rng.below(names.size + 1))
}

fn History.register_or_change(edit self, curator: TestClient, edit rng: Rng) {
  name = "{rng.below(12)}"
  register_feature(curator, name, essential: rng.chance(0.5))
  if @registered.has(name) { return }
  @registered.push(name)
  for at in 0..@items.size { @items[at].has.push(name) }
}

fn History.add_item(edit self, curator: TestClient, edit rng: Rng) {
  listed = some_of(@registered, edit rng)
  query = listed.map(name => "&feature={name}").join("")
  has = if listed.is_empty() { copy @registered } else { listed }
  @items.push(ExpectedItem { path: deposit(curator, "format=wpd{query}"), has })
}

fn History.save_list(edit self, curator: TestClient, edit rng: Rng) {
  at = rng.below(@items.size)
  listed = some_of(@registered, edit rng)
  body = json.object().put("features", listed).put("essential", List<Text>()).finish()
  expect curator.put("{@items[at].path}/features", body).status() == 200
  @items[at].has = listed
}

fn History.choose_essential(self, curator: TestClient, edit rng: Rng) {
  item = @items[rng.below(@items.size)]
  chosen = rng.sample(@registered, rng.below(3))
  reply = curator.put("{item.path}/features", json.object().put("essential", chosen).finish())
  expect reply.status() == if chosen.all(name => item.has.has(name)) { 200 } else { 422 }
}

test "an item has what its last list gave it, and all that's been registered since" (seed: u32) {
  with_server(() => {
    cora = log_in("cora")
    register_format(cora, "wpd", "obsolete")
    var history = History {}, rng = random.new(i128(seed))
    history.add_item(cora, edit rng)
    for _ in 0..40 {
      match rng.below(12) {
        0 => {
          kill()
          start([])
        }
        1 | 2 => history.add_item(cora, edit rng)
        3 | 4 => history.save_list(cora, edit rng)
        5 | 6 => history.choose_essential(cora, edit rng)
        else => history.register_or_change(cora, edit rng)
      }

      for item in history.items {
        expect features_of(item.path) == json.encode(item.has.sorted())
      }
    }
  })
}
