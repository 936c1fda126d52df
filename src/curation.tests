// The list of endangered items.
import server/scenarios
import ./catalog { Converter, Feature, Format }
import ./item { ConvertedCopy }
import ./samples { sample_file }
import ./scenes { convert_all, deposit, plan, set_essential, set_up_catalog, sign_up, with_server }

test "an item is endangered until a safe file has all of its essential features" with scenarios {
  with_server(() => {
    cora = set_up_catalog()
    (_, item) = (deposit(cora, "format=odt"), deposit(cora))
    set_essential(cora, item, ["notes"])
    convert_all(cora, item, [(0, "strip")])
    listed = cora.get("/endangered")
    expect listed.int_at("items.size") == 1 and "/items/{listed.text_at("items.0.id")}" == item
    expect listed.text_at("items.0.risk") == "obsolete"
    expect listed.json_at("items.0.plan") == cora.get("{item}/plan").body

    convert_all(cora, item, [(0, "lift")])
    expect cora.get("/endangered").text_at("items.0.risk") == "at_risk"
    convert_all(cora, item, [(2, "modern")])
    expect cora.get("/endangered").int_at("items.size") == 0

    set_essential(cora, item, ["notes", "layout"])
    expect cora.get("/endangered").text_at("items.0.plan.status") == "no_route"
    expect sign_up("bo").get("/endangered").status() == 403
  })
}

// ## How much work goes into one page

// Each of the catalog's tables has from 1 to 4,096 rows, which is 4 to this power.
type Scale = Int where 0 <= it <= 6
data Shape { formats: Scale, features: Scale, converters: Scale, has_copies: Bool }

// A collection of 200 endangered items.
fn Shape.state(self) -> State {
  var state = State()
  for n in 0..4.pow(@formats) {
    state.catalog.formats.put("{n}", Format { media_type: "a/b", risk: :obsolete })
  }

  for n in 0..4.pow(@features) {
    state.catalog.features.put("{n}", Feature { is_essential: false })
  }

  for n in 0..4.pow(@converters) {
    to = "{n % 4.pow(@formats)}"
    state.catalog.converters.put("{n}", Converter {
      from: "0",
      to,
      loses: Set(),
      is_available: true,
    })
  }

  file = sample_file("0")
  copies = List.filled(@files_per_item() - 1, ConvertedCopy { parent: 0, converter: "0", file })
  for n in 0..200 {
    state.put_item(n.zero_pad(3), Item { original: file, copies })
  }

  state
}

fn Shape.files_per_item(self) -> Int {
  if @has_copies { 20 } else { 1 }
}

test "a page's work is bounded whatever the catalog, and a small catalog gets a full page" (
  shape: Shape,
) {
  state = shape.state()
  page = endangered_page(state, WantedItems { library: none, limit: 200 })
  plans = page.items.size
  expect plans >= 1 and page.next == if plans < 200 { some((plans - 1).zero_pad(3)) } else { none }

  feature_count = 4.pow(shape.features)
  formats_reached = 4.pow(min(shape.formats, shape.converters))
  catalog_rows = formats_reached + feature_count + 4.pow(shape.converters)
  expect (plans - 1) * catalog_rows < 100_000
  expect (plans - 1) * shape.files_per_item() * feature_count <= 1_000_000
  if catalog_rows <= 250 { expect plans == 200 }
}

type Stray = Int where 0 <= it < 1000
type Link = between(Stray, Stray) | inward(Stray) | unavailable(Stray)

// The items are all in format "0". None of these takes them out of it by an acceptable route.
fn Link.converter(self) -> Converter {
  plain = Converter { from: "0", to: "0", loses: Set(), is_available: true }
  match self {
    :between(from, to) => Converter { ..plain, from: "stray-{from}", to: "stray-{to}" }
    :inward(from) => Converter { ..plain, from: "stray-{from}" }
    :unavailable(to) => Converter { ..plain, to: "stray-{to}", is_available: false }
  }
}

test "formats and converters that the items can't reach leave their page as it was" (
  links: List<Link>,
  entrance: Stray,
) {
  var state = Shape { formats: 0, features: 0, converters: 0, has_copies: false }.state()
  state.catalog.put_feature("0", is_essential: true)
  wanted = WantedItems { library: none, limit: 200 }
  before = endangered_page(state, wanted)

  for n in 0..1000 {
    state.catalog.formats.put("stray-{n}", Format { media_type: "a/b", risk: :safe })
  }

  for at, link in links { state.catalog.converters.put("link-{at}", link.converter()) }
  lossy = Converter { from: "0", to: "stray-{entrance}", loses: Set.of(["0"]), is_available: true }
  state.catalog.converters.put("lossy", lossy)
  after = endangered_page(state, wanted)
  expect after.items.size == 200
  expect json.encode(after) == json.encode(before)
}

test "many converters of the items' own format shorten their page only if they're available" {
  var state = Shape { formats: 0, features: 0, converters: 0, has_copies: false }.state()
  state.catalog.put_feature("0", is_essential: true)
  lossy = Converter { from: "0", to: "0", loses: Set.of(["0"]), is_available: each(false, true) }
  for n in 0..1000 { state.catalog.converters.put("lossy-{n}", lossy) }
  page = endangered_page(state, WantedItems { library: none, limit: 200 })
  expect page.items.size == if lossy.is_available { 100 } else { 200 }
}
