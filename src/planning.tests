// The routes that are proposed.
import server/scenarios { start }
import ./catalog { Format, Risk }
import ./item { ConvertedCopy, Withdrawal }
import ./model { FormatId, ModelConverter, World, names }
import ./samples { sample_file }
import ./scenes {
  convert_all, deposit, format_body, plan, register_converter, set_essential, set_up_catalog,
  sign_up, with_server,
}

// ## Through the real server

test "the shortest route is proposed, unless it loses an essential feature" with scenarios {
  with_server(() => {
    cora = set_up_catalog()
    item = deposit(cora)
    expect plan(cora, item) == "planned 0 strip"

    set_essential(cora, item, ["notes"])
    expect cora.get("{item}/plan").json_at("route")
      == `{"start":0,"steps":[{"converter":"lift","from":"wpd","to":"rtf"},`
        + `{"converter":"modern","from":"rtf","to":"odt"}],`
        + `"preserves":["fonts","notes"],"lost":["layout"]}`

    set_essential(cora, item, ["notes", "layout"])
    expect cora.get("{item}/plan").body == `{"status":"no_route","route":null}`
    expect sign_up("bo").get("{item}/plan").status() == 403
  })
}

test "a route goes on from a copy, until the item is safe" with scenarios {
  with_server(() => {
    cora = set_up_catalog()
    item = deposit(cora)
    set_essential(cora, item, ["notes"])
    convert_all(cora, item, [(0, "lift")])
    expect plan(cora, item) == "planned 1 modern"
    convert_all(cora, item, [(1, "modern")])
    expect plan(cora, item) == "safe 2"

    expect cora.put("/formats/odt", format_body("at_risk")).status() == 200
    expect plan(cora, item) == "planned 2 flatten"
    expect cora.get("{item}/plan").json_at("route.lost") == `["fonts","layout"]`
  })
}

test "a route starts again from the original when the copies have lost something essential"
    with scenarios {
  with_server(() => {
    cora = set_up_catalog()
    item = deposit(cora)
    convert_all(cora, item, [(0, "strip"), (1, "dress")])
    expect plan(cora, item) == "safe 1"
    expect cora.put("/features/fonts", `{"essential":true}`).status() == 200
    expect plan(cora, item) == "planned 0 lift modern"
  })
}

test "of two converters, the one that loses less is proposed while it's available" with scenarios {
  with_server(() => {
    cora = set_up_catalog()
    item = deposit(cora)
    name = each("before", "zzz")
    register_converter(cora, "{name}", "wpd", "odt", ["layout"])
    expect plan(cora, item) == "planned 0 {name}"
    register_converter(cora, "{name}", "wpd", "odt", ["layout"], available: false)
    expect plan(cora, item) == "planned 0 strip"
  })
}

test "of converters that lose as much, the first by name is proposed" with scenarios {
  with_server(() => {
    cora = set_up_catalog()
    for (name, to) in [("b", "odt"), ("a", "txt"), ("c", "odt")] {
      register_converter(cora, "{name}", "wpd", to, [])
    }

    expect plan(cora, deposit(cora)) == "planned 0 a"
  })
}

// ## Compared with the slow model
// These use small generated collections, and also compare readers' files and items' risks.

fn World.catalog(self) -> Catalog {
  var built = Catalog {}
  for id, risk in @risks {
    built.formats.put("{id}", Format { media_type: "a/b", risk })
  }

  for name in names(7 & ~@later).keys() + names(@later).keys() {
    built.put_feature(name, is_essential: names(@essential_for_all).has(name))
  }

  for id, converter in @converters {
    built.converters.put("{id}", Converter {
      from: "{converter.from}",
      to: "{converter.to}",
      loses: names(converter.loses),
      is_available: not converter.is_retired,
    })
  }

  built
}

fn World.item(self) -> Item {
  withdrawal = Withdrawal { by: "ann", was_curator: false, at: Moment.epoch(), reason: "botched" }
  Item {
    original: sample_file("0"),
    copies: @files()[1..].map(file => {
      ConvertedCopy {
        parent: file.parent,
        converter: "{file.converter}",
        file: sample_file("{file.format}"),
      }
    }),
    features: @listed().map(mask => names(mask)),
    marked_essential: names(@own_essentials()),
    listed_through: names(7 & ~@later).size,
    withdrawals: Map.of(@withdrawn().keys(), number => (number, copy withdrawal)),
    damaged: @damaged(),
  }
}

fn expect_shortest_route(generated: World) {
  for world in [generated.with_nothing_set_aside(), generated] {
    found = shortest_route(world.catalog(), world.item()).route
    expect (found is not none) == world.has_route()
    if found is some(route) { _ = world.expect_best_route(route.start, route.steps) }
  }
}

test "a route is acceptable, and as short as the model's" (world: World) {
  expect_shortest_route(world)
}

// Few generated worlds need more than a step or two, so this one has a lossless way through every
// format, and the generated converters are its shortcuts.
test "so is a long route" (world: World) {
  chain =
    List.filled_by(5, from => ModelConverter { from, to: from + 1, loses: 0, is_retired: false })
  risks: [Risk; 6] = [:obsolete, :at_risk, :obsolete, :at_risk, :obsolete, :safe]
  expect_shortest_route(World { ..world, risks, converters: world.converters + chain })
}

test "so is a route that has many ties to break" (world: World) {
  expect_shortest_route(world.with_ties())
}

test "a reader's file is the most faithful that they can open" (
  generated: World,
  opens: List<FormatId>,
) {
  whole = generated.with_nothing_set_aside()
  for world in [whole, whole.with_ties(), generated, generated.with_ties()] {
    chosen = fidelity.most_faithful(world.catalog(), world.item(), Set.of(opens.map(id => "{id}")))
    expect chosen == world.most_faithful(file => opens.any(format => format == file.format))
  }
}

test "an item's risk is the model's" (generated: World) {
  for world in [generated, generated.with_ties()] {
    expect fidelity.risk(world.catalog(), world.item()) == world.risk()
  }
}
