// Compares routes and readers' files with a slow model, on small generated collections.
import ./catalog { Format, Risk }
import ./item { ConvertedCopy, Withdrawal }
import ./model { FormatId, ModelConverter, World, names }
import ./samples { sample_file }

fn World.catalog(self) -> Catalog {
  var built = Catalog {}
  for id, risk in @risks {
    built.formats.put("{id}", Format { media_type: "a/b", risk })
  }

  for name in names(7 & ~@later).keys() + names(@later).keys() {
    built.put_feature(name, is_essential: names(@essential_for_all).has(name))
  }

  for id, converter in @converters {
    built.converters.put("{id}", Converter {
      from: "{converter.from}",
      to: "{converter.to}",
      loses: names(converter.loses),
      is_available: not converter.is_retired,
    })
  }

  built
}

fn World.item(self) -> Item {
  withdrawal = Withdrawal { by: "ann", was_curator: false, at: Moment.epoch(), reason: "botched" }
  Item {
    original: sample_file("0"),
    copies: @files()[1..].map(file => {
      ConvertedCopy {
        parent: file.parent,
        converter: "{file.converter}",
        file: sample_file("{file.format}"),
      }
    }),
    features: @listed().map(mask => names(mask)),
    marked_essential: names(@marks()),
    listed_through: names(7 & ~@later).size,
    withdrawals: Map.of(@withdrawn().keys(), number => (number, copy withdrawal)),
    damaged: @damaged(),
  }
}

fn expect_shortest_route(generated: World) {
  for world in [generated.with_nothing_set_aside(), generated] {
    found = shortest_route(world.catalog(), world.item()).route
    expect (found is not none) == world.has_route()
    if found is some(route) { _ = world.expect_best_route(route.start, route.steps) }
  }
}

test "a route is acceptable, and as short as the model's" (world: World) {
  expect_shortest_route(world)
}

// Few generated worlds need more than a step or two, so this one has a lossless way through every
// format, and the generated converters are its shortcuts.
test "so is a long route" (world: World) {
  chain =
    List.filled_by(5, from => ModelConverter { from, to: from + 1, loses: 0, is_retired: false })
  risks: [Risk; 6] = [:obsolete, :at_risk, :obsolete, :at_risk, :obsolete, :safe]
  expect_shortest_route(World { ..world, risks, converters: world.converters + chain })
}

test "so is a route that has many ties to break" (world: World) {
  expect_shortest_route(world.with_ties())
}

test "a reader's file is the most faithful that they can open" (
  generated: World,
  opens: List<FormatId>,
) {
  whole = generated.with_nothing_set_aside()
  for world in [whole, whole.with_ties(), generated, generated.with_ties()] {
    chosen = fidelity.most_faithful(world.catalog(), world.item(), Set.of(opens.map(id => "{id}")))
    expect chosen == world.most_faithful(file => opens.any(format => format == file.format))
  }
}

test "an item's risk is the model's" (generated: World) {
  for world in [generated, generated.with_ties()] {
    expect fidelity.risk(world.catalog(), world.item()) == world.risk()
  }
}
