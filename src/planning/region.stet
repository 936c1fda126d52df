// The search outward from an item's files, for the part of the catalog that a route can need.
part of planning

// The converters that may be used for an item, by name.
type Allowed = Map<Text, Converter>

// The part of the catalog that's within `radius` steps of an item's files. `depths` has the number
// of steps to each of its formats, and `allowed` has the converters that those steps can take.
data Region {
  depths: Map<Text, Size>,
  radius: Size = 0,
  allowed: Allowed = Allowed(),
  converters_read: Int = 0,  // including those that lose something essential
}

// Whether the converters that read this format have been followed.
spec fn is_inside(region: Region, format: Text) -> Bool {
  region.depths.get(format) is some(depth) and depth < region.radius
}

// Whether every route of this length stays in the region.
spec fn has_room_for(region: Region, length: Int) -> Bool {
  length <= region.radius or every _, depth in region.depths { depth < region.radius }
}

spec fn lists_allowed(catalog: Catalog, item: Item, region: Region) -> Bool {
  every name: Text {
    if catalog.converters.row(name) is some(converter)
        and is_allowed(catalog, item, converter)
        and is_inside(region, converter.from) {
      region.allowed.get(name) is some(listed) and identical(listed, converter)
    } else {
      not region.allowed.has(name)
    }
  }
}

spec fn goes_deeper(depths: Map<Text, Size>, converter: Converter, format: Text) -> Bool {
  converter.to == format
    and depths.get(converter.from) is some(before)
    and depths.get(format) is some(depth)
    and before < depth
}

// No converter skips a depth, and one leads to each format that isn't at 0.
spec fn has_true_depths(region: Region) -> Bool {
  (every _, converter in region.allowed {
    region.depths.get(converter.from) is some(before)
      and region.depths.get(converter.to) is some(depth)
      and depth <= before + 1
  })
    and every format, depth in region.depths {
      depth == 0
        or any _, converter in region.allowed { goes_deeper(region.depths, converter, format) }
    }
}

// `edge` has just the formats that are the full radius away, and none is further.
spec fn ends_at(region: Region, edge: [Text]) -> Bool {
  (every _, depth in region.depths { depth <= region.radius }) and every format: Text {
    edge.has(format) == (region.depths.get(format) == region.radius)
  }
}

spec fn lists_available(catalog: Catalog, formats: [Text], found: Map<Text, Converter>) -> Bool {
  every name: Text {
    if catalog.converters.row(name) is some(converter)
        and converter.is_available
        and formats.has(converter.from) {
      found.get(name) is some(listed) and identical(listed, converter)
    } else {
      not found.has(name)
    }
  }
}

// Each format's converters are in order by name, which breaks the last tie between steps.
fn available_from(catalog: Catalog, formats: [Text]) -> Map<Text, Converter> {
  claim lists_available(catalog, formats, result)

  var found = Map<Text, Converter>()
  for done, format in formats {
    invariant lists_available(catalog, formats[..done], found)

    add_all(edit found, catalog.converters.all_with_key(it => it.available_from, format).to_map())
  }

  found
}

fn add_all(edit converters: Map<Text, Converter>, more: Map<Text, Converter>) {
  claim every name: Text {
    identical(converters.get(name), more.get(name) else (old converters).get(name))
  }

  for name, converter in more { converters[name] = converter }
}

// Takes one more step from the formats at the region's edge, and returns its new edge.
fn widen(
  edit region: Region,
  catalog: Catalog,
  item: Item,
  essential: Set<Text>,
  edge: [Text],
) -> List<Text> {
  proved require every feature: Text {
    essential.has(feature) == is_essential(catalog, item, feature)
  }

  proved require lists_allowed(catalog, item, region)
    and has_true_depths(region)
    and ends_at(region, edge)
  claim lists_allowed(catalog, item, region) and has_true_depths(region) and ends_at(region, result)
  claim every format: Text {
    (region.depths.get(format) == 0) == ((old region).depths.get(format) == 0)
  }

  var leaving = available_from(catalog, edge), new_edge = List<Text>()
  region.converters_read += leaving.size
  leaving.retain((_, converter) => not converter.loses.has_any(essential))
  region.radius += 1
  add_all(edit region.allowed, leaving)
  for _, converter in leaving {
    invariant every format: Text {
      if (old region).depths.get(format) is some(depth) {
        region.depths.get(format) == depth
      } else if region.depths.get(format) is some(depth) {
        depth == region.radius and any _, step in leaving { step.to == format }
      } else {
        true
      }
    }

    invariant every format: Text {
      new_edge.has(format) == (region.depths.get(format) == region.radius)
    }

    invariant every name, done in leaving { _rest.has(name) or region.depths.has(done.to) }

    if not region.depths.has(converter.to) {
      region.depths[converter.to] = region.radius
      new_edge.push(converter.to)
    }
  }

  // A format that was in the region still has the converter that led to it, and a new one has its
  // own.
  prove every name, converter in (old region).allowed {
    identical(region.allowed.get(name), some(converter))
  }

  prove every name, converter in leaving {
    identical(region.allowed.get(name), some(converter))
      and ((old region).depths.has(converter.to)
        or goes_deeper(region.depths, converter, converter.to))
  }

  new_edge
}

// Spreads out from these formats until it comes to a safe one, or can go no further. So the rest of
// the catalog costs a plan nothing.
fn region_around(catalog: Catalog, item: Item, firsts: [Text]) -> Region {
  claim lists_allowed(catalog, item, result) and has_true_depths(result)
  claim every format: Text { (result.depths.get(format) == 0) == firsts.has(format) }
  claim (every _, depth in result.depths { depth < result.radius })
    or any format, depth in result.depths { depth == result.radius and is_safe(catalog, format) }

  essential = features.essential(catalog, item)
  var region = Region { depths: Map() }
  for first in firsts { region.depths[first] = 0 }
  var edge = region.depths.keys()
  while not edge.is_empty() and not edge.any(name => catalog.format(name).risk is :safe) {
    edge = widen(edit region, catalog, item, essential, edge)
  }

  region
}
