// What makes a route acceptable, and which of two steps is better. These terms are for claims, and
// the search runs none of them.
part of planning

spec fn is_safe(catalog: Catalog, format: Text) -> Bool {
  catalog.formats.row(format)?.risk == :safe
}

// Whether a route for this item may use the converter.
spec fn is_allowed(catalog: Catalog, item: Item, converter: Converter) -> Bool {
  converter.is_available and every feature: Text {
    not (converter.loses.has(feature) and is_essential(catalog, item, feature))
  }
}

// The format that the first `count` steps end in.
spec fn format_after(catalog: Catalog, first: Text, steps: [Text], count: Int) -> Text {
  name = steps.get(count - 1) else return first
  catalog.converters.row(name)?.to else first
}

// Each step reads what the one before it wrote, and loses nothing essential.
spec fn is_chain(catalog: Catalog, item: Item, first: Text, steps: [Text]) -> Bool {
  every at, name in steps {
    catalog.converters.row(name) is some(converter)
      and is_allowed(catalog, item, converter)
      and converter.from == format_after(catalog, first, steps, at)
  }
}

spec fn leads_to_safety(catalog: Catalog, item: Item, first: Text, steps: [Text]) -> Bool {
  is_chain(catalog, item, first, steps)
    and is_safe(catalog, format_after(catalog, first, steps, steps.size))
}

pub spec fn is_acceptable(catalog: Catalog, item: Item, route: Route) -> Bool {
  is_usable_file(item, route.start)
    and keeps_essentials(catalog, item, route.start)
    and leads_to_safety(catalog, item, item.file(route.start).format, route.steps)
}

// ## Ties between steps

// The item's features that are left after taking the file `start` through `steps`.
spec fn remaining(catalog: Catalog, item: Item, start: Int, steps: [Text]) -> [Text] {
  decreases steps.size

  last = steps.last() else return features.all_of(catalog, item)
    .filter(feature => not has_lost(catalog, item, start, feature))

  remaining(catalog, item, start, steps[..steps.size - 1])
    .filter(feature => not loses(catalog, last, feature))
}

spec fn count_lost_by(catalog: Catalog, converter: Text, among: [Text]) -> Int {
  among.count(feature => loses(catalog, converter, feature))
}

// The step at `at` loses no more of the remaining features than the converter `other` would.
spec fn loses_no_more(
  catalog: Catalog,
  item: Item,
  start: Int,
  steps: [Text],
  at: Int,
  other: Text,
) -> Bool {
  name = steps.get(at) else return false
  left = remaining(catalog, item, start, steps[..at])
  count_lost_by(catalog, name, left) <= count_lost_by(catalog, other, left)
}
