// Finds the shortest route that takes an item to a safe format with all of its essential features.
import ./catalog { Catalog, Converter }
import ./features { is_essential }
import ./fidelity { is_as_faithful, is_usable_file, keeps_essentials }
import ./item { Item }
import ./lineage { has_lost, loses }

// Take the file numbered `start` through the converters named in `steps`. With no steps, that file
// is already safe.
pub data Route { start: Size, steps: List<Text> }

// ## What makes a route acceptable

spec fn is_safe(catalog: Catalog, format: Text) -> Bool {
  catalog.formats.row(format)?.risk == :safe
}

spec fn is_usable(catalog: Catalog, item: Item, converter: Converter) -> Bool {
  converter.is_available and every feature: Text {
    not (converter.loses.has(feature) and is_essential(catalog, item, feature))
  }
}

// The format that the first `count` steps end in.
spec fn format_after(catalog: Catalog, first: Text, steps: [Text], count: Int) -> Text {
  name = steps.get(count - 1) else return first
  catalog.converters.row(name)?.to else first
}

// Each step reads what the one before it wrote, and loses nothing essential.
spec fn is_chain(catalog: Catalog, item: Item, first: Text, steps: [Text]) -> Bool {
  every at, name in steps {
    catalog.converters.row(name) is some(converter)
      and is_usable(catalog, item, converter)
      and converter.from == format_after(catalog, first, steps, at)
  }
}

spec fn leads_to_safety(catalog: Catalog, item: Item, first: Text, steps: [Text]) -> Bool {
  is_chain(catalog, item, first, steps)
    and is_safe(catalog, format_after(catalog, first, steps, steps.size))
}

pub spec fn is_acceptable(catalog: Catalog, item: Item, route: Route) -> Bool {
  is_usable_file(item, route.start)
    and keeps_essentials(catalog, item, route.start)
    and leads_to_safety(catalog, item, item.file(route.start).format, route.steps)
}

// ## Ties between steps

// The item's features that are left after taking the file `start` through `steps`.
spec fn remaining(catalog: Catalog, item: Item, start: Int, steps: [Text]) -> [Text] {
  decreases steps.size

  last = steps.last() else return features.all_of(catalog, item)
    .filter(feature => not has_lost(catalog, item, start, feature))

  remaining(catalog, item, start, steps[..steps.size - 1])
    .filter(feature => not loses(catalog, last, feature))
}

spec fn count_lost_by(catalog: Catalog, converter: Text, among: [Text]) -> Int {
  among.count(feature => loses(catalog, converter, feature))
}

// The step at `at` loses no more of the remaining features than the converter `other` would.
spec fn loses_no_more(
  catalog: Catalog,
  item: Item,
  start: Int,
  steps: [Text],
  at: Int,
  other: Text,
) -> Bool {
  name = steps.get(at) else return false
  left = remaining(catalog, item, start, steps[..at])
  count_lost_by(catalog, name, left) <= count_lost_by(catalog, other, left)
}

// ## The search

// The converters that may be used for an item, by name.
type Usable = Map<Text, Converter>

// How many steps it takes to get from each format to a safe one. A format that has no way there is
// left out.
type Distances = Map<Text, Size>

spec fn lists_usable(catalog: Catalog, item: Item, usable: Usable) -> Bool {
  every name: Text {
    if catalog.converters.row(name) is some(converter) and is_usable(catalog, item, converter) {
      usable.get(name) is some(listed) and identical(listed, converter)
    } else {
      not usable.has(name)
    }
  }
}

fn usable_converters(catalog: Catalog, item: Item) -> Usable {
  claim lists_usable(catalog, item, result)

  essential = features.essential(catalog, item)
  var usable = catalog.converters.all().to_map()
  usable.retain((_, converter) => converter.is_available and not converter.loses.has_any(essential))
  usable
}

fn gets_closer(distances: Distances, converter: Converter, format: Str) -> Bool {
  converter.from == format
    and distances.get(converter.to) is some(beyond)
    and distances.get(format) is some(distance)
    and beyond < distance
}

// No distance is too short: only the safe formats are at 0, and each other one has a way down.
spec fn are_reachable(catalog: Catalog, usable: Usable, distances: Distances) -> Bool {
  (every format: Text { is_safe(catalog, format) == (distances.get(format) == 0) })
    and every format, distance in distances {
      distance == 0 or any _, converter in usable { gets_closer(distances, converter, format) }
    }
}

spec fn is_no_shortcut(distances: Distances, converter: Converter) -> Bool {
  if distances.get(converter.to) is some(beyond) {
    distances.get(converter.from) is some(distance) and distance <= beyond + 1
  } else {
    true
  }
}

// Goes over the converters until none of them shortens a distance, which takes at most one pass
// for each step of the longest route, and one more.
fn distances_to_safety(catalog: Catalog, usable: Usable) -> Distances {
  claim are_reachable(catalog, usable, result)
  claim every _, converter in usable { is_no_shortcut(result, converter) }

  var distances = Distances()
  for (name, format) in catalog.formats.all().to_list() {
    if format.risk is :safe { distances[name] = 0 }
  }

  loop {
    var is_settled = true
    for _, converter in usable {
      // A distance is only ever set by a converter that leads down from it.
      invariant are_reachable(catalog, usable, distances)

      // This is why a pass that changes nothing shows that no distance is too long.
      invariant if is_settled {
        every name, done in usable { _rest.has(name) or is_no_shortcut(distances, done) }
      }

      beyond = distances.get(converter.to) else continue
      if distances.get(converter.from) is some(known) and known <= beyond + 1 { continue }
      distances[converter.from] = beyond + 1
      is_settled = false
    }

    if is_settled { return distances }
  }
}

// Of the converters that take `format` closer to safety, returns the one that loses the fewest of
// the `preserved` features.
fn next_step(usable: Usable, distances: Distances, format: Str, preserved: [Text]) -> Text {
  proved require any _, converter in usable { gets_closer(distances, converter, format) }
  claim usable.get(result) is some(converter) and gets_closer(distances, converter, format)
  claim every name, other in usable {
    if gets_closer(distances, other, format) {
      preserved.count(feature => usable[result].loses.has(feature))
        <= preserved.count(feature => usable[name].loses.has(feature))
    }
  }

  closer = usable.keys().filter(name => gets_closer(distances, usable[name], format))
  closer.min_by(name => preserved.count(feature => usable[name].loses.has(feature)))
    else panic("the caller has proved that there is one")
}

// Follows the distances down from the file's format.
fn steps_from(
  catalog: Catalog,
  item: Item,
  start: Size,
  usable: Usable,
  distances: Distances,
) -> List<Text> {
  proved require item.has_file(start) and distances.has(item.file(start).format)
  proved require lists_usable(catalog, item, usable) and are_reachable(catalog, usable, distances)
  claim leads_to_safety(catalog, item, item.file(start).format, result)
  claim result.size <= distances[item.file(start).format]
  claim every at in 0..result.size {
    distances.get(format_after(catalog, item.file(start).format, result, at)) is some(distance)
      and distance >= result.size - at
  }

  claim every at in 0..result.size {
    every name, other in usable {
      if gets_closer(distances, other, format_after(catalog, item.file(start).format, result, at)) {
        loses_no_more(catalog, item, start, result, at, name)
      }
    }
  }

  first = item.file(start).format
  lost = lineage.losses(catalog, item)[start]
  var preserved = features.all_of(catalog, item).filter(feature => not lost.has(feature))
  var steps = List<Text>(), format = copy first
  while distances[format] > 0 {
    invariant is_chain(catalog, item, first, steps)
    invariant format == format_after(catalog, first, steps, steps.size)
    invariant distances.has(format) and steps.size + distances[format] <= distances[first]
    invariant preserved == remaining(catalog, item, start, steps)
    invariant every at in 0..steps.size {
      distances.get(format_after(catalog, first, steps, at)) is some(distance)
        and distance >= distances[format] + steps.size - at
    }

    invariant every at in 0..steps.size {
      every rival, other in usable {
        if gets_closer(distances, other, format_after(catalog, first, steps, at)) {
          loses_no_more(catalog, item, start, steps, at, rival)
        }
      }
    }

    name = next_step(usable, distances, format, preserved)
    prove every rival, _ in usable {
      count_lost_by(catalog, rival, preserved)
        == preserved.count(feature => usable[rival].loses.has(feature))
    } by {
      count_same(
        preserved,
        feature => loses(catalog, rival, feature),
        feature => usable[rival].loses.has(feature),
      )
    }

    prove every rival, other in usable {
      if gets_closer(distances, other, format) {
        count_lost_by(catalog, name, preserved) <= count_lost_by(catalog, rival, preserved)
      }
    }

    spec earlier = steps
    converter = usable[name]
    preserved.retain(feature => not converter.loses.has(feature))
    format = converter.to
    steps.push(name)
    prove every at in 0..=earlier.size { identical(steps[..at], earlier[..at]) }
    prove every at in 0..=earlier.size {
      format_after(catalog, first, steps, at) == format_after(catalog, first, earlier, at)
    }
  }

  steps
}

// Whatever a route has left to do after `done` steps is at least the distance from there.
proof fn no_route_beats_a_distance(
  catalog: Catalog,
  item: Item,
  usable: Usable,
  distances: Distances,
  first: Text,
  steps: [Text],
  done: Int,
) {
  require lists_usable(catalog, item, usable), are_reachable(catalog, usable, distances)
  require every _, converter in usable { is_no_shortcut(distances, converter) }
  require leads_to_safety(catalog, item, first, steps), 0 <= done <= steps.size
  claim distances.get(format_after(catalog, first, steps, done)) is some(distance)
    and distance <= steps.size - done
  decreases steps.size - done

  if done < steps.size {
    no_route_beats_a_distance(catalog, item, usable, distances, first, steps, done + 1)
  }
}

// A route with no step to spare has to get closer with this one.
proof fn a_tight_step_gets_closer(
  catalog: Catalog,
  item: Item,
  usable: Usable,
  distances: Distances,
  first: Text,
  steps: [Text],
  at: Int,
) {
  require lists_usable(catalog, item, usable), are_reachable(catalog, usable, distances)
  require every _, converter in usable { is_no_shortcut(distances, converter) }
  require leads_to_safety(catalog, item, first, steps), 0 <= at < steps.size
  claim if distances.get(format_after(catalog, first, steps, at)) is some(distance)
      and distance >= steps.size - at {
    usable.get(steps[at]) is some(converter)
      and gets_closer(distances, converter, format_after(catalog, first, steps, at))
  }

  no_route_beats_a_distance(catalog, item, usable, distances, first, steps, at + 1)
}

// Returns none if there's no acceptable route. Of the files that are equally close to safety, it
// starts from the most faithful.
pub fn shortest_route(catalog: Catalog, item: Item) -> Route? {
  claim if result is some(route) { is_acceptable(catalog, item, route) }
  claim every rival: Route {
    if is_acceptable(catalog, item, rival) {
      result is some(route) and route.steps.size <= rival.steps.size
    }
  }

  claim every rival: Route {
    if is_acceptable(catalog, item, rival)
        and result is some(route)
        and rival.steps.size == route.steps.size {
      is_as_faithful(catalog, item, route.start, rival.start)
    }
  }

  // Where a route that's just as short branches off, its step doesn't lose less.
  claim every rival: Route {
    if is_acceptable(catalog, item, rival)
        and result is some(route)
        and rival.start == route.start
        and rival.steps.size == route.steps.size {
      every at, other in rival.steps {
        if rival.steps[..at] == route.steps[..at] {
          loses_no_more(catalog, item, route.start, route.steps, at, other)
        }
      }
    }
  }

  usable = usable_converters(catalog, item)
  distances = distances_to_safety(catalog, usable)
  prove every rival: Route {
    if is_acceptable(catalog, item, rival) {
      distances.get(item.file(rival.start).format) is some(distance)
        and distance <= rival.steps.size
    }
  } by {
    no_route_beats_a_distance(
      catalog,
      item,
      usable,
      distances,
      item.file(rival.start).format,
      rival.steps,
      0,
    )
  }

  starts = fidelity.grades(catalog, item).filter(grade => {
    grade.is_usable
      and grade.essential_losses == 0
      and distances.has(item.file(grade.number).format)
  })

  start =
    try starts.min_by(grade => (distances[item.file(grade.number).format], grade.rank()))?.number
  steps = steps_from(catalog, item, start, usable, distances)
  spec first = item.file(start).format
  prove every rival: Route {
    every at, other in rival.steps {
      if leads_to_safety(catalog, item, first, rival.steps)
          and rival.steps.size == steps.size
          and rival.steps[..at] == steps[..at] {
        loses_no_more(catalog, item, start, steps, at, other)
      }
    }
  } by {
    prove format_after(catalog, first, rival.steps, at) == format_after(catalog, first, steps, at)
    a_tight_step_gets_closer(catalog, item, usable, distances, first, rival.steps, at)
  }

  Route { start, steps }
}
