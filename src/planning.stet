// Finds the shortest route that takes an item to a safe format with all of its essential features.
import ./catalog { Catalog, Converter }
import ./features { is_essential }
import ./fidelity { is_as_faithful, is_usable_file, keeps_essentials }
import ./item { Item }
import ./lineage { has_lost, loses }

// Take the file numbered `start` through the converters named in `steps`. With no steps, that file
// is already safe.
pub data Route { start: Size, steps: List<Text> }

// ## What makes a route acceptable

spec fn is_safe(catalog: Catalog, format: Text) -> Bool {
  catalog.formats.row(format)?.risk == :safe
}

spec fn is_usable(catalog: Catalog, item: Item, converter: Converter) -> Bool {
  converter.is_available and every feature: Text {
    not (converter.loses.has(feature) and is_essential(catalog, item, feature))
  }
}

// The format that the first `count` steps end in.
spec fn format_after(catalog: Catalog, first: Text, steps: [Text], count: Int) -> Text {
  name = steps.get(count - 1) else return first
  catalog.converters.row(name)?.to else first
}

// Each step reads what the one before it wrote, and loses nothing essential.
spec fn is_chain(catalog: Catalog, item: Item, first: Text, steps: [Text]) -> Bool {
  every at, name in steps {
    catalog.converters.row(name) is some(converter)
      and is_usable(catalog, item, converter)
      and converter.from == format_after(catalog, first, steps, at)
  }
}

spec fn leads_to_safety(catalog: Catalog, item: Item, first: Text, steps: [Text]) -> Bool {
  is_chain(catalog, item, first, steps)
    and is_safe(catalog, format_after(catalog, first, steps, steps.size))
}

pub spec fn is_acceptable(catalog: Catalog, item: Item, route: Route) -> Bool {
  is_usable_file(item, route.start)
    and keeps_essentials(catalog, item, route.start)
    and leads_to_safety(catalog, item, item.file(route.start).format, route.steps)
}

// ## Ties between steps

// The item's features that are left after taking the file `start` through `steps`.
spec fn remaining(catalog: Catalog, item: Item, start: Int, steps: [Text]) -> [Text] {
  decreases steps.size

  last = steps.last() else return features.all_of(catalog, item)
    .filter(feature => not has_lost(catalog, item, start, feature))

  remaining(catalog, item, start, steps[..steps.size - 1])
    .filter(feature => not loses(catalog, last, feature))
}

spec fn count_lost_by(catalog: Catalog, converter: Text, among: [Text]) -> Int {
  among.count(feature => loses(catalog, converter, feature))
}

// The step at `at` loses no more of the remaining features than the converter `other` would.
spec fn loses_no_more(
  catalog: Catalog,
  item: Item,
  start: Int,
  steps: [Text],
  at: Int,
  other: Text,
) -> Bool {
  name = steps.get(at) else return false
  left = remaining(catalog, item, start, steps[..at])
  count_lost_by(catalog, name, left) <= count_lost_by(catalog, other, left)
}

// ## The search

// The converters that may be used for an item, by name.
type Usable = Map<Text, Converter>

// How many steps it takes to get from each format to a safe one. A format that has no way there is
// left out.
type Distances = Map<Text, Size>

// The part of the catalog that's within `radius` steps of an item's files. `depths` has the number
// of steps to each of its formats, and `usable` has the converters that those steps can take.
data Region {
  depths: Map<Text, Size>,
  radius: Size = 0,
  usable: Usable = Usable(),
  converters_read: Int = 0,  // including those that lose something essential
}

// Whether the converters that read this format have been followed.
spec fn is_inside(region: Region, format: Text) -> Bool {
  region.depths.get(format) is some(depth) and depth < region.radius
}

// Whether every route of this length stays in the region.
spec fn has_room_for(region: Region, length: Int) -> Bool {
  length <= region.radius or every _, depth in region.depths { depth < region.radius }
}

spec fn lists_usable(catalog: Catalog, item: Item, region: Region) -> Bool {
  every name: Text {
    if catalog.converters.row(name) is some(converter)
        and is_usable(catalog, item, converter)
        and is_inside(region, converter.from) {
      region.usable.get(name) is some(listed) and identical(listed, converter)
    } else {
      not region.usable.has(name)
    }
  }
}

spec fn goes_deeper(depths: Map<Text, Size>, converter: Converter, format: Text) -> Bool {
  converter.to == format
    and depths.get(converter.from) is some(before)
    and depths.get(format) is some(depth)
    and before < depth
}

// No converter skips a depth, and one leads to each format that isn't at 0.
spec fn has_true_depths(region: Region) -> Bool {
  (every _, converter in region.usable {
    region.depths.get(converter.from) is some(before)
      and region.depths.get(converter.to) is some(depth)
      and depth <= before + 1
  })
    and every format, depth in region.depths {
      depth == 0
        or any _, converter in region.usable { goes_deeper(region.depths, converter, format) }
    }
}

// `edge` has just the formats that are the full radius away, and none is further.
spec fn ends_at(region: Region, edge: [Text]) -> Bool {
  (every _, depth in region.depths { depth <= region.radius }) and every format: Text {
    edge.has(format) == (region.depths.get(format) == region.radius)
  }
}

spec fn lists_available(catalog: Catalog, formats: [Text], found: Map<Text, Converter>) -> Bool {
  every name: Text {
    if catalog.converters.row(name) is some(converter)
        and converter.is_available
        and formats.has(converter.from) {
      found.get(name) is some(listed) and identical(listed, converter)
    } else {
      not found.has(name)
    }
  }
}

// Each format's converters are in order by name, which breaks the last tie between steps.
fn available_from(catalog: Catalog, formats: [Text]) -> Map<Text, Converter> {
  claim lists_available(catalog, formats, result)

  var found = Map<Text, Converter>()
  for done, format in formats {
    invariant lists_available(catalog, formats[..done], found)

    add_all(edit found, catalog.converters.all_with_key(it => it.available_from, format).to_map())
  }

  found
}

fn add_all(edit converters: Map<Text, Converter>, more: Map<Text, Converter>) {
  claim every name: Text {
    identical(converters.get(name), more.get(name) else (old converters).get(name))
  }

  for name, converter in more { converters[name] = converter }
}

// Takes one more step from the formats at the region's edge, and returns its new edge.
fn widen(
  edit region: Region,
  catalog: Catalog,
  item: Item,
  essential: Set<Text>,
  edge: [Text],
) -> List<Text> {
  proved require every feature: Text {
    essential.has(feature) == is_essential(catalog, item, feature)
  }

  proved require lists_usable(catalog, item, region)
    and has_true_depths(region)
    and ends_at(region, edge)
  claim lists_usable(catalog, item, region) and has_true_depths(region) and ends_at(region, result)
  claim every format: Text {
    (region.depths.get(format) == 0) == ((old region).depths.get(format) == 0)
  }

  var leaving = available_from(catalog, edge), new_edge = List<Text>()
  region.converters_read += leaving.size
  leaving.retain((_, converter) => not converter.loses.has_any(essential))
  region.radius += 1
  add_all(edit region.usable, leaving)
  for _, converter in leaving {
    invariant every format: Text {
      if (old region).depths.get(format) is some(depth) {
        region.depths.get(format) == depth
      } else if region.depths.get(format) is some(depth) {
        depth == region.radius and any _, step in leaving { step.to == format }
      } else {
        true
      }
    }

    invariant every format: Text {
      new_edge.has(format) == (region.depths.get(format) == region.radius)
    }

    invariant every name, done in leaving { _rest.has(name) or region.depths.has(done.to) }

    if not region.depths.has(converter.to) {
      region.depths[converter.to] = region.radius
      new_edge.push(converter.to)
    }
  }

  // A format that was in the region still has the converter that led to it, and a new one has its
  // own.
  prove every name, converter in (old region).usable {
    identical(region.usable.get(name), some(converter))
  }

  prove every name, converter in leaving {
    identical(region.usable.get(name), some(converter))
      and ((old region).depths.has(converter.to)
        or goes_deeper(region.depths, converter, converter.to))
  }

  new_edge
}

// Spreads out from these formats until it comes to a safe one, or can go no further. So the rest of
// the catalog costs a plan nothing.
fn region_around(catalog: Catalog, item: Item, firsts: [Text]) -> Region {
  claim lists_usable(catalog, item, result) and has_true_depths(result)
  claim every format: Text { (result.depths.get(format) == 0) == firsts.has(format) }
  claim (every _, depth in result.depths { depth < result.radius })
    or any format, depth in result.depths { depth == result.radius and is_safe(catalog, format) }

  essential = features.essential(catalog, item)
  var region = Region { depths: Map() }
  for first in firsts { region.depths[first] = 0 }
  var edge = region.depths.keys()
  while not edge.is_empty() and not edge.any(name => catalog.format(name).risk is :safe) {
    edge = widen(edit region, catalog, item, essential, edge)
  }

  region
}

fn gets_closer(distances: Distances, converter: Converter, format: Str) -> Bool {
  converter.from == format
    and distances.get(converter.to) is some(beyond)
    and distances.get(format) is some(distance)
    and beyond < distance
}

// No distance is too short: only the region's safe formats are at 0, and the rest have a way down.
spec fn are_reachable(catalog: Catalog, region: Region, distances: Distances) -> Bool {
  (every format: Text {
    (region.depths.has(format) and is_safe(catalog, format)) == (distances.get(format) == 0)
  })
    and every format, distance in distances {
      distance == 0
        or any _, converter in region.usable { gets_closer(distances, converter, format) }
    }
}

spec fn is_no_shortcut(distances: Distances, converter: Converter) -> Bool {
  if distances.get(converter.to) is some(beyond) {
    distances.get(converter.from) is some(distance) and distance <= beyond + 1
  } else {
    true
  }
}

// Goes over the converters until none of them shortens a distance, which takes at most one pass
// for each step of the longest route, and one more. It usually takes far fewer, since it begins
// with those that were found last.
fn distances_to_safety(catalog: Catalog, region: Region) -> Distances {
  claim are_reachable(catalog, region, result)
  claim every _, converter in region.usable { is_no_shortcut(result, converter) }

  var distances = Distances()
  for name, _ in region.depths {
    if catalog.format(name).risk is :safe { distances[name] = 0 }
  }

  loop {
    var is_settled = true
    for at in reverse 0..region.usable.size {
      // A distance is only ever set by a converter that leads down from it.
      invariant are_reachable(catalog, region, distances)

      // This is why a pass that changes nothing shows that no distance is too long.
      invariant if is_settled {
        every done in at..region.usable.size {
          is_no_shortcut(distances, region.usable.value_at(done))
        }
      }

      converter = region.usable.value_at(at)
      beyond = distances.get(converter.to) else continue
      if distances.get(converter.from) is some(known) and known <= beyond + 1 { continue }
      distances[converter.from] = beyond + 1
      is_settled = false
    }

    if is_settled { return distances }
  }
}

// Of the converters that take `format` closer to safety, returns the one that loses the fewest of
// the `preserved` features.
fn next_step(usable: Usable, distances: Distances, format: Str, preserved: [Text]) -> Text {
  proved require any _, converter in usable { gets_closer(distances, converter, format) }
  claim usable.get(result) is some(converter) and gets_closer(distances, converter, format)
  claim every name, other in usable {
    if gets_closer(distances, other, format) {
      preserved.count(feature => usable[result].loses.has(feature))
        <= preserved.count(feature => usable[name].loses.has(feature))
    }
  }

  closer = usable.keys().filter(name => gets_closer(distances, usable[name], format))
  closer.min_by(name => preserved.count(feature => usable[name].loses.has(feature)))
    else panic("the caller has proved that there is one")
}

// Follows the distances down from the file's format.
fn steps_from(
  catalog: Catalog,
  item: Item,
  start: Size,
  region: Region,
  distances: Distances,
) -> List<Text> {
  proved require item.has_file(start) and distances.has(item.file(start).format)
  proved require lists_usable(catalog, item, region) and are_reachable(catalog, region, distances)
  claim leads_to_safety(catalog, item, item.file(start).format, result)
  claim result.size <= distances[item.file(start).format]
  claim every at in 0..result.size {
    distances.get(format_after(catalog, item.file(start).format, result, at)) is some(distance)
      and distance >= result.size - at
  }

  claim every at in 0..result.size {
    every name, other in region.usable {
      if gets_closer(distances, other, format_after(catalog, item.file(start).format, result, at)) {
        loses_no_more(catalog, item, start, result, at, name)
      }
    }
  }

  usable = region.usable
  first = item.file(start).format
  lost = lineage.losses(catalog, item)[start]
  var preserved = features.all_of(catalog, item).filter(feature => not lost.has(feature))
  var steps = List<Text>(), format = copy first
  while distances[format] > 0 {
    invariant is_chain(catalog, item, first, steps)
    invariant format == format_after(catalog, first, steps, steps.size)
    invariant distances.has(format) and steps.size + distances[format] <= distances[first]
    invariant preserved == remaining(catalog, item, start, steps)
    invariant every at in 0..steps.size {
      distances.get(format_after(catalog, first, steps, at)) is some(distance)
        and distance >= distances[format] + steps.size - at
    }

    invariant every at in 0..steps.size {
      every rival, other in usable {
        if gets_closer(distances, other, format_after(catalog, first, steps, at)) {
          loses_no_more(catalog, item, start, steps, at, rival)
        }
      }
    }

    name = next_step(usable, distances, format, preserved)
    prove every rival, _ in usable {
      count_lost_by(catalog, rival, preserved)
        == preserved.count(feature => usable[rival].loses.has(feature))
    } by {
      count_same(
        preserved,
        feature => loses(catalog, rival, feature),
        feature => usable[rival].loses.has(feature),
      )
    }

    prove every rival, other in usable {
      if gets_closer(distances, other, format) {
        count_lost_by(catalog, name, preserved) <= count_lost_by(catalog, rival, preserved)
      }
    }

    spec earlier = steps
    converter = usable[name]
    preserved.retain(feature => not converter.loses.has(feature))
    format = converter.to
    steps.push(name)
    prove every at in 0..=earlier.size { identical(steps[..at], earlier[..at]) }
    prove every at in 0..=earlier.size {
      format_after(catalog, first, steps, at) == format_after(catalog, first, earlier, at)
    }
  }

  steps
}

proof fn a_chain_stays_in_its_region(
  catalog: Catalog,
  item: Item,
  region: Region,
  first: Text,
  steps: [Text],
  done: Int,
) {
  require lists_usable(catalog, item, region), has_true_depths(region)
  require region.depths.get(first) == 0
  require is_chain(catalog, item, first, steps), 0 <= done <= steps.size
  require has_room_for(region, steps.size)
  claim region.depths.get(format_after(catalog, first, steps, done)) is some(depth)
    and depth <= done
  decreases done

  if done > 0 {
    a_chain_stays_in_its_region(catalog, item, region, first, steps, done - 1)
  }
}

// Whatever a route has left to do after `done` steps is at least the distance from there.
proof fn no_route_beats_a_distance(
  catalog: Catalog,
  item: Item,
  region: Region,
  distances: Distances,
  first: Text,
  steps: [Text],
  done: Int,
) {
  require lists_usable(catalog, item, region), has_true_depths(region)
  require are_reachable(catalog, region, distances)
  require every _, converter in region.usable { is_no_shortcut(distances, converter) }
  require region.depths.get(first) == 0, has_room_for(region, steps.size)
  require leads_to_safety(catalog, item, first, steps), 0 <= done <= steps.size
  claim distances.get(format_after(catalog, first, steps, done)) is some(distance)
    and distance <= steps.size - done
  decreases steps.size - done

  a_chain_stays_in_its_region(catalog, item, region, first, steps, done)
  if done < steps.size {
    no_route_beats_a_distance(catalog, item, region, distances, first, steps, done + 1)
  }
}

// A route with no step to spare has to get closer with this one.
proof fn a_tight_step_gets_closer(
  catalog: Catalog,
  item: Item,
  region: Region,
  distances: Distances,
  first: Text,
  steps: [Text],
  at: Int,
) {
  require lists_usable(catalog, item, region), has_true_depths(region)
  require are_reachable(catalog, region, distances)
  require every _, converter in region.usable { is_no_shortcut(distances, converter) }
  require region.depths.get(first) == 0, has_room_for(region, steps.size)
  require leads_to_safety(catalog, item, first, steps), 0 <= at < steps.size
  claim if distances.get(format_after(catalog, first, steps, at)) is some(distance)
      and distance >= steps.size - at {
    region.usable.get(steps[at]) is some(converter)
      and gets_closer(distances, converter, format_after(catalog, first, steps, at))
  }

  no_route_beats_a_distance(catalog, item, region, distances, first, steps, at + 1)
}

spec fn has_start_within(region: Region, distances: Distances, length: Int) -> Bool {
  any first, distance in distances { region.depths.get(first) == 0 and distance <= length }
}

// The steps to a format, and those from there to safety, make a route.
proof fn a_way_in_extends_a_way_out(region: Region, distances: Distances, format: Text) {
  require has_true_depths(region), region.depths.has(format), distances.has(format)
  require every _, converter in region.usable { is_no_shortcut(distances, converter) }
  claim has_start_within(region, distances, region.depths[format] + distances[format])
  decreases region.depths[format]

  prove every _, converter in region.usable {
    if goes_deeper(region.depths, converter, format) {
      has_start_within(region, distances, region.depths[format] + distances[format])
    }
  } by {
    a_way_in_extends_a_way_out(region, distances, converter.from)
  }
}

// `route` is none if there's no acceptable one. `rows_read` is how much of the catalog it took.
pub data Search { route: Route?, rows_read: Int }

// Of the files that are equally close to safety, it starts from the most faithful.
pub fn shortest_route(catalog: Catalog, item: Item) -> Search {
  claim if result.route is some(route) { is_acceptable(catalog, item, route) }
  claim every rival: Route {
    if is_acceptable(catalog, item, rival) {
      result.route is some(route) and route.steps.size <= rival.steps.size
    }
  }

  claim every rival: Route {
    if is_acceptable(catalog, item, rival)
        and result.route is some(route)
        and rival.steps.size == route.steps.size {
      is_as_faithful(catalog, item, route.start, rival.start)
    }
  }

  // Where a route that's just as short branches off, its step doesn't lose less.
  claim every rival: Route {
    if is_acceptable(catalog, item, rival)
        and result.route is some(route)
        and rival.start == route.start
        and rival.steps.size == route.steps.size {
      every at, other in rival.steps {
        if rival.steps[..at] == route.steps[..at] {
          loses_no_more(catalog, item, route.start, route.steps, at, other)
        }
      }
    }
  }

  complete =
    fidelity.grades(catalog, item).filter(grade => grade.is_usable and grade.essential_losses == 0)
  region = region_around(catalog, item, complete.map(grade => copy item.file(grade.number).format))
  rows_read = region.depths.size + region.converters_read
  distances = distances_to_safety(catalog, region)
  prove every number in 0..=item.copies.size {
    if is_usable_file(item, number) and keeps_essentials(catalog, item, number) {
      region.depths.get(item.file(number).format) == 0
    }
  }

  prove every rival: Route {
    if is_acceptable(catalog, item, rival) and has_room_for(region, rival.steps.size) {
      distances.get(item.file(rival.start).format) is some(distance)
        and distance <= rival.steps.size
    }
  } by {
    no_route_beats_a_distance(
      catalog,
      item,
      region,
      distances,
      item.file(rival.start).format,
      rival.steps,
      0,
    )
  }

  // This is why a route that's too long for the region can't be the shortest.
  prove every format, depth in region.depths {
    if is_safe(catalog, format) { has_start_within(region, distances, depth) }
  } by {
    a_way_in_extends_a_way_out(region, distances, format)
  }

  starts = complete.filter(grade => distances.has(item.file(grade.number).format))
  start = starts.min_by(grade => (distances[item.file(grade.number).format], grade.rank()))?.number
    else return Search { route: none, rows_read }
  steps = steps_from(catalog, item, start, region, distances)
  spec first = item.file(start).format
  prove region.depths.get(first) == 0
  prove every format, distance in distances {
    if region.depths.get(format) == 0 { distances[first] <= distance }
  }

  prove has_room_for(region, distances[first])
  prove has_room_for(region, steps.size)
  prove every rival: Route {
    every at, other in rival.steps {
      if leads_to_safety(catalog, item, first, rival.steps)
          and rival.steps.size == steps.size
          and rival.steps[..at] == steps[..at] {
        loses_no_more(catalog, item, start, steps, at, other)
      }
    }
  } by {
    prove format_after(catalog, first, rival.steps, at) == format_after(catalog, first, steps, at)
    a_tight_step_gets_closer(catalog, item, region, distances, first, rival.steps, at)
  }

  Search { route: Route { start, steps }, rows_read }
}
