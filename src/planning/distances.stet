// The search back from a region's safe formats, and the steps that follow its distances down.
part of planning

// How many steps it takes to get from each format to a safe one. A format that has no way there is
// left out.
type Distances = Map<Text, Size>

fn gets_closer(distances: Distances, converter: Converter, format: Str) -> Bool {
  converter.from == format
    and distances.get(converter.to) is some(beyond)
    and distances.get(format) is some(distance)
    and beyond < distance
}

// No distance is too short: only the region's safe formats are at 0, and the rest have a way down.
spec fn are_reachable(catalog: Catalog, region: Region, distances: Distances) -> Bool {
  (every format: Text {
    (region.depths.has(format) and is_safe(catalog, format)) == (distances.get(format) == 0)
  })
    and every format, distance in distances {
      distance == 0
        or any _, converter in region.allowed { gets_closer(distances, converter, format) }
    }
}

spec fn is_no_shortcut(distances: Distances, converter: Converter) -> Bool {
  if distances.get(converter.to) is some(beyond) {
    distances.get(converter.from) is some(distance) and distance <= beyond + 1
  } else {
    true
  }
}

// Goes over the converters until none of them shortens a distance, which takes at most one pass
// for each step of the longest route, and one more. It usually takes far fewer, since it begins
// with those that were found last.
fn distances_to_safety(catalog: Catalog, region: Region) -> Distances {
  claim are_reachable(catalog, region, result)
  claim every _, converter in region.allowed { is_no_shortcut(result, converter) }

  var distances = Distances()
  for name, _ in region.depths {
    if catalog.format(name).risk is :safe { distances[name] = 0 }
  }

  loop {
    var is_settled = true
    for at in reverse 0..region.allowed.size {
      // A distance is only ever set by a converter that leads down from it.
      invariant are_reachable(catalog, region, distances)

      // This is why a pass that changes nothing shows that no distance is too long.
      invariant if is_settled {
        every done in at..region.allowed.size {
          is_no_shortcut(distances, region.allowed.value_at(done))
        }
      }

      converter = region.allowed.value_at(at)
      beyond = distances.get(converter.to) else continue
      if distances.get(converter.from) is some(known) and known <= beyond + 1 { continue }
      distances[converter.from] = beyond + 1
      is_settled = false
    }

    if is_settled { return distances }
  }
}

// Of the converters that take `format` closer to safety, returns the one that loses the fewest of
// the `preserved` features.
fn next_step(allowed: Allowed, distances: Distances, format: Str, preserved: [Text]) -> Text {
  proved require any _, converter in allowed { gets_closer(distances, converter, format) }
  claim allowed.get(result) is some(converter) and gets_closer(distances, converter, format)
  claim every name, other in allowed {
    if gets_closer(distances, other, format) {
      preserved.count(feature => allowed[result].loses.has(feature))
        <= preserved.count(feature => allowed[name].loses.has(feature))
    }
  }

  closer = allowed.keys().filter(name => gets_closer(distances, allowed[name], format))
  closer.min_by(name => preserved.count(feature => allowed[name].loses.has(feature)))
    else panic("the caller has proved that there is one")
}

// Follows the distances down from the file's format.
fn steps_from(
  catalog: Catalog,
  item: Item,
  start: Size,
  region: Region,
  distances: Distances,
) -> List<Text> {
  proved require item.has_file(start) and distances.has(item.file(start).format)
  proved require lists_allowed(catalog, item, region) and are_reachable(catalog, region, distances)
  claim leads_to_safety(catalog, item, item.file(start).format, result)
  claim result.size <= distances[item.file(start).format]
  claim every at in 0..result.size {
    distances.get(format_after(catalog, item.file(start).format, result, at)) is some(distance)
      and distance >= result.size - at
  }

  claim every at in 0..result.size {
    every name, other in region.allowed {
      if gets_closer(distances, other, format_after(catalog, item.file(start).format, result, at)) {
        loses_no_more(catalog, item, start, result, at, name)
      }
    }
  }

  allowed = region.allowed
  first = item.file(start).format
  lost = lineage.losses(catalog, item)[start]
  var preserved = features.all_of(catalog, item).filter(feature => not lost.has(feature))
  var steps = List<Text>(), format = copy first
  while distances[format] > 0 {
    invariant is_chain(catalog, item, first, steps)
    invariant format == format_after(catalog, first, steps, steps.size)
    invariant distances.has(format) and steps.size + distances[format] <= distances[first]
    invariant preserved == remaining(catalog, item, start, steps)
    invariant every at in 0..steps.size {
      distances.get(format_after(catalog, first, steps, at)) is some(distance)
        and distance >= distances[format] + steps.size - at
    }

    invariant every at in 0..steps.size {
      every rival, other in allowed {
        if gets_closer(distances, other, format_after(catalog, first, steps, at)) {
          loses_no_more(catalog, item, start, steps, at, rival)
        }
      }
    }

    name = next_step(allowed, distances, format, preserved)
    prove every rival, _ in allowed {
      count_lost_by(catalog, rival, preserved)
        == preserved.count(feature => allowed[rival].loses.has(feature))
    } by {
      count_same(
        preserved,
        feature => loses(catalog, rival, feature),
        feature => allowed[rival].loses.has(feature),
      )
    }

    prove every rival, other in allowed {
      if gets_closer(distances, other, format) {
        count_lost_by(catalog, name, preserved) <= count_lost_by(catalog, rival, preserved)
      }
    }

    spec earlier = steps
    converter = allowed[name]
    preserved.retain(feature => not converter.loses.has(feature))
    format = converter.to
    steps.push(name)
    prove every at in 0..=earlier.size { identical(steps[..at], earlier[..at]) }
    prove every at in 0..=earlier.size {
      format_after(catalog, first, steps, at) == format_after(catalog, first, earlier, at)
    }
  }

  steps
}
