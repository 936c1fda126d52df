// Why a search of just the region finds a route that no other beats. Only the proof of
// `shortest_route` uses these.
part of planning

proof fn a_chain_stays_in_its_region(
  catalog: Catalog,
  item: Item,
  region: Region,
  first: Text,
  steps: [Text],
  done: Int,
) {
  require lists_allowed(catalog, item, region), has_true_depths(region)
  require region.depths.get(first) == 0
  require is_chain(catalog, item, first, steps), 0 <= done <= steps.size
  require has_room_for(region, steps.size)
  claim region.depths.get(format_after(catalog, first, steps, done)) is some(depth)
    and depth <= done
  decreases done

  if done > 0 {
    a_chain_stays_in_its_region(catalog, item, region, first, steps, done - 1)
  }
}

// Whatever a route has left to do after `done` steps is at least the distance from there.
proof fn no_route_beats_a_distance(
  catalog: Catalog,
  item: Item,
  region: Region,
  distances: Distances,
  first: Text,
  steps: [Text],
  done: Int,
) {
  require lists_allowed(catalog, item, region), has_true_depths(region)
  require are_reachable(catalog, region, distances)
  require every _, converter in region.allowed { is_no_shortcut(distances, converter) }
  require region.depths.get(first) == 0, has_room_for(region, steps.size)
  require leads_to_safety(catalog, item, first, steps), 0 <= done <= steps.size
  claim distances.get(format_after(catalog, first, steps, done)) is some(distance)
    and distance <= steps.size - done
  decreases steps.size - done

  a_chain_stays_in_its_region(catalog, item, region, first, steps, done)
  if done < steps.size {
    no_route_beats_a_distance(catalog, item, region, distances, first, steps, done + 1)
  }
}

// A route with no step to spare has to get closer with this one.
proof fn a_tight_step_gets_closer(
  catalog: Catalog,
  item: Item,
  region: Region,
  distances: Distances,
  first: Text,
  steps: [Text],
  at: Int,
) {
  require lists_allowed(catalog, item, region), has_true_depths(region)
  require are_reachable(catalog, region, distances)
  require every _, converter in region.allowed { is_no_shortcut(distances, converter) }
  require region.depths.get(first) == 0, has_room_for(region, steps.size)
  require leads_to_safety(catalog, item, first, steps), 0 <= at < steps.size
  claim if distances.get(format_after(catalog, first, steps, at)) is some(distance)
      and distance >= steps.size - at {
    region.allowed.get(steps[at]) is some(converter)
      and gets_closer(distances, converter, format_after(catalog, first, steps, at))
  }

  no_route_beats_a_distance(catalog, item, region, distances, first, steps, at + 1)
}

spec fn has_start_within(region: Region, distances: Distances, length: Int) -> Bool {
  any first, distance in distances { region.depths.get(first) == 0 and distance <= length }
}

// The steps to a format, and those from there to safety, make a route.
proof fn a_way_in_extends_a_way_out(region: Region, distances: Distances, format: Text) {
  require has_true_depths(region), region.depths.has(format), distances.has(format)
  require every _, converter in region.allowed { is_no_shortcut(distances, converter) }
  claim has_start_within(region, distances, region.depths[format] + distances[format])
  decreases region.depths[format]

  prove every _, converter in region.allowed {
    if goes_deeper(region.depths, converter, format) {
      has_start_within(region, distances, region.depths[format] + distances[format])
    }
  } by {
    a_way_in_extends_a_way_out(region, distances, converter.from)
  }
}
