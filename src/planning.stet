// Finds the shortest route that takes an item to a safe format with all of its essential features.
// `shortest_route` starts from the usable files that still have them all, and takes three steps:
//
// 1. It searches outward from their formats, by the converters that are allowed for the item, until
//    it reaches a safe format. What it has seen is the region (planning/region.stet).
// 2. It searches back from the region's safe formats, for each format's distance to safety
//    (planning/distances.stet).
// 3. It picks the closest file, and follows the distances down from there.
//
// Its claims are in the terms of planning/acceptable.stet, and planning/lemmas.stet supports them.
part planning/acceptable, planning/region, planning/distances, planning/lemmas

import ./catalog { Catalog, Converter }
import ./features { is_essential }
import ./fidelity { is_as_faithful, is_usable_file, keeps_essentials }
import ./item { Item }
import ./lineage { has_lost, loses }

// Take the file numbered `start` through the converters named in `steps`. With no steps, that file
// is already safe.
pub data Route { start: Size, steps: List<Text> }

// `route` is none if there's no acceptable one. `rows_read` is how much of the catalog it took.
pub data Search { route: Route?, rows_read: Int }

// Of the files that are equally close to safety, it starts from the most faithful.
pub fn shortest_route(catalog: Catalog, item: Item) -> Search {
  claim if result.route is some(route) { is_acceptable(catalog, item, route) }
  claim every rival: Route {
    if is_acceptable(catalog, item, rival) {
      result.route is some(route) and route.steps.size <= rival.steps.size
    }
  }

  claim every rival: Route {
    if is_acceptable(catalog, item, rival)
        and result.route is some(route)
        and rival.steps.size == route.steps.size {
      is_as_faithful(catalog, item, route.start, rival.start)
    }
  }

  // Where a route that's just as short branches off, its step doesn't lose less.
  claim every rival: Route {
    if is_acceptable(catalog, item, rival)
        and result.route is some(route)
        and rival.start == route.start
        and rival.steps.size == route.steps.size {
      every at, other in rival.steps {
        if rival.steps[..at] == route.steps[..at] {
          loses_no_more(catalog, item, route.start, route.steps, at, other)
        }
      }
    }
  }

  complete =
    fidelity.grades(catalog, item).filter(grade => grade.is_usable and grade.essential_losses == 0)
  region = region_around(catalog, item, complete.map(grade => copy item.file(grade.number).format))
  rows_read = region.depths.size + region.converters_read
  distances = distances_to_safety(catalog, region)
  prove every number in 0..=item.copies.size {
    if is_usable_file(item, number) and keeps_essentials(catalog, item, number) {
      region.depths.get(item.file(number).format) == 0
    }
  }

  prove every rival: Route {
    if is_acceptable(catalog, item, rival) and has_room_for(region, rival.steps.size) {
      distances.get(item.file(rival.start).format) is some(distance)
        and distance <= rival.steps.size
    }
  } by {
    no_route_beats_a_distance(
      catalog,
      item,
      region,
      distances,
      item.file(rival.start).format,
      rival.steps,
      0,
    )
  }

  // This is why a route that's too long for the region can't be the shortest.
  prove every format, depth in region.depths {
    if is_safe(catalog, format) { has_start_within(region, distances, depth) }
  } by {
    a_way_in_extends_a_way_out(region, distances, format)
  }

  starts = complete.filter(grade => distances.has(item.file(grade.number).format))
  start = starts.min_by(grade => (distances[item.file(grade.number).format], grade.rank()))?.number
    else return Search { route: none, rows_read }
  steps = steps_from(catalog, item, start, region, distances)
  spec first = item.file(start).format
  prove region.depths.get(first) == 0
  prove every format, distance in distances {
    if region.depths.get(format) == 0 { distances[first] <= distance }
  }

  prove has_room_for(region, distances[first])
  prove has_room_for(region, steps.size)
  prove every rival: Route {
    every at, other in rival.steps {
      if leads_to_safety(catalog, item, first, rival.steps)
          and rival.steps.size == steps.size
          and rival.steps[..at] == steps[..at] {
        loses_no_more(catalog, item, start, steps, at, other)
      }
    }
  } by {
    prove format_after(catalog, first, rival.steps, at) == format_after(catalog, first, steps, at)
    a_tight_step_gets_closer(catalog, item, region, distances, first, rival.steps, at)
  }

  Search { route: Route { start, steps }, rows_read }
}
