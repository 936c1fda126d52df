// Finds the shortest route that takes an item to a safe format with all of its essential features.
import ./catalog { Catalog, Converter }
import ./features
import ./fidelity
import ./item { Item }
import ./lineage

// Take the file numbered `start` through the converters named in `steps`. With no steps, that file
// is already safe.
pub data Route { start: Size, steps: List<Text> }

// The converters that may be used for an item, by name, and how many of them it takes to get from
// each format to a safe one. A format that has no way there has no distance.
data Roads { usable: Map<Text, Converter>, distances: Map<Text, Size> }

fn usable_converters(catalog: Catalog, item: Item) -> Map<Text, Converter> {
  essential = features.essential(catalog, item)
  var usable = catalog.converters.all().to_map()
  usable.retain((_, converter) => converter.is_available and not converter.loses.has_any(essential))
  usable
}

// Goes over the converters until none of them shortens a distance, which takes at most one pass
// for each step of the longest route, and one more.
fn distances_to_safety(catalog: Catalog, usable: Map<Text, Converter>) -> Map<Text, Size> {
  var distances = Map<Text, Size>()
  for (name, format) in catalog.formats.all().to_list() {
    if format.risk is :safe { distances[name] = 0 }
  }

  loop {
    var is_settled = true
    for _, converter in usable {
      beyond = distances.get(converter.to) else continue
      if distances.get(converter.from) is some(known) and known <= beyond + 1 { continue }
      distances[converter.from] = beyond + 1
      is_settled = false
    }

    if is_settled { return distances }
  }
}

// Follows the distances down from `first`. Where several converters would do, it takes the one that
// loses the fewest of the features that are left.
fn steps_from(roads: Roads, first: Text, preserved: [Text]) -> List<Text> {
  var steps = List<Text>(), format = copy first, left = copy preserved
  while roads.distances[format] > 0 {
    distance = roads.distances[format]
    closer = roads.usable.keys().filter(name => {
      roads.usable[name].from == format
        and roads.distances.get(roads.usable[name].to) is some(beyond)
        and beyond < distance
    })

    name = closer.min_by(name => left.count(feature => roads.usable[name].loses.has(feature)))
      else panic("a format's distance came from one of its converters")
    converter = roads.usable[name]
    left.retain(feature => not converter.loses.has(feature))
    format = converter.to
    steps.push(name)
  }

  steps
}

// Returns none if there's no acceptable route. Of the files that are equally close to safety, it
// starts from the most faithful.
pub fn shortest_route(catalog: Catalog, item: Item) -> Route? {
  usable = usable_converters(catalog, item)
  distances = distances_to_safety(catalog, usable)
  starts = fidelity.grades(catalog, item).filter(grade => {
    grade.essential_losses == 0 and distances.has(item.file(grade.number).format)
  })

  start =
    try starts.min_by(grade => (distances[item.file(grade.number).format], grade.rank()))?.number

  lost = lineage.losses(catalog, item)[start]
  preserved = features.all_of(catalog, item).filter(feature => not lost.has(feature))
  Route {
    start,
    steps: steps_from(Roads { usable, distances }, item.file(start).format, preserved),
  }
}
