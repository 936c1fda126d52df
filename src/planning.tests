// Compares routes and readers' files with a slow model, on small generated collections. The model
// calls none of the code that it checks.
import server/attachments
import ./catalog { Feature, Format, Risk }
import ./item { ConvertedCopy, File }

// Formats and features are numbers, and a set of features is a mask of three bits.
type FormatId = Int where 0 <= it < 6
type Mask = Int where 0 <= it < 8

data ModelConverter { from: FormatId, to: FormatId, loses: Mask, is_retired: Bool }

// The original is in format 0. Each of `uploads` picks a parent and a converter that reads it.
data World {
  risks: [Risk; 6],
  converters: List<ModelConverter>,
  has: Mask?,
  essential_for_all: Mask,
  marked: Mask,
  uploads: List<(u8, u8)>,
}

data ModelFile { format: Int, lost: Int, parent: Size = 0, converter: Size = 0 }

fn World.features(self) -> Int { @has else 7 }
fn World.essential(self) -> Int { (@essential_for_all | @marked) & @features() }

fn World.files(self) -> List<ModelFile> {
  var files: List<ModelFile> = [ModelFile { format: 0, lost: 0 }]
  for (parent_pick, converter_pick) in @uploads.first_items(8) {
    parent = Int(parent_pick) % files.size
    fitting = List
      .filled_by(@converters.size, at => at)
      .filter(at => @converters[at].from == files[parent].format)
    if fitting.is_empty() { continue }
    at = fitting[Int(converter_pick) % fitting.size]
    lost = files[parent].lost | @converters[at].loses
    files.push(ModelFile { format: @converters[at].to, lost, parent, converter: at })
  }

  files
}

// Applies every converter to every file that could exist, round after round, until one is good.
fn World.fewest_steps(self) -> Int? {
  var possible = Set.of(@files().map(file => (file.format, file.lost)))
  for steps in 0..6 {
    if possible.any(((format, lost)) => @risks[format] is :safe and (lost & @essential()) == 0) {
      return steps
    }

    for (format, lost) in possible.keys() {
      for converter in @converters {
        if converter.from == format and not converter.is_retired {
          possible.add((converter.to, lost | converter.loses))
        }
      }
    }
  }

  none
}

fn bits(mask: Int) -> List<Int> { [0, 1, 2].filter(bit => ((mask >> bit) & 1) == 1) }
fn names(mask: Int) -> Set<Text> { Set.of(bits(mask).map(bit => "{bit}")) }

fn World.catalog(self) -> Catalog {
  var built = Catalog {}
  for id, risk in @risks {
    built.formats.put("{id}", Format { media_type: "a/b", risk })
  }

  for name in names(7) {
    built.features.put(name, Feature { is_essential: names(@essential_for_all).has(name) })
  }

  for id, converter in @converters {
    built.converters.put("{id}", Converter {
      from: "{converter.from}",
      to: "{converter.to}",
      loses: names(converter.loses),
      is_available: not converter.is_retired,
    })
  }

  built
}

fn file_in(format: Int) -> File {
  content = attachments.fake_file("x")
  File { name: "a", format: "{format}", content, uploaded_by: "ann", uploaded_at: Moment.epoch() }
}

fn World.item(self) -> Item {
  Item {
    original: file_in(0),
    copies: @files()[1..].map(file => {
      ConvertedCopy {
        parent: file.parent,
        converter: "{file.converter}",
        file: file_in(file.format),
      }
    }),
    features: @has.map(mask => names(mask)),
    marked_essential: names(@marked & @features()),
  }
}

fn expect_shortest_route(world: World) {
  found = shortest_route(world.catalog(), world.item())
  expect found?.steps.size == world.fewest_steps()

  route = found else return
  var file = world.files()[route.start]
  for name in route.steps {
    converter = world.converters[name.to_int() else panic("a converter's name is its number")]
    expect converter.from == file.format and not converter.is_retired
    file = ModelFile { format: converter.to, lost: file.lost | converter.loses }
  }

  expect world.risks[file.format] is :safe and (file.lost & world.essential()) == 0
}

test "a route is acceptable, and as short as the model's" (world: World) {
  expect_shortest_route(world)
}

// Few generated worlds need more than a step or two, so this one has a lossless way through every
// format, and the generated converters are its shortcuts.
test "so is a long route" (world: World) {
  chain =
    List.filled_by(5, from => ModelConverter { from, to: from + 1, loses: 0, is_retired: false })
  risks: [Risk; 6] = [:obsolete, :at_risk, :obsolete, :at_risk, :obsolete, :safe]
  expect_shortest_route(World { ..world, risks, converters: world.converters + chain })
}

test "a reader's file has lost as little as any that they can open" (
  world: World,
  opens: List<FormatId>,
) {
  files = world.files()
  harms = files.map(
    file => (bits(file.lost & world.essential()).size, bits(file.lost & world.features()).size)
  )
  readable =
    List.filled_by(files.size, number => number).filter(number => opens.has(files[number].format))

  chosen = fidelity.most_faithful(world.catalog(), world.item(), Set.of(opens.map(id => "{id}")))
  expect (chosen is none) == readable.is_empty()
  if chosen is some(number) {
    expect readable.has(number) and readable.all(other => harms[number] <= harms[other])
  }
}
