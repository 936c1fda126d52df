// A slow model of one item and its catalog. It calls none of the code that's compared with it.
import ./catalog { Risk }
import ./fidelity { ItemRisk }

// Formats and features are numbers, and a set of features is a mask of three bits.
pub type FormatId = Int where 0 <= it < 6
pub type Mask = Int where 0 <= it < 8

pub data ModelConverter { from: FormatId, to: FormatId, loses: Mask, is_retired: Bool }

// The original is in format 0. Each of `uploads` picks a parent and a converter that reads it. The
// features in `later` are registered after the item's list is saved. Each of `withdrawals` picks a
// copy, and each of `decays` picks a file.
pub data World {
  risks: [Risk; 6],
  converters: List<ModelConverter>,
  has: Mask?,
  later: Mask,
  essential_for_all: Mask,
  essential_for_item: Mask,
  uploads: List<(u8, u8)>,
  withdrawals: List<u8>,
  decays: List<u8>,
}

pub data ModelFile {
  format: Int,
  lost: Int,
  parent: Size = 0,
  converter: Size = 0,
  withdrawn_with: Int? = none,
  is_damaged: Bool = false,
}

fn ModelFile.is_usable(self) -> Bool { @withdrawn_with is none and not @is_damaged }

pub fn World.listed(self) -> Int? { @has.map(mask => mask & ~@later) }
pub fn World.features(self) -> Int { (@has else 7) | @later }
pub fn World.own_essentials(self) -> Int { @essential_for_item & @features() }
pub fn World.essential(self) -> Int { (@essential_for_all & @features()) | @own_essentials() }

fn World.uploaded(self) -> List<ModelFile> {
  var files: List<ModelFile> = [ModelFile { format: 0, lost: 0 }]
  for (parent_pick, converter_pick) in @uploads.first_items(8) {
    parent = Int(parent_pick) % files.size
    fitting = List
      .filled_by(@converters.size, at => at)
      .filter(at => @converters[at].from == files[parent].format)
    if fitting.is_empty() { continue }
    at = fitting[Int(converter_pick) % fitting.size]
    lost = files[parent].lost | @converters[at].loses
    files.push(ModelFile { format: @converters[at].to, lost, parent, converter: at })
  }

  files
}

// The copies that have their own withdrawal.
pub fn World.withdrawn(self) -> Set<Int> {
  copies = @uploaded().size - 1
  if copies == 0 { return Set() }
  Set.of(@withdrawals.first_items(2).map(pick => 1 + Int(pick) % copies))
}

pub fn World.damaged(self) -> Set<Int> {
  Set.of(@decays.first_items(2).map(pick => Int(pick) % @uploaded().size))
}

// Each withdrawal is handed down to the copy's descendants, and a later copy's replaces it. Damage
// isn't handed down.
pub fn World.files(self) -> List<ModelFile> {
  var files = @uploaded()
  for withdrawn in @withdrawn().keys().sorted() {
    var family = Set.of([withdrawn])
    for number in withdrawn..files.size {
      if family.has(files[number].parent) { family.add(number) }
    }

    for number in family { files[number].withdrawn_with = withdrawn }
  }

  for number in @damaged() { files[number].is_damaged = true }
  files
}

fn World.usable(self) -> List<ModelFile> { @files().filter(file => file.is_usable()) }

pub fn World.with_nothing_set_aside(self) -> World { World { ..self, withdrawals: [], decays: [] } }

// A repair takes away its file's mark, and changes nothing else.
pub fn World.with_repaired(self, number: Int) -> World {
  decays = @decays.first_items(2).filter(pick => Int(pick) % @uploaded().size != number)
  World { ..self, decays }
}

// Applies every converter to every file that could exist, round after round, until one is good.
fn World.fewest_steps(self, starts: [ModelFile]) -> Int? {
  var possible = Set.of(starts.map(file => (file.format, file.lost)))
  for steps in 0..6 {
    if possible.any(((format, lost)) => @risks[format] is :safe and (lost & @essential()) == 0) {
      return steps
    }

    for (format, lost) in possible.keys() {
      for converter in @converters {
        if converter.from == format and not converter.is_retired {
          possible.add((converter.to, lost | converter.loses))
        }
      }
    }
  }

  none
}

fn bits(mask: Int) -> List<Int> { [0, 1, 2].filter(bit => ((mask >> bit) & 1) == 1) }
pub fn names(mask: Int) -> Set<Text> { Set.of(bits(mask).map(bit => "{bit}")) }

fn ModelFile.after(self, converter: ModelConverter) -> ModelFile {
  ModelFile { format: converter.to, lost: @lost | converter.loses }
}

fn World.conversions(self, number: Int) -> Int {
  if number == 0 { 0 } else { 1 + @conversions(@files()[number].parent) }
}

// Sorts the files by each tie-break in turn, and by the one that matters most last.
pub fn World.most_faithful(self, is_candidate: fn(ModelFile) -> Bool) -> Int? {
  files = @files()
  newest_first = List.filled_by(files.size, number => Int(number)).reversed()
  newest_first
    .sorted_by(number => @conversions(number))
    .sorted_by(number => bits(files[number].lost & @features()).size)
    .sorted_by(number => bits(files[number].lost & @essential()).size)
    .first_where(number => files[number].is_usable() and is_candidate(files[number]))
}

pub fn World.risk(self) -> ItemRisk {
  risks = @usable().filter(file => (file.lost & @essential()) == 0).map(file => @risks[file.format])
  if risks.is_empty() { return :critical }
  if risks.has(:safe) { :safe } else if risks.has(:at_risk) { :at_risk } else { :obsolete }
}

pub fn World.has_route(self) -> Bool { @fewest_steps(@usable()) is not none }

// Expects that the route is acceptable, is as short as any, and breaks ties as NOTES.md says.
// Returns the file that it ends in.
pub fn World.expect_best_route(self, start: Int, steps: [Text]) -> ModelFile {
  expect @fewest_steps(@usable()) == steps.size
  expect @most_faithful(file => @fewest_steps([file]) == steps.size) == start

  var file = @files()[start]
  for done, name in steps {
    options = @converters.filter(converter => {
      converter.from == file.format
        and not converter.is_retired
        and @fewest_steps([file.after(converter)]) == steps.size - done - 1
    })

    (chosen, left) = (@converter(name), @features() & ~file.lost)
    expect options.has(chosen)
    expect options.all(other => bits(chosen.loses & left).size <= bits(other.loses & left).size)
    file = file.after(chosen)
  }

  expect @risks[file.format] is :safe and (file.lost & @essential()) == 0
  file
}

pub fn World.converter(self, name: Str) -> ModelConverter {
  @converters[name.to_int() else panic("a converter's name is its number")]
}

// Few generated worlds have a tie to break. In this version of one, each converter climbs a rung of
// a ladder from format 0 to format 3, so many files and routes are equally close to safety.
pub fn World.with_ties(self) -> World {
  World {
    ..self,
    risks: [:obsolete, :at_risk, :obsolete, :safe, :safe, :safe],
    converters: @converters.map(converter => {
      rung = converter.from % 3
      ModelConverter { from: rung, to: rung + 1, loses: converter.loses, is_retired: false }
    }),
    essential_for_all: 0,
    essential_for_item: @essential_for_item & 4,
  }
}
