// These tests break each rule in `State.rules` on purpose. The routes never do, so nothing else
// would notice if a rule were weakened or removed.
import system { FakeDisk }
import server/attachments
import server/rules
import ./access { Role }
import ./catalog { Converter, Feature, Format }
import ./item { ConvertedCopy, Withdrawal }
import ./samples { sample_file }

const safe_format = Format { media_type: "text/plain", risk: :safe }

fn converter(from: Str, to: Str, loses: [Text]) -> Converter {
  Converter { from, to, loses: Set.of(loses), is_available: true }
}

fn stripped() -> ConvertedCopy {
  ConvertedCopy { parent: 0, converter: "strip", file: sample_file("txt") }
}

fn letter(take copies: List<ConvertedCopy>) -> Item {
  Item { original: sample_file("wpd"), copies }
}

fn withdrawal(by: Str, was_curator: Bool) -> Withdrawal {
  Withdrawal { by, was_curator, at: Moment.epoch(), reason: "botched" }
}

fn troubled_letter() -> Item {
  Item {
    ..letter(List.filled(3, stripped())),
    withdrawals: Map.of_pairs([(1, withdrawal("ann", false)), (2, withdrawal("cora", true))]),
    damaged: Set.of([0, 3]),
  }
}

fn sample_state() -> State {
  var state = State {}
  for name in ["wpd", "odt", "txt"] { state.catalog.formats.put(name, safe_format) }
  for name in ["layout", "notes"] { state.catalog.put_feature(name, is_essential: false) }

  state.catalog.converters.put("strip", converter("wpd", "txt", ["layout"]))
  state.items.put("letter", letter([stripped()]))
  state.items.put("curated", Item { ..letter([stripped()]), marked_essential: Set.of(["notes"]) })
  state.items.put("listed", Item { ..letter([]), features: Set(), listed_through: 1 })
  state.items.put("troubled", troubled_letter())
  state.items.put("lost", letter([stripped()]))
  for number in [0, 1] { state.mark("lost", number) }
  state
}

// Returns the name of the rule that this edit of the sample breaks, if any.
fn broken_rule(user_id: Str, role: Role, make_edit: fn(edit State)) -> Text? {
  before = sample_state()
  var after = copy before, tx = saved_state.fake_tx(user_id, Moment.epoch(), role.rank)
  make_edit(edit after)
  saved_state.run_rules(before, after, edit tx)
  tx.broken_rule.map(failure => "{failure.text()}")
}

fn broken_by_curator(make_edit: fn(edit State)) -> Text? {
  broken_rule("cora", :curator, make_edit)
}

test "only a curator changes the catalog" {
  table_number = each(0..3)
  role = each(Role.library, Role.curator)
  broken = broken_rule("ann", role, state => match table_number {
    0 => state.catalog.formats.put("md", safe_format)
    1 => state.catalog.put_feature("notes", is_essential: true)
    else => state.catalog.converters.put("lift", converter("wpd", "odt", []))
  })

  if role is :curator {
    expect broken is none
  } else {
    expect broken == "only a curator changes the catalog"
  }
}

test "nothing leaves the catalog" {
  rule = "nothing leaves the catalog"
  expect broken_by_curator(state => state.catalog.formats.remove("txt")) == rule
  expect broken_by_curator(state => state.catalog.features.remove("notes")) == rule
  expect broken_by_curator(state => state.catalog.converters.remove("strip")) == rule
}

test "features are numbered in the order that they're registered" {
  (name, right_number) = each(("layout", 1), ("macros", 3))
  feature = Feature { is_essential: true, number: each(0..5) }
  broken = broken_by_curator(state => state.catalog.features.put(name, feature))
  if feature.number == right_number {
    expect broken is none
  } else {
    expect broken == "features are numbered in the order that they're registered"
  }
}

test "a converter keeps its formats and its losses" {
  worse = converter("wpd", "txt", ["notes", "layout"])
  expect broken_by_curator(state => state.catalog.converters.put("strip", worse)) is none

  changed = each(
    converter("wpd", "txt", ["notes"]),
    converter("odt", "txt", ["layout"]),
    converter("wpd", "odt", ["layout"]),
  )
  expect broken_by_curator(state => state.catalog.converters.put("strip", changed))
    == "a converter keeps its formats and its losses"
}

test "a converter names only what's in the catalog" {
  stray = each(converter("x", "txt", []), converter("wpd", "x", []), converter("wpd", "txt", ["x"]))
  expect broken_by_curator(state => state.catalog.converters.put("stray", stray))
    == "a converter names only what's in the catalog"
}

test "an original is never replaced or removed" {
  rule = "an original is never replaced or removed"
  other = Item { original: sample_file("wpd", contents: "forged") }
  expect broken_by_curator(state => state.items.put("letter", other)) == rule
  expect broken_by_curator(state => state.items.remove("letter")) == rule
}

test "only a member deposits an item, and in their own name" {
  rule = "only a member deposits an item, and in their own name"
  anns = Item { original: sample_file("wpd") }
  expect broken_rule("ann", :library, state => state.items.put("new", anns)) is none
  expect broken_rule("ann", :applicant, state => state.items.put("new", anns)) == rule
  expect broken_rule("bo", :library, state => state.items.put("new", anns)) == rule
}

test "an original's format is in the catalog" {
  expect broken_rule("ann", :library, state => state.items.put("new", Item {
    original: sample_file("x"),
  })) == "an original's format is in the catalog"
}

test "a copy is never changed or removed" {
  forged = ConvertedCopy { ..stripped(), file: sample_file("txt", contents: "forged") }
  changed = each(letter([]), letter([forged]), letter([forged, stripped()]))
  rule = "a copy is never changed or removed"
  expect broken_by_curator(state => state.items.put("letter", changed)) == rule
  expect broken_by_edit("cora", :curator, item => item.copies[2].parent = 1) == rule
  expect broken_by_edit("cora", :curator, item => item.copies[2].converter = "lift") == rule
}

fn add_copy(edit state: State, uploaded_by: Str) {
  added = ConvertedCopy { ..stripped(), file: sample_file("txt", uploaded_by) }
  state.items.put("letter", letter([stripped(), added]))
}

test "only an item's library or a curator adds a copy" {
  rule = "only an item's library or a curator adds a copy"
  expect broken_rule("ann", :library, state => add_copy(edit state, "ann")) is none
  expect broken_by_curator(state => add_copy(edit state, "cora")) is none
  expect broken_rule("bo", :library, state => add_copy(edit state, "bo")) == rule
  expect broken_rule("bo", :library, state => add_copy(edit state, "ann")) == rule
  expect broken_rule("ann", :applicant, state => add_copy(edit state, "ann")) == rule
}

test "a copy names the account that added it" {
  expect broken_by_curator(state => add_copy(edit state, "ann"))
    == "a copy names the account that added it"
}

test "a copy's converter leads from its parent's format to its own" {
  id = each("letter", "new")
  misfit = each(
    ConvertedCopy { ..stripped(), converter: "x" },
    ConvertedCopy { ..stripped(), parent: 1 },
    ConvertedCopy { ..stripped(), file: sample_file("odt") },
  )
  item = letter([stripped(), misfit])
  expect broken_rule("ann", :library, state => state.items.put(id, item))
    == "a copy's converter leads from its parent's format to its own"
}

// Returns the rule that's broken by this edit of the letter that has files set aside.
fn broken_by_edit(user_id: Str, role: Role, make_edit: fn(edit Item)) -> Text? {
  var item = troubled_letter()
  make_edit(edit item)
  broken_rule(user_id, role, state => state.items.put("troubled", item))
}

fn broken_by_lifting(user_id: Str, role: Role, number: Int) -> Text? {
  broken_by_edit(user_id, role, item => { _ = item.withdrawals.swap_remove(number) })
}

test "only an item's library or a curator withdraws or reinstates" {
  rule = "only an item's library or a curator withdraws or reinstates"
  expect broken_by_lifting("ann", :library, 1) is none
  expect broken_by_lifting("cora", :curator, 1) is none

  (user, role) = each(("bo", Role.library), ("ann", Role.applicant))
  expect broken_by_lifting(user, role, 1) == rule
  expect broken_by_edit(user, role, item => item.withdrawals[3] = withdrawal(user, false)) == rule
}

test "a withdrawal is of a copy, and says who made it" {
  (number, made) = (each(0, 3, 4), withdrawal(each("ann", "cora"), each(false, true)))
  broken = broken_by_edit("cora", :curator, item => item.withdrawals[number] = made)
  if number == 3 and made == withdrawal("cora", true) {
    expect broken is none
  } else {
    expect broken == "a withdrawal is of a copy, and says who made it"
  }
}

test "only a curator lifts a curator's withdrawal" {
  rule = "only a curator lifts a curator's withdrawal"
  expect broken_by_lifting("dora", :curator, 2) is none
  expect broken_by_lifting("ann", :library, 2) == rule
  expect broken_by_edit("ann", :library, item => item.withdrawals[2] = withdrawal("ann", false))
    == rule
}

test "only a curator adds a copy that a curator has withdrawn" {
  expect broken_by_edit("ann", :library, item => item.copies.push(stripped()))
    == "only a curator adds a copy that a curator has withdrawn"
  expect broken_by_edit("ann", :curator, item => item.copies.push(stripped())) is none

  fresh = ConvertedCopy { ..stripped(), file: sample_file("txt", contents: "tent") }
  expect broken_by_edit("ann", :library, item => item.copies.push(fresh)) is none
}

test "only a curator clears a mark without a repair" {
  expect broken_by_edit("cora", :curator, item => item.damaged = Set()) is none
  expect broken_by_edit(each("ann", ""), :library, item => item.damaged = Set.of([1]))
    == "only a curator clears a mark without a repair"
}

// Fake files with the same bytes are equal, so this one comes from a real store.
fn stored_anew(contents: Str) -> attachments.File {
  with Fs, Disk, FileInfo, FileControl = FakeDisk.new() {
    with saved_state.Store = database.open() {
      attachments.create_many(
        rules.no_caller(),
        "ann",
        database.upload_folder(),
        [contents.bytes],
        database,
        (_, _, files) => copy files[0],
      )
    }
  }
}

fn repair(edit item: Item, number: Int, take content: attachments.File) {
  item.set_content(number, content)
  _ = item.damaged.swap_remove(number)
}

test "only an item's library or a curator repairs a file" {
  (number, content) = (each(0, 3), stored_anew("text"))
  expect broken_by_edit("ann", :library, item => repair(edit item, number, content)) is none
  expect broken_by_edit("cora", :curator, item => repair(edit item, number, content)) is none

  (user, role) = each(("bo", Role.library), ("ann", Role.applicant))
  expect broken_by_edit(user, role, item => repair(edit item, number, content))
    == "only an item's library or a curator repairs a file"
}

test "a repair is of a marked file, and removes its mark" {
  (rule, content) = ("a repair is of a marked file, and removes its mark", stored_anew("text"))
  expect broken_by_edit("cora", :curator, item => repair(edit item, 1, content)) == rule
  expect broken_by_edit("cora", :curator, item => item.set_content(each(0, 3), content)) == rule
}

test "a repair keeps its file's bytes and record, and clears no other mark" {
  (same, other) = (stored_anew("text"), stored_anew("tent"))
  for (number, rule) in [
    (0, "an original is never replaced or removed"),
    (3, "a copy is never changed or removed"),
  ] {
    expect broken_by_edit("cora", :curator, item => repair(edit item, number, other)) == rule
    expect broken_by_edit("cora", :curator, item => {
      repair(edit item, number, same)
      edit record = if number == 0 { item.original } else { item.copies[number - 1].file }
      record.uploaded_by = "cora"
    }) == rule
  }

  expect broken_by_edit("ann", :library, item => {
    repair(edit item, 0, same)
    item.damaged = Set()
  }) == "only a curator clears a mark without a repair"
}

test "a mark that's saved apart from its item follows the same rules" {
  rule = "only a curator clears a mark without a repair"
  (marked, unmarked) = (sample_state().item("lost"), letter([stripped()]))
  expect marked.damaged == Set.of([0, 1])
  expect broken_rule("ann", :library, state => state.put_item("lost", marked)) is none
  expect broken_by_curator(state => state.put_item("lost", unmarked)) is none
  expect broken_rule("ann", :library, state => state.put_item("lost", unmarked)) == rule
  expect broken_rule("", :library, state => state.new_marks.put("lost", [1])) == rule

  var repaired = copy marked
  repair(edit repaired, 0, stored_anew("text"))
  expect broken_rule("ann", :library, state => state.put_item("lost", repaired)) is none
  expect broken_by_curator(state => state.items.put("lost", repaired))
    == "a repair is of a marked file, and removes its mark"

  repaired.damaged = Set()
  expect broken_rule("ann", :library, state => state.put_item("lost", repaired)) == rule
}

test "only a curator changes an item's features" {
  changed = each(
    Item { ..letter([stripped()]), features: Set.of(["notes"]), listed_through: 2 },
    Item { ..letter([stripped()]), listed_through: 2 },
    Item { ..letter([stripped()]), marked_essential: Set.of(["notes"]) },
  )
  expect broken_by_curator(state => state.items.put("letter", changed)) is none
  expect broken_rule("ann", :library, state => state.items.put("letter", changed))
    == "only a curator changes an item's features"
}

test "a library can't mark a feature essential as it deposits an item" {
  item = Item { original: sample_file("wpd"), marked_essential: Set.of(["notes"]) }
  expect broken_rule("ann", :curator, state => state.items.put("new", item)) is none
  expect broken_rule("ann", :library, state => state.items.put("new", item))
    == "only a curator changes an item's features"
}

// Returns the rule that's broken by giving these features to the sample's item, or to a new one.
fn broken_by_features(id: Str, take features: Set<Text>?, essential: [Text]) -> Text? {
  item = Item {
    ..letter([stripped()]),
    features,
    marked_essential: Set.of(essential),
    listed_through: 2,
  }

  broken_rule("ann", :curator, state => state.items.put(id, item))
}

test "an item's features are in the catalog" {
  (rule, id) = ("an item's features are in the catalog", each("letter", "new"))
  expect broken_by_features(id, Set.of(["notes", "smell"]), []) == rule
  expect broken_by_features(id, none, ["notes", "smell"]) == rule
  expect broken_by_features(id, none, ["notes", "layout"]) is none
}

test "a list speaks for what's registered when it's saved" {
  id = each("letter", "new")
  item = Item { ..letter([stripped()]), features: Set.of(["notes"]), listed_through: each(0, 1, 3) }
  expect broken_rule("ann", :curator, state => state.items.put(id, item))
    == "a list speaks for what's registered when it's saved"
}

test "an item has each feature that's marked essential for it" {
  (rule, id) = ("an item has each feature that's marked essential for it", each("letter", "new"))
  expect broken_by_features(id, Set.of(["notes"]), ["notes", "layout"]) == rule
  expect broken_by_features(id, Set(), ["notes"]) == rule
  expect broken_by_features(id, Set.of(["notes", "layout"]), ["notes"]) is none

  // This leaves what's essential as it was, and takes that feature away.
  expect broken_by_features("curated", Set.of(["layout"]), ["notes"]) == rule
}

test "a feature that's later than the item's list may be essential, but not one that it left out" {
  name = each("layout", "notes")
  item = Item { ..sample_state().item("listed"), marked_essential: Set.of([name]) }
  broken = broken_by_curator(state => state.items.put("listed", item))
  if name == "notes" {
    expect broken is none
  } else {
    expect broken == "an item has each feature that's marked essential for it"
  }
}
