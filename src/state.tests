// These tests break each rule in `State.rules` on purpose. The routes never do, so nothing else
// would notice if a rule were weakened or removed.
import ./access { Role }
import ./catalog { Converter, Feature, Format }

const safe_format = Format { media_type: "text/plain", risk: :safe }

fn converter(from: Str, to: Str, loses: [Text]) -> Converter {
  Converter { from, to, loses: Set.of(loses), is_available: true }
}

fn sample_state() -> State {
  var state = State {}
  for name in ["wpd", "odt", "txt"] { state.catalog.formats.put(name, safe_format) }
  for name in ["layout", "notes"] {
    state.catalog.features.put(name, Feature { is_essential: false })
  }

  state.catalog.converters.put("strip", converter("wpd", "txt", ["layout"]))
  state
}

// Returns the name of the rule that this edit of the sample breaks, if any.
fn broken_rule(user_id: Str, role: Role, make_edit: fn(edit State)) -> Text? {
  before = sample_state()
  var after = copy before, tx = saved_state.fake_tx(user_id, Moment.epoch(), role.rank)
  make_edit(edit after)
  saved_state.run_rules(before, after, edit tx)
  tx.broken_rule.map(failure => "{failure.text()}")
}

fn broken_by_curator(make_edit: fn(edit State)) -> Text? {
  broken_rule("cora", :curator, make_edit)
}

test "only a curator changes the catalog" {
  table_number = each(0..3)
  role = each(Role.library, Role.curator)
  broken = broken_rule("ann", role, state => match table_number {
    0 => state.catalog.formats.put("md", safe_format)
    1 => state.catalog.features.put("notes", Feature { is_essential: true })
    else => state.catalog.converters.put("lift", converter("wpd", "odt", []))
  })

  if role is :curator {
    expect broken is none
  } else {
    expect broken == "only a curator changes the catalog"
  }
}

test "nothing leaves the catalog" {
  rule = "nothing leaves the catalog"
  expect broken_by_curator(state => state.catalog.formats.remove("txt")) == rule
  expect broken_by_curator(state => state.catalog.features.remove("notes")) == rule
  expect broken_by_curator(state => state.catalog.converters.remove("strip")) == rule
}

test "a converter keeps its formats and its losses" {
  worse = converter("wpd", "txt", ["notes", "layout"])
  expect broken_by_curator(state => state.catalog.converters.put("strip", worse)) is none

  changed = each(
    converter("wpd", "txt", ["notes"]),
    converter("odt", "txt", ["layout"]),
    converter("wpd", "odt", ["layout"]),
  )
  expect broken_by_curator(state => state.catalog.converters.put("strip", changed))
    == "a converter keeps its formats and its losses"
}

test "a converter names only what's in the catalog" {
  stray = each(converter("x", "txt", []), converter("wpd", "x", []), converter("wpd", "txt", ["x"]))
  expect broken_by_curator(state => state.catalog.converters.put("stray", stray))
    == "a converter names only what's in the catalog"
}
