// These tests break each rule in `State.rules` on purpose. The routes never do, so nothing else
// would notice if a rule were weakened or removed.
import ./access { Role }
import ./catalog { Format }

const safe_format = Format { media_type: "text/plain", risk: :safe }

fn sample_state() -> State {
  var state = State {}
  state.catalog.formats.put("txt", safe_format)
  state
}

// Returns the name of the rule that this edit of the sample breaks, if any.
fn broken_rule(user_id: Str, role: Role, make_edit: fn(edit State)) -> Text? {
  before = sample_state()
  var after = copy before, tx = saved_state.fake_tx(user_id, Moment.epoch(), role.rank)
  make_edit(edit after)
  saved_state.run_rules(before, after, edit tx)
  tx.broken_rule.map(failure => "{failure.text()}")
}

test "only a curator changes the catalog" {
  expect broken_rule("cora", :curator, state => state.catalog.formats.put("md", safe_format))
    is none
  expect broken_rule("ann", :library, state => state.catalog.formats.put("md", safe_format))
    == "only a curator changes the catalog"
}

test "nothing leaves the catalog" {
  expect broken_rule("cora", :curator, state => state.catalog.formats.remove("txt"))
    == "nothing leaves the catalog"
}
