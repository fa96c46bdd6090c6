// These tests break each rule in `State.rules` on purpose. The routes never do, so nothing else
// would notice if a rule were weakened or removed.
import ./samples { english_table, symbols_in }

// Returns the name of the rule that stops `user_id` from making this edit, if any does.
fn broken_rule(before: State, user_id: Str, make_edit: fn(edit State)) -> Text? {
  var after = copy before, tx = saved_state.fake_tx(user_id, Moment.epoch())
  make_edit(edit after)
  saved_state.run_rules(before, after, edit tx)
  tx.broken_rule.map(rule => "{rule.text()}")
}

test "nobody but a coordinator gives out duties" {
  expect broken_rule(State {}, "tara", state => state.duties.put("tara", Duties {
    proofreads: true,
  })) == "only a coordinator gives out duties"
}

test "a symbol table can't change unnoticed" {
  var before = State {}
  before.tables.put("english", SymbolTable { version: 1, symbols: symbols_in(english_table) })
  expect broken_rule(before, "meera", state => state.tables.put("english", SymbolTable {
    version: 1,
    symbols: [],
  })) == "a changed symbol table has a new version"
}
