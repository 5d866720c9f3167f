// These tests break each rule in `State.rules` on purpose. The mutations never do, so nothing else
// would notice if a rule were weakened or removed.
import ./fit { fitting }
import ./gowns { listing }

fn sample_state() -> State {
  var sample = State {}
  sample.gowns.insert("odette", Gown { listing: listing("Odette") })
  sample
}

// Returns whether the rules let someone make this edit to the sample. Fay is the fitter.
fn is_allowed(user_id: Str, make_edit: fn(edit State)) -> Bool {
  role: Role = if user_id == "fay" { :fitter } else { :bride }
  before = sample_state()
  var after = copy before, tx = saved_state.fake_tx(user_id, Moment.epoch(), role.rank())
  make_edit(edit after)
  saved_state.run_rules(before, after, edit tx)
  tx.broken_rule is none
}

test "only a fitter can set someone else's name" {
  expect is_allowed(each("ann", "fay"), db => db.names.put("ann", "Ann"))
  expect not is_allowed("bo", db => db.names.put("ann", "Ann"))
}

test "only a fitter changes a gown" {
  renamed = Gown { listing: listing("Odile") }
  expect is_allowed("fay", db => db.gowns.put("odette", renamed))
  expect not is_allowed("ann", db => db.gowns.put("odette", renamed))
}

test "only a bride changes her measurements" {
  anns = Private("ann", fitting(30, 150))
  expect is_allowed("ann", db => db.fittings.put("ann", anns))
  expect not is_allowed(each("bo", "fay"), db => db.fittings.put("ann", anns))
  expect not is_allowed("bo", db => db.fittings.put("bo", anns))
}

test "only a bride changes her ticks" {
  expect is_allowed("ann", db => db.ticks.put(("odette", "ann"), Moment.epoch()))
  expect not is_allowed(each("bo", "fay"), db => db.ticks.put(("odette", "ann"), Moment.epoch()))
}
