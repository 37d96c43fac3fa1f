// These tests break each rule in `State.rules` on purpose. The routes never do, so nothing else
// would notice if a rule were weakened or removed.
import ./sun { Position }

// Returns whether the rules let this user make this edit to `before`.
fn is_allowed(before: State, user_id: Str, role: Int, make_edit: fn(edit State)) -> Bool {
  var after = copy before, tx = saved_state.fake_tx(user_id, Moment.epoch(), role)
  make_edit(edit after)
  saved_state.run_rules(before, after, edit tx)
  tx.broken_rule is none
}

test "only the office changes the sun table" {
  noon = SunTable { positions: [Position { azimuth: 180, altitude: 45, minutes: 60 }] }
  expect is_allowed(State {}, "office", office_role, state => state.sun.put(sun_key, noon))
  expect not is_allowed(State {}, "ann", 0, state => state.sun.put(sun_key, noon))
}
