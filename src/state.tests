// These tests break each rule in `State.rules` on purpose. The routes never do, so nothing else
// would notice if a rule were weakened or removed.
import ./shapes { Block, Plot }
import ./sun { Position }

// Returns whether the rules let this user make this edit to `before`.
fn is_allowed(before: State, user_id: Str, role: Int, make_edit: fn(edit State)) -> Bool {
  var after = copy before, tx = saved_state.fake_tx(user_id, Moment.epoch(), role)
  make_edit(edit after)
  saved_state.run_rules(before, after, edit tx)
  tx.broken_rule is none
}

const noon = SunTable { positions: [Position { azimuth: 180, altitude: 45, minutes: 60 }] }
const wall = Block { x: 0, y: -1, width: 10, depth: 1, height: 5 }

const lawn = Garden {
  name: "Lawn",
  owner: "olga",
  plots: [Plot { x: 0, y: 0, width: 10, depth: 10 }],
  allowance: 20,
}

test "only the office changes the district" {
  role = each(0, office_role)
  table = each(0..3)
  allowed = is_allowed(State {}, "olga", role, state => match table {
    0 => state.sun.put(sun_key, noon)
    1 => state.gardens.put("lawn", lawn)
    else => state.buildings.put("wall", Building { name: "Wall", blocks: [wall] })
  })

  expect allowed == (role == office_role)
}
