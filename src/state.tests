// These tests break each rule in `State.rules` on purpose. The mutations never do, so nothing else
// would notice if a rule were weakened or removed. The same works for a rule that you add.

// Returns whether the rules let `user_id` make this edit.
fn is_allowed(user_id: Str, role: Int = 0, make_edit: fn(edit State)) -> Bool {
  before = State {}
  var after = copy before, tx = saved_state.fake_tx(user_id, Moment.epoch(), role)
  make_edit(edit after)
  saved_state.run_rules(before, after, edit tx)
  tx.broken_rule is none  // It's an Error, whose text() is the rule's message, or else its name.
}

test "only an assessor can set someone else's name" {
  expect is_allowed("ann", current => current.names.put("ann", "Ann"))
  expect not is_allowed("bo", current => current.names.put("ann", "Ann"))
  expect is_allowed("bo", Role.assessor.rank(), current => current.names.put("ann", "Ann"))
}

test "only an assessor changes the maker's lists" {
  role = each(Role.dealer, Role.assessor)
  rossi = Dealer { details: DealerDetails { name: "Rossi", town: "Turin", hourly_rate: 999.00 } }
  aurora = Machine { model: machine.Model { name: "Aurora" } }
  may = role is :assessor
  expect is_allowed("ann", role.rank(), current => current.dealers.put("ROS", rossi)) == may
  expect is_allowed("ann", role.rank(), current => current.employers.put("ann", "BER")) == may
  expect is_allowed("ann", role.rank(), current => current.machines.put("aurora", aurora)) == may
}
