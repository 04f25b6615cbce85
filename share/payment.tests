import ./parts { cover, element, generated_list, is_reached, panel, probe, pump, small_list, wand }

fn minutes_for(approved: [PartId]) -> Int { payment_for(small_list(), approved, 50.00).minutes }

expect minutes_for([element]) == 5 + 11 + 30
expect minutes_for([element, probe]) == 5 + 11 + 30 + 7
expect minutes_for([probe]) == 5 + 11 + 7
expect minutes_for([pump]) == 5 + 11 + 23
expect minutes_for([panel, cover, probe, wand]) == 5 + 11 + 7 + 9
expect payment_for(small_list(), [], 50.00).total == 0

test "a part that only comes off is paid for its time and not its price" {
  payment = payment_for(small_list(), [element, probe, probe], 50.00)
  expect (payment.for_parts, payment.for_labor, payment.total) == (114.65, 44.17, 158.82)
}

test "half a cent of labor goes to the dealer" {
  expect payment_for(small_list(), [wand], 50.30).for_labor == 7.55  // 7.545
  expect payment_for(small_list(), [wand], 50.29).for_labor == 7.54  // 7.5435
}

test "the time matches a slow model" (shape: List<(u8, u8)>, ticks: u16) {
  list = generated_list(shape)
  approved = list.map(it => it.id).filter(id => (ticks >> id) & 1 == 1)
  var expected = 0
  for step in list {
    if approved.any(id => is_reached(list, id, step.id)) { expected += step.details.minutes }
  }

  expect payment_for(list, approved, 60.00).for_labor == Euros.units(expected * 100)
}
