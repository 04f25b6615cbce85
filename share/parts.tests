pub fn part(id: PartId, name: Str, price: Price, minutes: Minutes, behind: List<PartId>) -> Part {
  Part { id, details: PartDetails { number: "P-{id}", name, price, minutes, behind } }
}

pub const panel = 1
pub const cover = 2
pub const element = 3
pub const probe = 4
pub const pump = 5
pub const wand = 6

// The pump is behind the panel twice over: directly, and by way of the cover.
pub fn small_list() -> Parts {
  [
    part(panel, "Panel", 40.00, 5, []),
    part(cover, "Cover", 25.50, 11, [panel]),
    part(element, "Element", 96.40, 30, [cover]),
    part(probe, "Probe", 18.25, 7, [cover]),
    part(pump, "Pump", 130.00, 23, [panel, cover]),
    part(wand, "Wand", 52.00, 9, []),
  ]
}

// Makes a list of any shape. Each pair is a part's minutes, and a bit for each of the eight parts
// before it that may be in its way.
pub fn generated_list(shape: [(u8, u8)]) -> Parts {
  var parts = List<Part>()
  for id, (minutes, bits) in shape[..min(shape.size, 12)] {
    var behind = List<PartId>()
    for back in 0..min(id, 8) {
      if (bits >> back) & 1 == 1 { behind.push(id - back - 1) }
    }

    parts.push(part(id, "Part {id}", Euros.units(id * 137), minutes, behind))
  }

  parts
}

// A slow model, which follows every chain and pays no attention to the list's order.
pub fn is_reached(parts: [Part], from: PartId, step: PartId) -> Bool {
  from == step
    or (find(parts, from) else never).details.behind.any(id => is_reached(parts, id, step))
}

fn step_ids(repairs: [PartId]) -> List<PartId> { steps_for(small_list(), repairs).map(it => it.id) }

expect step_ids([]) == []
expect step_ids([wand]) == [wand]
expect step_ids([element]) == [panel, cover, element]
expect step_ids([pump]) == [panel, cover, pump]
expect step_ids([probe, element, cover]) == [panel, cover, element, probe]

test "a list has no order if it has a loop, a missing part or the same part twice" {
  expect put_in_order([part(1, "A", 0, 1, [1])]) is none
  expect put_in_order([part(1, "A", 0, 1, [3]), part(2, "B", 0, 1, [1]), part(3, "C", 0, 1, [2])])
    is none
  expect put_in_order([part(1, "A", 0, 1, [9])]) is none
  expect put_in_order([part(1, "A", 0, 1, []), part(1, "B", 0, 1, [])]) is none
}

test "a list without a loop is put in order, and loses nothing" (shape: List<(u8, u8)>) {
  parts = generated_list(shape)
  ordered = put_in_order(parts.reversed()) else panic("it has no loop")
  expect ordered.sorted_by(it => it.id) == parts
}

test "the steps are the parts that some chain reaches" (shape: List<(u8, u8)>, ticks: u16) {
  parts = generated_list(shape)
  repairs = parts.map(it => it.id).filter(id => (ticks >> id) & 1 == 1)
  expect steps_for(parts, repairs)
    == parts.filter(step => repairs.any(id => is_reached(parts, id, step.id)))
}
