import ./parts { cover, element, generated_list, panel, part, probe, small_list, wand }

const refused = Ruling.refused("Limescale")

// A visit whose claim, at €50 an hour, was settled with these rulings.
pub fn settled_with(approved: [PartId], turned_down: [PartId]) -> Standing {
  steps = steps_for(small_list(), approved + turned_down)
  Standing {
    steps,
    rulings: Map.of(
      approved + turned_down,
      id => (id, if approved.has(id) { Ruling.approved } else { refused }),
    ),
    paid: payment_for(steps, approved, 50.00).amounts(),
  }
}

test "a part counts as reversed, or as approved if it was forgotten, until it has its ruling" {
  (earlier, named) = (settled_with([cover, element], [probe]), [element, probe, wand])
  expect earlier.payable(named, Map()) == [cover, probe, wand]
  expect earlier.payable(named, Map.of(named, id => (id, Ruling.approved)))
    == [cover, element, probe, wand]
  expect earlier.payable(named, Map.of(named, id => (id, refused))) == [cover]
}

test "labor is rounded on the whole visit, and not on the difference" {
  // 46 minutes come to €38.33, and 53 to €44.17. Seven by themselves would be €5.83.
  expect settled_with([element], []).difference(small_list(), [probe], Map(), 50.00)
    == Amounts { minutes: 7, for_parts: 18.25, for_labor: 5.84, total: 24.09 }
}

test "what's subtracted is what was paid, whatever today's sums come to" {
  paid = Amounts { minutes: 61, for_parts: 101.01, for_labor: 50.83, total: 151.84 }
  earlier = Standing { ..settled_with([element], []), paid }
  expect earlier.difference(earlier.steps, [element], Map(), 50.00)
    == Amounts { minutes: -61, for_parts: -101.01, for_labor: -50.83, total: -151.84 }
}

test "a saved step keeps what must come off first, even if the list now has it the other way round" {
  earlier = settled_with([cover], [])
  listed: Parts = [
    part(wand, "Wand", 52.00, 9, []),
    part(cover, "New cover", 99.00, 99, [wand]),
    part(panel, "New panel", 99.00, 99, [cover]),
    part(probe, "Probe", 20.00, 8, [panel]),
  ]
  expect earlier.steps_after(listed, [probe]) == earlier.steps + [listed[3]]
  expect earlier.steps_after([], [panel]) == earlier.steps
}

test "any two lists can be put together" (
  was: List<(u8, u8)>,
  ticks: u16,
  now: List<(u8, u8)>,
  more: u16,
) {
  // The new list's ids run backward, so it disagrees with the old one about what comes off first.
  listed: Parts = generated_list(now).map(it => {
    part(11 - it.id, "New", 1.00, it.details.minutes, it.details.behind.map(id => 11 - id))
  })

  old_list = generated_list(was)
  steps = steps_for(old_list, old_list.map(it => it.id).filter(id => (ticks >> id) & 1 == 1))
  named = listed.map(it => it.id).filter(id => (more >> id) & 1 == 1)
  after = Standing { ..settled_with([], []), steps }.steps_after(listed, named)
  expect after.starts_with(steps) and named.all(id => parts.find(after, id) is not none)
  for added in after[steps.size..] {
    expect listed.has(added) and named.any(id => parts.is_reached(after, id, added.id))
  }
}
