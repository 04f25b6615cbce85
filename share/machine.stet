// A model of espresso machine, as the assessor describes it.
import ./parts { PartId, PartNumber, Parts }
import ./values { Name }

pub type WarrantyMonths = Int where 1 <= it <= 240, "Enter from 1 to 240 months."

pub data Model { name: Name, warranty_months: WarrantyMonths = 24 }

pub data Machine {
  model: Model,
  parts: Parts = [],
  next_part_id: PartId = 1,  // Claims outlive parts, so a removed part's id is never used again.

  // The number that a part was added under, once it has been renumbered or removed. Only that one
  // tells whether it's an earlier part that was added back (src/same_part.stet).
  first_numbers: Map<PartId, PartNumber> = Map(),

  // What `next_part_id` was when a part was removed. Any part with a lower id was added before
  // then.
  next_id_at_removal: Map<PartId, PartId> = Map(),
}
