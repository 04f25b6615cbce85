// A model of espresso machine, as the assessor describes it.
import ./parts { PartId, PartNumber, Parts }
import ./values { Name }

pub type WarrantyMonths = Int where 1 <= it <= 240, "Enter from 1 to 240 months."

pub data Model { name: Name, warranty_months: WarrantyMonths = 24 }

pub data Machine {
  model: Model,
  parts: Parts = [],
  next_part_id: PartId = 1,  // Claims outlive parts, so a removed part's id is never used again.

  // These tell which parts have been added back. A part's number is kept once it's edited or
  // removed.
  first_numbers: Map<PartId, PartNumber> = Map(),
  next_id_at_removal: Map<PartId, PartId> = Map(),
}
