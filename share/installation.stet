// A machine's warranty, and what to say when its installation date has moved since another claim.
import time { Date }
import ./machine { WarrantyMonths }

// Returns the warranty's last day, if that was before the visit.
pub fn warranty_ended_on(installed_on: Date, months: WarrantyMonths, visited_on: Date) -> Date? {
  last_day = try installed_on.plus_months(months)
  if last_day < visited_on { last_day } else { none }
}

// The earliest installation date on a machine's other claims, and the claim that it comes from.
pub data DateOnRecord { installed_on: Date, claim_id: Text }

pub data MovedDate { on_record: DateOnRecord, warranty_ended_on: Date? }

// Returns none unless `installed_on` is the later date. A form may not have the visit's date yet.
pub fn moved_date(
  on_record: DateOnRecord,
  installed_on: Date,
  months: WarrantyMonths,
  visited_on: Date?,
) -> MovedDate? {
  if installed_on <= on_record.installed_on { return none }
  day = visited_on else return MovedDate { on_record, warranty_ended_on: none }
  MovedDate { on_record, warranty_ended_on: warranty_ended_on(on_record.installed_on, months, day) }
}
