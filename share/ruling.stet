// The assessor's answer on a part, and how far a claim has come.
import fields
import ./parts { PartId }

pub type Reason = Text
  where not it.is_blank() and it.char_count() <= 300, "Give a reason, in up to 300 characters."

pub type Ruling = approved | refused(reason: Reason)

pub Ruling is fields.Fields

// A part that's still waiting for its ruling has no entry.
pub type Rulings = Map<PartId, Ruling>

pub table Status | label: Str  | is_open: Bool {
  waiting        | "Waiting"   | true
  in_review      | "In review" | true
  settled        | "Settled"   | false
  withdrawn      | "Withdrawn" | false
}

pub Status is fields.Fields
