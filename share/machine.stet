// A model of espresso machine, as the assessor describes it.

// A form shows the message that follows each `where`.
pub type Name = Text
  where not it.is_blank() and it.char_count() <= 80, "Enter a name of up to 80 characters."

pub type WarrantyMonths = Int where 1 <= it <= 240, "Enter from 1 to 240 months."

pub data Model { name: Name, warranty_months: WarrantyMonths = 24 }

pub data Machine { model: Model }
