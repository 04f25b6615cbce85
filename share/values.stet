// Small values that many records hold. A form shows the message that follows each `where`.

pub type Euros = Decimal(2)

pub type Name = Text
  where not it.is_blank() and it.char_count() <= 80, "Enter a name of up to 80 characters."
