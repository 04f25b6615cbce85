// A firm that repairs machines. Several people may work for one.
import fields
import ./payment { HourlyRate }
import ./values { Name }

// The code begins the number of each of the dealer's claims, so it never changes.
pub type DealerCode = Text
  where 2 <= it.size <= 8 and it.bytes.all(byte => byte is 'A'..='Z' | 'a'..='z'),
    "Enter 2 to 8 letters, from A to Z."

pub data DealerDetails { name: Name, town: Name, hourly_rate: HourlyRate }

pub DealerDetails is fields.Fields
