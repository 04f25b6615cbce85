// What a dealer says about a repair visit. It has no prices or times, which are the maker's to set.
import time { Date }
import ./parts { PartId }
import ./values { Name }

pub type MachineId = Text where not it.is_empty(), "Choose a machine."

pub type Serial = Text
  where it.size <= 30 and not serial_key(it).is_empty(),
    "Enter the serial number from the machine's plate."

pub type Fault = Text
  where not it.is_blank() and it.char_count() <= 2_000,
    "Describe the fault in up to 2,000 characters."

pub type Replaced = List<PartId>
  where not it.is_empty() and Set.of(it).size == it.size, "Tick each part that you replaced."

pub data Visit {
  machine_id: MachineId,
  serial: Serial,
  customer: Name,
  installed_on: Date,
  visited_on: Date,
  fault: Fault,
  replaced: Replaced,
}

// The parts are listed in the order that they were ticked, which means nothing.
pub fn Visit.says_the_same_as(self, other: Visit) -> Bool {
  Visit { ..self, replaced: other.replaced } == other
    and @replaced.all(id => other.replaced.has(id))
    and other.replaced.all(id => @replaced.has(id))
}

// People copy a plate in different ways, so only its letters and digits count.
pub fn serial_key(serial: Str) -> Text {
  serial.upper_ascii().bytes.filter(byte => byte is 'A'..='Z' | '0'..='9').utf8_lossy()
}

expect serial_key(" ab-12/3 ") == "AB123"
expect serial_key("az_AZ.09") == "AZAZ09"
expect serial_key("@[`\{/:–é") == ""
