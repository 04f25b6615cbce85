// The desk that most scenes start from.
import calls { Edit, ExportCall, Seen }
import time
import server/scenarios { move_clock, TestClient }
import ../share/machine { Model }
import ../share/parts { PartId }
import ../share/ruling { Ruling }
import ../share/values { Euros }
import ../share/visit { Visit }
import ./account { signed_in }
import ./adjusting { Request }
import ./assessing
import ./claims { ClaimVersion, PartVersion, ShownClaim }
import ./dealers { add_dealer }
import ./example_machine { group_solenoid, heating_element, safety_thermostat }
import ./filing
import ./machines { add_machine }
import ./people { invited }
import ./saved_claim { day, sample_visit }

// Ida is an assessor. Ann works for Rossi, at €50 an hour, and Bo for Berg, at €72. The machine has
// the parts in `small_list`.
pub data Desk { ida: TestClient, ann: TestClient, bo: TestClient, ann_id: Text, machine: Text }

pub fn Desk.new() -> Desk {
  (ida, _) = invited("Ida", :assessor)
  add_dealer(ida, "ROS", "Rossi", 50.00)
  add_dealer(ida, "BER", "Berg", 72.00)
  ((ann, ann_id), (bo, _)) = (invited("Ann", employer: "ROS"), invited("Bo", employer: "BER"))
  Desk { ida, ann, bo, ann_id, machine: add_machine(ida, "Aurora") }
}

// The same people, with the made-up Esempio Due as their machine.
pub fn Desk.with_example() -> Desk {
  desk = Desk()
  Desk { ..desk, machine: desk.ida.send(Server.machines.add_example()) }
}

pub fn Desk.send(self, sender: TestClient, replaced: List<PartId>, serial: Str = "A-100") -> Text {
  sender.send(Server.filing.send(sample_visit(@machine, replaced, serial)))
}

// Sends a claim for the heating element of the Esempio Due A-100, with its serial number retyped.
pub fn Desk.send_dated(
  self,
  sender: TestClient,
  installed: Str,
  visited: Str = "2027-02-25",
) -> Text {
  sender.send(Server.filing.send(Visit {
    ..sample_visit(@machine, [heating_element], "a100"),
    installed_on: day(installed),
    visited_on: day(visited),
  }))
}

// Copies the desk's machine as Tre, whose parts have the same ids.
pub fn Desk.add_tre(self) -> Text {
  @ida.send(Server.machines.add(Model { name: "Tre" }, @machine))
}

pub fn Desk.shown(self, id: Str) -> ShownClaim { @ida.send(Server.claims.one(id)) }
pub fn Desk.seen(self, id: Str) -> Seen<ClaimVersion> { Seen.of(@shown(id).version) }

pub fn Desk.seen_part(self, id: Str, part: PartId) -> Seen<PartVersion> {
  Seen.of(@shown(id).part_versions.first_where(it => it.part == part) else panic("not claimed"))
}

pub const limescale = Ruling.refused("Limescale")

pub fn Desk.rule(self, id: Str, part: PartId, given: Ruling) {
  @ida.send(Server.assessing.rule(@seen_part(id, part), given))
}

// Approves whatever has no ruling yet, and settles the claim.
pub fn Desk.settle(self, id: Str) {
  @ida.send(Server.assessing.approve_rest(@seen(id)))
  @ida.send(Server.assessing.settle(@seen(id)))
}

pub fn Desk.correction(self, id: Str, replaced: List<PartId>) -> ExportCall<Visit> {
  entered = @shown(id).visit
  Server.filing.correct(id, Edit.of(entered, Visit { ..entered, replaced }))
}

// Opens an adjustment of ROS-0001, unless another claim is given.
pub fn opening(named: List<PartId>, claim_id: Str = "ROS-0001") -> ExportCall<Text> {
  Server.adjusting.open(claim_id, Request { reason: "Please look again.", named })
}

// Refuses these parts, approves the rest, and settles it. Returns its `amounts`.
pub fn Desk.decide(self, id: Str, refused: [PartId] = []) -> Text {
  for part in refused { @rule(id, part, limescale) }
  @settle(id)
  @amounts(id)
}

// The minutes, and what's paid for parts, for labor and in all.
pub fn Desk.amounts(self, id: Str) -> Text {
  paid = @shown(id).statement.payment
  "{paid.minutes}, {paid.for_parts}, {paid.for_labor}, {paid.total}"
}

pub fn Desk.paid_in_all(self, id: Str = "ROS-0001") -> Euros {
  (@ida.send(Server.adjusting.of_claim(id)) else panic("it isn't settled")).paid_in_all
}

// Rossi's ROS-0001, for an Esempio Due, is settled on March 1 with these rulings.
pub fn Desk.with_settled(approved: [PartId], refused: [PartId] = []) -> Desk {
  desk = Desk.with_example()
  _ = desk.decide(desk.send(desk.ann, approved + refused), refused)
  desk
}

// That claim was paid €135.27 for the group solenoid and the thermostat, but not for the element.
pub fn Desk.with_refused_element() -> Desk {
  Desk.with_settled([group_solenoid, safety_thermostat], refused: [heating_element])
}

// Rossi's ROS-0001 is waiting. It's for the Esempio Due A-100, whose warranty is 24 months.
pub fn Desk.with_record() -> Desk {
  desk = Desk.with_example()
  _ = desk.send_dated(desk.ann, "2024-05-10", "2026-01-12")
  desk
}

// Sets the clock, and signs everyone in again, since their sessions may have ended.
pub fn Desk.move_to(edit self, moment: Str) {
  move_clock((time.parse(moment) else panic("that isn't a time")) - Clock.now())
  (@ida, @ann, @bo) = (signed_in("ida"), signed_in("ann"), signed_in("bo"))
}
