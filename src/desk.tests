// The desk that most scenes start from.
import server/scenarios { TestClient }
import ../share/parts { PartId }
import ./claims { ShownClaim }
import ./dealers { add_dealer }
import ./filing
import ./machines { add_machine }
import ./people { invited }
import ./saved_claim { sample_visit }

// Ida is an assessor. Ann works for Rossi, at €50 an hour, and Bo for Berg, at €72. The machine has
// the parts in `small_list`.
pub data Desk { ida: TestClient, ann: TestClient, bo: TestClient, ann_id: Text, machine: Text }

pub fn Desk.new() -> Desk {
  (ida, _) = invited("Ida", :assessor)
  add_dealer(ida, "ROS", "Rossi", 50.00)
  add_dealer(ida, "BER", "Berg", 72.00)
  ((ann, ann_id), (bo, _)) = (invited("Ann", employer: "ROS"), invited("Bo", employer: "BER"))
  Desk { ida, ann, bo, ann_id, machine: add_machine(ida, "Aurora") }
}

pub fn Desk.send(self, sender: TestClient, replaced: List<PartId>, serial: Str = "A-100") -> Text {
  sender.send(Server.filing.send(sample_visit(@machine, replaced, serial)))
}

pub fn Desk.shown(self, id: Str) -> ShownClaim { @ida.send(Server.claims.one(id)) }
