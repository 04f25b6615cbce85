// How far a new desk is from taking its first claim.
import server/backend { Staff }
import ./state { State }

pub data Progress { has_parts: Bool, has_dealer: Bool, has_dealers_person: Bool }

export query progress(_: Staff, db: State) -> Progress {
  Progress {
    has_parts: db.machines.all().values().any(machine => not machine.parts.is_empty()),
    has_dealer: db.dealers.size() > 0,
    has_dealers_person: db.employers.size() > 0,
  }
}
