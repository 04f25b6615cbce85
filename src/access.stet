// Who may see and do what. Queries and mutations get their rows from these functions, and don't
// test the user themselves.
import calls
import server/backend { Tx, User }
import server/private_rows { Private }
import ../share/machine { Machine }
import ./roles { Role }
import ./saved_claim { Claim }
import ./state { State }

type Side = maker | dealer(code: Text)

// Someone who works for the maker or for a dealer. Only this module can make one.
pub check Viewer { user_id: Text, side: Side }

pub fn viewer(db: State, user: User) -> Viewer { identify(db, user.id, user.role) }

// The same for a mutation, where the rules know the person by `tx`.
pub fn actor(db: State, tx: Tx) -> Viewer { identify(db, tx.user_id, tx.role) }

fn identify(db: State, user_id: Str, rank: Int) -> Viewer {
  claim if succeeds {
    match result.side {
      :maker => rank >= Role.assessor.rank()
      :dealer(code) => db.employers.row(user_id) == code
    }
  }

  if rank >= Role.assessor.rank() { return Viewer { user_id, side: :maker } }
  employer = db.employers.get(user_id)
    else fail calls.forbidden("Your account isn't linked to a dealer. Ask the assessor to link it.")

  Viewer { user_id, side: :dealer(employer) }
}

pub fn Viewer.dealer_code(self) -> Text {
  :dealer(code) = @side else fail calls.forbidden("Only a dealer can send a claim.")
  code
}

// ## Machines

// Every machine and its id, by name.
pub fn Viewer.machines(self, db: State) -> List<(Text, Machine)> {
  db.machines.all_by(it => it.name).to_list()
}

pub fn Viewer.find_machine(self, db: State, id: Str) -> Machine { db.machine(id) }

// ## Claims

pub data FoundClaim { id: Text, dealer_code: Text, saved: Claim }

// This is the only way for an export to look inside a claim.
pub fn Viewer.open(self, id: Str, stored: Private<Claim>) -> FoundClaim? {
  claim (result is not none) == (@side is :maker or @side == :dealer(stored.owner))

  reader = private_rows.read_as(if @side is :dealer(code) { code } else { stored.owner })
  FoundClaim { id, dealer_code: stored.owner, saved: try stored.read(reader) }
}

// Another dealer's claim gets the same answer as one that doesn't exist.
pub fn Viewer.find_claim(self, db: State, id: Str) -> FoundClaim {
  if db.claims.get(id) is some(stored) and @open(id, stored) is some(found) { return found }
  fail calls.not_found("There's no such claim.")
}
