// Who may see and do what. Queries and mutations get their rows from these functions, and don't
// test the user themselves.
import calls
import server/backend { User }
import ../share/machine { Machine }
import ./roles { Role }
import ./state { State }

pub type Side = maker | dealer(code: Text)

// An assessor is on the maker's side. Someone who works for no dealer is on neither.
pub fn side_of(db: State, user_id: Str, rank: Int) -> Side {
  if rank >= Role.assessor.rank() { return :maker }
  code = db.employers.get(user_id)
    else fail calls.forbidden("Your account isn't linked to a dealer. Ask the assessor to link it.")

  :dealer(code)
}

// Every machine and its id, by name. Prices are only for the maker and its dealers.
pub fn machines(db: State, user: User) -> List<(Text, Machine)> {
  _ = side_of(db, user.id, user.role)
  db.machines.all_by(it => it.name).to_list()
}

pub fn listed_machine(db: State, user: User, id: Str) -> Machine {
  _ = side_of(db, user.id, user.role)
  db.machine(id)
}
