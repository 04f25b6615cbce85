// What the server saves, and the rules that it follows. Rows are held in memory, and each change is
// synced to a log on disk before the reply is sent.
import calls
import unicode
import server/members
import server/saved_state
import server/store
import ../share/dealer { DealerDetails }
import ../share/machine { Machine }
import ./roles { Role }

// A form shows the message that follows each `where`.
pub type UserName = Text
  where not it.is_blank() and it.char_count() <= 100, "Enter a name of up to 100 characters."

pub data Dealer { details: DealerDetails }

pub data MachineIndexes { name: store.Index<Text> }

pub MachineIndexes is store.Indexes<Text, Machine> {
  fn add_keys(edit self, _id: Text, machine: Machine) {
    @name.add_unique(unicode.name_key(machine.model.name))
  }
}

pub type State {
  // By user id. Show these to others, and not email addresses.
  pub names: store.Table<Text, UserName> = store.Table(),
  // by id
  pub dealers: store.Table<Text, Dealer> = store.Table(),  // by code
  pub employers: store.Table<Text, Text> = store.Table(),  // a dealer's code, by user id
  pub machines: store.Table<Text, Machine, store.InMemory, MachineIndexes> = store.Table(),
}

pub State is store.Tables

pub fn State.machine(self, id: Str) -> Machine {
  @machines.get(id) else fail calls.not_found("There's no such machine.")
}

pub const database = saved_state.Database<State>.new()

// Users sign in with an email address that they've shown is theirs. Their session is in a cookie.
pub const store_options: saved_state.Options = saved_state.Options {
  members: members.Options {
    token_transport: :cookie,
    names: :confirmed_emails,
    // So that an admin who leaves can be removed by another. Any admin can then demote or disable
    // the rest, so say that in your README.
    top_role: Role.admin.rank(),
  },
}

pub State is saved_state.Stored {
  keeps_members = true
  keeps_jobs = true
  staff_role = Role.assessor.rank()  // The lowest rank for an export that takes `Staff`.

  // This runs after every change. If a rule is broken, nothing is saved, and `stet prove` shows
  // that no mutation breaks one that has a `proved require`.
  fn rules(before: State, after: State, edit tx: saved_state.Tx) {
    State { names, dealers, employers, machines } = after
    is_assessor = tx.role >= Role.assessor.rank()

    only_own_name = names.all_changes(before.names, (member_id, _, _) => member_id == tx.user_id)
    tx.guard_rule("only an assessor can set someone else's name", only_own_name or is_assessor)

    lists_are_untouched = dealers.all_changes(before.dealers, (_, _, _) => false)
      and employers.all_changes(before.employers, (_, _, _) => false)
      and machines.all_changes(before.machines, (_, _, _) => false)
    kept_lists = tx.keeps_rule(
      "only an assessor changes the maker's lists",
      is_assessor or lists_are_untouched,
    )
    proved require kept_lists
  }
}
