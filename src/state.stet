// What the server saves, and where its rules are run. Rows are held in memory, and each change is
// synced to a log on disk before the reply is sent.
import calls
import unicode
import server/members
import server/private_rows { Private }
import server/saved_state
import server/store
import ../share/dealer { DealerDetails }
import ../share/machine { Machine }
import ../share/parts { is_needed_for, PartId }
import ../share/ruling { Ruling }
import ../share/visit { Visit }
import ./claim_indexes { ClaimIndexes }
import ./roles { Role }
import ./rules
import ./saved_adjustment { adjustment_id, follows }
import ./saved_claim { Claim, Terms }

// A form shows the message that follows each `where`.
pub type UserName = Text
  where not it.is_blank() and it.char_count() <= 100, "Enter a name of up to 100 characters."

pub data Dealer { details: DealerDetails }

pub data MachineIndexes { name: store.Index<Text> }

pub MachineIndexes is store.Indexes<Text, Machine> {
  fn add_keys(edit self, _id: Text, machine: Machine) {
    @name.add_unique(unicode.name_key(machine.model.name))
  }
}

pub type State {
  // By user id. Show these to others, and not email addresses.
  pub names: store.Table<Text, UserName> = store.Table(),
  // By code.
  pub dealers: store.Table<Text, Dealer> = store.Table(),
  // A dealer's code, by user id.
  pub employers: store.Table<Text, Text> = store.Table(),
  // By id.
  pub machines: store.Table<Text, Machine, store.InMemory, MachineIndexes> = store.Table(),
  // By number, as in ROS-0001, or ROS-0001-A1 for an adjustment. Each one's owner is its dealer's
  // code.
  pub claims: store.Table<Text, Private<Claim>, store.InMemory, ClaimIndexes> = store.Table(),
}

pub State is store.Tables

pub fn State.dealer(self, code: Str) -> DealerDetails {
  @dealers.get(code)?.details else fail calls.not_found("There's no such dealer.")
}

// Returns their codes.
pub fn State.dealers_named(self, name: Str) -> List<Text> {
  wanted = unicode.name_key(name)
  @dealers.all()
    .to_list()
    .filter(((_, dealer)) => unicode.name_key(dealer.details.name) == wanted)
    .map(((code, _)) => copy code)
}

pub fn State.machine(self, id: Str) -> Machine {
  @machines.get(id) else fail calls.not_found("There's no such machine.")
}

pub const database = saved_state.Database<State>.new()

// Users sign in with an email address that they've shown is theirs. Their session is in a cookie.
pub const store_options: saved_state.Options = saved_state.Options {
  members: members.Options {
    token_transport: :cookie,
    names: :confirmed_emails,
    // So that an admin who leaves can be removed by another. Any admin can then demote or disable
    // the rest.
    top_role: Role.admin.rank(),
  },
}

pub State is saved_state.Stored {
  keeps_members = true
  keeps_jobs = true
  staff_role = Role.assessor.rank()  // The lowest rank for an export that takes `Staff`.

  // This runs after every change.
  fn rules(before: State, after: State, edit tx: saved_state.Tx) {
    // A new table won't compile until it's listed here, so that its rules aren't forgotten.
    State { names: _, dealers: _, employers: _, machines: _, claims: _ } = after

    rules.about_lists(before, after, edit tx)
    rules.about_people(before, after, edit tx)
    rules.about_claims(before, after, edit tx)
    rules.about_adjustments(before, after, edit tx)
    rules.about_limits(before, after, edit tx)

    // Only a function that has such a line passes those of its callees on, to each mutation.
    proved require true
  }

  // These are true of every claim. A new release also tests them on the claims that it finds saved.
  fn invariants(before: State, after: State, edit checks: saved_state.Checks) {
    // Each answer is only tested when it changes, so a proof needn't know that the old row passed.
    status_fits = after.claims.all_new_values(
      before.claims,
      row => opened(row).has_status_of_history(),
      fits => fits,
    )
    kept_status = checks.keeps_rule("a claim's status agrees with its history", status_fits)
    proved require kept_status

    rulings_fit = after.claims.all_new_values(
      before.claims,
      row => opened(row).has_only_own_rulings(),
      fits => fits,
    )
    kept_rulings = checks.keeps_rule("only a part that's on a claim has a ruling", rulings_fit)
    proved require kept_rulings
  }
}

// Only the rules and proofs may use this, as main.stet claims.
pub fn opened(stored: Private<Claim>) -> read Claim {
  stored.read(private_rows.read_as(stored.owner)) else panic("that's its owner")
}

pub spec fn State.saved_claim(self, id: Text) -> Claim? { opened(try @claims.row(id)) }

pub spec fn State.ruling_on(self, id: Text, part: PartId) -> Ruling? {
  (try @saved_claim(id)).rulings.get(part)
}

pub fn State.lists_terms(self, code: Str, entered: Visit, terms: Terms) -> Bool {
  listed = @machines.get(entered.machine_id) else return false
  terms.model == listed.model
    and @dealers.get(code)?.details.hourly_rate == terms.hourly_rate
    and terms.steps.all(step => listed.parts.has(step))
    and entered.replaced.all(id => terms.steps.any(step => step.id == id))
}

// Its number says what it follows, so no two can follow the same one, and only the last is open.
pub fn State.is_next_adjustment(self, id: Str, next: Private<Claim>) -> Bool {
  adjustment = opened(next).adjustment else return false
  (claim_id, number) = (adjustment.claim_id, adjustment.number)
  if number < 1 or id != adjustment_id(claim_id, number) { return false }
  first = @claims.get(claim_id) else return false
  previous = @claims.get(adjustment_id(claim_id, number - 1)) else return false
  listed = @machines.get(opened(next).visit.machine_id) else return false
  opened(first).adjustment is none
    and previous.owner == next.owner
    and follows(opened(previous), opened(next), listed)
}

// A claim keeps only some of its machine's parts. Whichever of its repairs are approved, that copy
// needs just the steps that the maker's whole list did.
pub proof fn terms_need_the_listed_steps(
  db: State,
  code: Str,
  entered: Visit,
  terms: Terms,
  listed: Machine,
  approved: [PartId],
  id: PartId,
) {
  require db.lists_terms(code, entered, terms) and db.machines.row(entered.machine_id) == listed
  require every repair in approved { entered.replaced.has(repair) }
  claim is_needed_for(terms.steps, approved, id) == is_needed_for(listed.parts, approved, id)

  parts.a_copy_needs_the_same_steps(listed.parts, terms.steps, approved, id)
}
