// What the server saves, and the rules that it follows. Rows are held in memory, and each change is
// synced to a log on disk before the reply is sent.
import calls
import unicode
import server/members
import server/private_rows { Private }
import server/saved_state
import server/store
import ../share/dealer { DealerDetails }
import ../share/machine { Machine }
import ../share/parts { is_needed_for, PartId }
import ../share/ruling { Ruling }
import ../share/visit { Visit }
import ./claim_changes {
  edits_no_adjustment, is_assessors_change, is_assessors_withdrawal, is_dealers_change,
  keeps_history, records_change, records_sending,
}
import ./claim_indexes { ClaimIndexes }
import ./roles { Role }
import ./saved_adjustment { adjustment_id, follows }
import ./saved_claim { Claim, max_claims_a_day, max_corrections, Terms }

// A form shows the message that follows each `where`.
pub type UserName = Text
  where not it.is_blank() and it.char_count() <= 100, "Enter a name of up to 100 characters."

pub data Dealer { details: DealerDetails }

pub data MachineIndexes { name: store.Index<Text> }

pub MachineIndexes is store.Indexes<Text, Machine> {
  fn add_keys(edit self, _id: Text, machine: Machine) {
    @name.add_unique(unicode.name_key(machine.model.name))
  }
}

pub type State {
  // By user id. Show these to others, and not email addresses.
  pub names: store.Table<Text, UserName> = store.Table(),
  // by id
  pub dealers: store.Table<Text, Dealer> = store.Table(),  // by code
  pub employers: store.Table<Text, Text> = store.Table(),  // a dealer's code, by user id
  pub machines: store.Table<Text, Machine, store.InMemory, MachineIndexes> = store.Table(),
  // By number, as in ROS-0001, or ROS-0001-A1 for an adjustment. Each one's owner is its dealer's
  // code.
  pub claims: store.Table<Text, Private<Claim>, store.InMemory, ClaimIndexes> = store.Table(),
}

pub State is store.Tables

pub fn State.dealer(self, code: Str) -> DealerDetails {
  @dealers.get(code)?.details else fail calls.not_found("There's no such dealer.")
}

// Returns their codes.
pub fn State.dealers_named(self, name: Str) -> List<Text> {
  wanted = unicode.name_key(name)
  @dealers.all()
    .to_list()
    .filter(((_, dealer)) => unicode.name_key(dealer.details.name) == wanted)
    .map(((code, _)) => copy code)
}

pub fn State.machine(self, id: Str) -> Machine {
  @machines.get(id) else fail calls.not_found("There's no such machine.")
}

pub const database = saved_state.Database<State>.new()

// Users sign in with an email address that they've shown is theirs. Their session is in a cookie.
pub const store_options: saved_state.Options = saved_state.Options {
  members: members.Options {
    token_transport: :cookie,
    names: :confirmed_emails,
    // So that an admin who leaves can be removed by another. Any admin can then demote or disable
    // the rest, so say that in your README.
    top_role: Role.admin.rank(),
  },
}

pub State is saved_state.Stored {
  keeps_members = true
  keeps_jobs = true
  staff_role = Role.assessor.rank()  // The lowest rank for an export that takes `Staff`.

  // This runs after every change. If a rule is broken, nothing is saved, and `stet prove` shows
  // that no mutation breaks one that has a `proved require`.
  fn rules(before: State, after: State, edit tx: saved_state.Tx) {
    State { names, dealers, employers, machines, claims } = after
    is_assessor = tx.role >= Role.assessor.rank()

    only_own_name = names.all_changes(before.names, (member_id, _, _) => member_id == tx.user_id)
    tx.guard_rule("only an assessor can set someone else's name", only_own_name or is_assessor)

    lists_are_untouched = dealers.all_changes(before.dealers, (_, _, _) => false)
      and employers.all_changes(before.employers, (_, _, _) => false)
      and machines.all_changes(before.machines, (_, _, _) => false)
    kept_lists = tx.keeps_rule(
      "only an assessor changes the maker's lists",
      is_assessor or lists_are_untouched,
    )
    proved require kept_lists

    // Otherwise an assessor could claim from a second address, and pay themselves. They may
    // withdraw an invitation, which removes the person altogether.
    only_people_removed = employers.all_changes(
      before.employers,
      (member_id, _, code) => code is none and not names.has(member_id),
    )
    kept_employers = tx.keeps_rule(
      "only an admin says who works for a dealer",
      tx.role >= Role.admin.rank() or only_people_removed,
    )
    proved require kept_employers

    // Staff choose whose claims someone sees, and whom to pay, by the dealer's name.
    has_own_name = dealers.all_new_values(
      before.dealers,
      row => unicode.name_key(row.details.name),
      name => after.dealers_named(name).size == 1,
    )
    tx.guard_rule("no two dealers have the same name", has_own_name)

    has_no_new_repeats = machines.all_changes(before.machines, (_, old_row, new_row) => {
      now = new_row else return true
      now.parts.all(part => {
        part.details.names_each_step_once() or (old_row is some(was) and was.parts.has(part))
      })
    })

    tx.guard_rule("a new or edited part names each step once", has_no_new_repeats)

    // Claims name both, and a month's payments can't be listed without their dealers.
    none_is_removed = dealers.all_changes(before.dealers, (_, _, new_row) => new_row is not none)
      and machines.all_changes(before.machines, (_, _, new_row) => new_row is not none)
    kept_listed = tx.keeps_rule("a dealer or a machine is never removed", none_is_removed)
    proved require kept_listed

    is_on_record = claims.all_changes(before.claims, (_, old_row, new_row) => {
      was = old_row else return true
      now = new_row else return false
      now.owner == was.owner and keeps_history(opened(was), opened(now))
    })

    kept_record =
      tx.keeps_rule("a claim is never deleted or moved, and keeps its history", is_on_record)
    proved require kept_record

    dealer_may = claims.all_changes(before.claims, (_, old_row, new_row) => {
      now = new_row else return false
      if before.employers.get(tx.user_id) != now.owner { return false }
      was = old_row else return opened(now).status is :waiting and opened(now).opener() is :dealer
      is_dealers_change(opened(was), opened(now))
    })

    kept_dealers = tx.keeps_rule(
      "a dealer changes only their own claims, and only until ruling begins",
      is_assessor or dealer_may,
    )
    proved require kept_dealers

    assessor_may = claims.all_changes(before.claims, (_, old_row, new_row) => {
      now = new_row else return false
      was = old_row else return opened(now).status is :waiting and opened(now).opener() is :assessor
      if is_assessors_withdrawal(opened(was), opened(now)) { return true }
      is_assessors_change(opened(was), opened(now))
        and not opened(was).dealers_people().has(tx.user_id)
    })

    kept_assessors = tx.keeps_rule(
      "an assessor only opens or withdraws an adjustment, or rules on what others entered",
      not is_assessor or assessor_may,
    )
    proved require kept_assessors

    is_impartial = claims.all_changes(before.claims, (_, _, new_row) => {
      now = new_row else return true
      opened(now).opener() is :dealer or not opened(now).dealers_people().has(tx.user_id)
    })

    kept_impartial = tx.keeps_rule(
      "nobody who has acted for the dealer opens or changes an assessor's adjustment",
      is_impartial,
    )
    proved require kept_impartial

    has_listed_terms = claims.all_new_values(
      before.claims,
      row => (opened(row).adjustment is none, row.owner, opened(row).visit, opened(row).terms),
      ((is_claim, code, entered, terms)) => not is_claim or after.lists_terms(code, entered, terms),
    )
    kept_terms = tx.keeps_rule("a claim is priced from the maker's lists", has_listed_terms)
    proved require kept_terms

    carries_on = claims.all_changes(before.claims, (id, old_row, new_row) => {
      (none, some(now)) = (old_row, new_row) else return true
      opened(now).adjustment is none or before.is_next_adjustment(id, now)
    })

    kept_order = tx.keeps_rule("an adjustment carries on from how its visit stands", carries_on)
    proved require kept_order

    is_unedited = claims.all_changes(before.claims, (_, old_row, new_row) => {
      (some(was), some(now)) = (old_row, new_row) else return true
      edits_no_adjustment(opened(was), opened(now))
    })

    kept_unedited = tx.keeps_rule("an adjustment is never edited", is_unedited)
    proved require kept_unedited

    is_recorded = claims.all_changes(before.claims, (_, old_row, new_row) => {
      now = new_row else return false
      was = old_row else return records_sending(opened(now), tx.user_id, tx.now)
      records_change(opened(was), opened(now), tx.user_id, tx.now)
    })

    kept_recorded =
      tx.keeps_rule("a claim's history tells of each change, and who made it", is_recorded)
    proved require kept_recorded

    // The rules above refuse any later change to it.
    is_settled_as_shown = claims.all_changes(before.claims, (_, old_row, new_row) => {
      (some(was), some(now)) = (old_row, new_row) else return true
      paid = opened(now).settled_for else return true
      paid == opened(was).payment()
    })

    kept_amounts =
      tx.keeps_rule("a claim is settled for the amounts that it showed", is_settled_as_shown)
    proved require kept_amounts

    // These two only test a new claim or a new correction, so one that's already over its limit
    // can still be withdrawn or settled.
    day_has_room = claims.all_new_values(
      before.claims,
      row => (opened(row).adjustment is none, row.owner, opened(row).sent_on()),
      ((is_claim, code, day)) => not is_claim
        or claims.count_by(it => it.sent, (code, day)) <= max_claims_a_day,
    )
    kept_day = tx.keeps_rule("a dealer sends only so many claims in a day", day_has_room)
    proved require kept_day

    few_corrections = claims.all_new_values(
      before.claims,
      row => opened(row).corrections(),
      count => count <= max_corrections,
    )
    kept_corrections = tx.keeps_rule("a claim is corrected only so often", few_corrections)
    proved require kept_corrections

    is_within_limits = claims.all_changes(before.claims, (_, old_row, new_row) => {
      (none, some(now)) = (old_row, new_row) else return true
      past = opened(now).adjustment?.past else return true
      opened(now).opener() is :assessor or (past.has_room_for_dealer() and past.is_in_time(tx.now))
    })

    kept_adjustments =
      tx.keeps_rule("a dealer adjusts a claim only so often, and in time", is_within_limits)
    proved require kept_adjustments
  }

  // These are true of every claim. A new release also tests them on the claims that it finds saved.
  fn invariants(before: State, after: State, edit checks: saved_state.Checks) {
    // Each answer is only tested when it changes, so a proof needn't know that the old row passed.
    status_fits = after.claims.all_new_values(
      before.claims,
      row => opened(row).has_status_of_history(),
      fits => fits,
    )
    kept_status = checks.keeps_rule("a claim's status agrees with its history", status_fits)
    proved require kept_status

    rulings_fit = after.claims.all_new_values(
      before.claims,
      row => opened(row).has_only_own_rulings(),
      fits => fits,
    )
    kept_rulings = checks.keeps_rule("only a part that's on a claim has a ruling", rulings_fit)
    proved require kept_rulings
  }
}

// Only the rules and proofs may use this, as main.stet claims.
pub fn opened(stored: Private<Claim>) -> read Claim {
  stored.read(private_rows.read_as(stored.owner)) else panic("that's its owner")
}

pub spec fn State.saved_claim(self, id: Text) -> Claim? { opened(try @claims.row(id)) }

pub spec fn State.ruling_on(self, id: Text, part: PartId) -> Ruling? {
  (try @saved_claim(id)).rulings.get(part)
}

pub fn State.lists_terms(self, code: Str, entered: Visit, terms: Terms) -> Bool {
  listed = @machines.get(entered.machine_id) else return false
  terms.model == listed.model
    and @dealers.get(code)?.details.hourly_rate == terms.hourly_rate
    and terms.steps.all(step => listed.parts.has(step))
    and entered.replaced.all(id => terms.steps.any(step => step.id == id))
}

// Its number says what it follows, so no two can follow the same one, and only the last is open.
pub fn State.is_next_adjustment(self, id: Str, next: Private<Claim>) -> Bool {
  adjustment = opened(next).adjustment else return false
  (claim_id, number) = (adjustment.claim_id, adjustment.number)
  if number < 1 or id != adjustment_id(claim_id, number) { return false }
  first = @claims.get(claim_id) else return false
  previous = @claims.get(adjustment_id(claim_id, number - 1)) else return false
  listed = @machines.get(opened(next).visit.machine_id) else return false
  opened(first).adjustment is none
    and previous.owner == next.owner
    and follows(opened(previous), opened(next), listed)
}

// A claim keeps only some of its machine's parts. Whichever of its repairs are approved, that copy
// needs just the steps that the maker's whole list did.
pub proof fn terms_need_the_listed_steps(
  db: State,
  code: Str,
  entered: Visit,
  terms: Terms,
  listed: Machine,
  approved: [PartId],
  id: PartId,
) {
  require db.lists_terms(code, entered, terms) and db.machines.row(entered.machine_id) == listed
  require every repair in approved { entered.replaced.has(repair) }
  claim is_needed_for(terms.steps, approved, id) == is_needed_for(listed.parts, approved, id)

  parts.a_copy_needs_the_same_steps(listed.parts, terms.steps, approved, id)
}
